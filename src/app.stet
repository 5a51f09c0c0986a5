// The whole game's state. Each level keeps its table while the player visits the others.
import ./level { Level }
import ./levels
import ./naming { Naming }
import ./play { Command, Play }
import ./playground { Playground }
import ./rule { Rule }
import ./workshop { Workshop }

pub type Screen = menu | level | playground(Playground) | workshop(Workshop)

// Each is answered by y, or else by n or Esc.
pub type Question = quit | leave_workshop | save_again(made: Level, reason: Text)

// What gets the visitor's keys and clicks: the screen, or something that's in front of it.
pub type Focus =
  | screen
  | help
  | question(Question)
  | naming(Naming)
  // Another game has the file, and the save fails if that lasts to the deadline.
  | waiting_save(made: Level, deadline: Duration)

fn Focus.belongs_on(self, screen: Screen) -> Bool {
  match self {
    :screen | :help => true
    :question(:quit) => screen is :menu
    :question(:leave_workshop | :save_again(_, _)) | :naming(_) | :waiting_save(_, _) =>
      screen is :workshop(_)
  }
}

pub type App {
  // One for each level in the menu.
  pub readonly plays: List<Play>,
  // The level that's being played, or that's highlighted in the menu.
  pub readonly current: Size = 0,
  pub screen: Screen = :menu,
  pub focus: Focus = :screen,
  // Kept puzzles are saved here.
  pub readonly file: Path? = none,
  // What was found at the start to stop every save, until one succeeds.
  pub readonly why_unsavable: Text? = none,
  // The puzzle that the last visit to the workshop added.
  pub readonly just_kept: Size? = none,
  // This is counted from the program's start.
  pub ignores_clicks_until: Duration = 0s,
} where current < plays.size and focus.belongs_on(screen)

// The puzzles that visitors have kept follow the game's own.
pub fn App.new(
  kept: [Level] = [],
  take file: Path? = none,
  take why_unsavable: Text? = none,
) -> App {
  App { plays: (levels.all + kept).map(played => Play.new(played)), file, why_unsavable }
}

pub fn App.play(self) -> read Play { @plays[@current] }

pub fn App.workshop(self) -> edit Workshop {
  :workshop(shop) = edit @screen else panic("the workshop isn't open")
  shop
}

// Whether ending the game would lose an edit, a tick or a kept puzzle.
pub fn App.has_work(self) -> Bool {
  (@file is none and @plays.size > levels.all.size)
    or @plays.any(listed => listed.was_won or listed.attempt.edits_used() > 0)
}

pub fn App.apply(edit self, command: Command) { @plays[@current].apply(command) }

pub fn App.open_level(edit self, index: Size) {
  require index < @plays.size

  @current = index
  @screen = :level
}

pub fn App.open_playground(edit self, roll: Int) {
  @screen = :playground(Playground.new(@play().attempt, roll))
}

pub fn App.open_workshop(edit self) {
  claim @screen is :workshop(shop) and shop.draft.board == @play().attempt.board()
  claim @screen is :workshop(shop) and shop.draft.starting_rule == Rule.still()

  @screen = :workshop(Workshop.new(@play().attempt.board(), @play().cursor))
  @just_kept = none
}

pub fn App.leave_workshop(edit self) {
  @screen = :level
  @focus = :screen
}

// Adds a visitor's puzzle after all the others, and shows it in the menu.
pub fn App.keep(edit self, take made: Level) {
  claim @plays == old @plays + [Play.new(made)]
  claim @current == (old @plays).size and @screen is :menu

  @plays.push(Play.new(made))
  @current = @plays.size - 1
  @just_kept = @current
  @why_unsavable = none
  @screen = :menu
  @focus = :screen
}

// The first level follows the last.
pub fn App.next_level(edit self) { @current = (@current + 1) % @plays.size }

pub fn App.previous_level(edit self) { @current = (@current - 1).floor_mod(@plays.size) }

// Moves through the menu, and stops at its ends.
pub fn App.scroll(edit self, by: Int) { @current = (@current + by).clamp(0, @plays.size - 1) }
