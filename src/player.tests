// Plays the game in a Session, which runs the view with no terminal.
import extra/term_ui as ui
import extra/tui { Frame }
import ./app { App }
import ./levels
import ./rule
import ./samples
import ./screen_reader { Screen }
import ./view

pub type Player { pub game: App, pub session: ui.Session }

pub fn Player.at_menu(take game: App = App.new(), size: (Int, Int) = (80, 24)) -> Player {
  var player = Player { game, session: ui.Session.new(size) }
  _ = player.look()
  player
}

// A player who has opened one of the twelve levels in a new game.
pub fn Player.in_level(title: Str, size: (Int, Int) = (80, 24)) -> Player {
  var player = Player.at_menu(size: size)
  player.game.open_level(levels.all.find(samples.titled(title)) else panic("it isn't listed"))
  _ = player.look()
  player
}

pub fn Player.highlighted(edit self) -> Text { ui.highlighted_text(@render()).trim() }

pub fn Player.render(edit self) -> Frame {
  @session.render((edit provider) => with ui.View = edit provider {
    view.show(edit @game, has_colors: true)
  })
}

pub fn Player.look(edit self) -> Text { @render().text() }

pub fn Player.screen(edit self) -> Screen { Screen.new(@render()) }

// Returns the text on the screen after these keys are typed.
pub fn Player.press(edit self, keys: Str) -> Text {
  @session.send_keys(keys)
  @look()
}

// Returns the text on the screen after these keys are typed in Dust, in a new game.
pub fn dust_after(keys: Str) -> Text {
  var player = Player.in_level("Dust")
  player.press(keys)
}

pub fn Player.click(edit self, column: Int, row: Int) -> Text {
  @session.send_event(:mouse(tui.MouseEvent { act: :press(:left), column, row, mods: :plain }))
  @look()
}

// A generated key or click.
pub type Action = key(u8) | click(u8, u8)
pub type Actions = List<Action> where it.size <= 40

// Presses one of these keys, or clicks somewhere on the stage.
pub fn Player.act(edit self, action: Action, keys: [Text]) -> Text {
  match action {
    :key(choice) => @press(keys[choice % keys.size])
    :click(column, row) => @click(column % 80, row % 24)
  }
}

// Clicks a cell of a history, wherever it's drawn.
pub fn Player.click_cell(edit self, example: Size, step: Size, column: Size) -> Text {
  history = @screen().histories()[example]
  @click(history.column + 2 * column, history.row + step)
}

// Clicks the results of these entries, as in "G..>G .GG>.", until they have those colors.
pub fn Player.set_entries(edit self, changes: Str) {
  for change in changes.words() {
    (entry, color) = rule.read_change(change) else panic("that isn't a change")
    for _ in 0..2 {
      line = @screen().rule_table().first_where(found => found.entry == entry)
        else panic("there's no such entry")
      if line.result != color { _ = @click(line.column, line.row) }
    }
  }
}

// Asks for a hint and changes its entry until the level is won. An entry takes at most two changes.
pub fn Player.win_by_hints(edit self) {
  for _ in 0..2 * @game.play().attempt.level.allowance {
    if not @press("h").contains("Hint") { break }
    _ = @press(" ")
  }

  expect @look().contains("Solved!")
}

// Returns a history's rows as they're written in a level.
pub fn Player.rows(edit self, example: Size) -> List<Text> {
  @screen().histories()[example].colors().map(row => rule.row_text(row))
}

pub fn Player.goals(edit self) -> List<Text> {
  @screen().histories().map(history => rule.row_text(history.goal))
}
