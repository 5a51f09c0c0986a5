// A Session runs the view with no terminal.
import ./levels
import ./puzzle { Spot }

const up = "\x1b[A"
const down = "\x1b[B"
const right = "\x1b[C"

type Player { game: App, session: ui.Session }

fn Player.at_menu(size: (Int, Int) = (80, 24)) -> Player {
  var player = Player { game: App.new(), session: ui.Session.new(size) }
  _ = player.look()
  player
}

// A player who has opened the first level.
fn Player.new(size: (Int, Int) = (80, 24)) -> Player {
  var player = Player.at_menu(size)
  player.game.open_level(0)
  _ = player.look()
  player
}

fn Player.look(edit self) -> Text {
  frame = @session.render((edit provider) => with ui.View = edit provider { show(edit @game) })
  frame.text()
}

// Returns the text on the screen after these keys are typed.
fn Player.press(edit self, keys: Str) -> Text {
  @session.send_keys(keys, uses_alt: false)
  @look()
}

fn Player.click(edit self, column: Int, row: Int) -> Text {
  @session.send_event(:mouse(tui.MouseEvent { act: :press(:left), column, row, mods: :plain }))
  @look()
}

fn screen_after(keys: Str) -> Text {
  var player = Player.new()
  player.press(keys)
}

test "a selected cell shows its parents, its entry, and the other cells that the entry made" {
  expect screen_after("\t").lines()[4..15] == [
    " your rule      start                 start                 start",
    "                · ·↘█↓·↙· ██████· ·   · ████· · ██· · ██·   ██· · ████████· · ██",
    " · · · →·       · · []· · ██████· ·   · ████· · █•· · █•·   █•· · ████████· · █•",
    "                · · █•· · ██████· ·   · ████· · █•· · █•·   █•· · ████████· · █•",
    " · · ██→·       · · █•· · ██████· ·   · ████· · █•· · █•·   █•· · ████████· · █•",
    "                    ✗                           ✗     ✗     ✗                 ✗",
    " ██· · →·       · · · · · ██████· ·   · ████· · · · · · ·   · · · ████████· · ·",
    "                goal                  goal                  goal",
    " ██· ██→·",
    "╭─────────╮",
    "│· ██· →██│",
  ]
  expect screen_after("\t").contains("boxed entry: gold between empty and empty stays gold.")
}

test "an edit redraws every history, and the win lasts as long as the table does" {
  var player = Player.new()
  won = player.press("\t ")
  expect won.contains("Solved!") and won.contains("Edits used: 1 of 1")
  expect won.count("goal met ✓") == 3 and not won.contains("✗") and won.contains("│· ██· →·*│")
  expect not player.press("u").contains("Solved!")
  expect player.press("\r").contains("Solved!")
  expect not player.press("\x7f").contains("Solved!")
  expect player.press(" R").contains("Edits used: 0 of 1")
}

test "the player is told why nothing changed" {
  expect screen_after(" {down} ").contains("No edits left")
  expect screen_after("{right}{up}").contains("no entry made it")
  expect screen_after("{right}{up} ").contains("can't be changed")
  expect screen_after("u").contains("nothing to undo")
}

test "a level keeps its table while the player visits another" {
  expect screen_after("\t n").contains("Level 2: Close the gap")
  expect screen_after("\t np").contains("Solved!")
  expect screen_after("p").contains("Level 12:") and screen_after("pn").contains("Level 1:")
}

test "every level fits on the stage" {
  played = levels.all[each(0..levels.all.size)]
  for text in [played.task, "Solved! {played.lesson}", "Solved! {played.other_lesson}"] {
    expect tui.wrap([tui.Run { text }], layout.columns - 2).size <= 2
  }

  (left, _) = layout.cell_position(played, Spot { example: 0, step: 0, column: 0 })
  expect left > layout.table_width(played.palette)
  for example in 0..played.examples.size {
    target = Spot { example, step: layout.target_step(played, example), column: 0 }
    expect layout.cell_position(played, target).1 + 1 < layout.status_row
  }
}

test "in a window that's too small, the game waits for more room" {
  var player = Player.new(each((79, 24), (80, 23)))
  expect player.press("\t ").contains("at least 80 by 24")
  player.session.resize((120, 40))
  expect player.look().contains("Edits used: 0 of 1")
}

test "q quits from the menu at any size" {
  var player = Player.at_menu(each((0, 0), (1, 1), (80, 24)))
  _ = player.press("q")
  expect player.session.has_quit()
}

test "a click selects a cell or an entry, and a click on a result changes it" {
  // The stage's corner is at (10, 3).
  var player = Player.new((100, 30))
  expect player.click(31, 9).contains("boxed entry: gold between empty and empty stays gold")
  expect player.click(12, 11).contains("This entry: empty between empty and gold stays empty")
  expect player.click(0, 0).contains("Edits used: 0 of 1")
  expect player.click(19, 17).contains("Solved!")
}

test "a click on a target selects the ending's cell above it" {
  var player = Player.new()
  _ = player.click(20, each(9, 10))
  expect player.game.puzzle().side == :histories
  expect player.game.puzzle().spot == Spot { example: 0, step: 3, column: 2 }
}

test "every cell and every entry is found where it's drawn" {
  played = levels.all[each(0..levels.all.size)]
  for entry in played.palette.entries() {
    (x, y) = layout.entry_position(played.palette, entry)
    expect layout.entry_at(played.palette, x + layout.result_offset, y) == entry
    expect layout.is_result_column(x + layout.result_offset)
  }

  for example, shown in played.examples {
    for step in 0..=shown.steps {
      for column in 0..shown.start.size {
        spot = Spot { example, step, column }
        (x, y) = layout.cell_position(played, spot)
        expect layout.spot_at(played, x, y) == spot and layout.spot_at(played, x + 1, y) == spot
        expect layout.entry_at(played.palette, x, y) is none
      }
    }
  }
}

test "a hint points at a stray edit first, and changes nothing itself" {
  var player = Player.new()
  expect player.press(" h").contains("the boxed entry gives empty")
  expect player.look().contains("│· · · →█*│")
  expect player.press(" h").contains("│· ██· →██│")
  expect player.press(" h").contains("Solved!") and not player.look().contains("Hint")
}

test "the menu explains the game, and opens any level by key or click" {
  var player = Player.at_menu()
  expect player.look().contains("entry made it.") and player.look().contains("0 of 12 solved")
  expect player.press("{down}{down}\r").contains("Level 3: Move the stripe")
  expect player.press("\x1b{up}{up}{up} ").contains("Level 12: Take away")
  _ = player.press("q")
  expect player.click(8, 21).contains("WRITE THE LOCAL RULE")
  expect player.click(8, 13).contains("Level 5: Rush hour")
  expect not player.session.has_quit()
}

test "a level stays ticked after its table is reset" {
  menu = screen_after("\t rq")
  expect menu.contains("✓   1  Dust") and menu.contains("1 of 12 solved")
}

test "the whole game can be won with the keys, by following the hints" {
  var player = Player.new()
  for played in levels.all {
    for _ in 0..2 * played.allowance {
      if player.press("h").contains("Hint") { _ = player.press(" ") }
    }

    expect player.look().contains("Solved!")
    _ = player.press("n")
  }

  expect player.press("q").contains("You've solved all 12 levels")
}

test "the playground starts from the player's table, has no allowance, and leaves the puzzle alone" {
  var player = Player.new()
  won = player.press("\t ")
  expect won.contains("n next level") and player.press("w").contains("Playground: Rule 200")
  expect player.press(" {down} ").contains("Playground: Rule 203")
  expect player.click(8, 10).contains("Playground: Rule 219")
  expect player.press("sxq") == won
}

test "Triangles won by Rule 122 is called that in the lesson and in the playground" {
  var player = Player.new()
  player.game.open_level(5)
  rule_90 = player.press("h h h h ")
  expect rule_90.contains("Solved! This is Rule 90")
  expect player.press("w").contains("Playground: Rule 90")

  // This is the result of gold, empty, gold.
  _ = player.press("q")
  expect player.click(8, 12).contains("Solved! This is Rule 122")
  expect player.press("w").contains("Playground: Rule 122")
}

// Arrows, and every other key that does something.
const useful_keys: List<Text> =
  [up, down, right, "\x1b[D", "\x7f"] + "\t \rhurnpwsxq".char_list().map(key => "{key}")

type Action = key(u8) | click(u8, u8)
type Actions = List<Action> where it.size <= 40

test "no keys or clicks break the game" (level_choice: u8, actions: Actions) {
  var player = Player.new()
  player.game.open_level(level_choice % levels.all.size)
  for action in actions {
    screen = match action {
      :key(choice) => player.press(useful_keys[choice % useful_keys.size])
      :click(column, row) => player.click(column % 80, row % 24)
    }

    if player.session.has_quit() { return }
    if player.game.screen is :puzzle {
      // The stars, the verdicts and the banner all tell the same story.
      attempt = player.game.puzzle().attempt
      expect screen.count("*") == attempt.edits_used() <= attempt.level.allowance
      expect screen.contains("Solved!") == not screen.contains("✗")
      expect screen.contains("Solved!") == (screen.count("goal met") == attempt.level.examples.size)
    }
  }
}
