import clock { FakeRandom }
import ./keyboard {
  backspace, delete, down, end_key, home_key, left, page_down, page_up, right, up, useful_keys,
}
import ./levels
import ./player { Actions, Player, dust_after }
import ./screen_reader

test "in a window that's too small, the game waits for more room" {
  var player = Player.in_level("Dust", size: each((79, 24), (80, 23)))
  expect player.press("\t ").contains("at least 80 by 24")
  player.session.resize((120, 40))
  expect player.look().contains("Edits used: 0 of 1")
}

test "no keys or clicks break the game" (level_choice: u8, actions: Actions) {
  var player = Player.in_level(levels.all[level_choice % levels.all.size].title)
  for action in actions {
    screen = player.act(action, useful_keys)
    if player.session.has_quit() { return }
    if player.game.screen is :puzzle and player.game.focus is not :help {
      // The stars, the verdicts and the banner all tell the same story.
      attempt = player.game.puzzle().attempt
      expect screen.count("*") == attempt.edits_used() <= attempt.level.allowance
      expect screen.contains("Solved!") == not screen.contains("✗")
      expect screen.contains("Solved!") == (screen.count("goal met") == attempt.level.examples.size)
    }
  }
}

test "only a press of the left button is a click" {
  var player = Player.in_level("Dust")
  before = player.look()
  act: tui.MouseAction = each(:release(:left), :drag(:left), :press(:right))
  player.session.send_event(:mouse(tui.MouseEvent { act, column: 8, row: 14, mods: :plain }))
  expect player.look() == before
  expect player.click(8, 14).contains("Solved!")
}

test "the words and signs on every screen can be read on every color terminal" {
  var player = Player.in_level("Dust")
  _ = player.press(
    each(
      "",
      "\t",
      "h",
      "u",
      "\t ",
      "\t q",
      "\t qq",
      "w",
      "ppph h",
      "?",
      "m]",
      "m b",
      "m q",
      "m k\r",
      "m kx\r",
    )
  )
  screen_reader.on_terminal(player.render(), each(:true_color, :ansi256, :ansi16)).expect_legible()
}

// These keys lead to each place from a level.
table Place    | keys: Str {
  menu         | "q"
  level        | ""
  history      | "\t"
  playground   | "w"
  workshop     | "m[\t"
  small_window | ""
}

// Returns what the player sees after these keys, or none if the game has ended. They have an edit
// to take back, so that every key has something to do.
fn outcome(place: Place, keys: Str) -> Text? {
  with Random = FakeRandom.new() {
    var player = Player.in_level("Meet halfway")
    _ = player.press("h {place.keys}")
    if place == :small_window { player.session.resize((79, 24)) }
    _ = player.look()
    text = player.press(keys)
    if player.session.has_quit() { none } else { text }
  }
}

test "Caps Lock makes no difference to any letter, anywhere" {
  place = each(Place.all)
  letter = "{each("abcdefghijklmnopqrstuvwxyz".char_list())}"
  expect outcome(place, letter.upper_ascii()) == outcome(place, letter)
}

test "Backspace puts an entry back on a terminal that sends it as Ctrl-H" {
  expect dust_after(" \x08").contains("Edits used: 0 of 1")
}

test "a key does the same however the terminal sends it" {
  place = each(Place.all)
  (usual, other) = each(
    (up, "\x1bOA"),
    (down, "\x1bOB"),
    (right, "\x1bOC"),
    (left, "\x1bOD"),
    ("\r", "\x1bOM"),
    (backspace, "\x08"),
  )
  expect outcome(place, other) == outcome(place, usual)
}

// Every plain key, with the name that a list of keys gives it.
const named_keys: List<(Text, Text)> = [
  (up, "↑"),
  (down, "↓"),
  (left, "←"),
  (right, "→"),
  ("\t", "Tab"),
  ("\r", "Enter"),
  (" ", "Space"),
  ("\x1b", "Esc"),
  (backspace, "Backspace"),
  (delete, "Delete"),
  ("\x1b[2~", "Insert"),
  (home_key, "Home"),
  (end_key, "End"),
  (page_up, "PgUp"),
  (page_down, "PgDn"),
  ("\x1bOP", "F1"),
]
  + List
    .filled_by(94, index => "{Char(u8(33 + index))}")
    .filter(key => key == key.lower_ascii())
    .map(key => (key, key))

test "every screen mentions its help, which lists every key that does something there" {
  place = each(Place.all.filter(found => found != :small_window))
  untouched = outcome(place, "") else panic("the game ended")
  expect untouched.lines()[23].ends_with("? all keys")

  help = outcome(place, "?") else panic("the game ended")
  listed = help.lines()[2..23]
    .flat_map(line => { line.trim().cut_text("  ").0.words().map(word => "{word}") })

  for (keys, name) in named_keys {
    if outcome(place, keys) != untouched { expect listed.has(name) }
  }
}

test "a key or a double click only closes the help" {
  var player = Player.in_level("Dust")
  before = player.press(each("", "\t ", "w", "q"))
  expect player.press("?").contains("Keys in ")
  expect player.press(each(useful_keys)) == before
  _ = player.press("?")
  expect player.click(8, 14) == before and player.click(8, 14) == before
}

test "a paste does nothing in the menu, a level, the playground or the workshop" {
  var player = Player.at_menu()
  before = player.press(each("", "\r", "\rw", "\rm"))
  expect player.press("\x1b[200~ q\r\x1b[201~") == before and not player.session.has_quit()
}
