import ./keyboard {
  backspace, delete, down, end_key, home_key, left, page_down, page_up, right, up, useful_keys,
}
import ./places { Place, outcome }
import ./player { Player }

// Every plain key, with the name that a list of keys gives it.
const named_keys: List<(Text, Text)> = [
  (up, "↑"),
  (down, "↓"),
  (left, "←"),
  (right, "→"),
  ("\t", "Tab"),
  ("\r", "Enter"),
  (" ", "Space"),
  ("\x1b", "Esc"),
  (backspace, "Backspace"),
  (delete, "Delete"),
  ("\x1b[2~", "Insert"),
  (home_key, "Home"),
  (end_key, "End"),
  (page_up, "PgUp"),
  (page_down, "PgDn"),
  ("\x1bOP", "F1"),
]
  + List
    .filled_by(94, index => "{Char(u8(33 + index))}")
    .filter(key => key == key.lower_ascii())
    .map(key => (key, key))

test "every screen mentions its help, which lists every key that does something there" {
  place = each(Place.all.filter(found => found != :small_window))
  untouched = outcome(place, "") else panic("the game ended")
  expect untouched.lines()[23].ends_with("? all keys")

  help = outcome(place, "?") else panic("the game ended")
  listed = help.lines()[2..23]
    .flat_map(line => { line.trim().cut_text("  ").0.words().map(word => "{word}") })

  for (keys, name) in named_keys {
    if outcome(place, keys) != untouched { expect listed.has(name) }
  }
}

test "a key or a double click only closes the help" {
  var player = Player.in_level("Dust")
  before = player.press(each("", "\t ", "w", "q"))
  expect player.press("?").contains("Keys in ")
  expect player.press(each(useful_keys)) == before
  _ = player.press("?")
  expect player.click(8, 14) == before and player.click(8, 14) == before
}
