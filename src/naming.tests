// These tests type a puzzle's name, and read the screen back.
import ./keyboard { backspace, up }
import ./player { Player }

test "while a name is typed, every printable character is only text" {
  char = Char(u8(each(32..127)))
  var player = Player.in_level("Dust")
  _ = player.press("m ka{char}B\r")
  expect player.highlighted() == "13  a{char}B"
}

test "a name loses the spaces at its ends, and what can't be in it" {
  (keys, name) = each(
    ("  a  b  ", "a  b"),
    ("   123456789012345678   ", "123456789012345678"),
    ("1234567890123456789", "123456789012345678"),
    ("{backspace}abc{backspace}\x08d", "ad"),
    ("aé\t{up}b", "ab"),
    ("\x1b[200~ Past\red \x1b[201~", "Pasted"),
  )
  var player = Player.in_level("Dust")
  expect player.press("m k{keys}\r").contains("Kept “{name}”")
}

test "the visitor is told why a name or a character is refused" {
  var player = Player.in_level("Dust")
  refused = player.press("m k{each("\r", "  \r", "é", "1234567890123456789")}")
  expect refused.contains("Type a name: ")
    and refused.contains("1 to 18 printable ASCII characters.")
  expect not player.press(backspace).contains("ASCII") and player.game.plays.size == 12
}

test "Esc goes back from the name to the workshop as it was, and clicks do nothing meanwhile" {
  var player = Player.in_level("Dust")
  before = player.press("m ")
  naming = player.press("kAb")
  expect naming.contains("Type a name: Ab_") and player.click(8, 14) == naming
  expect player.press("\x1b") == before
  expect player.press("k").contains("Type a name: _")
}
