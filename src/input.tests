// How the terminal's keys, clicks and pastes are read. Alt needs a terminal, so it's in main.tests.
import ./keyboard { backspace, down, left, right, up }
import ./places { Place, outcome }
import ./player { Player, dust_after }

test "Caps Lock makes no difference to any letter, anywhere" {
  place = each(Place.all)
  letter = "{each("abcdefghijklmnopqrstuvwxyz".char_list())}"
  expect outcome(place, letter.upper_ascii()) == outcome(place, letter)
}

test "Backspace puts an entry back on a terminal that sends it as Ctrl-H" {
  expect dust_after(" \x08").contains("Edits used: 0 of 1")
}

test "a key does the same however the terminal sends it" {
  place = each(Place.all)
  (usual, other) = each(
    (up, "\x1bOA"),
    (down, "\x1bOB"),
    (right, "\x1bOC"),
    (left, "\x1bOD"),
    ("\r", "\x1bOM"),
    (backspace, "\x08"),
  )
  expect outcome(place, other) == outcome(place, usual)
}

test "only a press of the left button is a click" {
  var player = Player.in_level("Dust")
  before = player.look()
  act: tui.MouseAction = each(:release(:left), :drag(:left), :press(:right))
  player.session.send_event(:mouse(tui.MouseEvent { act, column: 8, row: 14, mods: :plain }))
  expect player.look() == before
  expect player.click(8, 14).contains("Solved!")
}

test "a paste does nothing in the menu, a level, the playground or the workshop" {
  var player = Player.at_menu()
  before = player.press(each("", "\r", "\rw", "\rm"))
  expect player.press("\x1b[200~ q\r\x1b[201~") == before and not player.session.has_quit()
}
