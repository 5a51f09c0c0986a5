// These tests press q in the menu, with and without something to lose.
import server/scenarios
import ./keyboard { down, end_key, wheel_down }
import ./levels
import ./machine { make_sweep_in_workshop, press, start_game }
import ./main
import ./player { Player }

// Close the gap isn't won by this edit.
fn with_an_edit() -> Player {
  var player = Player.in_level("Close the gap")
  player.set_entries(".G.>.")
  expect player.look().contains("Edits used: 1 of 1") and not player.look().contains("Solved!")
  player
}

fn Player.is_asked(edit self) -> Bool {
  lines = @look().lines().map(line => "{line.trim()}")
  lines[22].starts_with("Quit") and lines[23] == "y quit  n or Esc stay" and not @session.has_quit()
}

test "q quits at once if nothing has been done" {
  var player = Player.at_menu()
  _ = player.press(each("q", "\rqq"))
  expect player.session.has_quit()
}

test "q asks if a level has an edit, but not once that's undone" {
  var player = with_an_edit()
  is_undone = each(true, false)
  _ = player.press(if is_undone { "uqq" } else { "qq" })
  expect player.session.has_quit() == is_undone and player.is_asked() == not is_undone
}

test "q asks if a level has a tick, and only y quits" {
  var player = Player.at_menu()
  menu = player.press("\r\t rq")
  asked = player.press("q")
  expect player.is_asked()
  for keys in ["q", "\r", down, "?", wheel_down] { expect player.press(keys) == asked }
  expect player.click(8, 13) == asked
  expect player.press(each("n", "N", "\x1b")) == menu and not player.session.has_quit()
  _ = player.press(each("qy", "qY"))
  expect player.session.has_quit()
}

test "q asks about an edit in any level, wherever the menu is" {
  var player = Player.in_level(each(levels.all).title)
  _ = player.press(" q{down}q")
  expect player.is_asked()
}

test "in a window that's too small, q quits without asking" {
  var player = with_an_edit()
  _ = player.press(each("", "q", "qq"))
  player.session.resize((79, 24))
  _ = player.look()
  _ = player.press("q")
  expect player.session.has_quit()
}

test "q asks if a puzzle was kept with no file, even after another visit to the workshop" {
  var player = Player.in_level("Dust")
  _ = player.press("m")
  player.set_entries(".G.>.")
  _ = player.press("kMine\r{each("", "\rmqq")}q")
  expect player.is_asked()
  expect player.press("n").contains("13  Mine")
}

test "q quits from the menu at any size" {
  var player = Player.at_menu(size: each((0, 0), (1, 1), (80, 24)))
  _ = player.press("q")
  expect player.session.has_quit()
}

test "q quits from a window that's too small, with Caps Lock on" {
  var player = Player.in_level("Dust", size: (79, 24))
  _ = player.press("Q")
  expect player.session.has_quit()
}

test "q quits at once if the only work is a puzzle that's saved" with scenarios {
  scenarios.run(main.main, autostart: false, () => {
    game = start_game()
    press(game, "{make_sweep_in_workshop}kMine\r", "Saved “Mine”")
    game.type_text("q")
    expect game.wait_for_exit(1s) == 0
    press(start_game(), end_key, "13  Mine")
  })
}
