// What has to hold on every screen: at any size, in any colors, and whatever is pressed.
import server/scenarios
import ./keyboard { useful_keys }
import ./levels
import ./machine { press, screen_after, start_game }
import ./main
import ./player { Actions, Player }
import ./screen_reader

test "in a window that's too small, the game waits for more room" {
  var player = Player.in_level("Dust", size: each((79, 24), (80, 23)))
  expect player.press("\t ").contains("at least 80 by 24")
  player.session.resize((120, 40))
  expect player.look().contains("Edits used: 0 of 1")
}

test "no keys or clicks break the game" (level_choice: u8, actions: Actions) {
  var player = Player.in_level(levels.all[level_choice % levels.all.size].title)
  for action in actions {
    screen = player.act(action, useful_keys)
    if player.session.has_quit() { return }
    if player.game.screen is :level and player.game.focus is not :help {
      // The stars, the verdicts and the banner all tell the same story.
      attempt = player.game.play().attempt
      expect screen.count("*") == attempt.edits_used() <= attempt.level.allowance
      expect screen.contains("Solved!") == not screen.contains("✗")
      expect screen.contains("Solved!") == (screen.count("goal met") == attempt.level.examples.size)
    }
  }
}

test "the words and signs on every screen can be read on every color terminal" {
  var player = Player.in_level("Dust")
  _ = player.press(
    each(
      "",
      "\t",
      "h",
      "u",
      "\t ",
      "\t q",
      "\t qq",
      "w",
      "ppph h",
      "?",
      "m]",
      "m b",
      "m q",
      "m k\r",
      "m kx\r",
    )
  )
  screen_reader.on_terminal(player.render(), each(:true_color, :ansi256, :ansi16)).expect_legible()
}

test "a question or a name outlasts a window that's too small, and n does nothing there"
    with scenarios {
  (keys, words) = each(
    ("\r\t qq", "Quit, and lose"),
    ("\r\t mkMi", "Type a name: Mi_"),
    ("\r\t mkMine\r", "Not saved"),
  )
  scenarios.run(main.main, autostart: false, () => {
    game = start_game("--puzzles no/x")
    before = screen_after(game, keys)
    expect before.contains(words)
    game.resize(79, 24)
    press(game, "", "at least 80 by 24")
    _ = screen_after(game, "n")
    game.resize(80, 24)
    expect screen_after(game, "") == before
  })
}
