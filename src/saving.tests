// Whole games that save a puzzle: first those that succeed, then those that fail, and those that
// wait.
import file_details
import io
import system { FsError }
import server/scenarios { becomes_true, read_file, write_file }
import ./keyboard { end_key, up }
import ./machine {
  frame_of, make_sweep, press, screen_after, start_game, sweep_line, while_file_is_held,
}
import ./main
import ./player { Player }
import ./samples

const old_line = sweep_line.replace("One", "Old")
const mine_line = sweep_line.replace("One", "Mine")

// This is on the result of .G. in a table of two colors.
const click_on_result = "\x1b[<0;9;15M"

const answers = "y try again  n or Esc back to the workshop"

test "without the option, nothing is written" with scenarios {
  scenarios.run(main.main, autostart: false, () => {
    press(start_game(""), "{make_sweep}kQuick Hum 2\r", "until the game ends")
    expect scenarios.count_writes_containing("Quick Hum 2") == 0
    press(start_game(""), "", "0 of 12 solved")
  })
}

test "a save goes through a symbolic link, and keeps every byte that was there" with scenarios {
  scenarios.run(main.main, autostart: false, () => {
    before = "\u{feff}{old_line}\r\n"
    write_file("real", before)
    scenarios.main_host().run_function(() => file_details.make_symlink("real", "link"))
    press(start_game("--puzzles link"), "\r\t mkMine\r", "14  Mine")
    expect scenarios.main_host().run_function(() => file_details.link_target("link"))
      == "real".bytes
    expect scenarios.read_file_bytes("real") == concat([before, mine_line, "\n"])
  })
}

test "a failed save adds nothing, and can be tried again" with scenarios {
  scenarios.run(main.main, autostart: false, () => {
    scenarios.main_host().run_function(() => io.make_folders("day"))
    game = start_game("--puzzles day/puzzles")
    scenarios.main_host().run_function(() => io.remove("day"))
    press(game, "{make_sweep}+", "Steps: 4")
    before = frame_of(game).text().lines()[..22].join("\n")
    press(game, "kOne\r", "Not saved: no such file or folder.")
    expect frame_of(game).text().starts_with(before)
    press(game, "nu", "Steps: 3")

    scenarios.main_host().run_function(() => io.make_folders("day"))
    press(game, "kOne\r", "1 of 13 solved")
    expect read_file("day/puzzles") == "{sweep_line}\n"
    press(start_game("--puzzles day/puzzles"), "", "0 of 13 solved")
  })
}

test "Not saved stays until it's answered, and y tries again under the same name" with scenarios {
  scenarios.run(main.main, autostart: false, () => {
    game = start_game("--puzzles no/x")
    asked = screen_after(game, "\r\t mkMine\r")
    expect asked.contains("Not saved: no such file or folder.")
    for keys in ["\r", " ", "u", "k", "q", click_on_result, "y"] {
      expect screen_after(game, keys) == asked
    }

    expect asked.lines()[23].trim() == answers
    scenarios.main_host().run_function(() => io.make_folders("no"))
    menu = screen_after(game, each("y", "Y"))
    expect menu.count("13  Mine") == 1 and menu.contains("1 of 13 solved")
    expect menu.contains("Saved “Mine” for the next visitor.")
    expect read_file("no/x") == "{mine_line}\n"
  })
}

test "n or Esc after a failed save gives the workshop as it was, with its undos" with scenarios {
  scenarios.run(main.main, autostart: false, () => {
    game = start_game("--puzzles no/x")
    untouched = screen_after(game, "\rm")
    made = screen_after(game, "\t ")
    press(game, "kMine\r", "Not saved")
    expect screen_after(game, each("n", "N", "\x1b")) == made
    expect screen_after(game, "u").contains("│· ██· →██│")
    expect screen_after(game, "u").contains("nothing to undo")
    expect screen_after(game, up.repeat(5)) == untouched
    press(game, "qq", "0 of 12 solved")
  })
}

test "a puzzle isn't saved to a file that has been damaged since the start" with scenarios {
  scenarios.run(main.main, autostart: false, () => {
    game = start_game()
    write_file("puzzles", "\nnonsense")
    press(game, "{make_sweep}kOne\r", "Not saved: line 2 of the file is damaged.")
    press(game, "nqq", "1 of 12 solved")
    expect read_file("puzzles") == "\nnonsense"
  })
}

test "y saves after the lines of a file that's been mended, which the next game lists"
    with scenarios {
  scenarios.run(main.main, autostart: false, () => {
    game = start_game()
    write_file("puzzles", "nonsense")
    press(game, "\r\t mkMine\r", "Not saved: line 1 of the file is damaged.")
    write_file("puzzles", old_line)
    menu = screen_after(game, "y")
    expect menu.contains("13  Mine") and not menu.contains("Old")
    expect read_file("puzzles") == "{old_line}\n{mine_line}\n"

    next = screen_after(start_game(), end_key)
    expect next.contains("13  Old") and next.contains("14  Mine")
  })
}

test "every reason for a failed save can be read whole, with the answers" {
  var player = Player.in_level(each("Dust", "Take away"))
  _ = player.press("m")
  made = samples.kept_dust("Mine")
  for reason in FsError.all {
    player.game.focus = :question(:save_again(made, "{reason}"))
    lines = player.look().lines()
    expect lines[22] == " Not saved: {reason}."
    expect lines[23] == " y try again  n or Esc back to the workshop"
  }
}

test "a save that waits goes through once the other game is done, at any size" with scenarios {
  scenarios.run(main.main, autostart: false, () => {
    game = start_game()
    while_file_is_held(() => {
      press(game, "{make_sweep}kOne\r", "Waiting for another game")
      game.resize(each(80, 79), 24)
      scenarios.wait(4s)
    })

    expect becomes_true(1s, () => read_file("puzzles") == "{sweep_line}\n")
    game.resize(80, 24)
    press(game, "", "Saved “One”")
    press(game, "", "1 of 13 solved")
  })
}

test "nothing that's typed while a save waits for another game answers Not saved" with scenarios {
  scenarios.run(main.main, autostart: false, () => {
    game = start_game()
    press(game, "{make_sweep}kOne", "One_")
    while_file_is_held(() => {
      _ = screen_after(game, "\r")
      _ = screen_after(game, each("\r", " u", click_on_result, "n ", "y", "\x1b"))
      expect becomes_true(6s, () => frame_of(game).text().contains("Not saved: it's busy."))
    })

    asked = screen_after(game, "")
    expect asked.contains("Not saved: it's busy.") and read_file("puzzles") is none
    press(game, "y", "Saved “One”")
    expect read_file("puzzles") == "{sweep_line}\n"
  })
}

test "Ctrl-C quits at once while a save waits" with scenarios {
  scenarios.run(main.main, autostart: false, () => {
    game = start_game()
    while_file_is_held(() => {
      press(game, "{make_sweep}kOne\r", "Waiting for another game")
      game.type_text("\x03")
      expect game.wait_for_exit(100ms) == 130
    })
  })
}

test "whatever fails in a save that has waited, it ends, and adds at most one line" with scenarios {
  set_time_limit(120s)
  scenarios.run(main.main, autostart: false, () => {
    game = start_game()
    while_file_is_held(() => press(game, "{make_sweep}kOne\r", "Waiting for another game"))
    simulate(() => scenarios.wait(1s))
    expect becomes_true(60s, () => {
      game.exit_code() is not none or not frame_of(game).text().contains("Waiting")
    })

    expect (read_file("puzzles") else "").count("One") <= 1
  })
}

test "whatever fails while two games save at once, each that says so has saved" with scenarios {
  set_time_limit(120s)
  scenarios.run(main.main, autostart: false, () => {
    write_file("puzzles", sweep_line)
    games = [("Ann", start_game()), ("Bob", start_game())]
    for (name, game) in games { press(game, "{make_sweep}k{name}", "{name}_") }
    simulate(() => {
      for (_, game) in games { game.type_text("\r") }
      scenarios.wait(6s)
    })

    scenarios.power_loss()
    names = puzzle_text.parse(read_file("puzzles") else "").map(kept => kept.title)
    expect names.first() == "One" and Set.of(names).size == names.size
    for (name, game) in games {
      if game.terminal_output().contains("Saved “") { expect names.has(name) }
    }

    // This isn't met by games that never save.
    press(start_game(), "{make_sweep}kLast\r", "Saved “Last”")
  })
}
