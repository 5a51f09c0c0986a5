// What a game finds in the file of puzzles at its start.
import io
import server/scenarios { HostProcess, read_file, write_file }
import ./keyboard { end_key, left, up }
import ./machine { frame_of, make_flips, make_sweep, press, start_game, sweep_line }
import ./main
import ./rule
import ./screen_reader { Screen }

fn expect_unplayed(game: HostProcess, keys: Str, title: Str, allowance: Int, goals: Str) {
  press(game, keys, title)
  text = frame_of(game).text()
  expect text.contains("Edits used: 0 of {allowance}") and not text.contains("Solved!")
  histories = Screen.new(frame_of(game), has_colors: false).histories()
  expect histories.map(history => rule.row_text(history.goal)).join(" ") == goals
}

test "two games share a file, and the next has all their puzzles, unplayed" with scenarios {
  scenarios.run(main.main, autostart: false, () => {
    (first, second) = (start_game(), start_game())
    press(first, "{make_sweep}kOne\r", "Saved “One” for the next visitor.")
    press(second, "{make_flips}kTwo\r", "13  Two")
    press(first, "\rh mkOne\r", "2 of 14 solved")
    first.signal(:kill)
    second.signal(:kill)

    third = start_game()
    press(third, end_key, "0 of 15 solved")
    expect_unplayed(third, "\r", "Level 15: One", 1, ".....GGG.. .GG....... ...GGGG...")
    expect_unplayed(third, "p", "Level 14: Two", 8, "GG.GG...GG .GG..G..G. G..GGGG..G")
    expect_unplayed(third, "p", "Level 13: One", 1, ".....GGG.. .GG....... ...GGGG...")

    (_, some(rest)) = (read_file("puzzles") else "").cut('\n') else panic("there's no line")
    write_file("puzzles", rest)
    fourth = start_game()
    press(fourth, end_key, "14  One")
    press(fourth, "", "13  Two")
  })
}

test "a head start comes back in the next game, after a puzzle that has none" with scenarios {
  scenarios.run(main.main, autostart: false, () => {
    write_file("puzzles", sweep_line)

    // The hint left .G. selected, and G.. is two entries above it.
    press(start_game(), "{make_sweep}b{up}{up} kBb\r", "Saved “Bb”")
    scenarios.power_loss()
    expect read_file("puzzles")
      == "{sweep_line}\n{sweep_line.replace("One", "Bb").replace(".G.>.", ".G.>. then G..>G")}\n"

    next = start_game()
    expect_unplayed(next, "{end_key}\r", "Level 14: Bb", 1, ".....GGGGG .GGGGG..G. ...GGGGGGG")
    lines = Screen.new(frame_of(next), has_colors: false).rule_table()
    given = lines.filter(line => line.result != line.entry.own)
    expect given.map(line => rule.change_text(line.entry, line.result)) == [".G.>."]
    expect not lines.any(line => line.is_starred)
    press(next, "h ", "Solved!")
  })
}

test "a last line needs no ending" with scenarios {
  scenarios.run(main.main, autostart: false, () => {
    write_file("puzzles", sweep_line)
    press(start_game(), "{make_flips}kTwo\r", "Saved “Two”")
    next = start_game()
    press(next, end_key, "14  Two")
    press(next, "", "13  One")
  })
}

test "a bad line stops the game from starting, and the file is left alone" with scenarios {
  (line, reason) = each(
    ("nonsense", "expected a name, three examples, a solution and the colors, with | between them"),
    (sweep_line.replace(".G.>.", "G.G>G"), "the puzzle is won before it's touched"),
  )
  scenarios.run(main.main, autostart: false, () => {
    contents = "{sweep_line}\n\n{line}\n"
    write_file("puzzles", contents)
    ended = scenarios.run_command("--puzzles puzzles", has_terminal: true)
    expect ended.exit_code == 1 and read_file("puzzles") == contents
    expect (ended.stdout + ended.stderr).contains("line 3 of the puzzles: {reason}")
  })
}

test "a folder in place of the file stops the game from starting, and stays empty" with scenarios {
  scenarios.run(main.main, autostart: false, () => {
    scenarios.main_host().run_function(() => io.make_folders("day"))
    ended = scenarios.run_command("--puzzles day", has_terminal: true)
    expect ended.exit_code == 1
    expect (ended.stdout + ended.stderr).trim()
      == `local-rule: can't read the puzzles: "day": it's a folder`
    expect scenarios.main_host().run_function(() => io.list_names("day")).is_empty()
  })
}
