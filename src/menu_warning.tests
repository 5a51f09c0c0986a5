// The menu's warning, from the start of a game, that puzzles can't be saved.
import file_details
import io
import server/scenarios { read_file, write_file }
import ./keyboard { end_key }
import ./machine {
  frame_of, make_sweep, make_sweep_in_workshop, press, screen_after, start_game, sweep_line,
  while_file_is_held,
}
import ./main

const warning = "Puzzles can't be saved"

test "the menu warns of a missing folder from the start, until a save succeeds" with scenarios {
  scenarios.run(main.main, autostart: false, () => {
    game = start_game("--puzzles no/x")
    menu = frame_of(game).text()
    expect menu.contains("{warning}: no such file or folder.") and menu.contains("0 of 12 solved")
    press(game, "{make_sweep_in_workshop}kMine\r", "Not saved")
    expect screen_after(game, "nqyq") == menu

    scenarios.main_host().run_function(() => io.make_folders("no"))
    press(game, "{make_sweep_in_workshop}kMine\r", "Saved “Mine”")
    expect not frame_of(game).text().contains(warning)
    expect not screen_after(game, "\rmqq").contains(warning)
  })
}

test "the menu warns of a read-only file or folder, whose puzzles can be won" with scenarios {
  scenarios.run(main.main, autostart: false, () => {
    write_file("day/puzzles", sweep_line)
    is_file = each(true, false)
    scenarios.main_host().run_function(() => {
      if is_file {
        file_details.chmod("day/puzzles", 0o444)
      } else {
        file_details.chmod("day", 0o555)
      }
    })

    game = start_game("--puzzles day/puzzles")
    press(game, "", "{warning}: access is denied.")
    press(game, "", "0 of 13 solved")
    press(game, "{end_key}\rh ", "Solved!")
  })
}

type Access = missing | read_only | writable

// Lays out day/puzzles, and a link to it.
fn set_up_day(folder: Access, file: Access) {
  scenarios.main_host().run_function(() => {
    file_details.make_symlink("day/puzzles", "link")
    if folder == :missing { return }
    io.make_folders("day")
    if file != :missing { io.save("day/puzzles", sweep_line) }
    if file == :read_only { file_details.chmod("day/puzzles", 0o444) }
    if folder == :read_only { file_details.chmod("day", 0o555) }
  })
}

// Every name on the disk, hidden or not, and the puzzles' text.
fn disk_contents() -> (List<Text>, Text?) {
  entries = scenarios.main_host().run_function(() => io.walk(".", _ => true))
  (entries.map(entry => entry.name), read_file("day/puzzles"))
}

test "the menu warns exactly if a save would fail, and finding out changes nothing" with scenarios {
  scenarios.run(main.main, autostart: false, () => {
    set_up_day(folder: each(Access.all), file: each(Access.all))
    before = disk_contents()
    game = start_game("--puzzles {each("day/puzzles", "link")}")
    has_warned = frame_of(game).text().contains(warning)
    expect disk_contents() == before

    outcome = screen_after(game, "{make_sweep}kTwo\r")
    expect outcome.contains("Not saved") == has_warned
    expect outcome.contains("Saved “Two”") == not has_warned
  })
}

test "a game starts at once, with no warning, while another holds the file" with scenarios {
  scenarios.run(main.main, autostart: false, () => {
    while_file_is_held(() => { expect not frame_of(start_game()).text().contains(warning) })
  })
}
