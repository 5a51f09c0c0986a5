// Runs whole games on one simulated machine, so that they share its disk.
import io
import extra/tui { Frame }
import server/scenarios { HostProcess, becomes_true, start_command }
import ./keyboard { down, home_key, right }

pub fn frame_of(game: HostProcess) -> Frame {
  var pane = tui.Pane.new(80, 24, 0)
  _ = pane.push(game.terminal_output().bytes)
  pane.frame(0)
}

// Types the keys, and waits for the screen to show the text.
pub fn press(game: HostProcess, keys: Str, wanted: Str) {
  game.type_text(keys)
  expect becomes_true(1s, () => frame_of(game).text().contains(wanted))
}

// Types the keys, and returns the screen once they've had time to work.
pub fn screen_after(game: HostProcess, keys: Str) -> Text {
  game.type_text(keys)
  scenarios.wait(200ms)
  frame_of(game).text()
}

pub fn start_game(arguments: Str = "--puzzles puzzles") -> HostProcess {
  game = start_command(arguments, has_terminal: true)
  press(game, "", "WRITE THE LOCAL RULE")
  game
}

type Abandoned {}

// Holds the file meanwhile, as a game does in the middle of its save, and leaves it as it was.
pub fn while_file_is_held(meanwhile: fn()) {
  scenarios.main_host().run_function(() => {
    io.save_with("puzzles", _ => {
      meanwhile()
      fail Abandoned {}
    }) catch Abandoned(_) {}
  })
}

// From the menu, these go to Dust and make a puzzle in its workshop.
const to_dust = "{home_key}\r"
pub const make_sweep = to_dust + "h m"

// This makes the same puzzle, and leaves Dust untouched.
pub const make_sweep_in_workshop = to_dust + "m\t "

pub const make_flips =
  to_dust + "m" + " {down}".repeat(8) + "\t" + (right.repeat(10) + "-").repeat(2)

pub const sweep_line = `"One" | ..G..GGG.. 3 | .GG..G..G. 3 | G..GGGG..G 3 | .G.>. | 2 colors`
