// local-rule [--puzzles FILE]
//
// Runs the game on the terminal until the player quits.
import cli
import io
import screen_io { ScreenIo }
import system
import terminal
import extra/term_ui as ui
import ./app { App }
import ./puzzle_file
import ./puzzle_text { BadLine }
import ./view

// Write the Local Rule: fill in one small table so that rows of cells evolve into their goals.
data Options {
  puzzles: cli.File?,  // save visitors' puzzles in FILE, and offer those that it has
}

Options is cli.Cli { puzzles as "--puzzles FILE" }

// How long the program has to finish after a signal such as SIGTERM.
const time_to_stop = 5s

// Takes over the terminal, runs the view until it ends, and then puts the terminal back.
fn run_on_screen(edit app: App) -> ui.Ending {
  has_colors = terminal.palette(:output) is not :plain | :no_color
  (ending, received) = terminal.full_screen(time_to_stop, screen => with ScreenIo = screen.io() {
    ui.run(edit app, (edit draft, edit provider) => with ui.View = edit provider {
      view.show(edit draft, has_colors)
    })
  })

  // If a signal stopped the program, it exits by that signal once main has returned.
  if received is some(signal) { Signals.exit_with_signal(signal) }
  ending
}

fn new_game(puzzles: cli.File?) -> App {
  file = puzzles else return App.new()
  App.new(puzzle_file.load(file.path()), file.path(), puzzle_file.why_unsavable(file.path()))
}

pub fn main() -> u8 {
  options = cli.read<Options>("local-rule") catch e { return cli.report(e) }
  var app = new_game(options.puzzles) catch e {
    return match e {
      io.Error(failure) => io.report(1, "local-rule: can't read the puzzles: {failure}")
      BadLine(bad) => io.report(
        1,
        "local-rule: line {bad.number} of the puzzles: {system.unquoted_line(bad.reason)}",
      )
    }
  }

  ending = run_on_screen(edit app) catch e {
    return io.report(1, "local-rule: can't use the terminal: {e}")
  }

  match ending {
    :quit => 0
    :interrupted => 130  // as a shell reports Ctrl-C
  }
}
