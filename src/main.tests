// These tests run the real main on a fake terminal. Time is simulated, so waiting takes no time.
import sockets { FakeSignals }
import system { FakeEnv, FakeLog, FakeStdin, FakeStdout }
import unix { FakeTerminal }
import extra/tui { Frame }
import ./screen_reader { Screen }

with Env = FakeEnv.new(),
  Log = FakeLog.new(),
  Signals = FakeSignals.new(),
  Stdin = FakeStdin { input: [], stays_open: true },
  Stdout, Console = FakeStdout.new(),
  Terminal = FakeTerminal.new()

test "q quits, and the terminal is put back" {
  // If the q were lost, the program would rightly keep running.
  run_as_written()
  Stdin.after(1s, "\r\t ")
  Stdin.after(2s, "qqy")
  expect main() == 0 and Terminal.mode is :normal
  expect Stdout.out.contains("Solved!")
}

test "the terminal is asked to report clicks, and a click opens a level" {
  expect frame_after("\x1b[<0;9;14M").text().contains("Level 5: Rush hour")
  expect Stdout.out.contains("?1006h")
}

test "Ctrl-C isn't a success" {
  run_as_written()
  Stdin.after(1s, "\x03")
  expect main() == 130
}

test "Ctrl-C doesn't ask, and doesn't wait for an answer" {
  run_as_written()
  Stdin.after(1s, each("\r\t q", "\r\t qq"))
  Stdin.after(2s, "\x03")
  expect main() == 130
}

test "the terminal is put back after SIGTERM" {
  run_as_written()  // If the signal were lost, the program would rightly keep running.
  Signals.after(1s, :term)
  _ = main()
  expect Terminal.mode is :normal and Signals.exit_signal == :term
}

test "it says so if there's no terminal" {
  Terminal.attached = false
  expect main() == 1 and Log.lines.any(line => line.contains("can't use the terminal"))
}

// Returns what's on the terminal after these keys, just before the program gives it back.
fn frame_after(keys: Str) -> Frame {
  run_as_written()
  Stdout.out.clear()
  Stdin.after(1s, keys)
  Stdin.after(2s, "\x03")
  expect main() == 130
  var pane = tui.Pane.new(80, 24, 0)
  _ = pane.push(Stdout.out.cut_bytes("\x1b[?1049l").0)
  pane.frame(0)
}

// These open Sort the colors and win it. Its table never empties a cell.
const sorting_keys = "\rpp" + "h ".repeat(12)

test "a color terminal is sent the colors" {
  (name, value) = each(("COLORTERM", "truecolor"), ("TERM", "xterm-256color"), ("TERM", "xterm"))
  Env.vars["TERM"] = "xterm"
  Env.vars[name] = value
  goal = Screen.new(frame_after(sorting_keys)).histories()[0].goal
  expect goal == [:gold, :gold, :gold, :blue, :blue, :blue]
}

test "the playground splits a character between gold and blue only if there are colors" {
  has_colors = each(true, false)
  Env.vars["TERM"] = "xterm"
  if not has_colors { Env.vars["NO_COLOR"] = "1" }
  text = frame_after(sorting_keys + "w").text()
  expect text.contains("Playground") and text.contains("▀") == has_colors
}

test "Alt-Space in the playground leaves the puzzle as it was" {
  expect frame_after("\r\t w\x1b q").text().contains("Solved!")
}

test "Alt-Q in a level doesn't end the game" {
  expect frame_after("\r\t \x1bq").text().contains("Solved!")
}

test "no key does anything while Alt is held, on any screen" {
  // These go to the menu, to a level that's been won, and to its playground with a single cell.
  before = each("", "\r\t ", "\r\t ws")
  key = each("\t\r\x7f abcdefghijklmnopqrstuvwxyz".char_list())
  expect frame_after("{before}\x1b{key}").text() == frame_after(before).text()
}

test "Esc by itself goes back to the menu" {
  expect frame_after("\r\t \x1b").text().contains("1 of 12 solved")
}

test "the cursor leaves its cell's texture in sight if there are no colors" {
  Env.vars["TERM"] = "xterm"
  (name, value) = each(("NO_COLOR", "1"), ("TERM", "dumb"))
  Env.vars[name] = value
  expect frame_after("\r\t").text().contains("█<")
}
