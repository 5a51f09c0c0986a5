// Types into the built program, PROGRAM, on a terminal of its own, and checks what it draws.
//
// Keep this to what needs the real terminal, disk or speed. Test whole screens with a ui.Session.
import exec
import io
import net
import settings
import system
import tasks
import extra/tui

// Plays the program's output on `screen`, which is a terminal emulator, until that shows `text`.
fn wait_for(terminal: net.Conn, edit screen: tui.Pane, text: Str) {
  while not screen.frame(0).text().contains(text) {
    output = tasks.limit_waits(10s, () => terminal.next()) catch _ { none }
    _ = screen.push(output else panic("it didn't show {text}, but {screen.frame(0).text()}"))
  }
}

type Game { child: exec.Child, screen: tui.Pane }

fn Game.new(command: exec.Command) -> Game {
  options = exec.Start {
    input: :terminal,
    output: :terminal,
    rows: 24,
    columns: 80,
    input_permit: exec.any_input(),
  }

  :started(child) = exec.start(command, options) else panic("it didn't start")
  var game = Game { child, screen: tui.Pane.new(80, 24, 0) }
  game.press("", "WRITE THE LOCAL RULE")
  game
}

fn Game.press(edit self, keys: Str, wanted: Str) {
  terminal = Exec.stream(@child, :input) else panic("it has no terminal")
  terminal.add(keys.bytes)
  wait_for(terminal, edit @screen, wanted)
}

// Quits from the menu, by keys that include the answer if it will ask.
fn Game.quit(self, keys: Str) {
  terminal = Exec.stream(@child, :input) else panic("it has no terminal")
  terminal.add(keys.bytes)

  // Read to the end, since it can't end while the terminal's buffer is full.
  while tasks.limit_waits(10s, () => terminal.next()) is not none {}
  if not exec.wait_for_end(@child) is :exited(0) { panic("it didn't end cleanly") }
}

fn win_a_level(program: system.Setting) {
  var game = Game.new("{program}")
  game.press("\r", "Level 1: Dust")
  game.press("\t ", "Solved!")
  game.press("q", "1 of 12 solved")
  game.quit("qy")
}

// The program's limits have to allow the file in a folder that's newer than the program.
fn save_while_the_folder_comes_and_goes(program: system.Setting) {
  io.make_folders("day")
  var game = Game.new("{program} --puzzles day/puzzles")
  io.remove("day")
  game.press("\rh mkOne\r", "Not saved")
  io.make_folders("day")
  game.press("y", "1 of 13 solved")
  game.quit("qy")

  var next = Game.new("{program} --puzzles day/puzzles")
  next.press("", "0 of 13 solved")
  next.quit("q")
}

fn warn_of_a_missing_folder(program: system.Setting) {
  var game = Game.new("{program} --puzzles no/x")
  game.press("", "Puzzles can't be saved: no such file or folder.")
  game.press("\rh mkMine\r\r", "Not saved")
  io.make_folders("no")
  game.press("y", "Saved “Mine”")
  game.quit("qy")
}

// Each of these has as many cells, steps and letters as it can.
fn save_after_a_thousand_puzzles(program: system.Setting) {
  line =
    `"123456789012345678" | G..B...G.. 12 | BG..G.BB 12 | GBG 12 | G..>B B..>G .G.>. | 3 colors`
  io.save("many", "{line}\n".repeat(1000))
  var game = Game.new("{program} --puzzles many")
  game.press("\x1b[F\r", "Level 1012: 123456789012345678")
  game.press("h h h mkNewest\r", "1013  Newest")
  game.quit("qy")
}

// The head start changes all 27 entries, so that each gives the color after its own.
fn save_after_a_thousand_head_starts(program: system.Setting) {
  var given = List<Text>()
  for (own, next) in [(".", "G"), ("G", "B"), ("B", ".")] {
    for left in ".GB".chars {
      for right in ".GB".chars { given.push("{left}{own}{right}>{next}") }
    }
  }

  examples = "G..B...G.. 12 | BG..G.BB 12 | GBG 12"
  line = "\"123456789012345678\" | {examples} | {given.join(" ")} then G..>. | 3 colors"
  io.save("given", "{line}\n".repeat(1000))
  var game = Game.new("{program} --puzzles given")
  game.press("\x1b[F\rh h ", "Solved!")
  game.press("mb kNewest\r", "1013  Newest")
  game.quit("qy")

  var next = Game.new("{program} --puzzles given")
  next.press("\x1b[F\r", "Level 1013: Newest")
  next.press("h ", "Solved!")
  next.press("q", "1 of 1013 solved")
  next.quit("qy")
}

fn main() {
  program = settings.text("PROGRAM") else panic("PROGRAM isn't set")
  win_a_level(program)
  save_while_the_folder_comes_and_goes(program)
  warn_of_a_missing_folder(program)
  save_after_a_thousand_puzzles(program)
  save_after_a_thousand_head_starts(program)
}
