// The course of a save, from the Enter that ends a puzzle's name. Each try ends in one of three
// ways:
// - The puzzle is in the file, or there's no file. It's then listed in the menu.
// - Another game has the file. The save waits, and is resumed until its deadline.
// - It has failed. The visitor is asked whether to begin again.
import io
import tasks
import extra/term_ui as ui
import ./app { App }
import ./level { Level }
import ./play { Play }
import ./puzzle_file { Held }
import ./puzzle_text { BadLine }

const max_wait_for_other_game = 5s
const time_between_tries = 20ms

// The puzzle whose save is waiting, or has failed.
spec fn unsaved_puzzle(game: App) -> Level? {
  match game.focus {
    :waiting_save(made, _) | :question(:save_again(made, _)) => made
    else => none
  }
}

// If there was such a puzzle, it's now in the menu or still on offer, exactly as it was.
pub spec fn has_held_on(before: App, after: App) -> Bool {
  made = unsaved_puzzle(before) else return true
  after.plays == before.plays + [Play.new(made)] or unsaved_puzzle(after) == made
}

// If the workshop is still open, it has the same draft, undos and selection.
pub spec fn has_same_workshop(before: App, after: App) -> Bool {
  (:workshop(was), :workshop(now)) = (before.screen, after.screen) else return true
  now.draft == was.draft and now.earlier == was.earlier and now.cursor == was.cursor
}

pub fn begin(edit game: App, made: Level) {
  try_once(edit game, made, deadline: ui.elapsed() + max_wait_for_other_game)
}

// A save waits on this timer, and not inside an event. Otherwise the keys that were pressed
// meanwhile would pile up, and could answer "Not saved" before it's been seen.
pub fn is_due(game: App) -> Bool {
  game.focus is :waiting_save(_, _) and ui.every("save", time_between_tries)
}

pub fn resume(edit game: App) {
  claim game.plays.starts_with(old game.plays) and has_held_on(old game, game)
  claim has_same_workshop(old game, game)
  claim before App.keep(_, kept) {
    old game.file is none or puzzle_file.add(kept: kept) returned _
  }

  if game.focus is :waiting_save(made, deadline) { try_once(edit game, made, deadline) }
}

fn try_once(edit game: App, made: Level, deadline: Duration) {
  if game.file is some(path) {
    // A panic would take this event back, and a save that was waiting would then run a second time.
    tasks.isolated(() => puzzle_file.add(path, made)) catch e {
      reason: Text = match e {
        Held(_) if ui.elapsed() < deadline => {
          game.focus = :waiting_save(made, deadline)
          return
        }
        Held(_) => "it's busy"
        io.Error(failure) => "{failure.reason}"
        BadLine(bad) => "line {bad.number} of the file is damaged"
        tasks.StopReport(_) => "a bug stopped the save"
      }

      game.focus = :question(:save_again(made, reason))
      return
    }
  }

  game.keep(made)
}
