// The file that holds visitors' puzzles between games. Several games may share it.
import io
import ./level { Level }
import ./puzzle_text

// A save that has already replaced the file may wait this long to get it again, and sync it.
const max_wait_to_finish = 5s

// Another game is saving. Nothing was written, so it's safe to try again.
pub data Held {}

pub fn load(path: Path) -> List<Level> {
  claim never uses files except [files.read]

  puzzle_text.parse(io.read(path) catch io.Error { reason: :missing, .. } { [] })
}

type Abandoned {}

// Says why no save can succeed, if the folder is missing, or it or the file is read-only. It finds
// out by beginning a save and abandoning it, which never waits.
pub fn why_unsavable(path: Path) -> Text? {
  io.save_with(path, _ => fail Abandoned {}) catch e {
    if e is io.Error(failure) and failure.reason is :missing | :denied | :read_only {
      return "{failure.reason}"
    }
  }

  none
}

// Once this returns, the puzzle is on the disk. It replaces the file in one step, because a crash
// in the middle of an append could leave half a line, which would stop every later game.
pub fn add(path: Path, kept: Level) {
  claim if succeeds { io.update returned _ }
  claim never uses files except [io.update]

  var proposed: List<u8>? = none
  io.update(path, wait: 0s, contents => {
    longer = puzzle_text.with_puzzle(contents else [], kept)
    proposed = longer
    longer
  }) catch io.Error(failure) {
    if proposed is none and failure.reason == :busy { fail Held {} }

    // The last sync can fail when the new file is already in place. Taking the line out again might
    // remove another game's that looks the same, so finish the save instead.
    wanted = proposed else fail failure
    io.update(path, wait: max_wait_to_finish, contents => {
      if contents is some(found) and found.starts_with(wanted) { return copy found }
      fail failure
    })
  }
}
