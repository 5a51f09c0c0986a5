import system { FakeDisk }
import ./design
import ./samples { kept_dust }

with Fs, Disk, FileInfo, FileControl = FakeDisk.new()

// Returns whether the game would say that the puzzle is saved.
fn is_saved(name: design.Name) -> Bool {
  add("puzzles", kept_dust(name)) catch _ { return false }
  true
}

test "a missing file has no puzzles, but one that can't be read is an error" {
  expect load("puzzles").is_empty() and Fs.files.is_empty()
  add("puzzles", kept_dust("One"))
  Fs.denied = ["puzzles"]
  expect load("puzzles") fails io.Error { reason: :denied, .. }
}

test "a read-only disk is a reason to warn" {
  Disk.draft.answer_next(:failed(:read_only))
  expect why_unsavable("puzzles") == "the disk is read-only"
  expect why_unsavable("puzzles") is none and Fs.files.is_empty()
}

test "a save to a full disk, or after a bad line, leaves the file as it was" {
  add("puzzles", kept_dust("One"))
  if each(true, false) { Fs.free_bytes = 0 } else { io.append_lines("puzzles", "nonsense\n") }
  before = io.read("puzzles")
  expect not is_saved("Two") and io.read("puzzles") == before
}

test "whichever step of a save fails, the file has the puzzle exactly if it's said to be saved" {
  earlier = List.filled(each(0, 1), kept_dust("One"))
  for kept in earlier { add("puzzles", kept) }
  Fs.failing_changes = [each(0..10)]
  wanted = if is_saved("Two") { earlier + [kept_dust("Two")] } else { earlier }
  expect load("puzzles") == wanted
  Disk.restart(each(0..10))
  expect load("puzzles") == wanted
}

test "a power cut at any step of a save loses no saved puzzle, and leaves no half of one" {
  add("puzzles", kept_dust("One"))
  Disk.power_loss_after = each(0..10)
  was_saved = is_saved("Two")
  Disk.restart(each(0..10))
  found = load("puzzles")
  expect found == [kept_dust("One"), kept_dust("Two")]
    or (not was_saved and found == [kept_dust("One")])
}
