// These tests give a head start by the workshop's keys, and read the screen back.
import ./levels
import ./player { Player, backspace, up }
import ./rule { Rule }

// The entries on the screen that change their cell, as in "G..>G .G.>.".
fn Player.shown_table(edit self) -> Text {
  @screen()
    .rule_table()
    .filter(line => line.result != line.entry.own)
    .map(line => rule.change_text(line.entry, line.result))
    .join(" ")
}

// The entries that have a star, in the same form.
fn Player.stars(edit self) -> Text {
  @screen()
    .rule_table()
    .filter(line => line.is_starred)
    .map(line => rule.change_text(line.entry, line.result))
    .join(" ")
}

// Keeps the puzzle and opens it, which has to be with no stars and no edits used.
fn Player.keep_and_open(edit self, allowance: Size) {
  opened = @press("kMine\r\r")
  expect opened.contains(": Mine") and opened.contains("Edits used: 0 of {allowance}")
  expect @stars() == "" and not opened.contains("Solved!")
}

fn Player.wins_by(edit self, changes: Str) -> Bool {
  @set_entries(changes)
  @look().contains("Solved!")
}

fn after_dust() -> Player {
  var player = Player.new()
  expect player.wins_by(".G.>.")
  player
}

const growing_goals = ".....GGGGG .GGGGG..G. ...GGGGGGG"

test "Broken conveyor is kept as a puzzle of three edits" {
  var player = Player.in_level(10)
  broken = player.shown_table()
  _ = player.press("mb")
  expect player.stars() == ""
  player.set_entries("GB.>G .BG>. B.G>B")
  expect player.stars().words().list().sorted() == [".BG>.", "B.G>B", "GB.>G"]

  player.keep_and_open(3)
  expect player.shown_table() == broken
  expect player.game.puzzle().attempt.rule == levels.all[9].starting_rule
  expect [0, 1, 2].map(example => player.rows(example).last() else "").join(" ")
    == "....GBB ...GBG. ....G.G"
  expect player.goals().join(" ") == "....GGB ....BG. ..B.G.G"
  while player.press("h").contains("Hint") { _ = player.press(" ") }
  expect player.look().contains("Solved!")
}

test "a given entry costs an edit only once it's changed, and a reset goes back to it" {
  var player = after_dust()
  _ = player.press("mb")
  player.set_entries("G..>G")
  _ = player.press("kBb\r")
  expect player.highlighted() == "13  Bb"
  expect player.press("\r").contains("Edits used: 0 of 1")
  expect player.shown_table() == ".G.>." and player.stars() == ""
  expect player.goals().join(" ") == growing_goals

  player.set_entries(".G.>G")
  expect player.stars() == ".G.>G" and player.look().contains("Edits used: 1 of 1")
  expect player.press("r").contains("Edits used: 0 of 1") and player.shown_table() == ".G.>."
  expect player.wins_by("G..>G")
}

test "stars and Backspace go by the starting table, and b takes one undo if it's a change" {
  var player = after_dust()
  _ = player.press("m")
  expect player.stars() == ".G.>."
  expect player.press("b").contains("will begin with this table") and player.stars() == ""
  expect player.press("b").contains("already the starting table") and player.stars() == ""
  player.set_entries(".G.>G")
  expect player.stars() == ".G.>G"
  _ = player.press(backspace)
  expect player.shown_table() == ".G.>." and player.stars() == ""

  expect not player.press("uuu").contains("nothing to undo")
  expect player.shown_table() == ".G.>." and player.stars() == ".G.>."
  expect player.press("u").contains("nothing to undo")
}

test "an entry that produced no cell is given as it was at b, and takes no edit" {
  var player = Player.in_level(8)
  _ = player.press("m")
  player.set_entries("BBB>.")
  _ = player.press("b")
  player.set_entries("G..>G BBB>G")
  player.keep_and_open(1)
  expect player.shown_table() == "BBB>."
  expect player.goals().join(" ") == "GGGG.B GGGGG.B .GGGG.B."
}

test "a later b replaces an earlier one, and the next visit has no head start" {
  var player = after_dust()
  _ = player.press("mb")
  player.set_entries("G..>G")
  _ = player.press("b")
  player.set_entries(".GG>.")
  player.keep_and_open(1)
  expect player.shown_table() == "G..>G .G.>."
  expect player.goals().join(" ") == ".....G..GG ....GG..G. ...G..GGGG"

  _ = player.press("m")
  expect player.stars() == "G..>G .G.>."
  player.keep_and_open(2)
  expect player.game.puzzle().attempt.rule == Rule.still()
  expect player.goals().join(" ") == growing_goals
}

test "with a head start, the goals can be the starting rows" {
  var player = after_dust()
  _ = player.press("mb")
  player.set_entries(".G.>G")
  player.keep_and_open(1)
  expect player.goals().join(" ") == "..G..GGG.. .GG..G..G. G..GGGG..G"
  expect player.wins_by(".G.>G")
}

test "leaving asks first if b would be lost, and b does nothing in the level" {
  var player = after_dust()
  won = player.look()
  asked = player.press("mbq")
  expect asked.contains("lose your changes?") and player.press("b") == asked
  expect player.press("nuq") == won and won.contains("Edits used: 1 of 1")
  expect player.press("b") == won
}

test "b does nothing in the menu or the playground" {
  var player = after_dust()
  before = player.press(each("q", "w"))
  game = copy player.game.puzzles
  expect player.press("b") == before and player.game.puzzles == game
}

test "b leaves the selection and the histories alone, and takes no undo if nothing is changed" {
  var player = Player.new()
  before = player.press("m{each("", "\t", "\t{up}")}").lines()[..22].join("\n")
  after = player.press("b")
  expect after.starts_with(before) and after.contains("already the starting table")
  expect player.press("u").contains("nothing to undo")
  expect player.press("q").contains("Level 1: Dust")
}

test "a puzzle that its head start would win is refused, with the true reason" {
  var player = after_dust()
  _ = player.press("mb")

  // No cell is produced by this entry.
  player.set_entries(each("", "G.G>G"))
  expect player.press("k").lines()[22]
    == " Not kept: the starting table gives these last rows, so it would already win."
}

test "the workshop and its help mention b, and both still fit" {
  var player = Player.in_level(each(1, 8))
  expect player.press("m").lines()[23]
    == " ←↑↓→ move  Space change  Tab cells  u undo  b begin  k keep  q back  ? all keys"
  help = player.press("?")
  expect help.contains(" b                     Begin here: make this the player's starting table")
  expect help.contains("End the game at once") and help.contains("Any key closes this list")
}
