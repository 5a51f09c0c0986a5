// These tests give a head start by the workshop's keys, and read the screen back.
import ./keyboard { backspace, up }
import ./levels
import ./player { Player }
import ./rule { Color, Entry, Row, Rule }
import ./samples
import ./screen_reader { neighborhood }

// The entries on the screen that change their cell, as in "G..>G .G.>.".
fn Player.shown_table(edit self) -> Text {
  @screen()
    .rule_table()
    .filter(line => line.result != line.entry.own)
    .map(line => rule.change_text(line.entry, line.result))
    .join(" ")
}

// The entries that have a star, in the same form.
fn Player.stars(edit self) -> Text {
  @screen()
    .rule_table()
    .filter(line => line.is_starred)
    .map(line => rule.change_text(line.entry, line.result))
    .join(" ")
}

// Keeps the puzzle and opens it, which has to be with no stars and no edits used.
fn Player.keep_and_open(edit self, allowance: Size) {
  opened = @press("kMine\r\r")
  expect opened.contains(": Mine") and opened.contains("Edits used: 0 of {allowance}")
  expect @stars() == "" and not opened.contains("Solved!")
}

fn Player.wins_by(edit self, changes: Str) -> Bool {
  @set_entries(changes)
  @look().contains("Solved!")
}

fn after_dust() -> Player {
  var player = Player.in_level("Dust")
  expect player.wins_by(".G.>.")
  player
}

const growing_goals = ".....GGGGG .GGGGG..G. ...GGGGGGG"

test "Broken conveyor is kept as a puzzle of three edits" {
  var player = Player.in_level("Broken conveyor")
  broken = player.shown_table()
  _ = player.press("mb")
  expect player.stars() == ""
  player.set_entries("GB.>G .BG>. B.G>B")
  expect player.stars().words().list().sorted() == [".BG>.", "B.G>B", "GB.>G"]

  player.keep_and_open(3)
  expect player.shown_table() == broken
  expect player.game.play().attempt.rule == samples.titled("Broken conveyor").starting_rule
  expect [0, 1, 2].map(example => player.rows(example).last() else "").join(" ")
    == "....GBB ...GBG. ....G.G"
  expect player.goals().join(" ") == "....GGB ....BG. ..B.G.G"
  player.win_by_hints()
}

test "a given entry costs an edit only once it's changed, and a reset goes back to it" {
  var player = after_dust()
  _ = player.press("mb")
  player.set_entries("G..>G")
  _ = player.press("kBb\r")
  expect player.highlighted() == "13  Bb"
  expect player.press("\r").contains("Edits used: 0 of 1")
  expect player.shown_table() == ".G.>." and player.stars() == ""
  expect player.goals().join(" ") == growing_goals

  player.set_entries(".G.>G")
  expect player.stars() == ".G.>G" and player.look().contains("Edits used: 1 of 1")
  expect player.press("r").contains("Edits used: 0 of 1") and player.shown_table() == ".G.>."
  expect player.wins_by("G..>G")
}

test "stars and Backspace go by the starting table, and b takes one undo if it's a change" {
  var player = after_dust()
  _ = player.press("m")
  expect player.stars() == ".G.>."
  expect player.press("b").contains("will begin with this table") and player.stars() == ""
  expect player.press("b").contains("already the starting table") and player.stars() == ""
  player.set_entries(".G.>G")
  expect player.stars() == ".G.>G"
  _ = player.press(backspace)
  expect player.shown_table() == ".G.>." and player.stars() == ""

  expect not player.press("uuu").contains("nothing to undo")
  expect player.shown_table() == ".G.>." and player.stars() == ".G.>."
  expect player.press("u").contains("nothing to undo")
}

test "an entry that produced no cell is given as it was at b, and takes no edit" {
  var player = Player.in_level("Meet halfway")
  _ = player.press("m")
  player.set_entries("BBB>.")
  _ = player.press("b")
  player.set_entries("G..>G BBB>G")
  player.keep_and_open(1)
  expect player.shown_table() == "BBB>."
  expect player.goals().join(" ") == "GGGG.B GGGGG.B .GGGG.B."
}

test "a later b replaces an earlier one, and the next visit has no head start" {
  var player = after_dust()
  _ = player.press("mb")
  player.set_entries("G..>G")
  _ = player.press("b")
  player.set_entries(".GG>.")
  player.keep_and_open(1)
  expect player.shown_table() == "G..>G .G.>."
  expect player.goals().join(" ") == ".....G..GG ....GG..G. ...G..GGGG"

  _ = player.press("m")
  expect player.stars() == "G..>G .G.>."
  player.keep_and_open(2)
  expect player.game.play().attempt.rule == Rule.still()
  expect player.goals().join(" ") == growing_goals
}

test "with a head start, the goals can be the starting rows" {
  var player = after_dust()
  _ = player.press("mb")
  player.set_entries(".G.>G")
  player.keep_and_open(1)
  expect player.goals().join(" ") == "..G..GGG.. .GG..G..G. G..GGGG..G"
  expect player.wins_by(".G.>G")
}

test "leaving asks first if b would be lost, and b does nothing in the level" {
  var player = after_dust()
  won = player.look()
  asked = player.press("mbq")
  expect asked.contains("lose your changes?") and player.press("b") == asked
  expect player.press("nuq") == won and won.contains("Edits used: 1 of 1")
  expect player.press("b") == won
}

test "b does nothing in the menu or the playground" {
  var player = after_dust()
  before = player.press(each("q", "w"))
  game = copy player.game.plays
  expect player.press("b") == before and player.game.plays == game
}

test "b leaves the selection and the histories alone, and takes no undo if nothing is changed" {
  var player = Player.in_level("Dust")
  before = player.press("m{each("", "\t", "\t{up}")}").lines()[..22].join("\n")
  after = player.press("b")
  expect after.starts_with(before) and after.contains("already the starting table")
  expect player.press("u").contains("nothing to undo")
  expect player.press("q").contains("Level 1: Dust")
}

test "a puzzle that its head start would win is refused, with the true reason" {
  var player = after_dust()
  _ = player.press("mb")

  // No cell is produced by this entry.
  player.set_entries(each("", "G.G>G"))
  expect player.press("k").lines()[22]
    == " Not kept: the starting table gives these last rows, so it would already win."
}

test "the workshop and its help mention b, and both still fit" {
  var player = Player.in_level(each("Dust", "Meet halfway"))
  expect player.press("m").lines()[23]
    == " ←↑↓→ move  Space change  Tab cells  u undo  b begin  k keep  q back  ? all keys"
  help = player.press("?")
  expect help.contains(" b                     Begin here: make this the player's starting table")
  expect help.contains("End the game at once") and help.contains("Any key closes this list")
}

// A plain version of the workshop's two tables.
type Table = Map<Entry, Color>
data Tables { present: Table, starting: Table }

fn Tables.is_starred(self, entry: Entry) -> Bool { @present.get(entry) != @starting.get(entry) }

// Returns the last row, and the entries that produced some cell on the way.
fn by_hand(tried: Table, start: Row, steps: Int) -> (Row, List<Entry>) {
  var row = start, used = List<Entry>()
  for _ in 0..steps {
    entries = List.filled_by(row.size, column => neighborhood(row, column))
    row = entries.map(entry => tried.get(entry) else panic("there's no such entry"))
    used += entries
  }

  (row, used)
}

// Keeps the puzzle, and compares it with the one that these tables should make.
fn Player.expect_kept(edit self, tables: Tables) {
  var goals = List<Row>(), edits = Set<Entry>(), is_won = true
  for history in @screen().histories() {
    (start, steps) = (history.rows[0].map(cell => cell.color), history.rows.size - 1)
    (goal, used) = by_hand(tables.present, start, steps)
    if by_hand(tables.starting, start, steps).0 != goal { is_won = false }
    edits.extend(used.filter(entry => tables.is_starred(entry)))
    goals.push(goal)
  }

  if is_won {
    expect @press("k").contains("Not kept")
    return
  }

  @keep_and_open(edits.size)
  expect @screen().results() == tables.starting
  expect @screen().histories().map(history => history.goal) == goals
  @win_by_hints()
  expect @press("r").contains("Edits used: 0 of") and @screen().results() == tables.starting
}

type Move = change(u8) | put_back(u8) | begin_here | undo
type Moves = List<Move> where it.size <= 20

test "the tables, the stars and the kept puzzle follow a plain version of the keys" (
  level_choice: u8,
  moves: Moves,
) {
  var player = Player.in_level(levels.all[level_choice % levels.all.size].title)
  _ = player.press("h m")
  lines = player.screen().rule_table()
  still = Map.of(lines, line => (line.entry, line.entry.own))
  var tables = Tables { present: player.screen().results(), starting: still }
  var earlier = List<Tables>()
  for move in moves {
    before = copy tables
    match move {
      :change(choice) => {
        line = lines[choice % lines.size]
        _ = player.click(line.column, line.row)
        tables.present[line.entry] = match tables.present.get(line.entry) {
          some(:empty) => :gold
          some(:gold) if lines.size == 27 => :blue
          else => :empty
        }
      }
      :put_back(choice) => {
        line = lines[choice % lines.size]
        _ = player.click(line.column - 1, line.row)
        _ = player.press(backspace)
        tables.present[line.entry] = tables.starting.get(line.entry) else panic("it's missing")
      }
      :begin_here => {
        _ = player.press("b")
        tables.starting = tables.present
      }
      :undo => {
        _ = player.press("u")
        if earlier.pop() is some(past) { tables = past }
      }
    }

    if move != :undo and tables != before { earlier.push(before) }
    for line in player.screen().rule_table() {
      expect tables.present.get(line.entry) == line.result
      expect line.is_starred == tables.is_starred(line.entry)
    }
  }

  player.expect_kept(tables)
}
