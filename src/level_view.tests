// These tests read the drawn level back, and compare it with a plain version of the game's rules.
import colors { ColorSupport }
import ./board { Board, Seed }
import ./design { Draft }
import ./entry_grid { Direction }
import ./keyboard { down, left, right }
import ./levels
import ./play
import ./player { Player, dust_after }
import ./rule { Entry, Row }
import ./samples { Dice, level_board, solved, titled }
import ./screen_reader { Screen, message_on, neighborhood }

fn drawn(shown: Play, has_colors: Bool = true) -> Frame {
  var frame = paint.blank((80, 24))
  draw(edit frame, shown, 1, has_colors)
  frame
}

fn seen_on(terminal: ColorSupport, shown: Play) -> Screen {
  screen_reader.on_terminal(drawn(shown, has_colors: terminal != :no_color), terminal)
}

// Works out a history from the table that's on the screen, as a player could by hand.
fn by_hand(screen: Screen, start: Row, steps: Size) -> List<Row> {
  results = screen.results()
  var rows = [start] + List<Row>()
  for step in 0..steps {
    rows.push(List.filled_by(start.size, column => {
      results.get(neighborhood(rows[step], column)) else panic("an entry isn't on the screen")
    }))
  }

  rows
}

fn expect_table(screen: Screen, shown: Play) {
  played = shown.attempt.level
  lines = screen.rule_table()
  expect lines.size == played.palette.size.pow(3)
  expect Set.of(lines.map(line => line.entry)).size == lines.size
  for line in lines {
    expect line.result == shown.attempt.rule.color(line.entry)
    expect line.is_starred == (line.result != played.starting_rule.color(line.entry))
    expect line.is_boxed == (shown.selected_entry() == line.entry)
  }
}

// The cursor and the arrows above it cover any •.
fn expected_mark(shown: Play, rows: [Row], spot: Spot, has_colors: Bool) -> Text {
  cursor = shown.cursor.spot
  if shown.cursor.side == :histories and spot.example == cursor.example {
    if spot == cursor {
      return if has_colors { "[]" } else { "<" }
    }

    if spot.step + 1 == cursor.step and (spot.column - cursor.column).abs() <= 1 {
      return ["↘", "↓", "↙"][spot.column + 1 - cursor.column]
    }
  }

  if spot.step == 0 { return "" }
  if shown.selected_entry() == neighborhood(rows[spot.step - 1], spot.column) { "•" } else { "" }
}

fn expect_histories(screen: Screen, shown: Play) {
  examples = shown.attempt.level.examples
  histories = screen.histories()
  expect histories.size == examples.size
  for index, seen in histories {
    example = examples[index]
    rows = by_hand(screen, example.start, example.steps)
    expect seen.rows.map(cells => cells.size) == rows.map(row => row.size)
    for step, cells in seen.rows {
      for column, cell in cells {
        expect cell.color == rows[step][column]
        spot = Spot { example: index, step, column }
        expect cell.mark == expected_mark(shown, rows, spot, screen.has_colors)
      }
    }

    ending = rows[example.steps]
    expect seen.goal == example.target
    expect seen.crosses == List.filled_by(ending.size, at => ending[at] != seen.goal[at])
    expect seen.is_met == (ending == seen.goal)
  }
}

fn expect_drawn(shown: Play, screen: Screen) {
  expect_table(screen, shown)
  expect_histories(screen, shown)
}

test "every level shows its table, histories and goals in their colors, on every terminal" {
  index = each(0..levels.all.size)
  var shown = if each(false, true) {
    solved(levels.all[index])
  } else {
    Play.new(levels.all[index])
  }

  shown.apply(:go(:switch_side))
  for terminal in screen_reader.terminals { expect_drawn(shown, seen_on(terminal, shown)) }
}

test "gold closes a gap from the left, and blue from the right" {
  screen = seen_on(each(screen_reader.terminals), solved(titled("Meet halfway")))
  expect screen.histories()[0].colors()[..3]
    == ["G....B", "GG..BB", "GGGBBB"].map(row => rule.parse_row(row))
}

test "the • marks move along with a stripe" {
  var shown = solved(titled("Move the stripe"))
  shown.apply(:go(:select_entry(Entry { left: :gold, own: :empty, right: :empty })))
  rows = Screen.new(drawn(shown)).histories()[0].rows
  expect rows.map(cells => cells.find_where(cell => cell.mark == "•")) == [none, 4, 5, 6, 7, 8]
}

// Selects a cell, and perhaps changes its entry.
data Poke { example: u8, step: u8, column: u8, changes: Bool, then: Direction? }
type Pokes = List<Poke> where it.size <= 12

test "the screen follows any edits" (level_choice: u8, pokes: Pokes) {
  played = levels.all[level_choice % levels.all.size]
  var shown = Play.new(played)
  for poke in pokes {
    example = poke.example % played.examples.size
    step = poke.step % (played.examples[example].steps + 1)
    column = poke.column % played.examples[example].start.size
    shown.apply(:go(:select_cell(Spot { example, step, column })))
    if poke.changes { shown.apply(:change) }
    if poke.then is some(direction) { shown.apply(:go(:move(direction))) }
    expect_drawn(shown, Screen.new(drawn(shown)))
  }
}

test "without colors, the selected cell's color can still be read" {
  var shown = Play.new(titled("Meet halfway"))
  shown.apply(:go(:select_cell(Spot { example: 0, step: 0, column: 5 })))
  expect seen_on(:no_color, shown).histories()[0].rows[0][5].color == :blue
}

fn expect_playable(made: Draft) {
  kept = design.to_level(made, "Mine")
  for shown in [Play.new(kept), solved(kept)] {
    frame = drawn(shown)
    expect_drawn(shown, Screen.new(frame))
    message = if shown.attempt.is_won() { "Solved! {kept.lesson}" } else { kept.task }
    expect message_on(frame.text()) == message
  }
}

test "the narrowest, widest and longest examples fit side by side" {
  (made, widest) =
    each((level_board("Dust", ".G.>."), 24), (level_board("Meet halfway", ".G.>B"), 15))
  widths = each([3, 3, widest], [widest, 3, 3], [4, 5, 4])
  seeds = widths.map(width => Seed { start: rule.one_gold_cell(width), steps: 12 })
  expect_playable(Draft(Board { ..made, seeds }))
}

test "whatever a visitor makes is drawn as any level is" (dice: Dice) {
  if not design.is_already_won(dice.draft()) { expect_playable(dice.draft()) }
}

test "a selected cell shows its parents, its entry, and the other cells that the entry made" {
  expect dust_after("\t").lines()[3..15] == [
    " your rule (L left, S self, R right)",
    "                start                 start                 start",
    " L S R          · ·↘█↓·↙· ██████· ·   · ████· · ██· · ██·   ██· · ████████· · ██",
    " · · · →·       · · []· · ██████· ·   · ████· · █•· · █•·   █•· · ████████· · █•",
    "                · · █•· · ██████· ·   · ████· · █•· · █•·   █•· · ████████· · █•",
    " · · ██→·       · · █•· · ██████· ·   · ████· · █•· · █•·   █•· · ████████· · █•",
    "                    ✗                           ✗     ✗     ✗                 ✗",
    " ██· · →·       · · · · · ██████· ·   · ████· · · · · · ·   · · · ████████· · ·",
    "                goal                  goal                  goal",
    " ██· ██→·",
    "╭─────────╮",
    "│· ██· →██│",
  ]
  expect dust_after("\t").contains("boxed entry: gold between empty and empty stays gold.")
}

test "every level shows its task, and its lesson only once it's won" {
  played = each(levels.all)
  var player = Player.in_level(played.title)
  expect message_on(player.look()) == played.task
  player.win_by_hints()
  expect message_on(player.look()) == "Solved! {played.lesson}"
}

test "the status line describes the boxed entry, and the help says where Tab goes" {
  (keys, status, help) = each(
    (
      "{down} ",
      "This entry: empty between empty and gold becomes gold. It made each • cell.",
      "Tab cells",
    ),
    ("\t", "Made by the boxed entry: gold between empty and empty stays gold.", "Tab table"),
    ("w", "This entry: empty between empty and empty stays empty.", "x random rule"),
    ("w{down}{down} ", "This entry: empty between gold and empty becomes gold.", "x random rule"),
  )
  lines = dust_after(keys).lines()
  expect lines[22].trim() == status and lines[23].contains(help)
}

test "the table's heading and labels, and the status line, show wherever the box is" {
  var player = Player.in_level(each("Dust", "Meet halfway"))
  _ = player.press(each("", "w"))
  entries = player.screen().rule_table()
  for entry in entries {
    lines = player.click(entry.column - 1, entry.row).lines()
    expect player.screen().boxed_line()?.entry == entry.entry
    expect lines[3] == " your rule (L left, S self, R right)"
    expect lines[22].starts_with(" This entry: ") and lines[22].ends_with(".")

    // Each letter is above its cell, in this entry's column of the table.
    labels = lines[entries[0].row - 1].char_list()
    expect [7, 5, 3].map(back => labels[entry.column - back]) == ['L', 'S', 'R']
  }
}
