// What each cell of a history shows: its color, and what it has to do with the selection.
import ./puzzle { Puzzle, Spot }
import ./rule { Color }

// The parents are the three cells that the selected cell's entry looked at.
pub type Mark = cursor | left_parent | middle_parent | right_parent | from_selected_entry

pub data Cell { color: Color, mark: Mark? }

// The cell has the color that the table gives it. Unless the cursor's marks are in the way, it's
// marked exactly if the selected entry produced it.
pub spec fn is_truthful(cell: Cell, shown: Puzzle, spot: Spot) -> Bool {
  example = shown.attempt.level.examples.get(spot.example) else return false
  tried = shown.attempt.rule
  is_from_selected = spot.step > 0
    and shown.selected_entry() is some(entry)
    and rule.is_cause(entry, tried, example.start, spot.step, spot.column)

  cell.color == rule.color_after(tried, example.start, spot.step, spot.column)
    and cell.mark
      == (cursor_mark(shown, spot) else if is_from_selected { :from_selected_entry } else { none })
}

// Returns an example's starting row, and then the row after each step.
pub fn rows(shown: Puzzle, example: Size) -> List<List<Cell>> {
  require example < shown.attempt.level.examples.size

  claim result.size == shown.attempt.level.examples[example].steps + 1
  claim every row in result { row.size == shown.attempt.level.examples[example].start.size }
  claim every step, row in result {
    every column, cell in row { is_truthful(cell, shown, Spot { example, step, column }) }
  }

  selected = shown.selected_entry()
  colors = shown.attempt.level.examples[example].history(shown.attempt.rule)
  List.filled_by(colors.size, step => List.filled_by(colors[step].size, column => {
    is_from_selected = step > 0 and selected == rule.entry_at(colors[step - 1], column)
    mark = cursor_mark(shown, Spot { example, step, column })
    Cell {
      color: colors[step][column],
      mark: mark else if is_from_selected { :from_selected_entry } else { none },
    }
  }))
}

fn cursor_mark(shown: Puzzle, spot: Spot) -> Mark? {
  claim (result == :cursor) == (shown.side == :histories and spot == shown.spot)
  claim result != :from_selected_entry

  // Each of the selected cell's parents has its own arrow, and no other cell has one.
  spec is_above = shown.side == :histories
    and spot.example == shown.spot.example
    and spot.step == shown.spot.step - 1
  claim (result == :left_parent) == (is_above and spot.column == shown.spot.column - 1)
  claim (result == :middle_parent) == (is_above and spot.column == shown.spot.column)
  claim (result == :right_parent) == (is_above and spot.column == shown.spot.column + 1)

  cursor = shown.spot
  if shown.side != :histories or spot.example != cursor.example { return none }
  match (spot.step - cursor.step, spot.column - cursor.column) {
    (0, 0) => :cursor
    (-1, -1) => :left_parent
    (-1, 0) => :middle_parent
    (-1, 1) => :right_parent
    else => none
  }
}
