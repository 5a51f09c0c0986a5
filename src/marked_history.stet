// What each cell of a history shows: its color, and what it has to do with the selection.
import ./board { Board, Spot }
import ./cursor { Cursor }
import ./rule { Color }

// The parents are the three cells that the selected cell's entry looked at.
pub type Mark = cursor | left_parent | middle_parent | right_parent | from_selected_entry

pub data Cell { color: Color, mark: Mark? }

// The cell has the color that the table gives it. Unless the cursor's marks are in the way, it's
// marked exactly if the selected entry produced it.
pub spec fn is_truthful(cell: Cell, shown: Board, selection: Cursor, spot: Spot) -> Bool {
  seed = shown.seeds.get(spot.example) else return false
  if not selection.is_on(shown) { return false }
  is_from_selected = spot.step > 0
    and selection.selected_entry(shown) is some(entry)
    and rule.is_cause(entry, shown.rule, seed.start, spot.step, spot.column)

  cell.color == rule.color_after(shown.rule, seed.start, spot.step, spot.column)
    and cell.mark
      == (cursor_mark(selection, spot)
        else if is_from_selected { :from_selected_entry } else { none })
}

// Returns an example's starting row, and then the row after each step.
pub fn rows(shown: Board, selection: Cursor, example: Size) -> List<List<Cell>> {
  require example < shown.seeds.size, selection.is_on(shown)

  claim result.size == shown.seeds[example].steps + 1
  claim every row in result { row.size == shown.seeds[example].start.size }
  claim every step, row in result {
    every column, cell in row {
      is_truthful(cell, shown, selection, Spot { example, step, column })
    }
  }

  selected = selection.selected_entry(shown)
  colors = shown.history(example)
  List.filled_by(colors.size, step => List.filled_by(colors[step].size, column => {
    is_from_selected = step > 0 and selected == rule.entry_at(colors[step - 1], column)
    mark = cursor_mark(selection, Spot { example, step, column })
    Cell {
      color: colors[step][column],
      mark: mark else if is_from_selected { :from_selected_entry } else { none },
    }
  }))
}

fn cursor_mark(selection: Cursor, spot: Spot) -> Mark? {
  claim (result == :cursor) == (selection.side == :histories and spot == selection.spot)
  claim result != :from_selected_entry

  // Each of the selected cell's parents has its own arrow, and no other cell has one.
  spec is_above = selection.side == :histories
    and spot.example == selection.spot.example
    and spot.step == selection.spot.step - 1
  claim (result == :left_parent) == (is_above and spot.column == selection.spot.column - 1)
  claim (result == :middle_parent) == (is_above and spot.column == selection.spot.column)
  claim (result == :right_parent) == (is_above and spot.column == selection.spot.column + 1)

  selected = selection.spot
  if selection.side != :histories or spot.example != selected.example { return none }
  match (spot.step - selected.step, spot.column - selected.column) {
    (0, 0) => :cursor
    (-1, -1) => :left_parent
    (-1, 0) => :middle_parent
    (-1, 1) => :right_parent
    else => none
  }
}
