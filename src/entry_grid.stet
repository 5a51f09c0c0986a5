// How the table's entries are arranged. Two colors fill one column, and three colors fill three,
// one for each color that the middle cell can have.
import ./rule { Entry, Palette }

pub table Direction | columns: Int | rows: Int {
  up                | 0            | -1
  down              | 0            | 1
  left              | -1           | 0
  right             | 1            | 0
}

const max_rows = 9

pub fn column_count(palette: Palette) -> Int { palette.entries().size.ceil_div(max_rows) }

// Returns the entry's column and row.
pub fn position(palette: Palette, entry: Entry) -> (Int, Int) {
  index =
    palette.entries().find(entry) else panic("the entry has a color that's not in the palette")
  (index / max_rows, index % max_rows)
}

// Returns the next entry in that direction, or none at the edge of the table.
pub fn beside(palette: Palette, entry: Entry, direction: Direction) -> Entry? {
  (column, row) = position(palette, entry)
  next_row = row + direction.rows
  if next_row < 0 or next_row >= max_rows { return none }
  palette.entries().get((column + direction.columns) * max_rows + next_row)
}
