// Where things are on the stage, which is a fixed area in the middle of the terminal.
import ./board { Seed, Spot }
import ./entry_grid
import ./rule { Entry, Palette }

pub const columns = 80
pub const rows = 24

pub const task_row = 1
pub const table_heading_row = 3
pub const heading_row = 4
pub const status_row = 22
pub const keys_row = 23

// The line below the menu's title, and the list of levels.
pub const warning_row = 1
pub const menu_row = 9
pub const menu_width = 28
pub const menu_height = 12

// Two characters side by side are about square.
pub const cell_width = 2

// An entry is three cells, an arrow and a result, with room on each side for a box around them.
pub const entry_width = 11
pub const arrow_offset = 7
pub const result_offset = 8

const history_gap = 2

// A level draws each target this far below its ending, with a row of marks between them.
const rows_to_target = 2

// Returns the first level that the menu shows, and the one after its last. If they don't all fit,
// it keeps the highlighted one near the middle.
pub fn menu_window(level_count: Size, highlighted: Size) -> (Size, Size) {
  require highlighted < level_count

  claim result.0 <= highlighted < result.1 <= level_count
  claim result.1 - result.0 == min(level_count, menu_height)

  height = min(level_count, menu_height)
  first = (highlighted - height / 2).clamp(0, level_count - height)
  (first, first + height)
}

pub fn table_width(palette: Palette) -> Int { entry_grid.column_count(palette) * entry_width }

// Returns the column and row of the entry's left edge. There's room for a box around it, except
// that with three colors the last entries are just above the status line.
pub fn entry_position(palette: Palette, entry: Entry) -> (Int, Int) {
  (column, row) = entry_grid.position(palette, entry)
  top = match palette {
    :two_colors => heading_row + 2
    :three_colors => heading_row + 1
  }

  (column * entry_width, top + 2 * row)
}

// Returns the column and row of a cell. The histories end at the stage's right edge.
pub fn cell_position(seeds: [Seed], spot: Spot) -> (Int, Int) {
  from_here = seeds[spot.example..]
  width = from_here.sum(seed => seed.start.size * cell_width + history_gap) - history_gap
  (columns - width + spot.column * cell_width, heading_row + 1 + spot.step)
}

// An example's target is drawn where this step would be.
pub fn target_step(seeds: [Seed], example: Size) -> Size { seeds[example].steps + rows_to_target }

// Returns the entry that's drawn at this place.
pub fn entry_at(palette: Palette, column: Int, row: Int) -> Entry? {
  try palette.entries().first_where(entry => {
    (left, top) = entry_position(palette, entry)
    row == top and left <= column < left + entry_width
  })
}

// Whether a column of the table holds the entries' results.
pub fn is_result_column(column: Int) -> Bool {
  result_offset <= column % entry_width < result_offset + cell_width
}

// Returns the cell of a history that's drawn at this place.
pub fn spot_at(seeds: [Seed], column: Int, row: Int) -> Spot? {
  for example, shown in seeds {
    (left, top) = cell_position(seeds, Spot { example, step: 0, column: 0 })
    if left <= column < left + shown.start.size * cell_width and top <= row <= top + shown.steps {
      return Spot { example, step: row - top, column: (column - left) / cell_width }
    }
  }

  none
}

// If a level draws a target's cell or its mark at this place, returns the cell of the ending that
// it's compared with.
pub fn ending_above(seeds: [Seed], column: Int, row: Int) -> Spot? {
  for rows_up in 1..=rows_to_target {
    spot = spot_at(seeds, column, row - rows_up) else continue
    if spot.step == seeds[spot.example].steps { return spot }
  }

  none
}
