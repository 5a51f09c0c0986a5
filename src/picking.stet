// What a click on a table, a history or a goal picks out. Each of these returns none for a miss.
import ./board { Board }
import ./cursor { Motion }
import ./layout
import ./level { Level }
import ./rule { Palette }

// A click selects something, and may then change it as Space would.
pub data Pick { motion: Motion, changes: Bool }

pub fn in_table(palette: Palette, column: Int, row: Int) -> Pick? {
  entry = try layout.entry_at(palette, column, row)
  Pick { motion: :select_entry(entry), changes: layout.is_result_column(column) }
}

pub fn in_level(played: Level, column: Int, row: Int) -> Pick? {
  if in_table(played.palette, column, row) is some(pick) { return pick }
  seeds = played.seeds()
  spot = try (layout.spot_at(seeds, column, row) else layout.ending_above(seeds, column, row))
  Pick { motion: :select_cell(spot), changes: false }
}

pub fn in_workshop(shown: Board, column: Int, row: Int) -> Pick? {
  if in_table(shown.palette, column, row) is some(pick) { return pick }
  spot = try layout.spot_at(shown.seeds, column, row)
  Pick { motion: :select_cell(spot), changes: spot.step == 0 }
}
