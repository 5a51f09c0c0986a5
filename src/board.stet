// A table, and the histories that grow beside it. Goals and allowances are a level's business.
import ./rule { Entry, Palette, Row, Rule }

// What a history grows from: its starting row, and how many steps it takes.
pub data Seed { start: Row, steps: Size }

// A cell in one example's history. Step 0 is the starting row.
pub data Spot { example: Size, step: Size, column: Size }

pub data Board { palette: Palette, rule: Rule, seeds: List<Seed> }
  where rule.keeps_to(palette, rule)
    and seeds.all(seed => seed.start.size > 0 and palette.has_row(seed.start))

pub fn Board.history(self, example: Size) -> List<Row> {
  require example < @seeds.size

  @rule.history(@seeds[example].start, @seeds[example].steps)
}

pub fn Board.has_cell(self, spot: Spot) -> Bool {
  spot.example < @seeds.size
    and spot.step <= @seeds[spot.example].steps
    and spot.column < @seeds[spot.example].start.size
}

// Returns the entry that produced a cell. The starting row is given, so it has none.
pub fn Board.cause(self, spot: Spot) -> Entry? {
  require @has_cell(spot)

  spec start = @seeds[spot.example].start
  claim (result is none) == (spot.step == 0)
  claim if result is some(entry) { rule.is_cause(entry, @rule, start, spot.step, spot.column) }

  // It's always one of the entries that the table shows.
  claim if result is some(entry) { @palette.has_entry(entry) }

  // The cell's left parent is in the palette,
  proof rule.history_keeps_to(@palette, @rule, start, spot.step - 1, spot.column - 1)

  // and so is the one above it,
  proof rule.history_keeps_to(@palette, @rule, start, spot.step - 1, spot.column)

  // and the right one.
  proof rule.history_keeps_to(@palette, @rule, start, spot.step - 1, spot.column + 1)
  if spot.step == 0 { return none }
  rule.entry_at(@history(spot.example)[spot.step - 1], spot.column)
}
