// The rule table, and the histories that it makes from a row of cells.

// The symbol is how a cell is written in a level or a test.
pub table Color | symbol: Char {
  empty         | '.'
  gold          | 'G'
  blue          | 'B'
}

pub type Row = List<Color>

// One entry of the table, named by the three cells that it applies to.
pub data Entry { left: Color, own: Color, right: Color }

const entry_count = 27

type Slot = Int where 0 <= it < entry_count

fn Entry.slot(self) -> Slot { 9 * Int(@own) + 3 * Int(@left) + Int(@right) }

const all_entries: List<Entry> = List.filled_by(entry_count, slot => Entry {
  left: Color.all[slot / 3 % 3],
  own: Color.all[slot / 9],
  right: Color.all[slot % 3],
})

// The colors that a level uses.
pub table Palette | size: Size {
  two_colors      | 2
  three_colors    | 3
}

pub fn Palette.has(self, color: Color) -> Bool { Int(color) < @size }

pub fn Palette.has_entry(self, entry: Entry) -> Bool {
  @has(entry.left) and @has(entry.own) and @has(entry.right)
}

pub fn Palette.has_row(self, row: [Color]) -> Bool { row.all(color => @has(color)) }

// The color after this one, going round the palette.
pub fn Palette.next(self, color: Color) -> Color {
  claim @has(result)
  claim if color == :empty { result == :gold }
  claim if color == :gold {
    result == if self == :three_colors { :blue } else { :empty }
  }

  claim if color == :blue and self == :three_colors { result == :empty }

  Color.all[(Int(color) + 1) % @size]
}

// The entries for these colors, grouped by the cell's own color.
pub fn Palette.entries(self) -> List<Entry> {
  claim every entry: Entry { result.has(entry) == @has_entry(entry) }

  prove every entry: Entry { all_entries[entry.slot()] == entry }
  all_entries.filter(entry => @has_entry(entry))
}

// The next color for every entry.
pub type Rule { colors: [Color; entry_count] }

// The rule under which nothing changes.
pub fn Rule.still() -> Rule {
  claim every entry: Entry { result.color(entry) == entry.own }

  var colors = [Color.empty; entry_count]
  for slot in 0..entry_count { colors[slot] = all_entries[slot].own }
  Rule { colors }
}

pub fn Rule.color(self, entry: Entry) -> Color { @colors[entry.slot()] }

// Returns this rule with one entry changed.
pub fn Rule.changed(self, entry: Entry, color: Color) -> Rule {
  claim result.color(entry) == color
  claim every other: Entry { other == entry or result.color(other) == @color(other) }

  var colors = @colors
  colors[entry.slot()] = color
  Rule { colors }
}

pub fn Rule.differences(self, other: Rule) -> List<Entry> {
  claim every entry: Entry { result.has(entry) == (@color(entry) != other.color(entry)) }

  prove every entry: Entry { all_entries[entry.slot()] == entry }
  all_entries.filter(entry => @color(entry) != other.color(entry))
}

// The player sees only the palette's entries. So those have to give its colors, and the hidden
// ones have to be as they were in `original`.
pub fn Rule.keeps_to(self, palette: Palette, original: Rule) -> Bool {
  claim result == is_within(self, palette, original)

  all_entries.all(entry => {
    if palette.has_entry(entry) {
      palette.has(@color(entry))
    } else {
      @color(entry) == original.color(entry)
    }
  })
}

pub spec fn is_within(rule: Rule, palette: Palette, original: Rule) -> Bool {
  every entry: Entry {
    if palette.has_entry(entry) {
      palette.has(rule.color(entry))
    } else {
      rule.color(entry) == original.color(entry)
    }
  }
}

// Returns the number of entries in which the two rules differ.
pub fn Rule.distance(self, other: Rule) -> Size {
  claim if self == other { result == 0 }

  all_entries.count(entry => @color(entry) != other.color(entry))
}

// Changing one entry changes the distance by that entry alone.
pub proof fn distance_after_change(rule: Rule, entry: Entry, color: Color, other: Rule) {
  claim rule.changed(entry, color).distance(other) - Int(color != other.color(entry))
    == rule.distance(other) - Int(rule.color(entry) != other.color(entry))

  spec next = rule.changed(entry, color)
  prove every slot in 0..entry_count { all_entries[slot].slot() == slot }
  count_differs_at(
    all_entries,
    entry.slot(),
    each => next.color(each) != other.color(each),
    each => rule.color(each) != other.color(each),
  )
}

// A rule that makes only some of another's changes is no further from the original.
pub proof fn part_is_no_further(partial: Rule, whole: Rule, original: Rule) {
  require every entry: Entry {
    partial.color(entry) == original.color(entry) or partial.color(entry) == whole.color(entry)
  }

  claim partial.distance(original) <= whole.distance(original)
}

// What the game means by a history: the color of one cell after some steps. It's empty beyond the
// ends of the row.
pub spec fn color_after(rule: Rule, start: [Color], steps: Int, column: Int) -> Color {
  if column < 0 or column >= start.size { return :empty }
  if steps <= 0 { return start[column] }
  rule.color(Entry {
    left: color_after(rule, start, steps - 1, column - 1),
    own: color_after(rule, start, steps - 1, column),
    right: color_after(rule, start, steps - 1, column + 1),
  })
}

pub spec fn is_row_after(row: [Color], rule: Rule, start: [Color], steps: Int) -> Bool {
  row.size == start.size
    and every column in 0..row.size { row[column] == color_after(rule, start, steps, column) }
}

// The entry names the three cells above this one, and gives the color that this one has.
pub spec fn is_cause(entry: Entry, rule: Rule, start: [Color], step: Int, column: Int) -> Bool {
  entry.left == color_after(rule, start, step - 1, column - 1)
    and entry.own == color_after(rule, start, step - 1, column)
    and entry.right == color_after(rule, start, step - 1, column + 1)
    and rule.color(entry) == color_after(rule, start, step, column)
}

// No other color ever appears in a history that starts within the palette.
pub proof fn history_keeps_to(
  palette: Palette,
  rule: Rule,
  start: [Color],
  steps: Int,
  column: Int,
) {
  require is_within(rule, palette, rule), every color in start { palette.has(color) }

  claim palette.has(color_after(rule, start, steps, column))

  if steps > 0 {
    history_keeps_to(palette, rule, start, steps - 1, column - 1)
    history_keeps_to(palette, rule, start, steps - 1, column)
    history_keeps_to(palette, rule, start, steps - 1, column + 1)
    spec above = Entry {
      left: color_after(rule, start, steps - 1, column - 1),
      own: color_after(rule, start, steps - 1, column),
      right: color_after(rule, start, steps - 1, column + 1),
    }

    prove palette.has_entry(above)
    prove palette.has(rule.color(above))
  }
}

// Returns the entry that decides the cell below this one.
pub fn entry_at(row: [Color], column: Size) -> Entry {
  require column < row.size

  Entry {
    left: if column > 0 { row[column - 1] } else { :empty },
    own: row[column],
    right: if column + 1 < row.size { row[column + 1] } else { :empty },
  }
}

fn Rule.next_row(self, row: [Color]) -> Row {
  claim result.size == row.size
  claim every column in 0..row.size { result[column] == @color(entry_at(row, column)) }

  List.filled_by(row.size, column => @color(entry_at(row, column)))
}

// Returns the starting row, and then the row after each step.
pub fn Rule.history(self, start: [Color], steps: Size) -> List<Row> {
  claim result.size == steps + 1
  claim every step in 0..=steps { is_row_after(result[step], self, start, step) }

  var rows: List<Row> = [copy start]
  for done in 0..steps { rows.push(@next_row(rows[done])) }

  rows
}

// An empty row with one gold cell in the middle.
pub fn one_gold_cell(width: Size) -> Row {
  List.filled_by(width, column => if column == width / 2 { Color.gold } else { :empty })
}

// Reads a row such as "..GB".
pub fn read_row(text: Str) -> Row? {
  var row = List<Color>()
  for symbol in text.chars {
    row.push(try Color.all.first_where(color => color.symbol == symbol))
  }

  row
}

pub fn row_text(row: [Color]) -> Text { row.map(color => "{color.symbol}").join("") }

// Reads a change such as "G..>G", which is an entry and then its new color.
pub fn read_change(text: Str) -> (Entry, Color)? {
  (cells, outcome) = text.cut('>')
  [left, own, right] = try read_row(cells) else return none
  [color] = try read_row(try outcome) else return none
  (Entry { left, own, right }, color)
}

pub fn change_text(entry: Entry, color: Color) -> Text {
  "{row_text([entry.left, entry.own, entry.right])}>{color.symbol}"
}

// This is for text in the program's source, so a mistake is a panic.
pub fn parse_row(text: Str) -> Row { read_row(text) else panic("{text} isn't a row") }

// Returns this rule with changes such as "G..>G .GG>.". They're in the program's source too.
pub fn Rule.with_changes(self, changes: Str) -> Rule {
  var rule = self
  for change in changes.words() {
    (entry, color) = read_change(change) else panic("{change} isn't a change")
    rule = rule.changed(entry, color)
  }

  rule
}
