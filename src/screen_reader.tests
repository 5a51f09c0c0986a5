// Reads a screen back as a player does: by its colors, or by its textures if it has none.
//
// This finds things by looking for them, and knows gold and blue by their hues. It mustn't use
// layout.stet or paint.stet, or a slip there would be made here too.
import colors { ColorSupport }
import extra/tui { Frame, Style }
import ./rule { Color, Entry }

pub const terminals: List<ColorSupport> = [:true_color, :ansi256, :ansi16, :no_color]

data Glyph { char: Char, style: Style = Style {} }

pub type Screen { glyphs: List<List<Glyph>>, pub readonly has_colors: Bool }

// Returns what a terminal of this kind shows after it's sent the frame.
pub fn on_terminal(frame: Frame, terminal: ColorSupport) -> Screen {
  var display = tui.Display.new(tui.Modes { palette: terminal })
  var pane = tui.Pane.new(frame.columns, frame.rows, 0)
  _ = pane.push(display.draw(frame))
  Screen.new(pane.frame(0), has_colors: terminal != :no_color)
}

pub fn Screen.new(frame: Frame, has_colors: Bool = true) -> Screen {
  Screen {
    has_colors,
    glyphs: frame.runs().map(runs => {
      runs.flat_map(run => run.text.char_list().map(char => Glyph { char, style: run.style }))
    }),
  }
}

fn Screen.glyph(self, column: Int, row: Int) -> Glyph {
  @glyphs.get(row)?.get(column) else Glyph { char: ' ' }
}

fn Screen.has_text(self, column: Int, row: Int, text: Str) -> Bool {
  for offset, char in text.char_list() {
    if @glyph(column + offset, row).char != char { return false }
  }

  true
}

// The red, green and blue that xterm gives a color.
fn channels(color: tui.Color) -> (Int, Int, Int) {
  levels = [0, 95, 135, 175, 215, 255]
  match color {
    :rgb(red, green, blue) => (red, green, blue)
    :black => (0, 0, 0)
    :white => (229, 229, 229)
    :numbered(9) => (255, 0, 0)
    :numbered(10) => (0, 255, 0)
    :numbered(11) => (255, 255, 0)
    :numbered(12) => (92, 92, 255)
    :numbered(15) => (255, 255, 255)
    :numbered(number) if 16 <= number < 232 => {
      (levels[(number - 16) / 36], levels[(number - 16) / 6 % 6], levels[(number - 16) % 6])
    }
    :numbered(number) if number >= 232 => {
      gray = 8 + 10 * (Int(number) - 232)
      (gray, gray, gray)
    }
    else => panic("the game shouldn't use the color {color}")
  }
}

// What a player would call this color. Dark gray is empty.
fn hue(color: tui.Color) -> Color {
  (red, green, blue) = channels(color)
  if red > 200 and green > 160 and blue < 120 { return :gold }
  if blue > 200 and red < 120 and green < 190 { return :blue }
  if red < 80 and green < 80 and blue < 80 { return :empty }
  panic("{color} doesn't look gold, blue or empty")
}

// The color that fills most of this character.
fn Glyph.fill(self) -> Color {
  if @char is '█' | '▒' { expect hue(@style.color) == hue(@style.background) }
  hue(@style.background)
}

fn Glyph.is_legible(self) -> Bool {
  (ink, paper) = (channels(@style.color), channels(@style.background))
  (ink.0 + ink.1 + ink.2 - paper.0 - paper.1 - paper.2).abs() > 250
}

// Every letter, digit and sign stands out from its background, a ✓ is green, and a ✗ is red.
pub fn Screen.expect_legible(self) {
  for glyphs in @glyphs {
    for glyph in glyphs {
      if glyph.char is ' ' | '·' | '█' | '▒' | '▀' | '▄' { continue }
      expect glyph.is_legible()
      (red, green, _) = channels(glyph.style.color)
      if glyph.char == '✓' { expect green > red + 80 }
      if glyph.char == '✗' { expect red > green + 80 }
    }
  }
}

pub data Cell { color: Color, mark: Text }

fn Screen.cell(self, column: Int, row: Int) -> Cell? {
  (left, right) = (@glyph(column, row), @glyph(column + 1, row))
  cell = match left.char {
    '·' => Cell { color: :empty, mark: if right.char == ' ' { "" } else { "{right.char}" } }
    '█' => Cell { color: :gold, mark: if right.char == '█' { "" } else { "{right.char}" } }
    '▒' => Cell { color: :blue, mark: if right.char == '▒' { "" } else { "{right.char}" } }
    '[' if @has_colors => Cell { color: left.fill(), mark: "[{right.char}" }
    '[' => panic("the cursor hides its cell's color")
    else => return none
  }

  if not @has_colors { return cell }
  expect left.fill() == right.fill()
  expect cell.mark == "" or right.is_legible()
  Cell { ..cell, color: left.fill() }
}

// Returns the cells that are side by side from here on.
fn Screen.cells(self, column: Int, row: Int) -> List<Cell> {
  var cells = List<Cell>()
  while @cell(column + 2 * cells.size, row) is some(cell) { cells.push(cell) }
  cells
}

fn colors_of(cells: [Cell]) -> List<Color> { cells.map(cell => cell.color) }

// The entry that a player would look up for the cell below this one.
pub fn neighborhood(row: [Color], column: Int) -> Entry {
  Entry {
    left: row.get(column - 1) else :empty,
    own: row[column],
    right: row.get(column + 1) else :empty,
  }
}

// An entry of the table. `column` and `row` are where its result is.
pub data TableLine {
  entry: Entry,
  result: Color,
  is_starred: Bool,
  is_boxed: Bool,
  column: Int,
  row: Int,
}

pub fn Screen.rule_table(self) -> List<TableLine> {
  var lines = List<TableLine>()
  for row, glyphs in @glyphs {
    for column, glyph in glyphs {
      if glyph.char != '→' { continue }
      last = @cell(column + 1, row) else continue
      [left, own, right, result] = colors_of(@cells(column - 6, row) + [last]) else {
        panic("an entry isn't three cells and a result")
      }

      lines.push(TableLine {
        entry: Entry { left, own, right },
        result,
        is_starred: last.mark == "*",
        is_boxed: @has_text(column - 7, row - 1, "╭")
          and (@has_text(column + 3, row + 1, "╯") or @has_text(column + 3, row, "╯")),
        column: column + 1,
        row,
      })
    }
  }

  lines
}

pub fn Screen.boxed_line(self) -> TableLine? { @rule_table().first_where(line => line.is_boxed) }

// The color that the table gives each entry.
pub fn Screen.results(self) -> Map<Entry, Color> {
  Map.of(@rule_table(), line => (line.entry, line.result))
}

// An example. `column` and `row` are where its first cell is.
pub data History {
  rows: List<List<Cell>>,
  crosses: List<Bool>,
  goal: List<Color>,
  is_met: Bool,
  is_marked: Bool,
  column: Int,
  row: Int,
}

pub fn History.colors(self) -> List<List<Color>> { @rows.map(cells => colors_of(cells)) }

pub fn Screen.histories(self) -> List<History> {
  var found = List<History>()
  for row, glyphs in @glyphs {
    for column, glyph in glyphs {
      is_heading = glyph.char == 's' and @has_text(column, row, "start")
      if is_heading and @cell(column, row + 1) is not none { found.push(@history(column, row + 1)) }
    }
  }

  found
}

fn Screen.history(self, column: Int, row: Int) -> History {
  var rows = List<List<Cell>>()
  while @cell(column, row + rows.size) is not none { rows.push(@cells(column, row + rows.size)) }

  below = row + rows.size
  expect @has_text(column, below + 2, "goal") == not @has_text(1, 0, "Workshop")
  History {
    crosses: List.filled_by(rows[0].size, at => @has_text(column + 2 * at, below, "✗")),
    goal: colors_of(@cells(column, below + 1)),
    is_met: ["goal met ✓ ", "goal ✓ "].any(words => @has_text(column, below + 2, words)),
    is_marked: @has_text(column - 1, row - 1, "►"),
    rows,
    column,
    row,
  }
}

// Reads a picture, which has two cells to a character, one above the other.
pub fn Screen.picture(self, left: Int, top: Int, columns: Size, rows: Size) -> List<List<Color>> {
  List.filled_by(rows, row => List.filled_by(columns, column => {
    glyph = @glyph(left + column, top + row / 2)
    is_inked = glyph.char == '█' or glyph.char == if row % 2 == 0 { '▀' } else { '▄' }
    if @has_colors {
      hue(if is_inked { glyph.style.color } else { glyph.style.background })
    } else if is_inked {
      Color.gold
    } else {
      :empty
    }
  }))
}

// Reads a picture that has a character for each cell, as it needs for three colors if none show.
pub fn Screen.textured_picture(
  self,
  left: Int,
  top: Int,
  columns: Size,
  rows: Size,
) -> List<List<Color>> {
  List.filled_by(rows, row => List.filled_by(columns, column => {
    match @glyph(left + column, top + row).char {
      ' ' => Color.empty
      '█' => :gold
      '▒' => :blue
      else => panic("that isn't one cell's texture")
    }
  }))
}

// The two lines below the title, as one text.
pub fn message_on(screen: Str) -> Text {
  screen.lines()[1..3].map(line => line.trim()).join(" ").trim()
}
