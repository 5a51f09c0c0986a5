// The colors, and the pieces that every screen draws with.
import extra/tui { Frame, Run, Style }
import ./layout
import ./rule { Color, Row }

// The game brings its own background, so that it looks the same on a light terminal.
pub const backdrop: tui.Color = :rgb(18, 20, 28)

pub const plain = Style { color: :rgb(222, 226, 235), background: backdrop }
pub const strong = Style { ..plain, color: :rgb(255, 255, 255), bold: true }
pub const faint = Style { ..plain, color: :rgb(165, 165, 168) }
pub const good = Style { ..plain, color: :rgb(110, 225, 140), bold: true }
pub const bad = Style { ..plain, color: :rgb(255, 110, 110), bold: true }

// Cells alternate between two shades, like a chessboard, so that a stripe's cells can be counted.
pub table shade(color: Color, is_darker: Bool) -> tui.Color {
  :empty | false => :rgb(45, 48, 56)
  :empty | true  => :rgb(36, 39, 47)
  :gold  | false => :rgb(255, 205, 60)
  :gold  | true  => :rgb(245, 182, 40)
  :blue  | false => :rgb(85, 158, 255)
  :blue  | true  => :rgb(60, 125, 245)
}

// These tell the colors apart on a terminal that shows none.
table texture(color: Color) -> Str {
  :empty => "· "
  :gold  => "██"
  :blue  => "▒▒"
}

table small_texture(color: Color) -> Str {
  :empty => " "
  :gold  => "█"
  :blue  => "▒"
}

// Draws a cell. A mark of one character covers its right half, and a mark of two covers all of it.
pub fn cell(edit frame: Frame, column: Int, row: Int, color: Color, mark: Str = "") {
  background = shade(color, (column / layout.cell_width + row) % 2 == 1)
  is_empty = color == :empty
  grain: tui.Color = if is_empty { :rgb(96, 102, 118) } else { background }
  frame.put(column, row, texture(color), Style { color: grain, background })

  ink: tui.Color = if is_empty { strong.color } else { backdrop }
  mark_column = column + layout.cell_width - mark.char_count()
  frame.put(mark_column, row, mark, Style { color: ink, background, bold: true })
}

// Draws an even number of rows with small cells, two to a character. It takes a terminal with
// colors to tell gold from blue here.
pub fn picture(edit frame: Frame, left: Int, top: Int, rows: [Row]) {
  for line in 0..rows.size / 2 {
    for column, upper in rows[2 * line] {
      lower = rows[2 * line + 1][column]

      // A background doesn't show without colors, so there the glyph covers all that isn't empty.
      (glyph, ink, paper) = match (upper, lower) {
        (:empty, :empty) => (" ", upper, lower)
        (:empty, _) => ("▄", lower, upper)
        (_, :empty) => ("▀", upper, lower)
        _ if upper == lower => ("█", upper, lower)
        else => ("▀", upper, lower)
      }

      style = Style { color: shade(ink, true), background: shade(paper, true) }
      frame.put(left + column, top + line, glyph, style)
    }
  }
}

// Draws rows with one cell to a character, which needs no colors.
pub fn textured_picture(edit frame: Frame, left: Int, top: Int, rows: [Row]) {
  for line, row in rows {
    for column, color in row {
      frame.put(left + column, top + line, small_texture(color), plain)
    }
  }
}

pub fn blank(size: (Int, Int)) -> Frame {
  var frame = Frame.new(size)
  for row in 0..frame.rows { frame.put(0, row, " ".repeat(frame.columns), plain) }
  frame
}

pub fn paragraph(edit frame: Frame, row: Int, runs: [Run], width: Size = layout.columns - 2) {
  for offset, line in tui.wrap(runs, width) { frame.put_row(1, row + offset, line) }
}

pub fn status(edit frame: Frame, text: Str, style: Style) {
  frame.put(1, layout.status_row, text, style)
}

// Lists keys along the bottom, each with what it does.
pub fn key_help(edit frame: Frame, keys: [(Str, Str)]) {
  runs = keys.flat_map(((key, action)) => [
    Run { text: key, style: strong },
    Run { text: " {action}  ", style: faint },
  ])
  frame.put_row(1, layout.keys_row, runs)
}
