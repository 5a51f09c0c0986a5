// Draws a rule table.
import extra/tui { Frame, Style }
import ./layout { cell_width }
import ./paint
import ./rule { Entry, Palette, Rule }

// An entry that differs from `original` has a star.
pub fn draw(edit frame: Frame, palette: Palette, shown: Rule, original: Rule) {
  // With three colors, the entries need the heading's row too.
  if palette == :two_colors { frame.put(1, layout.heading_row, "your rule", paint.faint) }

  for entry in palette.entries() {
    (column, row) = layout.entry_position(palette, entry)
    for index, color in [entry.left, entry.own, entry.right] {
      paint.cell(edit frame, column + 1 + index * cell_width, row, color)
    }

    frame.put(column + layout.arrow_offset, row, "→", paint.faint)
    mark = if shown.color(entry) == original.color(entry) { "" } else { "*" }
    paint.cell(edit frame, column + layout.result_offset, row, shown.color(entry), mark)
  }
}

pub fn draw_box(edit frame: Frame, palette: Palette, entry: Entry, style: Style) {
  (column, row) = layout.entry_position(palette, entry)
  line = "─".repeat(layout.entry_width - 2)
  frame.put(column, row - 1, "╭{line}╮", style)
  frame.put(column, row, "│", style)
  frame.put(column + layout.entry_width - 1, row, "│", style)
  frame.put(column, row + 1, "╰{line}╯", style)
}

// Says an entry in words, such as "gold between empty and blue stays gold".
pub fn describe(shown: Rule, entry: Entry) -> Text {
  color = shown.color(entry)
  verb = if color == entry.own { "stays" } else { "becomes" }
  "{entry.own.name} between {entry.left.name} and {entry.right.name} {verb} {color.name}"
}
