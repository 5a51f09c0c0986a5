// Draws a rule table.
import extra/tui { Frame, Run, Style }
import ./entry_grid
import ./layout { cell_width }
import ./paint
import ./rule { Entry, Palette, Rule }

// An entry that differs from `original` has a star.
pub fn draw(edit frame: Frame, palette: Palette, shown: Rule, original: Rule) {
  frame.put_row(1, layout.table_heading_row, [
    Run { text: "your rule", style: paint.strong },
    Run { text: " (L left, S self, R right)", style: paint.faint },
  ])

  for entry in palette.entries() {
    (column, row) = layout.entry_position(palette, entry)
    if is_at_top(palette, entry) { frame.put(column + 1, row - 1, "L S R", paint.faint) }
    for index, color in [entry.left, entry.own, entry.right] {
      paint.cell(edit frame, column + 1 + index * cell_width, row, color)
    }

    frame.put(column + layout.arrow_offset, row, "→", paint.faint)
    mark = if shown.color(entry) == original.color(entry) { "" } else { "*" }
    paint.cell(edit frame, column + layout.result_offset, row, shown.color(entry), mark)
  }
}

pub fn draw_box(edit frame: Frame, palette: Palette, entry: Entry, style: Style) {
  (column, row) = layout.entry_position(palette, entry)
  line = "─".repeat(layout.entry_width - 2)
  right = column + layout.entry_width - 1

  // The box mustn't hide the labels above it, or the status line below it.
  top = if is_at_top(palette, entry) { "L─S─R────" } else { line }
  frame.put(column, row - 1, "╭{top}╮", style)
  if row + 1 == layout.status_row {
    frame.put(column, row, "╰", style)
    frame.put(right, row, "╯", style)
  } else {
    frame.put(column, row, "│", style)
    frame.put(right, row, "│", style)
    frame.put(column, row + 1, "╰{line}╯", style)
  }
}

fn is_at_top(palette: Palette, entry: Entry) -> Bool { entry_grid.position(palette, entry).1 == 0 }

// Says an entry in words, such as "gold between empty and blue stays gold".
pub fn describe(shown: Rule, entry: Entry) -> Text {
  color = shown.color(entry)
  verb = if color == entry.own { "stays" } else { "becomes" }
  "{entry.own.name} between {entry.left.name} and {entry.right.name} {verb} {color.name}"
}
