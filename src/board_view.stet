// Draws a board: its table, the histories beside it, and what's selected.
import extra/tui { Frame }
import ./board { Board, Spot }
import ./cursor { Cursor }
import ./layout
import ./marked_history { Mark }
import ./paint
import ./rule { Rule }
import ./table_view

// An entry that differs from `original` has a star, and the `marked` example has a ►.
pub fn draw(
  edit frame: Frame,
  shown: Board,
  selection: Cursor,
  original: Rule,
  has_colors: Bool,
  marked: Size? = none,
) {
  table_view.draw(edit frame, shown.palette, shown.rule, original)
  if selection.selected_entry(shown) is some(entry) {
    table_view.draw_box(edit frame, shown.palette, entry, paint.strong)
  }

  for example in 0..shown.seeds.size {
    draw_heading(edit frame, shown, example, is_marked: marked == example)
    draw_history(edit frame, shown, selection, example, has_colors)
  }
}

// Says what the boxed entry does. Returns none on a starting cell, which no entry made.
pub fn describe_selection(shown: Board, selection: Cursor) -> Text? {
  words = table_view.describe(shown.rule, try selection.selected_entry(shown))
  match selection.side {
    :rule_table => "This entry: {words}. It made each • cell."
    :histories => "Made by the boxed entry: {words}."
  }
}

fn draw_heading(edit frame: Frame, shown: Board, example: Size, is_marked: Bool) {
  (left, _) = layout.cell_position(shown.seeds, Spot { example, step: 0, column: 0 })
  if is_marked {
    frame.put(left - 1, layout.heading_row, "►start", paint.strong)
  } else {
    frame.put(left, layout.heading_row, "start", paint.faint)
  }
}

fn draw_history(
  edit frame: Frame,
  shown: Board,
  selection: Cursor,
  example: Size,
  has_colors: Bool,
) {
  // Whatever is painted is a true cell of this history, in its own place.
  claim before paint.cell(_, x, y, color, text) {
    any spot: Spot, mark: Mark? {
      spot.example == example
        and (x, y) == layout.cell_position(shown.seeds, spot)
        and text == symbol(mark, has_colors)
        and marked_history.is_truthful(marked_history.Cell { color, mark }, shown, selection, spot)
    }
  }

  for step, cells in marked_history.rows(shown, selection, example) {
    for column, cell in cells {
      (x, y) = layout.cell_position(shown.seeds, Spot { example, step, column })
      paint.cell(edit frame, x, y, cell.color, symbol(cell.mark, has_colors))
    }
  }
}

// Without colors, a mark has to leave half of its cell's texture in sight.
table symbol(mark: Mark?, has_colors: Bool) -> Str {
  none                       | _     => ""
  some(:cursor)              | true  => "[]"
  some(:cursor)              | false => "<"
  some(:left_parent)         | _     => "↘"
  some(:middle_parent)       | _     => "↓"
  some(:right_parent)        | _     => "↙"
  some(:from_selected_entry) | _     => "•"
}
