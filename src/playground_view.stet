// Draws the playground: a table, and one large history beside it.
import extra/tui { Frame, Run }
import ./layout
import ./paint
import ./playground { Playground }
import ./table_view

const invitation = "The same rule, with much more room. Change whatever you like: there's no goal"
  + " and no limit here, and your puzzle stays as you left it."

pub fn draw(edit frame: Frame, shown: Playground, has_colors: Bool) {
  title = if shown.rule_number() is some(number) {
    "Playground: Rule {number}"
  } else {
    "Playground"
  }

  frame.put(1, 0, title, paint.strong)
  paint.paragraph(edit frame, layout.task_row, [Run { text: invitation, style: paint.plain }])

  // Nothing counts as an edit here, so no entry has a star.
  table_view.draw(edit frame, shown.palette, shown.rule, original: shown.rule)
  table_view.draw_box(edit frame, shown.palette, shown.entry, paint.strong)

  left = layout.table_width(shown.palette) + 1
  (width, lines) = (layout.columns - left, layout.status_row - layout.heading_row)
  if has_colors or shown.palette == :two_colors {
    paint.picture(edit frame, left, layout.heading_row, shown.history(width, 2 * lines - 1))
  } else {
    paint.textured_picture(edit frame, left, layout.heading_row, shown.history(width, lines - 1))
  }

  paint.status(
    edit frame,
    "This entry: {table_view.describe(shown.rule, shown.entry)}.",
    paint.plain,
  )
  paint.key_help(edit frame, [
    ("←↑↓→", "move"),
    ("Space", "change"),
    ("s", "another start"),
    ("x", "random rule"),
    ("q", "back"),
    ("?", "all keys"),
  ])
}
