// Draws a level: its task, the table, and the histories beside it.
import extra/tui { Frame, Run }
import ./layout
import ./marked_history { Mark }
import ./paint
import ./puzzle { Notice, Puzzle, Spot }
import ./table_view

pub fn draw(edit frame: Frame, shown: Puzzle, number: Int, has_colors: Bool) {
  attempt = shown.attempt
  played = attempt.level
  draw_header(edit frame, shown, number)
  table_view.draw(edit frame, played.palette, attempt.rule, played.starting_rule)
  if shown.selected_entry() is some(entry) {
    table_view.draw_box(edit frame, played.palette, entry, paint.strong)
  }

  for example in 0..played.examples.size {
    draw_history(edit frame, shown, example, has_colors)
    draw_target(edit frame, shown, example)
  }

  draw_status(edit frame, shown)
  paint.key_help(edit frame, keys(shown))
}

fn keys(shown: Puzzle) -> List<(Str, Str)> {
  if shown.attempt.is_won() {
    return [
      ("n", "next level"),
      ("w", "watch it grow in the playground"),
      ("u", "undo"),
      ("q", "menu"),
    ]
  }

  [
    ("←↑↓→", "move"),
    ("Space", "change"),
    ("Tab", if shown.side == :rule_table { "cells" } else { "table" }),
    ("h", "hint"),
    ("u", "undo"),
    ("r", "reset"),
    ("w", "watch"),
    ("q", "menu"),
  ]
}

fn draw_header(edit frame: Frame, shown: Puzzle, number: Int) {
  played = shown.attempt.level
  frame.put(1, 0, "Level {number}: {played.title}", paint.strong)

  edits = "Edits used: {shown.attempt.edits_used()} of {played.allowance}"
  edits_style = if shown.notice == :no_edits_left { paint.bad } else { paint.strong }
  frame.put(layout.columns - edits.size, 0, edits, edits_style)

  message: List<Run> = if shown.attempt.lesson() is some(lesson) {
    [Run { text: "Solved! ", style: paint.good }, Run { text: lesson, style: paint.plain }]
  } else {
    [Run { text: played.task, style: paint.plain }]
  }

  paint.paragraph(edit frame, layout.task_row, message)
}

fn draw_history(edit frame: Frame, shown: Puzzle, example: Size, has_colors: Bool) {
  // Whatever is painted is a true cell of this history, in its own place.
  claim before paint.cell(_, x, y, color, text) {
    any spot: Spot, mark: Mark? {
      spot.example == example
        and (x, y) == layout.cell_position(shown.attempt.level, spot)
        and text == symbol(mark, has_colors)
        and marked_history.is_truthful(marked_history.Cell { color, mark }, shown, spot)
    }
  }

  played = shown.attempt.level
  (left, _) = layout.cell_position(played, Spot { example, step: 0, column: 0 })
  frame.put(left, layout.heading_row, "start", paint.faint)

  for step, cells in marked_history.rows(shown, example) {
    for column, cell in cells {
      (x, y) = layout.cell_position(played, Spot { example, step, column })
      paint.cell(edit frame, x, y, cell.color, symbol(cell.mark, has_colors))
    }
  }
}

// Without colors, a mark has to leave half of its cell's texture in sight.
table symbol(mark: Mark?, has_colors: Bool) -> Str {
  none                       | _     => ""
  some(:cursor)              | true  => "[]"
  some(:cursor)              | false => "<"
  some(:left_parent)         | _     => "↘"
  some(:middle_parent)       | _     => "↓"
  some(:right_parent)        | _     => "↙"
  some(:from_selected_entry) | _     => "•"
}

fn draw_target(edit frame: Frame, shown: Puzzle, example: Size) {
  played = shown.attempt.level
  wanted = played.examples[example]
  step = layout.target_step(played, example)
  (left, row) = layout.cell_position(played, Spot { example, step, column: 0 })
  for column, color in wanted.target {
    paint.cell(edit frame, left + column * layout.cell_width, row, color)
  }

  for column in wanted.wrong_columns(shown.attempt.rule) {
    frame.put(left + column * layout.cell_width, row - 1, "✗", paint.bad)
  }

  if wanted.is_met(shown.attempt.rule) {
    frame.put(left, row + 1, "goal met ✓", paint.good)
  } else {
    frame.put(left, row + 1, "goal", paint.faint)
  }
}

fn notice_text(notice: Notice) -> Text {
  match notice {
    :no_edits_left => "No edits left. Put a starred entry back with Backspace, or undo with u."
    :start_is_given => "The starting row can't be changed. Select a cell below it."
    :nothing_to_undo => "There's nothing to undo."
    :try_color(color) => "Hint: in one solution, the boxed entry gives {color.name}."
  }
}

fn draw_status(edit frame: Frame, shown: Puzzle) {
  if shown.notice is some(notice) {
    style = if notice is :try_color(_) { paint.good } else { paint.bad }
    return paint.status(edit frame, notice_text(notice), style)
  }

  entry = shown.selected_entry() else return paint.status(
    edit frame,
    "The starting row is given, so no entry made it.",
    paint.plain,
  )

  words = table_view.describe(shown.attempt.rule, entry)
  text = match shown.side {
    :rule_table => "This entry: {words}. It made each • cell."
    :histories => "Made by the boxed entry: {words}."
  }

  paint.status(edit frame, text, paint.plain)
}
