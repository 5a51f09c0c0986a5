// Draws a level: its task, the table, and the histories beside it.
import extra/tui { Frame, Run }
import ./board { Spot }
import ./board_view
import ./layout
import ./paint
import ./play { Notice, Play }

pub fn draw(edit frame: Frame, shown: Play, number: Int, has_colors: Bool) {
  attempt = shown.attempt
  played = attempt.level
  draw_header(edit frame, shown, number)
  board_view.draw(edit frame, attempt.board(), shown.cursor, played.starting_rule, has_colors)
  for example in 0..played.examples.size { draw_target(edit frame, shown, example) }
  draw_status(edit frame, shown)
  paint.key_help(edit frame, keys(shown))
}

fn keys(shown: Play) -> List<(Str, Str)> {
  if shown.attempt.is_won() {
    return [
      ("n", "next level"),
      ("w", "watch it grow"),
      ("m", "make a puzzle"),
      ("u", "undo"),
      ("q", "menu"),
      ("?", "all keys"),
    ]
  }

  [
    ("←↑↓→", "move"),
    ("Space", "change"),
    ("Tab", if shown.cursor.side == :rule_table { "cells" } else { "table" }),
    ("h", "hint"),
    ("u", "undo"),
    ("m", "make"),
    ("q", "menu"),
    ("?", "all keys"),
  ]
}

fn draw_header(edit frame: Frame, shown: Play, number: Int) {
  played = shown.attempt.level
  frame.put(1, 0, "Level {number}: {played.title}", paint.strong)

  edits = "Edits used: {shown.attempt.edits_used()} of {played.allowance}"
  edits_style = if shown.notice == :no_edits_left { paint.bad } else { paint.strong }
  frame.put(layout.columns - edits.size, 0, edits, edits_style)

  message: List<Run> = if shown.attempt.lesson() is some(lesson) {
    [Run { text: "Solved! ", style: paint.good }, Run { text: lesson, style: paint.plain }]
  } else {
    [Run { text: played.task, style: paint.plain }]
  }

  paint.paragraph(edit frame, layout.task_row, message)
}

fn draw_target(edit frame: Frame, shown: Play, example: Size) {
  played = shown.attempt.level
  wanted = played.examples[example]
  step = layout.target_step(played.seeds(), example)
  (left, row) = layout.cell_position(played.seeds(), Spot { example, step, column: 0 })
  for column, color in wanted.target {
    paint.cell(edit frame, left + column * layout.cell_width, row, color)
  }

  for column in wanted.wrong_columns(shown.attempt.rule) {
    frame.put(left + column * layout.cell_width, row - 1, "✗", paint.bad)
  }

  if wanted.is_met(shown.attempt.rule) {
    // A visitor's row may be as narrow as the shorter words.
    frame.put(
      left,
      row + 1,
      if wanted.target.size >= 5 { "goal met ✓" } else { "goal ✓" },
      paint.good,
    )
  } else {
    frame.put(left, row + 1, "goal", paint.faint)
  }
}

fn notice_text(notice: Notice) -> Text {
  match notice {
    :no_edits_left => "No edits left. Put a starred entry back with Backspace, or undo with u."
    :start_is_given => "The starting row can't be changed. Select a cell below it."
    :nothing_to_undo => "There's nothing to undo."
    :try_color(color) => "Hint: in one solution, the boxed entry gives {color.name}."
  }
}

fn draw_status(edit frame: Frame, shown: Play) {
  if shown.notice is some(notice) {
    style = if notice is :try_color(_) { paint.good } else { paint.bad }
    return paint.status(edit frame, notice_text(notice), style)
  }

  text = board_view.describe_selection(shown.attempt.board(), shown.cursor)
    else "The starting row is given, so no entry made it."
  paint.status(edit frame, text, paint.plain)
}
