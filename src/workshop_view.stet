// Draws the workshop: a board with no goals.
import extra/tui { Frame, Run }
import ./app { Focus }
import ./board_view
import ./design
import ./layout
import ./paint
import ./prompt_view
import ./rule { Rule }
import ./workshop { Notice, Workshop }

const invitation = "Change the table and the starting cells. For the ► example, + and - change its"
  + " steps, and ] and [ its width. Then k keeps the last rows as a puzzle's goals."

pub fn draw(edit frame: Frame, shown: Workshop, focus: Focus, has_colors: Bool) {
  draw_header(edit frame, shown)
  board_view.draw(
    edit frame,
    shown.draft.board,
    shown.cursor,
    shown.draft.starting_rule,
    has_colors,
    marked: shown.cursor.spot.example,
  )

  match focus {
    :screen | :help => draw_status(edit frame, shown)
    :question(asked) => prompt_view.draw_question(edit frame, asked)
    :naming(naming) => prompt_view.draw_naming(edit frame, naming)
    :waiting_save(_, _) => prompt_view.draw_wait(edit frame)
  }
}

fn draw_header(edit frame: Frame, shown: Workshop) {
  frame.put(1, 0, "Workshop", paint.strong)

  seeds = shown.draft.board.seeds
  cells = "{design.cell_count(seeds)} of {design.max_cells(shown.draft.board.palette)}"
  sizes = "Steps: {seeds[shown.cursor.spot.example].steps}   Cells used: {cells}"
  frame.put(layout.columns - sizes.size, 0, sizes, paint.strong)
  paint.paragraph(edit frame, layout.task_row, [Run { text: invitation, style: paint.plain }])
}

fn notice_text(notice: Notice, shown: Workshop) -> Text {
  match notice {
    :misfit(misfit) => "Not changed: {misfit.reason()}."
    :no_entry => "No entry made a starting cell. Space changes its color."
    :nothing_to_undo => "There's nothing to undo."
    :begins_here => "The player will begin with this table. Now change it to make the goals."
    :already_begins_here => "This is already the starting table."
    :already_won if shown.draft.starting_rule != Rule.still() =>
      "Not kept: the starting table gives these last rows, so it would already win."
    :already_won => "Not kept: every row ends as it starts, so the puzzle would already be won."
  }
}

fn draw_status(edit frame: Frame, shown: Workshop) {
  if shown.notice is some(notice) {
    style = if notice == :begins_here { paint.good } else { paint.bad }
    paint.status(edit frame, notice_text(notice, shown), style)
  } else {
    text = board_view.describe_selection(shown.draft.board, shown.cursor)
      else "This is a starting cell. Space gives it its next color."
    paint.status(edit frame, text, paint.plain)
  }

  paint.key_help(edit frame, [
    ("←↑↓→", "move"),
    ("Space", "change"),
    ("Tab", if shown.cursor.side == :rule_table { "cells" } else { "table" }),
    ("u", "undo"),
    ("b", "begin"),
    ("k", "keep"),
    ("q", "back"),
    ("?", "all keys"),
  ])
}
