// Draws the opening screen: how to play, and the list of levels.
import extra/tui { Frame, Run, Style }
import ./app { App }
import ./layout
import ./paint
import ./prompt_view
import ./rule { Rule }

const instructions = "Each cell looks at itself and its two neighbors, and a small table gives its"
  + " next color. All the cells change together, and each new row is drawn below the last."
  + " Beyond the ends of a row, it's always empty.\n\n"
  + "Edit the table until every example ends in its goal. They all share that one table. If a cell"
  + " surprises you, select it to see which entry made it."

const picture_column = layout.menu_width + 1

// Rule 30, grown from one cell.
const picture =
  Rule.still().with_changes("G..>G ..G>G GG.>. GGG>.").history(rule.one_gold_cell(51), 23)

pub fn draw(edit frame: Frame, game: App) {
  frame.put(1, 0, "WRITE THE LOCAL RULE", Style {
    ..paint.strong,
    color: paint.shade(:gold, false),
  })

  if game.why_unsavable is some(reason) {
    frame.put(1, layout.warning_row, "Puzzles can't be saved: {reason}.", paint.bad)
  }

  paint.paragraph(edit frame, 2, [Run { text: instructions, style: paint.plain }])
  paint.picture(edit frame, picture_column, layout.menu_row, picture)

  draw_list(edit frame, game)
  if game.focus is :question(asked) {
    prompt_view.draw_question(edit frame, asked)
  } else {
    draw_status(edit frame, game)
  }
}

fn draw_status(edit frame: Frame, game: App) {
  solved = game.plays.count(listed => listed.was_won)
  if solved == game.plays.size {
    paint.status(edit frame, "You've solved all {solved} levels. Well done!", paint.good)
  } else {
    paint.status(edit frame, "{solved} of {game.plays.size} solved", paint.faint)
    if game.just_kept == game.current {
      frame.put(picture_column, layout.status_row, news_of_keeping(game), paint.good)
    }
  }

  paint.key_help(edit frame, [
    ("↑↓", "choose"),
    ("Enter", "play"),
    ("q", "quit"),
    ("?", "all keys"),
  ])
}

fn news_of_keeping(game: App) -> Text {
  name = game.play().attempt.level.title
  if game.file is none {
    "Kept “{name}” until the game ends."
  } else {
    "Saved “{name}” for the next visitor."
  }
}

fn draw_list(edit frame: Frame, game: App) {
  (first, end) = layout.menu_window(game.plays.size, game.current)
  digits = "{game.plays.size}".size
  for index in first..end {
    listed = game.plays[index]
    row = layout.menu_row + index - first
    number = "{index + 1}".pad_start(digits)
    label = " {number}  {listed.attempt.level.title}".pad_end(layout.menu_width - 3)
    frame.put(3, row, label, Style { ..paint.plain, reverse: index == game.current })
    if listed.was_won { frame.put(1, row, "✓", paint.good) }
  }

  below = game.plays.size - end
  if first > 0 {
    frame.put(4, layout.menu_row - 1, "↑ {first} more", paint.faint)
  }

  if below > 0 {
    frame.put(4, layout.menu_row + layout.menu_height, "↓ {below} more", paint.faint)
  }
}
