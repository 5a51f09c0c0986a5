// Puts the game in the middle of the terminal, and passes events on to the controls.
import extra/term_ui as ui
import extra/tui { Frame }
import ./app { App }
import ./controls
import ./help_view
import ./layout
import ./level_view
import ./menu_view
import ./paint
import ./playground_view
import ./saving
import ./workshop_view

// This runs again after every event, so change the state only inside a handler. Two do: the timer
// of a save that's waiting, which runs in a window of any size, and the one for events.
pub fn show(edit game: App, has_colors: Bool) {
  if saving.is_due(game) { saving.resume(edit game) }
  ui.with_size((columns, rows) => {
    if columns < layout.columns or rows < layout.rows { return ask_for_room() }

    left = (columns - layout.columns) / 2
    top = (rows - layout.rows) / 2
    ui.on_event(event => controls.handle(edit game, event, (left, top)))
    ui.canvas((edit frame) => {
      frame = paint.blank((frame.columns, frame.rows))
      frame.put_frame(left, top, stage(game, has_colors))
    })
  })
}

// The game's keys are off meanwhile, since the player couldn't see what they did.
fn ask_for_room() {
  ui.text(
    "Make the window at least {layout.columns} by {layout.rows}, or press q or Ctrl-C to quit."
  )
  if ui.is_pressed(:char('q')) or ui.is_pressed(:char('Q')) { ui.quit() }
}

fn stage(game: App, has_colors: Bool) -> Frame {
  var frame = paint.blank((layout.columns, layout.rows))
  match game.screen {
    _ if game.focus is :help => help_view.draw(edit frame, game.screen)
    :menu => menu_view.draw(edit frame, game)
    :level => level_view.draw(edit frame, game.play(), game.current + 1, has_colors)
    :playground(shown) => playground_view.draw(edit frame, shown, has_colors)
    :workshop(shown) => workshop_view.draw(edit frame, shown, game.focus, has_colors)
  }

  frame
}
