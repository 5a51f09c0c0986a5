// What each key and click does.
import extra/term_ui as ui
import extra/tui { Event, Key }
import ./app { App }
import ./layout
import ./puzzle { Command }

// Returns false if the event means nothing here. `corner` is where the stage is on the terminal.
pub fn handle(edit game: App, event: Event, corner: (Int, Int)) -> Bool {
  match event {
    :key(pressed, :plain) => handle_key(edit game, pressed)
    :mouse(mouse) if mouse.act == :press(:left) => {
      handle_click(edit game, mouse.column - corner.0, mouse.row - corner.1)
      true
    }
    else => false
  }
}

fn handle_click(edit game: App, column: Int, row: Int) {
  played = game.puzzle().attempt.level
  if layout.entry_at(played.palette, column, row) is some(entry) {
    game.play(:select_entry(entry))
    if layout.is_result_column(column) { game.play(:change) }
  } else if layout.spot_at(played, column, row) is some(spot) {
    game.play(:select_cell(spot))
  }
}

fn handle_key(edit game: App, pressed: Key) -> Bool {
  // Caps Lock mustn't make the game seem dead.
  key: Key = if pressed is :char(letter) { :char(letter.lower_ascii()) } else { pressed }
  match key {
    :char('n') => game.next_level()
    :char('p') => game.previous_level()
    :char('q') => ui.quit()
    else => game.play(puzzle_command(key) else return false)
  }

  true
}

fn puzzle_command(key: Key) -> Command? {
  match key {
    :up => :move(:up)
    :down => :move(:down)
    :left => :move(:left)
    :right => :move(:right)
    :tab => :switch_side
    :char(' ') | :enter => :change
    :backspace | :delete => :put_back
    :char('u') => :undo
    :char('r') => :reset
    :char('h') => :hint
    else => none
  }
}
