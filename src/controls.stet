// What each key does.
import extra/term_ui as ui
import extra/tui { Event, Key }
import ./app { App }
import ./puzzle { Command }

// Returns false if the event means nothing here.
pub fn handle(edit game: App, event: Event) -> Bool {
  :key(pressed, :plain) = event else return false

  // Caps Lock mustn't make the game seem dead.
  key: Key = if pressed is :char(letter) { :char(letter.lower_ascii()) } else { pressed }
  match key {
    :char('n') => game.next_level()
    :char('p') => game.previous_level()
    :char('q') => ui.quit()
    else => game.play(puzzle_command(key) else return false)
  }

  true
}

fn puzzle_command(key: Key) -> Command? {
  match key {
    :up => :move(:up)
    :down => :move(:down)
    :left => :move(:left)
    :right => :move(:right)
    :tab => :switch_side
    :char(' ') | :enter => :change
    :backspace | :delete => :put_back
    :char('u') => :undo
    :char('r') => :reset
    else => none
  }
}
