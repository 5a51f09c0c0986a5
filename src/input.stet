// What the visitor did, however the terminal sent it.
import extra/tui { Event, Key }

// A click's column and row are on the stage. The wheel turns by 1 down, or by -1 up.
pub type Input = key(Key) | paste(Text) | click(column: Int, row: Int) | wheel(by: Int)

// Returns none for what the game leaves to the terminal's library, such as Ctrl-C, and for a key
// with Alt. `corner` is where the stage is on the terminal.
pub fn from_event(event: Event, corner: (Int, Int)) -> Input? {
  match event {
    :key(key, :plain) => :key(key)
    // Some terminals send this for Backspace.
    :key(:char('h'), :ctrl) => :key(:backspace)
    :paste(text) => :paste(text)
    :mouse(mouse) => match mouse.act {
      :press(:left) => :click(mouse.column - corner.0, mouse.row - corner.1)
      :scroll_up => :wheel(-1)
      :scroll_down => :wheel(1)
      else => none
    }
    else => none
  }
}

// Caps Lock mustn't make the game seem dead.
pub fn Input.in_lower_case(self) -> Input {
  if self is :key(:char(letter)) { :key(:char(letter.lower_ascii())) } else { self }
}
