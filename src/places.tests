// Tries the same keys on each screen, so that a test can compare what they do.
import clock { FakeRandom }
import ./player { Player }

// These keys lead to each place from a level.
pub table Place | keys: Str {
  menu          | "q"
  level         | ""
  history       | "\t"
  playground    | "w"
  workshop      | "m[\t"
  small_window  | ""
}

// Returns what the player sees after these keys, or none if the game has ended. They have an edit
// to take back, so that every key has something to do.
pub fn outcome(place: Place, keys: Str) -> Text? {
  with Random = FakeRandom.new() {
    var player = Player.in_level("Meet halfway")
    _ = player.press("h {place.keys}")
    if place == :small_window { player.session.resize((79, 24)) }
    _ = player.look()
    text = player.press(keys)
    if player.session.has_quit() { none } else { text }
  }
}
