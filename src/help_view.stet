// Draws the list of every key that works on a screen.
import extra/tui { Frame }
import ./app { Screen }
import ./paint

// The keys, and what they do.
type Keys = List<(Text, Text)>

const in_menu: Keys = [
  ("↑ ↓ or mouse wheel", "Choose a level"),
  ("PgUp or PgDn", "Go up or down a page"),
  ("Home or End", "Go to the first or the last level"),
  ("Enter or Space", "Play it"),
  ("Click", "Play that level"),
  ("q", "Quit, after asking if anything would be lost"),
]

const on_board: Keys = [
  ("← ↑ ↓ →", "Move through the table and the histories"),
  ("Tab", "Switch between the table and the histories"),
  ("Click", "Select a cell or an entry, or change an entry's result"),
  ("Space or Enter", "Give the boxed entry its next color"),
]

const in_level: Keys = on_board + [
  ("Backspace or Delete", "Put that entry back, which refunds its edit"),
  ("h", "Get a hint"),
  ("u", "Undo"),
  ("r", "Reset the table"),
  ("n or p", "Go to the next or the previous level"),
  ("w", "Watch your rule grow in the playground"),
  ("m", "Make a puzzle of your own in the workshop"),
  ("q or Esc", "Go back to the menu"),
]

const in_workshop: Keys = on_board + [
  ("", "On a starting cell, those and a click change the cell"),
  ("Backspace or Delete", "Give the boxed entry the starting table's color"),
  ("b", "Begin here: make this the player's starting table"),
  ("+ or =", "Give the ► example one more step"),
  ("-", "Give it one step less"),
  ("]", "Add an empty cell at its right end"),
  ("[", "Remove its last cell"),
  ("u", "Undo"),
  ("k", "Keep the puzzle, with the last rows as its goals"),
  ("q or Esc", "Go back to the level"),
]

const in_playground: Keys = [
  ("← ↑ ↓ →", "Move through the table"),
  ("Click", "Select an entry, or change its result"),
  ("Space or Enter", "Give the boxed entry its next color"),
  ("s", "Try another starting row"),
  ("x", "Try a random rule"),
  ("q or w or Esc", "Go back to the puzzle"),
]

const everywhere: Keys = [
  ("?", "Show this list"),
  ("Ctrl-L", "Draw the screen again"),
  ("Ctrl-Z", "Suspend the game"),
  ("Ctrl-C", "End the game at once"),
]

const first_row = 2
const action_column = 23

pub fn draw(edit frame: Frame, screen: Screen) {
  (place, keys) = match screen {
    :menu => ("the menu", in_menu)
    :level => ("a level", in_level)
    :playground(_) => ("the playground", in_playground)
    :workshop(_) => ("the workshop", in_workshop)
  }

  frame.put(1, 0, "Keys in {place}", paint.strong)
  for index, (key, action) in keys + everywhere {
    frame.put(1, first_row + index, key, paint.strong)
    frame.put(action_column, first_row + index, action, paint.plain)
  }

  paint.key_help(edit frame, [("Any key", "closes this list")])
}
