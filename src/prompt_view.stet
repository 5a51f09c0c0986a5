// Draws what takes the place of a screen's status line and keys: a question, a name or a wait.
import extra/tui { Frame, Run }
import ./app { Question }
import ./design
import ./layout
import ./naming { Naming }
import ./paint

pub fn draw_question(edit frame: Frame, asked: Question) {
  (text, yes, no): (Text, Str, Str) = match asked {
    :quit => ("Quit, and lose everything that isn't saved?", "quit", "stay")
    :leave_workshop => ("Leave the workshop, and lose your changes?", "leave", "stay")
    :save_again(_, reason) => ("Not saved: {reason}.", "try again", "back to the workshop")
  }

  paint.status(edit frame, text, paint.bad)
  paint.key_help(edit frame, [("y", yes), ("n or Esc", no)])
}

pub fn draw_naming(edit frame: Frame, shown: Naming) {
  room = "{shown.typed}_".pad_end(design.max_name_size + 3)
  refusal = "Use 1 to {design.max_name_size} printable ASCII characters."
  frame.put_row(1, layout.status_row, [
    Run { text: "Type a name: ", style: paint.good },
    Run { text: room, style: paint.strong },
    Run { text: if shown.was_refused { refusal } else { "" }, style: paint.bad },
  ])

  paint.key_help(edit frame, [
    ("Enter", "keep"),
    ("Backspace", "erase"),
    ("Esc", "back to the workshop"),
  ])
}

pub fn draw_wait(edit frame: Frame) {
  paint.status(edit frame, "Waiting for another game to finish saving.", paint.plain)
}
