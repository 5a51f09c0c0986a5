// The name that a visitor is typing for their puzzle.
import ./design { Name }

pub type Naming {
  pub readonly typed: Text = "",
  // The last character, or the whole name, wasn't allowed.
  pub readonly was_refused: Bool = false,
}

pub fn Naming.new() -> Naming {
  claim result.typed == ""

  Naming {}
}

// Spaces at the start are dropped at once, so that they take none of the name's room.
pub fn Naming.type_char(edit self, char: Char) {
  @was_refused = not design.is_printable(char) or @typed.size == design.max_name_size
  if not @was_refused { @typed = "{@typed}{char}".trim_start() }
}

pub fn Naming.erase_char(edit self) {
  _ = @typed.pop()
  @was_refused = false
}

// Returns none if the name is blank.
pub fn Naming.finish(edit self) -> Name? {
  name = Name.of(@typed.trim())
  @was_refused = name is none
  name
}
