// The player's table for one level, and the edits that led to it.
import ./board { Board }
import ./level { Level }
import ./rule { Color, Entry, Rule }

pub type Attempt {
  pub readonly level: Level,
  pub readonly rule: Rule,
  // The tables that undoing goes back through, with the latest last.
  pub readonly earlier: List<Rule> = [],
}
  // Nothing takes the player over the allowance, and that includes undoing.
  claim @rule.distance(@level.starting_rule) <= @level.allowance
  claim every past in @earlier { past.distance(@level.starting_rule) <= @level.allowance }
  // Every edit is one that the player can see.
  claim rule.is_within(@rule, @level.palette, @level.starting_rule)
  claim every past in @earlier { rule.is_within(past, @level.palette, @level.starting_rule) }
  claim every method { @level == old @level }

pub fn Attempt.new(take played: Level) -> Attempt {
  claim result.level == played and result.rule == played.starting_rule and result.earlier == []

  // The entries that the player is given cost nothing.
  claim result.edits_used() == 0

  Attempt { rule: played.starting_rule, level: played }
}

// The table has become `next`, and if that's a change, one undo will take it back.
pub spec fn has_moved(before: Attempt, after: Attempt, next: Rule) -> Bool {
  after.rule == next
    and after.earlier
      == if next == before.rule { before.earlier } else { before.earlier + [before.rule] }
}

// The latest change has been taken back, and the ones before it can still be undone.
pub spec fn has_undone(before: Attempt, after: Attempt) -> Bool {
  before.earlier == after.earlier + [after.rule]
}

pub fn Attempt.board(self) -> Board {
  claim result.palette == @level.palette and result.rule == @rule and result.seeds == @level.seeds()

  Board { palette: @level.palette, rule: @rule, seeds: @level.seeds() }
}

pub fn Attempt.is_edited(self, entry: Entry) -> Bool {
  @rule.color(entry) != @level.starting_rule.color(entry)
}

pub fn Attempt.edits_used(self) -> Size { @rule.distance(@level.starting_rule) }

pub fn Attempt.is_won(self) -> Bool {
  claim result == every example in @level.examples {
    rule.is_row_after(example.target, @rule, example.start, example.steps)
  }

  level.meets_all(@level.examples, @rule)
}

// Returns what the player is told after a win. The level's lesson describes how the known solution
// works, and a table can win in some other way.
pub fn Attempt.lesson(self) -> Text? {
  claim (result is none) == not @is_won()
  claim if result is some(text) and text != @level.other_lesson {
    text == @level.lesson and every example in @level.examples {
      example.history(@rule) == example.history(@level.solution)
    }
  }

  if not @is_won() { return none }
  is_known_way =
    @level.examples.all(example => example.history(@rule) == example.history(@level.solution))
  if is_known_way { @level.lesson } else { @level.other_lesson }
}

// Returns an entry that should have the color that the known solution gives it. The player's own
// edits come first, since putting those right makes room in the allowance for the rest.
pub fn Attempt.hint(self) -> Entry? {
  claim (result is none) == @is_won()
  claim if result is some(entry) {
    @rule.color(entry) != @level.solution.color(entry)
      and (@is_edited(entry) or @edits_used() < @level.allowance)
  }

  claim if result is some(entry) {
    @level.palette.has_entry(entry) and @level.palette.has(@level.solution.color(entry))
  }

  if @is_won() { return none }
  wrong = @rule.differences(@level.solution)
  if wrong.first_where(entry => @is_edited(entry)) is some(entry) { return entry }

  // Every edit so far is one of the solution's, so there's room for another of those.
  spec color = @level.solution.color(wrong[0])
  proof rule.distance_after_change(@rule, wrong[0], color, @level.starting_rule)
  proof rule.part_is_no_further(
    @rule.changed(wrong[0], color),
    @level.solution,
    @level.starting_rule,
  )
  wrong[0]
}

// Changes one entry. Returns false if that would take more edits than the allowance.
pub fn Attempt.set(edit self, entry: Entry, color: Color) -> Bool {
  proved require @level.palette.has_entry(entry) and @level.palette.has(color)

  claim if result {
    has_moved(old self, self, (old @rule).changed(entry, color))
  } else {
    self == old self
  }

  // The player is never stuck: an edit can always be taken back or given another color, and the
  // whole allowance can be used.
  claim if color == @level.starting_rule.color(entry) { result }
  claim if (old self).is_edited(entry) { result }
  claim if (old self).edits_used() < @level.allowance { result }

  proof rule.distance_after_change(@rule, entry, color, @level.starting_rule)
  next = @rule.changed(entry, color)
  if next.distance(@level.starting_rule) > @level.allowance { return false }
  @move_to(next)
  true
}

// Goes back to the starting table, in one step that can be undone.
pub fn Attempt.reset(edit self) {
  claim has_moved(old self, self, @level.starting_rule) and @edits_used() == 0

  @move_to(@level.starting_rule)
}

// Returns false if there's nothing to undo.
pub fn Attempt.undo(edit self) -> Bool {
  claim result == ((old @earlier).size > 0)
  claim if result { has_undone(old self, self) } else { self == old self }

  @rule = @earlier.pop() else return false
  true
}

fn Attempt.move_to(edit self, next: Rule) {
  proved require next.distance(@level.starting_rule) <= @level.allowance
  proved require rule.is_within(next, @level.palette, @level.starting_rule)

  if next == @rule { return }
  @earlier.push(@rule)
  @rule = next
}
