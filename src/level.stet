// What a level is, and what it takes to win one.
import ./rule { Palette, Row, Rule }

// A row, and the ending that it has to have after some steps.
pub data Example { start: Row, steps: Size, target: Row }
  where start.size == target.size and start.size > 0 and steps > 0

pub fn Example.history(self, tried: Rule) -> List<Row> { tried.history(@start, @steps) }

pub fn Example.is_met(self, tried: Rule) -> Bool {
  claim result == rule.is_row_after(@target, tried, @start, @steps)

  @history(tried)[@steps] == @target
}

pub fn meets_all(examples: [Example], tried: Rule) -> Bool {
  claim result == every example in examples {
    rule.is_row_after(example.target, tried, example.start, example.steps)
  }

  examples.all(example => example.is_met(tried))
}

// The levels are constants, so one that breaks these conditions stops the build.
pub data Level {
  title: Text,
  task: Text,
  // Shown after a win.
  lesson: Text,
  palette: Palette,
  starting_rule: Rule,
  // One way to win. It has no part in deciding whether the player has won.
  solution: Rule,
  // How many entries may differ from the starting rule at once.
  allowance: Size,
  examples: List<Example>,
}
  where solution.distance(starting_rule) <= allowance
    and meets_all(examples, solution)
    and not meets_all(examples, starting_rule)
