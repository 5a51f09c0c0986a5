// What a level is, and what it takes to win one.
import ./board { Seed }
import ./rule { Palette, Row, Rule }

// A row, and the ending that it has to have after some steps.
pub data Example { start: Row, steps: Size, target: Row }
  where start.size == target.size and start.size > 0 and steps > 0

pub fn Example.history(self, tried: Rule) -> List<Row> { tried.history(@start, @steps) }

pub fn Example.is_met(self, tried: Rule) -> Bool {
  claim result == rule.is_row_after(@target, tried, @start, @steps)

  @history(tried)[@steps] == @target
}

// Returns where the ending differs from the target.
pub fn Example.wrong_columns(self, tried: Rule) -> List<Size> {
  claim every column in result { column < @start.size }
  claim every column in 0..@start.size {
    result.has(column) == (@target[column] != rule.color_after(tried, @start, @steps, column))
  }

  var wrong = List<Size>()
  for column, color in @history(tried)[@steps] {
    if color != @target[column] { wrong.push(column) }
  }

  wrong
}

pub fn meets_all(examples: [Example], tried: Rule) -> Bool {
  claim result == every example in examples {
    rule.is_row_after(example.target, tried, example.start, example.steps)
  }

  examples.all(example => example.is_met(tried))
}

// One of the game's own twelve, or a puzzle that a visitor made. Its conditions are checked by the
// build for the twelve, and by the running game for a puzzle.
pub data Level {
  title: Text,
  task: Text,
  // Shown after a win whose histories are the known solution's.
  lesson: Text,
  // Shown after any other win, so it has to be true of every table that wins that way.
  other_lesson: Text = "You found a way of your own. Any table that meets every goal wins.",
  palette: Palette,
  starting_rule: Rule,
  // One way to win. It has no part in deciding whether the player has won.
  solution: Rule,
  // How many entries may differ from the starting rule at once.
  allowance: Size,
  examples: List<Example>,
}
  where examples.size > 0
    and examples.all(example => palette.has_row(example.start) and palette.has_row(example.target))
    and starting_rule.keeps_to(palette, starting_rule)
    and solution.keeps_to(palette, starting_rule)
    and solution.distance(starting_rule) <= allowance
    and meets_all(examples, solution)
    and not meets_all(examples, starting_rule)

pub fn Level.seeds(self) -> List<Seed> {
  claim result.size == @examples.size
  claim every index, example in @examples {
    result[index].start == example.start and result[index].steps == example.steps
  }

  @examples.map(example => Seed { start: example.start, steps: example.steps })
}
