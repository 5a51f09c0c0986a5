// What a visitor may make, and how it becomes a level. The workshop and the file both go by this.
import ./board { Board, Seed }
import ./level { Example, Level }
import ./rule { Color, Entry, Palette, Row, Rule }

pub const min_cells = 3
pub const max_steps = 12
pub const max_name_size = 18

// This many cells fit beside the table.
pub table max_cells(palette: Palette) -> Size {
  :two_colors   => 30
  :three_colors => 21
}

pub type Name = Text
  where 1 <= it.size <= max_name_size
    and it.bytes.all(byte => is_printable(Char(byte)))
    and it == it.trim()

pub fn is_printable(char: Char) -> Bool { char is ' '..='~' }

// Why some examples aren't allowed.
pub type Misfit = steps_out_of_range | row_too_short | too_many_cells(Size)

pub fn Misfit.reason(self) -> Text {
  match self {
    :steps_out_of_range => "an example takes from 1 to {max_steps} steps"
    :row_too_short => "a row needs at least {min_cells} cells"
    :too_many_cells(most) => "the rows can have at most {most} cells together"
  }
}

pub spec fn fits(palette: Palette, seeds: [Seed]) -> Bool {
  (every seed in seeds { 1 <= seed.steps <= 12 and seed.start.size >= 3 })
    and seeds.sum(seed => seed.start.size) <= if palette == :two_colors { 30 } else { 21 }
}

pub fn misfit(palette: Palette, seeds: [Seed]) -> Misfit? {
  claim (result is none) == fits(palette, seeds)

  if not seeds.all(seed => 1 <= seed.steps <= max_steps) { return :steps_out_of_range }
  if not seeds.all(seed => seed.start.size >= min_cells) { return :row_too_short }
  if cell_count(seeds) > max_cells(palette) { return :too_many_cells(max_cells(palette)) }
  none
}

pub fn cell_count(seeds: [Seed]) -> Int { seeds.sum(seed => seed.start.size) }

// A puzzle that's being made: the maker's board, and the table that its player will start from.
pub data Draft { board: Board, starting_rule: Rule }
  where starting_rule.keeps_to(board.palette, starting_rule)

// The player gets no head start.
pub fn Draft.new(take made: Board) -> Draft { Draft { board: made, starting_rule: Rule.still() } }

fn last_row(seed: Seed, tried: Rule) -> Row { tried.history(seed.start, seed.steps)[seed.steps] }

// Whether the starting table gives the same last rows as the maker's, so that it would win.
pub fn is_already_won(draft: Draft) -> Bool {
  claim result == every seed in draft.board.seeds {
    every column in 0..seed.start.size {
      rule.color_after(draft.starting_rule, seed.start, seed.steps, column)
        == rule.color_after(draft.board.rule, seed.start, seed.steps, column)
    }
  }

  made = draft.board
  made.seeds.all(seed => last_row(seed, draft.starting_rule) == last_row(seed, made.rule))
}

// The entry produced some cell of this history.
spec fn is_used_in(seed: Seed, tried: Rule, entry: Entry) -> Bool {
  any step in 1..=seed.steps {
    any column in 0..seed.start.size { rule.is_cause(entry, tried, seed.start, step, column) }
  }
}

fn uses_entry(seed: Seed, tried: Rule, entry: Entry) -> Bool {
  claim result == is_used_in(seed, tried, entry)

  rows = tried.history(seed.start, seed.steps)
  for step in 1..rows.size {
    invariant every done in 1..step {
      every column in 0..seed.start.size {
        not rule.is_cause(entry, tried, seed.start, done, column)
      }
    }

    for column in 0..seed.start.size {
      invariant every done in 0..column { not rule.is_cause(entry, tried, seed.start, step, done) }

      if rule.entry_at(rows[step - 1], column) == entry { return true }
    }
  }

  false
}

// The maker's table, except that an entry which produced no cell is as the player was given it.
spec fn solution_color(draft: Draft, entry: Entry) -> Color {
  made = draft.board
  is_used = made.palette.has_entry(entry)
    and any seed in made.seeds { is_used_in(seed, made.rule, entry) }
  if is_used { made.rule.color(entry) } else { draft.starting_rule.color(entry) }
}

spec fn is_known_solution(solution: Rule, draft: Draft) -> Bool {
  every entry: Entry { solution.color(entry) == solution_color(draft, entry) }
}

fn known_solution(draft: Draft) -> Rule {
  claim is_known_solution(result, draft)

  made = draft.board
  var solution = draft.starting_rule
  entries = made.palette.entries()
  for index, entry in entries {
    invariant every other: Entry {
      solution.color(other)
        == if entries[..index].has(other) {
          solution_color(draft, other)
        } else {
          draft.starting_rule.color(other)
        }
    }

    if made.seeds.any(seed => uses_entry(seed, made.rule, entry)) {
      solution = solution.changed(entry, made.rule.color(entry))
    }
  }

  solution
}

// Leaving out the unused entries changes no cell, so the known solution wins, in the maker's way.
pub proof fn solution_gives_same_cell(
  draft: Draft,
  solution: Rule,
  example: Size,
  step: Int,
  column: Int,
) {
  require is_known_solution(solution, draft), example < draft.board.seeds.size
  require step <= draft.board.seeds[example].steps

  spec made = draft.board
  spec start = made.seeds[example].start
  claim rule.color_after(solution, start, step, column)
    == rule.color_after(made.rule, start, step, column)

  if step > 0 and 0 <= column < start.size {
    solution_gives_same_cell(draft, solution, example, step - 1, column - 1)
    solution_gives_same_cell(draft, solution, example, step - 1, column)
    solution_gives_same_cell(draft, solution, example, step - 1, column + 1)

    // The cell's three parents are in the palette, so the entry that produced it counts as used.
    rule.history_keeps_to(made.palette, made.rule, start, step - 1, column - 1)
    rule.history_keeps_to(made.palette, made.rule, start, step - 1, column)
    rule.history_keeps_to(made.palette, made.rule, start, step - 1, column + 1)
  }
}

pub spec fn is_made_from(kept: Level, draft: Draft) -> Bool {
  made = draft.board
  has_examples = kept.examples.size == made.seeds.size and every index, seed in made.seeds {
    example = kept.examples[index]
    example.start == seed.start
      and example.steps == seed.steps
      and rule.is_row_after(example.target, made.rule, seed.start, seed.steps)
  }

  has_examples
    and kept.palette == made.palette
    and kept.starting_rule == draft.starting_rule
    and is_known_solution(kept.solution, draft)
    and kept.allowance == kept.solution.distance(kept.starting_rule)
}

// The words can't say anything about the rows, since they have to be true whatever was made.
pub fn to_level(draft: Draft, name: Name) -> Level {
  require misfit(draft.board.palette, draft.board.seeds) is none, not is_already_won(draft)

  claim result.title == name and is_made_from(result, draft)

  // The player never has to redo what they were given: the allowance is at most the maker's stars.
  claim result.allowance <= draft.board.rule.distance(draft.starting_rule)

  Draft { board: made, starting_rule } = draft
  solution = known_solution(draft)
  proof rule.part_is_no_further(solution, made.rule, starting_rule)
  Level {
    title: name,
    task: "Find a table that turns each starting row into its goal, as the maker's did.",
    lesson: "Your histories are the same as the ones that this puzzle's maker had, row for row.",
    palette: made.palette,
    starting_rule,
    solution,
    allowance: solution.distance(starting_rule),
    examples: made.seeds.map(seed => Example {
      start: seed.start,
      steps: seed.steps,
      target: last_row(seed, made.rule),
    }),
  }
}
