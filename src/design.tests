import ./attempt { Attempt }
import ./board { Spot }
import ./levels
import ./samples { Dice, flips, level_board, level_draft }

fn expect_puzzle(made: Board, allowance: Size, goals: [Str]) {
  kept = to_level(Draft(made), "Mine")
  expect kept.allowance == allowance and kept.starting_rule == Rule.still()
  expect kept.examples.map(example => example.target) == goals.map(goal => rule.parse_row(goal))
}

test "the goals are the last rows, and only entries that produced a cell count" {
  expect_puzzle(level_board("Dust", ".G.>."), 1, [".....GGG..", ".GG.......", "...GGGG..."])
  expect_puzzle(level_board("Meet halfway", "G..>G BBB>."), 1, ["GGGG.B", "GGGGG.B", ".GGGG.B."])
  expect_puzzle(level_board("Broken conveyor"), 11, ["....GBB", "...GBG.", "....G.G"])
}

test "an entry that only fits the last row produced no cell" {
  seeds = List.filled(3, Seed { start: rule.parse_row("G.."), steps: 1 })
  made = Board { palette: :two_colors, rule: Rule.still().with_changes("G..>G GG.>."), seeds }
  expect to_level(Draft(made), "Mine").solution == Rule.still().with_changes("G..>G")
}

test "histories that end as they start make no puzzle, whatever happens on the way" {
  expect is_already_won(level_draft("Dust"))
  flipping = level_board("Dust", flips)
  var seeds = flipping.seeds.map(seed => Seed { ..seed, steps: 2 })
  expect is_already_won(Draft(Board { ..flipping, seeds }))

  seeds[0].steps = 3
  expect_puzzle(Board { ..flipping, seeds }, 8, ["GG.GG...GG", ".GG..G..G.", "G..GGGG..G"])
}

test "a head start is kept whole, and only the entries that differ from it and were used count" {
  // No cell is produced by BBB or BGB.
  kept = to_level(level_draft("Meet halfway", "G..>G BBB>G", given: "BBB>. BGB>B"), "Mine")
  expect kept.starting_rule == Rule.still().with_changes("BBB>. BGB>B")
  expect kept.solution == kept.starting_rule.with_changes("G..>G") and kept.allowance == 1
}

test "with a head start, histories that end as they start can make a puzzle" {
  kept = to_level(level_draft("Dust", given: ".G.>."), "Mine")
  expect kept.solution == Rule.still() and kept.allowance == 1
  expect kept.examples.all(example => example.target == example.start)
}

test "a head start that gives the same last rows makes no puzzle, whatever happens on the way" {
  expect is_already_won(level_draft("Dust", ".G.>.", given: ".G.>."))
  expect is_already_won(level_draft("Dust", ".G.>. G.G>G", given: ".G.>."))

  // One table wears a stripe away from the left, and the other from the right.
  var seeds = List.filled(3, Seed { start: rule.parse_row("GGG"), steps: 3 })
  draft = level_draft("Dust", ".G.>. .GG>.", given: ".G.>. GG.>.")
  expect is_already_won(Draft { ..draft, board: Board { ..draft.board, seeds } })

  seeds[2].steps = 2
  expect not is_already_won(Draft { ..draft, board: Board { ..draft.board, seeds } })
}

test "every level has examples that the workshop allows" {
  played = levels.all[each(0..levels.all.size)]
  expect played.examples.size == 3 and misfit(played.palette, played.seeds()) is none
}

test "a name has 1 to 18 printable ASCII characters, and no space at an end" {
  for text in ["x", "~ | !", "123456789012345678"] { expect Name.of(text) is not none }
  for text in ["", " ", " x", "x ", "1234567890123456789", "é", "a\tb", "a\nb", "\x7f"] {
    expect Name.of(text) is none
  }
}

test "whatever is made can be won, by just the entries that its cells lead to" (dice: Dice) {
  draft = dice.draft()
  made = draft.board
  if is_already_won(draft) { return }

  var changed = Set<Entry>()
  for example, seed in made.seeds {
    for step in 1..=seed.steps {
      for column in 0..seed.start.size {
        entry = made.cause(Spot { example, step, column }) else panic("no entry made it")
        if made.rule.color(entry) != draft.starting_rule.color(entry) { changed.add(entry) }
      }
    }
  }

  var attempt = Attempt.new(to_level(draft, "Mine"))
  expect attempt.rule == draft.starting_rule and attempt.edits_used() == 0
  expect not attempt.is_won() and attempt.level.allowance == changed.size
  for entry in changed { expect attempt.set(entry, made.rule.color(entry)) }

  // The lesson says that the histories are the maker's.
  expect attempt.lesson() == attempt.level.lesson
  for example in 0..3 {
    expect attempt.board().history(example) == made.history(example)
  }

  attempt.reset()
  expect attempt.rule == draft.starting_rule and attempt.edits_used() == 0
}
