import ./levels

const speck = Entry { left: :empty, own: :gold, right: :empty }
const gap = Entry { left: :gold, own: :empty, right: :gold }

// The first level allows one edit, and is won by emptying `speck`.
fn dust() -> Attempt { Attempt.new(levels.all[0]) }

test "an edit over the allowance is refused until another is put back" {
  var attempt = dust()
  expect attempt.set(gap, :gold)
  expect not attempt.set(speck, :empty)
  expect attempt.edits_used() == 1 and not attempt.is_won()

  expect attempt.set(gap, :empty)
  expect attempt.set(speck, :empty)
  expect attempt.edits_used() == 1 and attempt.is_won()
}

test "undo takes back a reset and each edit, but not an action that changed nothing" {
  var attempt = dust()
  attempt.reset()
  _ = attempt.set(speck, :empty)
  _ = attempt.set(speck, :empty)
  _ = attempt.set(gap, :gold)
  attempt.reset()
  expect attempt.edits_used() == 0

  expect attempt.undo()
  expect attempt.is_won()
  expect attempt.undo()
  expect attempt.edits_used() == 0
  expect not attempt.undo()
}

test "every level is won by entering its solution" {
  played = levels.all[each(0..levels.all.size)]
  var attempt = Attempt.new(played)
  expect not attempt.is_won()
  for entry in played.palette.entries() { expect attempt.set(entry, played.solution.color(entry)) }
  expect attempt.is_won()
}
