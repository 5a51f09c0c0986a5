import ./samples { titled }

test "every level has several examples, and none is met at the start" {
  played = all[each(0..all.size)]
  expect played.examples.size >= 3
  expect not played.examples.any(shown => shown.is_met(played.starting_rule))
}

test "a level's rows and rules keep to its palette" {
  played = all[each(0..all.size)]
  entries = played.palette.entries()
  for shown in played.examples {
    expect (shown.start + shown.target).all(color => played.palette.has(color))
  }

  for entry in entries {
    expect played.palette.has(played.starting_rule.color(entry))
    expect played.palette.has(played.solution.color(entry))
  }

  // The solution changes only entries that the player can see.
  expect played.solution.distance(played.starting_rule)
    == entries.count(entry => played.solution.color(entry) != played.starting_rule.color(entry))
}

test "a table that isn't the known solution wins too" {
  sorting = titled("Sort the colors")
  other = still_except(".BB>G BBG>G BGG>B GG.>B GBG>G BGB>B")
  expect other != sorting.solution and level.meets_all(sorting.examples, other)
}

test "meeting some of the targets isn't enough" {
  triangles = titled("Triangles")
  close = still_except("G..>G ..G>G .G.>.")
  expect triangles.examples.map(shown => shown.is_met(close)) == [true, false, true]
  expect not level.meets_all(triangles.examples, close)
}

test "passing through the target on the way isn't enough" {
  moving = still_except("G..>G .G.>.")
  expect example("G...", 1, ".G..").is_met(moving)
  expect not example("G...", 2, ".G..").is_met(moving)
}
