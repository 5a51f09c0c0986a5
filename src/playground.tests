import ./samples { solved, titled }

fn opened_after_winning(title: Str) -> Playground {
  Playground.new(solved(titled(title)).attempt, 1)
}

test "the famous rules have the numbers that their lessons give" {
  expect opened_after_winning("Rush hour").rule_number() == 184
  expect opened_after_winning("Triangles").rule_number() == 90
  expect opened_after_winning("Seashell").rule_number() == 30
  expect opened_after_winning("Take away").rule_number() is none
}

test "the start is one cell or a scatter, which an edit leaves alone" {
  var playground = opened_after_winning("Triangles")
  expect playground.history(5, 0) == [rule.parse_row("..G..")]

  playground.switch_start(7)
  scatter = playground.history(60, 0)
  expect scatter[0].count(color => color == :gold) > 10
  playground.change()
  expect playground.history(60, 0) == scatter
}

test "a random two-color rule never shows blue" (roll: Int) {
  var playground = opened_after_winning("Dust")
  playground.randomize(roll)
  expect not playground.history(20, 5).any(row => row.has(:blue))
}

test "a random rule leaves empty space empty" (roll: Int) {
  var playground = opened_after_winning(each("Dust", "Take away"))
  playground.change()
  playground.randomize(roll)
  expect playground.rule.color(Entry { left: :empty, own: :empty, right: :empty }) == :empty
}

test "a change goes round the level's own colors" {
  (title, wanted) = each(("Dust", "G.G"), ("Take away", "GB."))
  var playground = opened_after_winning(title)
  for color in rule.parse_row(wanted) {
    playground.change()
    expect playground.rule.color(playground.entry) == color
  }
}
