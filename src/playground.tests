import ./levels

fn from_solved(title: Str) -> Playground {
  played = levels.all.first_where(found => found.title == title) else panic("there's no such level")
  var solved = Attempt.new(played)
  for entry in played.palette.entries() { _ = solved.set(entry, played.solution.color(entry)) }
  Playground.new(solved, 1)
}

test "the famous rules have the numbers that their lessons give" {
  expect from_solved("Rush hour").rule_number() == 184
  expect from_solved("Triangles").rule_number() == 90
  expect from_solved("Seashell").rule_number() == 30
  expect from_solved("Take away").rule_number() is none
}

test "the start is one cell or a scatter, which an edit leaves alone" {
  var playground = from_solved("Triangles")
  expect playground.history(5, 0) == [rule.parse_row("..G..")]

  playground.switch_start(7)
  scatter = playground.history(60, 0)
  expect scatter[0].count(color => color == :gold) > 10
  playground.change()
  expect playground.history(60, 0) == scatter
}

test "a random two-color rule never shows blue" (seed: Int) {
  var playground = from_solved("Dust")
  playground.randomize(seed)
  expect not playground.history(20, 5).any(row => row.has(:blue))
}

test "a random rule leaves empty space empty" (seed: Int) {
  var playground = from_solved(each("Dust", "Take away"))
  playground.change()
  playground.randomize(seed)
  expect playground.rule.color(Entry { left: :empty, own: :empty, right: :empty }) == :empty
}

test "a change goes round the level's own colors" {
  (title, wanted) = each(("Dust", "G.G"), ("Take away", "GB."))
  var playground = from_solved(title)
  for color in rule.parse_row(wanted) {
    playground.change()
    expect playground.rule.color(playground.entry) == color
  }
}
