// A lesson has to be true of whichever table the player won with, so these tests find them all.
import ./attempt { Attempt }
import ./level { Level }
import ./levels
import ./player { Player }
import ./playground { Playground }
import ./rule { Color, Entry, Row, Rule }
import ./samples { entered, solved, titled }

// A search for winning tables, which settles an entry's color when an example first needs it.
data Search { tried: Rule, settled: List<Entry> = [], example: Size = 0, step: Size = 0, row: Row }

fn ways_from(played: Level, search: Search) -> List<Rule> {
  Search { tried, settled, example, step, row } = search
  if step == played.examples[example].steps {
    if row != played.examples[example].target { return [] }
    next = played.examples.get(example + 1) else return [tried]
    return ways_from(played, Search { ..search, example: example + 1, step: 0, row: next.start })
  }

  used = List.filled_by(row.size, column => rule.entry_at(row, column))
  open = used.first_where(entry => not settled.has(entry)) else return ways_from(played, Search {
    ..search,
    step: step + 1,
    row: used.map(entry => tried.color(entry)),
  })

  may_edit = tried.distance(played.starting_rule) < played.allowance
  colors = Color.all.filter(
    color => color == tried.color(open) or (may_edit and played.palette.has(color))
  )
  colors.flat_map(color => {
    ways_from(played, Search {
      ..search,
      tried: tried.changed(open, color),
      settled: settled + [open],
    })
  })
}

// Returns every win within the allowance, leaving out edits to entries that no example uses.
fn wins(played: Level) -> List<Attempt> {
  search = Search { tried: played.starting_rule, row: played.examples[0].start }
  ways_from(played, search).map(way => entered(played, way).attempt)
}

fn lesson_of(attempt: Attempt) -> Text { attempt.lesson() else panic("that table doesn't win") }

// Entry 4 * left + 2 * own + right gives gold if that bit of the number is set.
fn numbered_rule(number: u8) -> Rule {
  var numbered = Rule.still()
  for bit in 0..8 {
    entry = Entry {
      left: Color.all[bit / 4],
      own: Color.all[bit / 2 % 2],
      right: Color.all[bit % 2],
    }

    numbered = numbered.changed(entry, Color.all[(number >> bit) & 1])
  }

  numbered
}

test "a lesson that names a rule names the player's, as the playground does" {
  var named = List<Int>()
  for played in levels.all.filter(found => found.palette == :two_colors) {
    for number in 0..256 {
      tried = numbered_rule(u8(number))
      if tried.distance(played.starting_rule) > played.allowance { continue }
      attempt = entered(played, tried).attempt
      expect Playground.new(attempt, 0).rule_number() == number

      lesson = attempt.lesson() else continue
      (_, some(rest)) = lesson.cut_text("Rule ") else continue
      expect rest[..rest.skip(0, ascii_set("0123456789"))].to_int() == number
      named.push(number)
    }
  }

  expect named == [184, 90, 122, 30]
  expect numbered_rule(122).distance(numbered_rule(90)) == 1
}

test "the known solution gets the level's own lesson" {
  played = levels.all[each(0..levels.all.size)]
  expect solved(played).attempt.lesson() == played.lesson
  expect Attempt.new(played).lesson() is none
}

test "an edit that no example uses doesn't lose the lesson" {
  played = titled("Meet halfway")
  expect entered(played, played.solution.with_changes("BGB>.")).attempt.lesson() == played.lesson
}

test "the spark travels along an unbroken fuse however the level is won" {
  found = wins(titled("Light the fuse"))
  expect found.size == 2
  for attempt in found {
    expect attempt.rule.history(rule.parse_row("BGGGG"), 4)
      == ["BGGGG", ".BGGG", "..BGG", "...BG", "....B"].map(row => rule.parse_row(row))
  }
}

test "it's called debugging only if the conveyor was mended" {
  found = wins(titled("Broken conveyor"))
  expect found.size == 4
  for attempt in found {
    is_mended =
      attempt.level.palette.entries().all(entry => attempt.rule.color(entry) == entry.left)
    expect lesson_of(attempt).contains("debugging") == is_mended
    expect lesson_of(attempt).contains("still broken") == not is_mended
  }
}

fn with_swaps(row: [Color]) -> List<Color> {
  var next = copy row
  for at in 1..row.size {
    if row[at - 1] == :blue and row[at] == :gold { next.swap(at - 1, at) }
  }

  next
}

test "neighbors are said to have swapped only if they did" {
  set_time_limit(120s)
  found = wins(titled("Sort the colors"))
  expect found.size == 9
  for attempt in found {
    only_swaps = attempt.level.examples.all(example => {
      rows = example.history(attempt.rule)
      rows[1..] == rows[..example.steps].map(row => with_swaps(row))
    })

    expect lesson_of(attempt).contains("swapped") == only_swaps
  }
}

test "Triangles won by Rule 122 is called that in the lesson and in the playground" {
  var player = Player.in_level("Triangles")
  rule_90 = player.press("h h h h ")
  expect rule_90.contains("Solved! This is Rule 90")
  expect player.press("w").lines()[0].trim() == "Playground: Rule 90"

  // This is the result of gold, empty, gold.
  _ = player.press("q")
  expect player.click(8, 12).contains("Solved! This is Rule 122")
  expect player.press("w").contains("Playground: Rule 122")
}

// A level's own lesson is chosen by the histories, and many tables give the same ones.
test "what a lesson says of the player's table, every win is told" {
  for played in levels.all {
    if played.lesson.lower_ascii().contains("your table") {
      expect played.lesson == played.other_lesson
    }
  }
}

// This wins Take away by other histories than the known solution's.
const lucky_changes = ".G.>. G..>G .BB>. BB.>. ..G>B B..>B B.G>G BG.>. GG.>."

// Returns the known solution of Take away, and each table that differs from it in one entry.
fn near_solution() -> List<Rule> {
  played = titled("Take away")
  played.palette.entries()
    .flat_map(entry => Color.all.map(color => played.solution.changed(entry, color)))
}

test "Take away tells each win that it gets all three sums right, however it does" {
  played = titled("Take away")
  told = "Your table gets all three sums right. Some tables this small can compute whatever any computer can."
  for winner in [
    played.solution,
    played.solution.with_changes("B..>B"),
    played.starting_rule.with_changes(lucky_changes),
  ] {
    expect entered(played, winner).attempt.lesson() == told
  }

  // There's one edit to spare, wherever it's spent.
  expect played.allowance == played.solution.distance(played.starting_rule) + 1
  for tried in near_solution() {
    if entered(played, tried).attempt.lesson() is some(lesson) { expect lesson == told }
  }
}

// Whether the table works out blues - golds, with two empty cells between them.
fn subtracts(tried: Rule, blues: Size, golds: Size) -> Bool {
  start = rule.parse_row("G".repeat(golds) + ".." + "B".repeat(blues))
  ending = tried.history(start, 30)[30]
  ending.count(color => color == :blue) == blues - golds and not ending.has(:gold)
}

test "Take away can't promise more sums, since tables that win it get others wrong" {
  played = titled("Take away")
  expect not subtracts(played.starting_rule.with_changes(lucky_changes), 4, 1)

  // These are 3 - 2 with no gap, and 3 - 1 with an empty cell at the end.
  expect played.solution.history(rule.parse_row("GGBBB"), 10)[10] == rule.parse_row(".....")
  spare = played.solution.with_changes("B..>B")
  expect spare.history(rule.parse_row("G...BBB."), 10)[10] == rule.parse_row(".....BBB")
}

test "Take away's known way cancels a blue for each gold across a gap, as its task asks" {
  played = titled("Take away")
  known_ways = Set.of(near_solution().filter(tried => {
    played.examples.all(sum => sum.history(tried) == sum.history(played.solution))
  }))

  // The known solution's histories leave ten entries unused, and each has two other colors.
  expect known_ways.size == 21 and known_ways.has(played.solution)
  for tried in known_ways {
    expect entered(played, tried).attempt.is_won()
    for blues in 0..=6 {
      for golds in 0..=blues { expect subtracts(tried, blues, golds) }
    }
  }
}
