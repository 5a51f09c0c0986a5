import ./samples { Dice, kept_dust, level_draft }

const good = `"Quick Hum 2" | ..G..GGG.. 3 | .GG..G..G. 3 | G..GGGG..G 3 | .G.>. | 2 colors`

const with_head_start =
  `"Bb" | ..G..GGG.. 3 | .GG..G..G. 3 | G..GGGG..G 3 | .G.>. then G..>G | 2 colors`

fn quick_hum() -> Level { kept_dust("Quick Hum 2") }

test "a line is written and read in the documented form" {
  expect line(quick_hum()) == good and parse(good) == [quick_hum()]
  [chase] =
    parse("\" Chase\"|G.B 1|B.. 2|... 12|  G.B>G   B..>B|3 colors") else panic("it's one line")
  expect chase.title == "Chase" and chase.allowance == 2
  expect chase.examples.map(example => rule.row_text(example.target)) == ["GGB", "BBB", "..."]
}

test "a head start is written and read in the documented form" {
  kept = design.to_level(level_draft("Dust", ".G.>. G..>G", given: ".G.>."), "Bb")
  expect line(kept) == with_head_start and parse(with_head_start) == [kept]
}

test "a head start may have entries that produce no cell, and the solution may take one back" {
  [chase] = parse(`"then"|G.B 1|B.. 2|... 12|BBB>. G.B>B  then G.B>. B..>B|3 colors`)
    else panic("it's one line")
  expect chase.starting_rule == Rule.still().with_changes("BBB>. G.B>B")
  expect chase.solution == Rule.still().with_changes("BBB>. B..>B") and chase.allowance == 2
}

test "blank lines, CR LF and a byte-order mark make no difference" {
  expect parse(each("", "\n", " \t\r\n\n", "\u{feff}")).is_empty()
  expect parse("\u{feff}{good}\r\n\r\n  \n{good}") == [quick_hum(), quick_hum()]
}

test "a bad line is refused, with its number and the reason" {
  (from, to, words) = each(
    (good, "nonsense", "expected a name"),
    (" G..GGGG..G 3 |", "", "expected a name"),
    ("| .G.>.", "| GGG 1 | .G.>.", "three examples"),
    ("\"", "", "in double quotes"),
    ("Quick Hum 2", " ", "a name has"),
    ("Quick Hum 2", "1234567890123456789", "a name has"),
    ("Quick", "Qu\x1bck", "a name has"),
    ("Quick", "Qué", "a name has"),
    ("2 colors", "4 colors", "has to end in"),
    ("2 colors", "3 colors", "at most 21 cells"),
    ("..G..GGG.. 3", "..G..GGG... 3", "at most 30 cells"),
    ("..G..GGG.. 3", ".G 3", "at least 3 cells"),
    ("..G..GGG.. 3", "..G..GGG.. 0", "from 1 to 12 steps"),
    ("..G..GGG.. 3", "..G..GGG.. 13", "from 1 to 12 steps"),
    ("..G..GGG.. 3", "..G..GGG.. -1", "an example is"),
    ("..G..GGG.. 3", "..G..GGG.. 99999999999999999999", "an example is"),
    ("..G..GGG.. 3", "..G..GGG..", "an example is"),
    ("..G..GGG.. 3", "..g..GGG.. 3", "an example is"),
    ("..G..GGG.. 3", "..B..GGG.. 3", "a row has blue"),
    (".G.>.", ".G..", "each entry"),
    (".G.>.", ".G>..", "each entry"),
    (".G.>.", ".G.>B", ".G.>B has blue"),
    (".G.>.", ".G.>. B..>G", "B..>G has blue"),
    (".G.>.", ".G.>. GGG>G", "GGG>G leaves its cell"),
    (".G.>.", ".G.>. .G.>.", "repeats an entry"),
    (".G.>.", ".G.>. G.G>G", "G.G>G produces no cell"),
    (".G.>.", "", "won before it's touched"),
    (".G.>.", "then .G.>.", "expected the starting table's entries"),
    (".G.>.", ".G.>. then", "won before it's touched"),
    (".G.>.", ".G.>. then G.G>G", "won before it's touched"),
    (".G.>.", ".G.>. then G..>G then .GG>.", "each entry"),
    (".G.>.", ".G.. then G..>G", "each entry"),
    (".G.>.", "BBB>. then .G.>.", "BBB>. has blue"),
    (".G.>.", ".G.>. then .G.>B", ".G.>B has blue"),
    (".G.>.", "GGG>G then .G.>.", "GGG>G leaves its cell"),
    (".G.>.", ".G.>. .G.>. then G..>G", "repeats an entry"),
    (".G.>.", ".G.>. then .G.>G .G.>G", "repeats an entry"),
    (".G.>.", ".G.>. then .G.>. G..>G", ".G.>. is already given"),
    (".G.>.", ".G.>. G.G>G then .G.>G G.G>.", "G.G>. produces no cell"),
    (
      good,
      "\"Blink\" | ... 2 | ... 4 | GGG 2 | {samples.flips} | 2 colors",
      "won before it's touched",
    ),
  )
  _ = parse("{good}\n\n{good.replace(from, to)}\n{good}\n") catch bad {
    expect bad.number == 3 and bad.reason.contains(words)
    return
  }

  panic("it was accepted")
}

test "a line that's cut short, run into the next or not text is refused" {
  whole = each(good, with_head_start)
  for end in 1..whole.size { expect parse(whole[..end]) fails BadLine { number: 1, .. } }
  expect parse(whole + whole) fails BadLine { number: 1, .. }
  expect parse(concat([good, "\n", [u8(0xff)], good])) fails BadLine { number: 2, .. }
}

test "a puzzle gets a line of its own, and nothing is added after a bad line" {
  for ending in ["", "\r", "\n"] {
    expect parse(with_puzzle(good + ending, quick_hum())) == [quick_hum(), quick_hum()]
  }

  expect with_puzzle("", quick_hum()) == "{good}\n".bytes
  expect with_puzzle("nonsense\n", quick_hum()) fails BadLine { number: 1, .. }
}

data Visit { dice: Dice, letters: [u8; 18], size: u8 }
type Visits = List<Visit> where it.size <= 4

test "whatever is kept, under any name, comes back exactly and in order" (visits: Visits) {
  var contents = List<u8>(), made = List<Level>()
  for visit in visits {
    typed = visit.letters[..1 + visit.size % 18].map(choice => "{Char(32 + choice % 95)}").join("")
    name = Name.of(typed.trim()) else continue
    if design.is_already_won(visit.dice.draft()) { continue }
    kept = design.to_level(visit.dice.draft(), name)
    contents = with_puzzle(contents, kept)
    made.push(kept)
    expect parse(contents) == made
  }
}

test "a name that looks like the rest of a line comes back" {
  kept = kept_dust(each("|", "||||||", "a | b", `"`, `a" | "b`, "| 2 colors"))
  expect parse(line(kept)) == [kept]
}

test "damage to a line never panics" (at: u8, removed: u8, added: List<u8>) {
  whole = each(good, with_head_start)
  from = at % whole.size
  damaged = concat([whole[..from], added, whole[min(from + removed % 4, whole.size)..]])
  found = parse(damaged) catch bad {
    expect 1 <= bad.number <= damaged.split('\n').count()
    return
  }

  for kept in found { expect parse(line(kept)) == [kept] }
}
