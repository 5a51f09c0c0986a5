fn drawn(rule: Rule, start: Str, steps: Size) -> List<Text> {
  rule.history(parse_row(start), steps).map(row => row.map(color => "{color.symbol}").join(""))
}

test "nothing changes under the still rule" (start: Row) {
  expect Rule.still().history(start, 2) == [start, start, start]
}

test "all cells change together, so a color spreads by just one cell in each step" {
  expect drawn(Rule.still().with_changes("G..>G"), "G...", 2) == ["G...", "GG..", "GGG."]
  expect drawn(Rule.still().with_changes("..B>B"), "...B", 2) == ["...B", "..BB", ".BBB"]
}

test "a row doesn't wrap around" {
  expect drawn(Rule.still().with_changes("G..>G .G.>."), ".G", 1) == [".G", ".."]
  expect drawn(Rule.still().with_changes("..G>G .G.>."), "G.", 1) == ["G.", ".."]
}

test "what's beyond the ends stays empty, even if empty cells inside the row don't" {
  expect drawn(Rule.still().with_changes("...>G .GG>B"), "..", 2) == ["..", "GG", "BG"]
}

test "a row may have one cell or none" {
  expect drawn(Rule.still().with_changes(".G.>B"), "G", 1) == ["G", "B"]
  expect drawn(Rule.still(), "", 1) == ["", ""]
}

test "Rule 30 draws its well-known pattern" {
  rule = Rule.still().with_changes("G..>G ..G>G GG.>. GGG>.")
  expect drawn(rule, "....G....", 4)
    == ["....G....", "...GGG...", "..GG..G..", ".GG.GGGG.", "GG..G...G"]
}

test "a palette has each of its entries once" {
  expect Palette.two_colors.entries().size == 8
  expect Set.of(Palette.two_colors.entries()).size == 8
  expect Set.of(Palette.three_colors.entries()).size == 27
}

test "the distance counts each entry that differs, once" (entry: Entry) {
  still = Rule.still()
  expect still.distance(still) == 0
  expect still.changed(entry, Palette.three_colors.next(entry.own)).distance(still) == 1
  expect still.with_changes("G..>G G..>B ..G>G ...>.").distance(still) == 2
}
