// The levels, from the easiest to the hardest.
import ./level { Example, Level }
import ./rule { Palette, Rule }

pub const all: List<Level> = [
  Level {
    title: "Dust",
    task: "Sweep away the single specks, and leave the longer stripes alone.",
    lesson: "One entry tidied every row. Cameras clean up noisy pictures in much the same way.",
    palette: :two_colors,
    starting_rule: Rule.still(),
    solution: still_except(".G.>."),
    allowance: 1,
    examples: [
      example("..G..GGG..", 3, ".....GGG.."),
      example(".GG..G..G.", 3, ".GG......."),
      example("G..GGGG..G", 3, "...GGGG..."),
    ],
  },
  Level {
    title: "Close the gap",
    task: "Fill every gap that's one cell wide. Wider gaps have to stay open.",
    lesson: "No cell can see the whole row, but each one can tell that it's a gap.",
    palette: :two_colors,
    starting_rule: Rule.still(),
    solution: still_except("G.G>G"),
    allowance: 1,
    examples: [
      example(".GGG.GGG..", 3, ".GGGGGGG.."),
      example("GG.GG...GG", 3, "GGGGG...GG"),
      example(".G.G..GG.G", 3, ".GGG..GGGG"),
    ],
  },
  Level {
    title: "Move the stripe",
    task: "Slide each stripe to the right, by one cell in each step. What has to happen at its front, and what at its back?",
    lesson: "Nothing really moved. Cells lit up at the front and went out at the back, like a wave in a stadium.",
    palette: :two_colors,
    starting_rule: Rule.still(),
    solution: still_except("G..>G .GG>."),
    allowance: 2,
    examples: [
      example(".GGG......", 5, "......GGG."),
      example("GG........", 5, ".....GG..."),
      example("GGGG......", 5, ".....GGGG."),
    ],
  },
  Level {
    title: "Find the middle",
    task: "Shrink each stripe until only its middle cell is left.",
    lesson: "You found the middle without counting. The two ends just met there.",
    palette: :two_colors,
    starting_rule: Rule.still(),
    solution: still_except("GG.>. .GG>."),
    allowance: 2,
    examples: [
      example("..GGGGG..", 5, "....G...."),
      example("GGGGGGGGG..", 5, "....G......"),
      example("GGG..GGGGG", 5, ".G.....G.."),
    ],
  },
  Level {
    title: "Rush hour",
    task: "Each gold cell is a car. It drives one cell to the right if that cell is empty, and otherwise it waits.",
    lesson: "This is Rule 184, a real model of traffic. The cars go forward, but the jam travels backward.",
    palette: :two_colors,
    starting_rule: Rule.still(),
    solution: still_except("G..>G G.G>G .G.>. GG.>."),
    allowance: 4,
    examples: [
      example(".G..G.....", 4, ".....G..G."),
      example("GGG.......", 5, "...G.G.G.."),
      example("GG.GG.....", 4, "..G.G.G.G."),
    ],
  },
  Level {
    title: "Triangles",
    task: "Grow one seed into a row of evenly spaced cells. The two short examples give the secret away.",
    lesson: "This is Rule 90: be gold if exactly one neighbor is. It draws triangles inside triangles, for ever.",
    other_lesson: "This is Rule 122. Change just one entry and you have Rule 90, which draws triangles inside triangles.",
    palette: :two_colors,
    starting_rule: Rule.still(),
    solution: still_except("G..>G ..G>G .G.>. GGG>."),
    allowance: 5,
    examples: [
      example("...G...", 1, "..G.G.."),
      example("..GGGG..", 1, ".GG..GG."),
      example(".......G.......", 7, "G.G.G.G.G.G.G.G"),
    ],
  },
  Level {
    title: "Seashell",
    task: "The long example's ending looks like noise, but it isn't. Meet the short ones first, and see what grows.",
    lesson: "This is Rule 30. It's so hard to predict that it has been used for random numbers, and some sea snails wear a pattern like it.",
    palette: :two_colors,
    starting_rule: Rule.still(),
    solution: still_except("G..>G ..G>G GG.>. GGG>."),
    allowance: 5,
    examples: [
      example("..G...", 1, ".GGG.."),
      example(".GGG.G.", 2, "G.G.GG."),
      example("........G........", 12, "G.G.GGG..GG..GG.G"),
    ],
  },
  Level {
    title: "Meet halfway",
    task: "Now there's blue too. Close each gap from both sides. If one cell is left in the middle, gold gets it.",
    lesson: "One more color took the table from 8 entries to 27, and from 256 possible rules to over 7 trillion.",
    palette: :three_colors,
    starting_rule: Rule.still(),
    solution: still_except("G..>G ..B>B G.B>G"),
    allowance: 4,
    examples: [
      example("G....B", 5, "GGGBBB"),
      example("G.....B", 5, "GGGGBBB"),
      example(".GG...B.", 5, ".GGGGBB."),
    ],
  },
  Level {
    title: "Light the fuse",
    task: "The blue spark burns to the right along the gold fuse, one cell in each step, and leaves nothing behind. It can't jump a gap.",
    lesson: "Ready, firing, spent. A pulse travels along a nerve in the same way.",
    other_lesson: "Your spark goes out in a way of its own, but it travels as a pulse does along a nerve.",
    palette: :three_colors,
    starting_rule: Rule.still(),
    solution: still_except("BGG>B BG.>B .BG>. .B.>."),
    allowance: 5,
    examples: [
      example("BGGGGGG", 4, "....BGG"),
      example("BGG.GGG", 5, "....GGG"),
      example("GG.BGGG", 3, "GG....B"),
    ],
  },
  Level {
    title: "Broken conveyor",
    task: "This table should carry everything one cell to the right, but three entries are wrong. Select a cell where it first goes astray.",
    lesson: "You followed each mistake back to its cause. Programmers call that debugging.",
    other_lesson: "Every goal is met, but the conveyor is still broken. Programmers call that a workaround.",
    palette: :three_colors,
    starting_rule: conveyor().with_changes("GB.>B .BG>G B.G>."),
    solution: conveyor(),
    allowance: 3,
    examples: [
      example("GGB....", 4, "....GGB"),
      example("BG.....", 4, "....BG."),
      example("B.G.G..", 2, "..B.G.G"),
    ],
  },
  Level {
    title: "Sort the colors",
    task: "In each stripe, bring all the gold to the left and all the blue to the right.",
    lesson: "Nobody was in charge. Neighbors swapped places, and order appeared.",
    other_lesson: "Nobody was in charge. Each cell saw only its neighbors, and order appeared.",
    palette: :three_colors,
    starting_rule: Rule.still(),
    solution: still_except(".BG>G GBG>G BBG>G BG.>B BGG>B BGB>B"),
    allowance: 7,
    examples: [
      example("BBBGGG", 7, "GGGBBB"),
      example("BGBGGBG", 7, "GGGGBBB"),
      example(".GBBGB.G", 7, ".GGBBB.G"),
    ],
  },
  Level {
    title: "Take away",
    task: "Make the row do sums: 3 - 1, 3 - 2 and 3 - 3. Each gold cell has to cancel one blue cell.",
    lesson: three_sums_lesson,
    other_lesson: three_sums_lesson,
    palette: :three_colors,
    starting_rule: Rule.still(),
    solution: still_except("G..>G G.G>G G.B>G .G.>. GG.>. .GB>. GBB>. GB.>."),
    allowance: 9,
    examples: [
      example("G...BBB", 10, ".....BB"),
      example("GG..BBB", 10, "......B"),
      example("GGG.BBB", 10, "......."),
    ],
  },
]

// Even the known solution gets other sums wrong, so every win is told the same.
const three_sums_lesson: Text = "Your table gets all three sums right. Some tables this small can compute whatever any computer can."

fn example(start: Str, steps: Size, target: Str) -> Example {
  Example { start: rule.parse_row(start), steps, target: rule.parse_row(target) }
}

fn still_except(changes: Str) -> Rule { Rule.still().with_changes(changes) }

// Each cell takes the color of its left neighbor.
fn conveyor() -> Rule {
  var moving = Rule.still()
  for entry in Palette.three_colors.entries() { moving = moving.changed(entry, entry.left) }
  moving
}
