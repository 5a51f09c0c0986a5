// Kept puzzles as text, one to a line. README.md describes the form, which looks like this:
//
//     "Quick Hum 2" | ..G..GGG.. 3 | .GG..G..G. 3 | G..GGGG..G 3 | .G.>. | 2 colors
//     "Bb" | ..G..GGG.. 3 | .GG..G..G. 3 | G..GGGG..G 3 | .G.>. then G..>G | 2 colors
//
// The colors come last, so that a line which was cut short can't pass for another puzzle.
import ./board { Board, Seed }
import ./design { Draft, Name }
import ./level { Level }
import ./rule { Palette, Rule }

// Lines are numbered from 1, and blank ones count.
pub data BadLine { number: Int, reason: Text }

type Flaw { reason: Text }

const byte_order_mark = "\u{feff}"

fn palette_text(palette: Palette) -> Text { "{palette.size} colors" }

fn changes_text(from: Rule, to: Rule) -> Text {
  to.differences(from).map(entry => rule.change_text(entry, to.color(entry))).join(" ")
}

pub fn line(kept: Level) -> Text {
  examples = kept.examples.map(example => "{rule.row_text(example.start)} {example.steps}")
  given = changes_text(Rule.still(), kept.starting_rule)
  edits = changes_text(kept.starting_rule, kept.solution)
  tables = if given.is_empty() { edits } else { "{given} then {edits}" }
  "\"{kept.title}\" | {examples.join(" | ")} | {tables} | {palette_text(kept.palette)}"
}

pub fn parse(contents: [u8]) -> List<Level> {
  var kept = List<Level>()
  for index, bytes in (contents.strip_prefix(byte_order_mark) else contents).split('\n').list() {
    if bytes.trim().is_empty() { continue }
    kept.push(parse_line(bytes) catch flaw {
      fail BadLine { number: index + 1, reason: flaw.reason }
    })
  }

  kept
}

// Returns the contents with a line for one more puzzle. It fails if they have a bad line, since no
// game would then start, and the puzzle wouldn't come back.
pub fn with_puzzle(contents: [u8], kept: Level) -> List<u8> {
  // All that was there stays, and the puzzle reads back exactly.
  claim if succeeds {
    result.starts_with(contents)
      and (last parse(parsed) returned found and parsed == result and found.last() == kept)
  }

  var longer = copy contents
  if not contents.is_empty() and not contents.ends_with("\n") { longer.push('\n') }
  longer.extend("{line(kept)}\n")
  if parse(longer).last() != kept { panic("the puzzle wouldn't come back as it was made") }
  longer
}

fn parse_line(bytes: [u8]) -> Level {
  text = bytes.utf8() else fail Flaw { reason: "it isn't plain text" }

  // A name may have bars in it, so the other fields are counted from the end.
  fields = text.split('|').list()
  if fields.size < 6 {
    fail Flaw {
      reason: "expected a name, three examples, a solution and the colors, with | between them",
    }
  }

  (name_parts, rest) = (fields[..fields.size - 5], fields[fields.size - 5..])
  name = parse_name(name_parts.join("|"))
  palette = Palette.all.first_where(found => palette_text(found) == rest[4].trim())
    else fail Flaw { reason: "it has to end in 2 colors or 3 colors" }

  seeds = rest[..3].map(field => parse_seed(field, palette))
  if design.misfit(palette, seeds) is some(misfit) { fail Flaw { reason: misfit.reason() } }
  (starting_rule, solution) = parse_tables(rest[3], palette)
  draft = Draft { board: Board { palette, rule: solution, seeds }, starting_rule }
  if design.is_already_won(draft) {
    fail Flaw { reason: "the puzzle is won before it's touched" }
  }

  kept = design.to_level(draft, name)
  if solution.differences(kept.solution).first() is some(entry) {
    fail Flaw { reason: "{rule.change_text(entry, solution.color(entry))} produces no cell" }
  }

  kept
}

// Without the quotes, a fourth example would pass for part of the name.
fn parse_name(field: Str) -> Name {
  quoted = field.trim().strip_prefix("\"")?.strip_suffix("\"")
    else fail Flaw { reason: "expected a name in double quotes, and then three examples" }

  Name.of(quoted.trim())
    else fail Flaw { reason: "a name has 1 to {design.max_name_size} printable ASCII characters" }
}

fn parse_seed(field: Str, palette: Palette) -> Seed {
  malformed = Flaw { reason: "an example is a starting row and its steps, as in ..G.. 3" }
  [cells, digits] = field.words().list() else fail malformed
  start = rule.read_row(cells) else fail malformed
  steps = Size.of(digits.parse_digits(10) else fail malformed) else fail malformed
  if not palette.has_row(start) { fail Flaw { reason: "a row has blue, which takes 3 colors" } }
  Seed { start, steps }
}

// Returns the starting table and the known solution.
fn parse_tables(field: Str, palette: Palette) -> (Rule, Rule) {
  words = field.words().list()
  at = words.find("then") else return (Rule.still(), parse_changes(words, Rule.still(), palette))
  if at == 0 {
    fail Flaw { reason: "expected the starting table's entries before the word then" }
  }

  starting_rule = parse_changes(words[..at], Rule.still(), palette)
  (starting_rule, parse_changes(words[at + 1..], starting_rule, palette))
}

// Returns the original table with these changes.
fn parse_changes(words: [Str], original: Rule, palette: Palette) -> Rule {
  var changed = original
  for word in words {
    (entry, color) = rule.read_change(word) else fail Flaw {
      reason: "each entry of a solution is three cells and their result, as in G..>G",
    }

    if not palette.has_entry(entry) or not palette.has(color) {
      fail Flaw { reason: "{word} has blue, which takes 3 colors" }
    }

    if color == original.color(entry) {
      flaw = if color == entry.own { "leaves its cell as it is" } else { "is already given" }
      fail Flaw { reason: "{word} {flaw}" }
    }

    if changed.color(entry) != original.color(entry) {
      fail Flaw { reason: "{word} repeats an entry" }
    }

    changed = changed.changed(entry, color)
  }

  changed
}
