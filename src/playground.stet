// A copy of the player's table to experiment on, with no targets and no allowance.
import random
import ./attempt { Attempt }
import ./cursor { Motion }
import ./entry_grid
import ./rule { Color, Entry, Palette, Row, Rule }

// A roll is a random number, from which a whole row or table is drawn. A scattered row is kept as
// its roll, so that it stays put while the table is edited.
type Start = one_cell | scattered(Int)

pub type Playground {
  pub readonly palette: Palette,
  pub readonly rule: Rule,
  pub readonly entry: Entry = Entry { left: :empty, own: :empty, right: :empty },
  start: Start,
}

// A level that grows a pattern from one cell does so here too.
pub fn Playground.new(from: Attempt, roll: Int) -> Playground {
  claim result.rule == from.rule and result.palette == from.level.palette

  grows_from_one =
    from.level.examples.any(example => { example.start == rule.one_gold_cell(example.start.size) })

  Playground {
    palette: from.level.palette,
    rule: from.rule,
    start: if grows_from_one { :one_cell } else { :scattered(roll) },
  }
}

// Only the table's entries can be selected here.
pub fn Playground.go(edit self, motion: Motion) {
  match motion {
    :move(direction) => if entry_grid.beside(@palette, @entry, direction) is some(next) {
      @entry = next
    }
    :select_entry(entry) => @entry = entry
    :switch_side | :select_cell(_) => {}
  }
}

pub fn Playground.change(edit self) {
  @rule = @rule.changed(@entry, @palette.next(@rule.color(@entry)))
}

pub fn Playground.switch_start(edit self, roll: Int) {
  @start = match @start {
    :one_cell => :scattered(roll)
    :scattered(_) => :one_cell
  }
}

// Fills the table at random. Empty space stays empty, or else the background would flash in
// stripes.
pub fn Playground.randomize(edit self, roll: Int) {
  var rng = random.new(roll)
  for entry in @palette.entries() {
    is_all_empty = entry == Entry { left: :empty, own: :empty, right: :empty }
    color = if is_all_empty { Color.empty } else { random_color(edit rng, @palette) }
    @rule = @rule.changed(entry, color)
  }
}

pub fn Playground.history(self, width: Size, steps: Size) -> List<Row> {
  :scattered(roll) = @start else return @rule.history(rule.one_gold_cell(width), steps)
  var rng = random.new(roll)
  @rule.history(List.filled_by(width, _ => random_color(edit rng, @palette)), steps)
}

// The name that a two-color rule usually goes by, as in "Rule 30".
pub fn Playground.rule_number(self) -> Int? {
  if @palette != :two_colors { return none }
  @palette.entries().sum(entry => {
    Int(@rule.color(entry)) << (4 * Int(entry.left) + 2 * Int(entry.own) + Int(entry.right))
  })
}

fn random_color(edit rng: random.Rng, palette: Palette) -> Color {
  Color.all[rng.below(palette.size)]
}
