// Levels, solutions and boards that tests begin from.
import ./board { Board, Seed }
import ./design { Draft, Name }
import ./level { Level }
import ./levels
import ./play { Play }
import ./rule { Color, Palette, Rule }

pub fn titled(title: Str) -> Level {
  levels.all.first_where(found => found.title == title) else panic("there's no such level")
}

// Returns the level after a player has entered this table, which its allowance has to let them.
pub fn entered(played: Level, wanted: Rule) -> Play {
  var shown = Play.new(played)
  for entry in wanted.differences(played.starting_rule) {
    shown.apply(:go(:select_entry(entry)))
    for _ in 1..played.palette.size {
      if shown.attempt.rule.color(entry) != wanted.color(entry) { shown.apply(:change) }
    }
  }

  expect shown.attempt.rule == wanted
  shown
}

pub fn solved(played: Level) -> Play { entered(played, played.solution) }

// The board of a level that hasn't been touched, with these changes to its table.
pub fn level_board(title: Str, changes: Str = "") -> Board {
  played = titled(title)
  Board {
    palette: played.palette,
    rule: played.starting_rule.with_changes(changes),
    seeds: played.seeds(),
  }
}

// That board, for a player who starts from the still table with the `given` changes.
pub fn level_draft(title: Str, changes: Str = "", given: Str = "") -> Draft {
  Draft { board: level_board(title, changes), starting_rule: Rule.still().with_changes(given) }
}

// The puzzle that a visitor keeps if they win Dust and change nothing more.
pub fn kept_dust(name: Name) -> Level { design.to_level(level_draft("Dust", ".G.>."), name) }

// These changes make every cell flip at each step.
pub const flips = "...>G ..G>G G..>G G.G>G .G.>. .GG>. GG.>. GGG>."

// Generated choices, which can give any draft that the workshop allows.
pub data Dice {
  palette: Palette,
  results: [u8; 27],
  cells: [u8; 30],
  sizes: [u8; 3],
  steps: [u8; 3],
  head_start: [u8; 27]?,
}

pub fn Dice.board(self) -> Board {
  var tried = Rule.still()
  for index, entry in @palette.entries() { tried = tried.changed(entry, @color(@results[index])) }

  var seeds = List<Seed>(), spare = design.max_cells(@palette) - 9
  for index in 0..3 {
    extra = @sizes[index] % (spare + 1)
    spare -= extra
    used = design.cell_count(seeds)
    seeds.push(Seed {
      start: @cells[used..used + 3 + extra].map(choice => @color(choice)),
      steps: 1 + @steps[index] % 12,
    })
  }

  Board { palette: @palette, rule: tried, seeds }
}

// Like a real one, a head start has most of its entries as the maker's table does.
pub fn Dice.draft(self) -> Draft {
  choices = @head_start else return Draft(@board())
  made = @board()
  var starting_rule = made.rule
  for index, entry in @palette.entries() {
    if choices[index] % 2 == 1 {
      starting_rule = starting_rule.changed(entry, @color(choices[index] / 2))
    }
  }

  Draft { board: made, starting_rule }
}

fn Dice.color(self, choice: u8) -> Color { Color.all[choice % @palette.size] }
