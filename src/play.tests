import ./entry_grid { Direction }
import ./levels
import ./samples { titled }

const speck = Entry { left: :empty, own: :gold, right: :empty }

fn after(title: Str, commands: [Command]) -> Play {
  var play = Play.new(titled(title))
  for command in commands { play.apply(command) }
  play
}

fn cell(example: Size, step: Size, column: Size) -> Command {
  :go(:select_cell(Spot { example, step, column }))
}

test "selecting a cell jumps to its entry, and changing that can win" {
  expect after("Dust", [:go(:switch_side)]).selected_entry() == speck
  expect after("Dust", [cell(2, 3, 0)]).selected_entry() == speck
  expect after("Dust", [cell(0, 1, 1)]).selected_entry()
    == Entry { left: :empty, own: :empty, right: :gold }
  expect after("Dust", [:go(:switch_side), :change]).attempt.is_won()
}

test "a second change goes to the same entry, though another now produces the cell" {
  play = after("Dust", [cell(0, 3, 2), :change, :change])
  expect play.selected_entry() == speck and play.attempt.edits_used() == 0
  expect play.was_won and not play.attempt.is_won()
}

test "a starting cell has no entry to change" {
  play = after("Dust", [cell(0, 0, 2), :change])
  expect play.selected_entry() is none and play.attempt.edits_used() == 0
  expect play.notice == :start_is_given
}

test "an entry or a cell that isn't on the screen can't be selected" {
  hidden = Entry { left: :blue, own: :gold, right: :empty }
  missing = each(:go(:select_entry(hidden)), cell(3, 0, 0), cell(0, 4, 0), cell(0, 0, 10))
  expect after("Dust", [missing]) == after("Dust", [])
}

test "a refusal is explained until the next command" {
  expect after("Dust", [:change, :go(:move(:down)), :change]).notice == :no_edits_left
  expect after("Dust", [:change, :go(:move(:down)), :change, :go(:move(:up))]).notice is none
  expect after("Dust", [:undo]).notice == :nothing_to_undo
}

test "with three colors, a change goes round all of them" {
  expect after("Meet halfway", [:go(:select_entry(speck)), :change]).attempt.rule.color(speck)
    == :blue
  expect after("Meet halfway", [:change, :change]).attempt.edits_used() == 1
  expect after("Meet halfway", [:change, :change, :change]).attempt.edits_used() == 0
  expect after("Meet halfway", [:change, :put_back]).attempt.edits_used() == 0
}

test "an entry is put back to the starting table's color, and not to its middle cell's" {
  carried = Entry { left: :gold, own: :empty, right: :empty }
  untouched = after("Broken conveyor", [:go(:select_entry(carried)), :put_back]).attempt
  expect untouched.rule.color(carried) == :gold and untouched.edits_used() == 0

  restored = after("Broken conveyor", [:go(:select_entry(carried)), :change, :put_back]).attempt
  expect restored.rule.color(carried) == :gold and restored.edits_used() == 0
}

test "the arrows cross between the table and histories of different sizes" {
  expect after("Seashell", [:go(:move(:right))]).cursor.side == :histories
  expect after("Seashell", [:go(:move(:right)), :go(:move(:left))]).cursor.side == :rule_table
  expect after("Seashell", [cell(2, 12, 0), :go(:move(:left))]).cursor.spot
    == Spot { example: 1, step: 2, column: 6 }
  expect after("Seashell", [cell(0, 1, 5), :go(:move(:right))]).cursor.spot
    == Spot { example: 1, step: 1, column: 0 }
  expect after("Seashell", [cell(2, 12, 16), :go(:move(:right)), :go(:move(:down))]).cursor.spot
    == Spot { example: 2, step: 12, column: 16 }
}

test "the arrows reach every entry, and stop at the top and the bottom" {
  played = titled(each("Dust", "Meet halfway"))
  var play = Play.new(played), seen = Set<Entry?>()
  for _ in 0..entry_grid.column_count(played.palette) {
    for _ in 0..10 { play.apply(:go(:move(:up))) }
    for _ in 0..10 {
      seen.add(play.selected_entry())
      play.apply(:go(:move(:down)))
    }

    play.apply(:go(:move(:right)))
  }

  expect seen.size == played.palette.entries().size and play.cursor.side == :histories
}

type Stray = move(Direction) | switch_side | change | put_back | undo

table stray_command(stray: Stray) -> Command {
  :move(direction) => :go(:move(direction))
  :switch_side     => :go(:switch_side)
  :change          => :change
  :put_back        => :put_back
  :undo            => :undo
}

test "after any play, following the hints wins" (level_choice: u8, strays: List<Stray>) {
  played = levels.all[level_choice % levels.all.size]
  var play = Play.new(played)
  for stray in strays {
    play.apply(stray_command(stray))

    // The selected entry is always one that's on the screen.
    if play.selected_entry() is some(entry) { expect played.palette.entries().has(entry) }
  }

  // Each hint mends one of the player's edits, or makes one of the solution's.
  for _ in 0..2 * played.allowance {
    play.apply(:hint)
    some(:try_color(color)) = play.notice else break
    entry = play.selected_entry() else panic("a hint selects an entry")
    for _ in 1..played.palette.size {
      if play.attempt.rule.color(entry) != color { play.apply(:change) }
    }
  }

  expect play.attempt.is_won()
}
