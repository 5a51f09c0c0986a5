// A level that's being played: what's selected, and what each of the player's commands does.
import ./attempt { Attempt }
import ./entry_grid { Direction }
import ./level { Level }
import ./rule { Color, Entry }

// A cell in one example's history. Step 0 is the starting row.
pub data Spot { example: Size, step: Size, column: Size }

pub type Side = rule_table | histories

pub type Command =
  | move(Direction)
  | switch_side
  | select_entry(Entry)
  | select_cell(Spot)
  | change
  | put_back
  | undo
  | reset
  | hint

// What the player is told about their last command.
pub type Notice = no_edits_left | start_is_given | nothing_to_undo | try_color(Color)

pub type Puzzle {
  pub readonly attempt: Attempt,
  // Each side has a cursor of its own, and this says which is in use.
  pub readonly side: Side = :rule_table,
  pub readonly spot: Spot,
  entry: Entry = Entry { left: :empty, own: :empty, right: :empty },
  pub readonly notice: Notice? = none,
  // This stays true if the player goes on experimenting after a win.
  pub readonly was_won: Bool = false,
}
  claim has_cell(@attempt.level, @spot) and @attempt.level.palette.has_entry(@entry)

fn has_cell(played: Level, spot: Spot) -> Bool {
  spot.example < played.examples.size
    and spot.step <= played.examples[spot.example].steps
    and spot.column < played.examples[spot.example].start.size
}

// The histories' cursor begins above the first cell that ends up wrong.
pub fn Puzzle.new(take played: Level) -> Puzzle {
  claim result.attempt == Attempt.new(played) and not result.was_won

  column = played.examples[0].wrong_columns(played.starting_rule).first() else 0
  Puzzle { spot: Spot { example: 0, step: 1, column }, attempt: Attempt.new(played) }
}

// Returns the entry under the table's cursor, or the one that produced the selected cell.
pub fn Puzzle.selected_entry(self) -> Entry? {
  claim (result is none) == (@side == :histories and @spot.step == 0)
  claim if @side == :histories and result is some(entry) {
    rule.is_cause(
      entry,
      @attempt.rule,
      @attempt.level.examples[@spot.example].start,
      @spot.step,
      @spot.column,
    )
  }

  // It's always one of the entries that the table shows.
  claim if result is some(entry) { @attempt.level.palette.has_entry(entry) }

  spec palette = @attempt.level.palette
  spec start = @attempt.level.examples[@spot.example].start

  // The cell's left parent is in the palette,
  proof rule.history_keeps_to(palette, @attempt.rule, start, @spot.step - 1, @spot.column - 1)

  // and so is the one above it,
  proof rule.history_keeps_to(palette, @attempt.rule, start, @spot.step - 1, @spot.column)

  // and the right one.
  proof rule.history_keeps_to(palette, @attempt.rule, start, @spot.step - 1, @spot.column + 1)
  match @side {
    :rule_table => @entry
    :histories => {
      @attempt.level.examples[@spot.example].cause(@attempt.rule, @spot.step, @spot.column)
    }
  }
}

// What each command does to the table and its undos.
spec fn has_obeyed(before: Puzzle, command: Command, after: Attempt) -> Bool {
  tried = before.attempt
  played = tried.level
  match command {
    :move(_) | :switch_side | :select_entry(_) | :select_cell(_) | :hint => after == tried
    :change => {
      entry = before.selected_entry() else return after == tried
      if not tried.is_edited(entry) and tried.edits_used() == played.allowance {
        return after == tried
      }

      color = played.palette.next(tried.rule.color(entry))
      attempt.has_moved(tried, after, tried.rule.changed(entry, color))
    }
    :put_back => {
      entry = before.selected_entry() else return after == tried
      attempt.has_moved(tried, after, tried.rule.changed(entry, played.starting_rule.color(entry)))
    }
    :undo => if tried.earlier == [] { after == tried } else { attempt.has_undone(tried, after) }
    :reset => attempt.has_moved(tried, after, played.starting_rule)
  }
}

// If the history has a cell next to `from` in that direction, the cursor is now on it.
spec fn is_one_move(played: Level, from: Spot, direction: Direction, after: Puzzle) -> Bool {
  example = played.examples.get(from.example) else return false
  step = from.step + direction.rows
  column = from.column + direction.columns
  if 0 <= step <= example.steps and 0 <= column < example.start.size {
    after.side == :histories
      and after.spot.example == from.example
      and after.spot.step == step
      and after.spot.column == column
  }
}

pub fn Puzzle.apply(edit self, command: Command) {
  claim has_obeyed(old self, command, @attempt)
  claim @attempt.level == old @attempt.level
  claim @was_won == (old @was_won or @attempt.is_won())

  // Putting an entry back refunds its edit, and never costs one.
  claim if command == :put_back and (old self).selected_entry() is some(entry) {
    @attempt.edits_used() == (old @attempt).edits_used() - Int((old @attempt).is_edited(entry))
  }

  // The cursor goes where it's sent, and an edit keeps to the entry that was boxed.
  claim if command is :select_cell(spot) and has_cell(@attempt.level, spot) {
    @side == :histories and @spot == spot
  }

  claim if command is :select_entry(entry) and @attempt.level.palette.has_entry(entry) {
    @selected_entry() == entry
  }

  claim if command is :move(direction) and old @side == :histories {
    is_one_move(@attempt.level, old @spot, direction, self)
  }

  claim if command == :switch_side {
    @side != old @side
      and @spot == old @spot
      and if @side == :rule_table and (old self).selected_entry() is some(entry) {
        @selected_entry() == entry
      }
  }

  claim if command is :change | :put_back { @selected_entry() == (old self).selected_entry() }
  claim if command == :hint and @attempt.hint() is some(entry) {
    @selected_entry() == entry and @notice == :try_color(@attempt.level.solution.color(entry))
  }

  @notice = none
  match command {
    :move(direction) => match @side {
      :rule_table => @move_in_table(direction)
      :histories => @move_in_histories(direction)
    }
    :switch_side => match @side {
      :rule_table => @side = :histories
      :histories => @go_to_table()
    }
    :select_entry(entry) => @select_entry(entry)
    :select_cell(spot) => @select_cell(spot)
    :change => @recolor((tried, entry) => tried.level.palette.next(tried.rule.color(entry)))
    :put_back => @recolor((tried, entry) => tried.level.starting_rule.color(entry))
    :undo => if not @attempt.undo() { @notice = :nothing_to_undo }
    :reset => @attempt.reset()
    :hint => if @attempt.hint() is some(entry) {
      @select_entry(entry)
      @notice = :try_color(@attempt.level.solution.color(entry))
    }
  }

  if @attempt.is_won() { @was_won = true }
}

// Does nothing if the table has no such entry.
fn Puzzle.select_entry(edit self, entry: Entry) {
  if not @attempt.level.palette.has_entry(entry) { return }
  @entry = entry
  @side = :rule_table
}

// Does nothing if there's no such cell, so the cursor stops at an edge.
fn Puzzle.select_cell(edit self, spot: Spot) {
  if not has_cell(@attempt.level, spot) { return }
  @spot = spot
  @side = :histories
}

fn Puzzle.go_to_table(edit self) { @select_entry(@selected_entry() else @entry) }

fn Puzzle.move_in_table(edit self, direction: Direction) {
  if entry_grid.beside(@attempt.level.palette, @entry, direction) is some(next) {
    @entry = next
  } else if direction == :right {
    @enter_example(0, 0)
  }
}

fn Puzzle.move_in_histories(edit self, direction: Direction) {
  Spot { example, step, column } = @spot
  examples = @attempt.level.examples
  match direction {
    :up => if step > 0 { @select_cell(Spot { example, step: step - 1, column }) }
    :down => @select_cell(Spot { example, step: step + 1, column })
    :left if column > 0 => @select_cell(Spot { example, step, column: column - 1 })
    :left if example > 0 => @enter_example(example - 1, examples[example - 1].start.size - 1)
    :left => @go_to_table()
    :right if column + 1 < examples[example].start.size => {
      @select_cell(Spot { example, step, column: column + 1 })
    }
    :right => if example + 1 < examples.size { @enter_example(example + 1, 0) }
  }
}

// Stays on the same step, or goes to the last one if that history is shorter.
fn Puzzle.enter_example(edit self, example: Size, column: Size) {
  step = min(@spot.step, @attempt.level.examples[example].steps)
  @select_cell(Spot { example, step, column })
}

// An edit can change which entry produces the selected cell. So the cursor moves to the table, or
// else a second press of the same key might edit some other entry.
fn Puzzle.recolor(edit self, color_for: fn(Attempt, Entry) -> Color) {
  entry = @selected_entry() else {
    @notice = :start_is_given
    return
  }

  @select_entry(entry)
  if not @attempt.set(entry, color_for(@attempt, entry)) { @notice = :no_edits_left }
}
