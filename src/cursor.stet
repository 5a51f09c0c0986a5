// What's selected on a board, and how the selection moves.
import ./board { Board, Spot }
import ./entry_grid { Direction }
import ./rule { Entry }

pub type Side = rule_table | histories

pub type Motion = move(Direction) | switch_side | select_entry(Entry) | select_cell(Spot)

pub data Cursor {
  // Each side remembers its own place, and this says which is in use.
  side: Side = :rule_table,
  spot: Spot,
  entry: Entry = Entry { left: :empty, own: :empty, right: :empty },
}

pub fn Cursor.is_on(self, shown: Board) -> Bool {
  shown.has_cell(@spot) and shown.palette.has_entry(@entry)
}

// Returns the entry under the table's cursor, or the one that produced the selected cell.
pub fn Cursor.selected_entry(self, shown: Board) -> Entry? {
  require @is_on(shown)

  claim (result is none) == (@side == :histories and @spot.step == 0)
  claim if @side == :rule_table { result == @entry }
  claim if @side == :histories and result is some(entry) {
    rule.is_cause(entry, shown.rule, shown.seeds[@spot.example].start, @spot.step, @spot.column)
  }

  // It's always one of the entries that the table shows.
  claim if result is some(entry) { shown.palette.has_entry(entry) }

  match @side {
    :rule_table => @entry
    :histories => shown.cause(@spot)
  }
}

// The cursor has gone where it was sent.
pub spec fn has_gone(before: Cursor, shown: Board, motion: Motion, after: Cursor) -> Bool {
  seed = shown.seeds.get(before.spot.example) else return false
  match motion {
    // If the history has a cell next to the selected one in that direction, it's now on that.
    :move(direction) => {
      step = before.spot.step + direction.rows
      column = before.spot.column + direction.columns
      if before.side == :histories and 0 <= step <= seed.steps and 0 <= column < seed.start.size {
        after.side == :histories
          and after.spot.example == before.spot.example
          and after.spot.step == step
          and after.spot.column == column
      }
    }
    // Going to the table keeps to the entry that was boxed.
    :switch_side => after.side != before.side
      and after.spot == before.spot
      and if before.side == :histories and before.spot.step > 0 {
        rule.is_cause(after.entry, shown.rule, seed.start, before.spot.step, before.spot.column)
      }
    :select_entry(entry) => if shown.palette.has_entry(entry) {
      after.side == :rule_table and after.entry == entry
    }
    :select_cell(spot) => if shown.has_cell(spot) {
      after.side == :histories and after.spot == spot
    }
  }
}

pub fn Cursor.apply(edit self, shown: Board, motion: Motion) {
  require @is_on(shown)

  claim @is_on(shown) and has_gone(old self, shown, motion, self)

  match motion {
    :move(direction) => match @side {
      :rule_table => @move_in_table(shown, direction)
      :histories => @move_in_histories(shown, direction)
    }
    :switch_side => match @side {
      :rule_table => @side = :histories
      :histories => @go_to_table(shown)
    }
    :select_entry(entry) => @select_entry(shown, entry)
    :select_cell(spot) => @select_cell(shown, spot)
  }
}

// Returns the entry that an edit should go to. The edit can change which entry produces the
// selected cell. So the cursor moves to the table, or else a second press of the same key might
// edit some other entry.
pub fn Cursor.begin_edit(edit self, shown: Board) -> Entry? {
  require @is_on(shown)

  entry = try @selected_entry(shown)
  @select_entry(shown, entry)
  entry
}

// Does nothing if the table has no such entry.
fn Cursor.select_entry(edit self, shown: Board, entry: Entry) {
  if not shown.palette.has_entry(entry) { return }
  @entry = entry
  @side = :rule_table
}

// Does nothing if there's no such cell, so the cursor stops at an edge.
fn Cursor.select_cell(edit self, shown: Board, spot: Spot) {
  if not shown.has_cell(spot) { return }
  @spot = spot
  @side = :histories
}

fn Cursor.go_to_table(edit self, shown: Board) {
  @select_entry(shown, @selected_entry(shown) else @entry)
}

fn Cursor.move_in_table(edit self, shown: Board, direction: Direction) {
  if entry_grid.beside(shown.palette, @entry, direction) is some(next) {
    @entry = next
  } else if direction == :right {
    @enter_example(shown, 0, 0)
  }
}

fn Cursor.move_in_histories(edit self, shown: Board, direction: Direction) {
  Spot { example, step, column } = @spot
  seeds = shown.seeds
  match direction {
    :up => if step > 0 {
      @select_cell(shown, Spot { example, step: step - 1, column })
    }
    :down => @select_cell(shown, Spot { example, step: step + 1, column })
    :left if column > 0 => @select_cell(shown, Spot { example, step, column: column - 1 })
    :left if example > 0 => @enter_example(shown, example - 1, seeds[example - 1].start.size - 1)
    :left => @go_to_table(shown)
    :right if column + 1 < seeds[example].start.size => {
      @select_cell(shown, Spot { example, step, column: column + 1 })
    }
    :right => if example + 1 < seeds.size { @enter_example(shown, example + 1, 0) }
  }
}

// Stays on the same step, or goes to the last one if that history is shorter.
fn Cursor.enter_example(edit self, shown: Board, example: Size, column: Size) {
  step = min(@spot.step, shown.seeds[example].steps)
  @select_cell(shown, Spot { example, step, column })
}
