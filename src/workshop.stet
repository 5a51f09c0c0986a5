// A copy of a level's board, on which a visitor makes a puzzle. It has no goals and no allowance.
import ./board { Board, Seed, Spot }
import ./cursor { Cursor, Motion }
import ./design { Draft, Misfit, Name }
import ./level { Level }
import ./rule { Color, Entry, Rule }

// The last four are for the example that was last selected.
pub type Command =
  | go(Motion)
  | change
  | put_back
  | begin_here
  | undo
  | add_step
  | remove_step
  | add_cell
  | remove_cell

// What the visitor is told about their last command.
pub type Notice =
  | misfit(Misfit)
  | no_entry
  | nothing_to_undo
  | begins_here
  | already_begins_here
  | already_won

pub type Workshop {
  pub readonly draft: Draft,
  // The drafts that undoing goes back through, with the latest last.
  pub readonly earlier: List<Draft> = [],
  pub readonly cursor: Cursor,
  pub readonly notice: Notice? = none,
}
  claim @cursor.is_on(@draft.board)
  // Nothing takes the examples past their limits, and that includes undoing.
  claim design.fits(@draft.board.palette, @draft.board.seeds)
  claim every past in @earlier {
    design.fits(past.board.palette, past.board.seeds)
      and past.board.palette == @draft.board.palette
      and past.board.seeds.size == @draft.board.seeds.size
  }

pub fn Workshop.new(take copied: Board, selection: Cursor) -> Workshop {
  require selection.is_on(copied), design.misfit(copied.palette, copied.seeds) is none

  claim result.draft.board == copied and result.earlier == []
  claim every entry: Entry { result.draft.starting_rule.color(entry) == entry.own }

  Workshop { draft: Draft(copied), cursor: selection }
}

// Whether the draft differs from the one that the workshop opened with.
pub fn Workshop.has_changes(self) -> Bool { @earlier.first() is some(first) and first != @draft }

// The draft has these two tables and the same seeds, and if that's a change, one undo will take it
// back.
spec fn has_become(before: Workshop, after: Workshop, next: Rule, starting_rule: Rule) -> Bool {
  after.draft.board.rule == next
    and after.draft.starting_rule == starting_rule
    and after.draft.board.seeds == before.draft.board.seeds
    and after.earlier
      == if after.draft == before.draft { before.earlier } else { before.earlier + [before.draft] }
}

spec fn is_untouched(before: Workshop, after: Workshop) -> Bool {
  after.draft == before.draft and after.earlier == before.earlier
}

// Only the marked example has changed, to this row and these steps. But if those are past a limit,
// nothing has, and the visitor is told why.
spec fn has_reshaped(before: Workshop, after: Workshop, start: [Color], steps: Int) -> Bool {
  marked = before.cursor.spot.example
  was = before.draft.board.seeds.get(marked) else return false
  now = after.draft.board.seeds.get(marked) else return false
  cells = before.draft.board.seeds.sum(seed => seed.start.size) - was.start.size + start.size
  most_cells = if before.draft.board.palette == :two_colors { 30 } else { 21 }
  if steps < 1 or steps > 12 or start.size < 3 or cells > most_cells {
    return is_untouched(before, after) and after.notice is some(:misfit(_))
  }

  now.start == start
    and now.steps == steps
    and after.draft.board.rule == before.draft.board.rule
    and after.draft.starting_rule == before.draft.starting_rule
    and after.earlier == before.earlier + [before.draft]
    and every index, seed in before.draft.board.seeds {
      index == marked or after.draft.board.seeds.get(index) == seed
    }
}

// What each command does to the draft and its undos.
spec fn has_obeyed(before: Workshop, command: Command, after: Workshop) -> Bool {
  Board { palette, rule: tried, seeds } = before.draft.board
  given = before.draft.starting_rule
  if not before.cursor.is_on(before.draft.board) { return false }
  Seed { start, steps } = seeds[before.cursor.spot.example]
  column = before.cursor.spot.column
  match (command, before.cursor.selected_entry(before.draft.board)) {
    (:go(_), _) | (:put_back, none) => is_untouched(before, after)
    (:change, some(entry)) =>
      has_become(before, after, tried.changed(entry, palette.next(tried.color(entry))), given)
    (:put_back, some(entry)) =>
      has_become(before, after, tried.changed(entry, given.color(entry)), given)
    (:begin_here, _) => has_become(before, after, tried, tried)
    (:change, none) => {
      recolored = start[..column] + [palette.next(start[column])] + start[column + 1..]
      has_reshaped(before, after, recolored, steps)
    }
    (:add_step, _) => has_reshaped(before, after, start, steps + 1)
    (:remove_step, _) => has_reshaped(before, after, start, steps - 1)
    (:add_cell, _) => has_reshaped(before, after, start + [Color.empty], steps)
    (:remove_cell, _) => has_reshaped(before, after, start[..start.size - 1], steps)
    (:undo, _) if before.earlier == [] => is_untouched(before, after)
    (:undo, _) => before.earlier == after.earlier + [after.draft]
  }
}

pub fn Workshop.apply(edit self, command: Command) {
  claim has_obeyed(old self, command, self)
  claim @draft.board.palette == old @draft.board.palette
    and @draft.board.seeds.size == (old @draft.board.seeds).size
  claim if command is :go(motion) {
    cursor.has_gone(old @cursor, @draft.board, motion, @cursor)
  } else {
    @cursor.spot.example == old @cursor.spot.example
  }

  claim if command == :begin_here {
    @cursor == old @cursor
      and @notice == if @draft == old @draft { :already_begins_here } else { :begins_here }
  }

  @notice = none
  palette = @draft.board.palette
  Seed { start, steps } = copy @draft.board.seeds[@cursor.spot.example]
  match command {
    :go(motion) => @cursor.apply(@draft.board, motion)
    :change => if @cursor.begin_edit(@draft.board) is some(entry) {
      @set_entry(entry, palette.next(@draft.board.rule.color(entry)))
    } else {
      var recolored = copy start
      recolored[@cursor.spot.column] = palette.next(start[@cursor.spot.column])
      @set_seed(Seed { start: recolored, steps })
    }
    :put_back => if @cursor.begin_edit(@draft.board) is some(entry) {
      @set_entry(entry, @draft.starting_rule.color(entry))
    } else {
      @notice = :no_entry
    }
    :begin_here => @begin_here()
    :undo => @undo()
    :add_step => @set_seed(Seed { start, steps: steps + 1 })
    :remove_step => @set_seed(Seed { start, steps: steps - 1 })
    :add_cell => @set_seed(Seed { start: start + [Color.empty], steps })
    :remove_cell => @set_seed(Seed { start: start[..start.size - 1], steps })
  }
}

fn Workshop.set_entry(edit self, entry: Entry, color: Color) {
  if @draft.board.rule.color(entry) == color { return }
  @earlier.push(@draft)

  // allow(slow-guard): it looks at 27 entries, once for a key press.
  @draft.board = Board { ..@draft.board, rule: @draft.board.rule.changed(entry, color) }
}

// Makes the present table the one that the player starts from.
fn Workshop.begin_here(edit self) {
  if @draft.starting_rule == @draft.board.rule {
    @notice = :already_begins_here
    return
  }

  @earlier.push(@draft)
  @draft.starting_rule = @draft.board.rule
  @notice = :begins_here
}

// Replaces the marked example's seed, unless that's past a limit.
fn Workshop.set_seed(edit self, take seed: Seed) {
  var seeds = copy @draft.board.seeds
  seeds[@cursor.spot.example] = seed
  if design.misfit(@draft.board.palette, seeds) is some(misfit) {
    @notice = :misfit(misfit)
    return
  }

  @earlier.push(@draft)

  // allow(slow-guard): it looks at 30 cells, once for a key press.
  @draft.board = Board { ..@draft.board, seeds }
  @cursor.spot = nearest_cell(@draft.board, @cursor.spot)
}

fn Workshop.undo(edit self) {
  @draft = @earlier.pop() else {
    @notice = :nothing_to_undo
    return
  }

  @cursor.spot = nearest_cell(@draft.board, @cursor.spot)
}

// The selected cell is gone if its example has become narrower or shorter.
fn nearest_cell(shown: Board, spot: Spot) -> Spot {
  seed = shown.seeds[spot.example]
  Spot { ..spot, step: min(spot.step, seed.steps), column: min(spot.column, seed.start.size - 1) }
}

pub fn Workshop.clear_notice(edit self) {
  claim is_untouched(old self, self)

  @notice = none
}

// Returns false, and tells the visitor why, if the puzzle would be won before it's touched.
pub fn Workshop.begin_keeping(edit self) -> Bool {
  claim is_untouched(old self, self)
  claim result == not design.is_already_won(@draft)
  claim result or @notice == :already_won

  is_won = design.is_already_won(@draft)
  @notice = if is_won { :already_won } else { none }
  not is_won
}

pub fn Workshop.to_level(self, name: Name) -> Level {
  claim design.is_made_from(result, @draft)

  design.to_level(@draft, name)
}
