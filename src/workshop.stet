// A copy of a level's board, on which a visitor makes a puzzle. It has no goals and no allowance.
import ./board { Board, Seed, Spot }
import ./cursor { Cursor, Motion }
import ./design { Draft, Misfit, Name }
import ./level { Level }
import ./rule { Color, Entry, Rule }

// The last four are for the example that was last selected.
pub type Command =
  | go(Motion)
  | change
  | leave_alone
  | undo
  | add_step
  | remove_step
  | add_cell
  | remove_cell

// What the visitor is told about their last command.
pub type Notice =
  | misfit(Misfit)
  | no_entry
  | nothing_to_undo
  | already_won
  | bad_name
  | not_saved(Text)

// While one is being asked, keys only answer it. A name holds what's been typed so far.
pub type Question = lose_changes | name(Text)

pub type Workshop {
  pub readonly board: Board,
  // The boards that undoing goes back through, with the latest last.
  pub readonly earlier: List<Board> = [],
  pub readonly cursor: Cursor,
  pub readonly notice: Notice? = none,
  pub question: Question? = none,
}
  claim @cursor.is_on(@board)
  // Nothing takes the examples past their limits, and that includes undoing.
  claim design.fits(@board.palette, @board.seeds)
  claim every past in @earlier {
    design.fits(past.palette, past.seeds)
      and past.palette == @board.palette
      and past.seeds.size == @board.seeds.size
  }

pub fn Workshop.new(take copied: Board, selection: Cursor) -> Workshop {
  require selection.is_on(copied), design.misfit(copied.palette, copied.seeds) is none

  claim result.board == copied and result.earlier == []

  Workshop { board: copied, cursor: selection }
}

// Whether the board differs from the one that the workshop opened with.
pub fn Workshop.has_changes(self) -> Bool { @earlier.first() is some(first) and first != @board }

// The board has this table and these seeds, and if that's a change, one undo will take it back.
spec fn has_become(before: Workshop, after: Workshop, next: Rule, seeds: [Seed]) -> Bool {
  after.board.rule == next
    and after.board.seeds == seeds
    and after.earlier
      == if after.board == before.board { before.earlier } else { before.earlier + [before.board] }
}

spec fn is_untouched(before: Workshop, after: Workshop) -> Bool {
  after.board == before.board and after.earlier == before.earlier
}

// Only the marked example has changed, to this row and these steps. But if those are past a limit,
// nothing has, and the visitor is told why.
spec fn has_reshaped(before: Workshop, after: Workshop, start: [Color], steps: Int) -> Bool {
  marked = before.cursor.spot.example
  was = before.board.seeds.get(marked) else return false
  now = after.board.seeds.get(marked) else return false
  cells = before.board.seeds.sum(seed => seed.start.size) - was.start.size + start.size
  most_cells = if before.board.palette == :two_colors { 30 } else { 21 }
  if steps < 1 or steps > 12 or start.size < 3 or cells > most_cells {
    return is_untouched(before, after) and after.notice is some(:misfit(_))
  }

  now.start == start
    and now.steps == steps
    and after.board.rule == before.board.rule
    and after.earlier == before.earlier + [before.board]
    and every index, seed in before.board.seeds {
      index == marked or after.board.seeds.get(index) == seed
    }
}

// What each command does to the board and its undos.
spec fn has_obeyed(before: Workshop, command: Command, after: Workshop) -> Bool {
  Board { palette, rule: tried, seeds } = before.board
  if not before.cursor.is_on(before.board) { return false }
  Seed { start, steps } = seeds[before.cursor.spot.example]
  column = before.cursor.spot.column
  match (command, before.cursor.selected_entry(before.board)) {
    (:go(_), _) | (:leave_alone, none) => is_untouched(before, after)
    (:change, some(entry)) =>
      has_become(before, after, tried.changed(entry, palette.next(tried.color(entry))), seeds)
    (:leave_alone, some(entry)) => has_become(before, after, tried.changed(entry, entry.own), seeds)
    (:change, none) => {
      recolored = start[..column] + [palette.next(start[column])] + start[column + 1..]
      has_reshaped(before, after, recolored, steps)
    }
    (:add_step, _) => has_reshaped(before, after, start, steps + 1)
    (:remove_step, _) => has_reshaped(before, after, start, steps - 1)
    (:add_cell, _) => has_reshaped(before, after, start + [Color.empty], steps)
    (:remove_cell, _) => has_reshaped(before, after, start[..start.size - 1], steps)
    (:undo, _) if before.earlier == [] => is_untouched(before, after)
    (:undo, _) => before.earlier == after.earlier + [after.board]
  }
}

pub fn Workshop.apply(edit self, command: Command) {
  claim has_obeyed(old self, command, self)
  claim @board.palette == old @board.palette and @board.seeds.size == (old @board.seeds).size
  claim if command is :go(motion) {
    cursor.has_gone(old @cursor, @board, motion, @cursor)
  } else {
    @cursor.spot.example == old @cursor.spot.example
  }

  @notice = none
  palette = @board.palette
  Seed { start, steps } = copy @board.seeds[@cursor.spot.example]
  match command {
    :go(motion) => @cursor.apply(@board, motion)
    :change => if @cursor.begin_edit(@board) is some(entry) {
      @set_entry(entry, palette.next(@board.rule.color(entry)))
    } else {
      var recolored = copy start
      recolored[@cursor.spot.column] = palette.next(start[@cursor.spot.column])
      @set_seed(Seed { start: recolored, steps })
    }
    :leave_alone => if @cursor.begin_edit(@board) is some(entry) {
      @set_entry(entry, entry.own)
    } else {
      @notice = :no_entry
    }
    :undo => @undo()
    :add_step => @set_seed(Seed { start, steps: steps + 1 })
    :remove_step => @set_seed(Seed { start, steps: steps - 1 })
    :add_cell => @set_seed(Seed { start: start + [Color.empty], steps })
    :remove_cell => @set_seed(Seed { start: start[..start.size - 1], steps })
  }
}

fn Workshop.set_entry(edit self, entry: Entry, color: Color) {
  if @board.rule.color(entry) == color { return }
  @earlier.push(@board)

  // allow(slow-guard): it looks at 27 entries, once for a key press.
  @board = Board { ..@board, rule: @board.rule.changed(entry, color) }
}

// Replaces the marked example's seed, unless that's past a limit.
fn Workshop.set_seed(edit self, take seed: Seed) {
  var seeds = copy @board.seeds
  seeds[@cursor.spot.example] = seed
  if design.misfit(@board.palette, seeds) is some(misfit) {
    @notice = :misfit(misfit)
    return
  }

  @earlier.push(@board)

  // allow(slow-guard): it looks at 30 cells, once for a key press.
  @board = Board { ..@board, seeds }
  @cursor.spot = nearest_cell(@board, @cursor.spot)
}

fn Workshop.undo(edit self) {
  @board = @earlier.pop() else {
    @notice = :nothing_to_undo
    return
  }

  @cursor.spot = nearest_cell(@board, @cursor.spot)
}

// The selected cell is gone if its example has become narrower or shorter.
fn nearest_cell(shown: Board, spot: Spot) -> Spot {
  seed = shown.seeds[spot.example]
  Spot { ..spot, step: min(spot.step, seed.steps), column: min(spot.column, seed.start.size - 1) }
}

// Asks for a name, unless the puzzle would be won before it's touched.
pub fn Workshop.begin_keeping(edit self) {
  claim is_untouched(old self, self)
  claim if design.is_already_won(Draft(@board)) {
    @notice == :already_won and @question == old @question
  } else {
    @question == :name("")
  }

  if design.is_already_won(Draft(@board)) {
    @notice = :already_won
  } else {
    @notice = none
    @question = :name("")
  }
}

pub fn Workshop.dismiss(edit self) {
  claim is_untouched(old self, self)

  @notice = none
  @question = none
}

// The visitor is back where they were, and can try again.
pub fn Workshop.report_unsaved(edit self, take reason: Text) {
  claim is_untouched(old self, self)

  @notice = :not_saved(reason)
  @question = none
}

fn Workshop.typed(self) -> Text {
  some(:name(typed)) = @question else panic("no name is being asked for")
  typed
}

// Spaces at the start are dropped at once, so that they take none of the name's room.
pub fn Workshop.type_char(edit self, char: Char) {
  claim is_untouched(old self, self)

  typed = @typed()
  if not design.is_printable(char) or typed.size == design.max_name_size {
    @notice = :bad_name
  } else {
    @notice = none
    @question = :name("{typed}{char}".trim_start())
  }
}

pub fn Workshop.erase_char(edit self) {
  claim is_untouched(old self, self)

  var typed = @typed()
  _ = typed.pop()
  @notice = none
  @question = :name(typed)
}

// Returns the puzzle, under the name that's been typed. Returns none if that's blank.
pub fn Workshop.finish_naming(edit self) -> Level? {
  claim is_untouched(old self, self)
  claim if result is some(kept) { design.is_made_from(kept, Draft(@board)) }

  name = Name.of(@typed().trim()) else {
    @notice = :bad_name
    return none
  }

  design.to_level(Draft(@board), name)
}
