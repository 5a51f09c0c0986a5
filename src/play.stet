// A level that's being played: what's selected, and what each of the player's commands does.
import ./attempt { Attempt }
import ./board { Spot }
import ./cursor { Cursor, Motion }
import ./level { Level }
import ./rule { Color, Entry }

pub type Command = go(Motion) | change | put_back | undo | reset | hint

// What the player is told about their last command.
pub type Notice = no_edits_left | start_is_given | nothing_to_undo | try_color(Color)

pub type Play {
  pub readonly attempt: Attempt,
  pub readonly cursor: Cursor,
  pub readonly notice: Notice? = none,
  // This stays true if the player goes on experimenting after a win.
  pub readonly was_won: Bool = false,
}
  claim @cursor.is_on(@attempt.board())

// The histories' cursor begins above the first cell that ends up wrong.
pub fn Play.new(take played: Level) -> Play {
  claim result.attempt == Attempt.new(played) and not result.was_won

  column = played.examples[0].wrong_columns(played.starting_rule).first() else 0
  Play {
    cursor: Cursor { spot: Spot { example: 0, step: 1, column } },
    attempt: Attempt.new(played),
  }
}

pub fn Play.selected_entry(self) -> Entry? { @cursor.selected_entry(@attempt.board()) }

// What each command does to the table and its undos.
spec fn has_obeyed(before: Play, command: Command, after: Attempt) -> Bool {
  tried = before.attempt
  played = tried.level
  match command {
    :go(_) | :hint => after == tried
    :change => {
      entry = before.selected_entry() else return after == tried
      if not tried.is_edited(entry) and tried.edits_used() == played.allowance {
        return after == tried
      }

      color = played.palette.next(tried.rule.color(entry))
      attempt.has_moved(tried, after, tried.rule.changed(entry, color))
    }
    :put_back => {
      entry = before.selected_entry() else return after == tried
      attempt.has_moved(tried, after, tried.rule.changed(entry, played.starting_rule.color(entry)))
    }
    :undo => if tried.earlier == [] { after == tried } else { attempt.has_undone(tried, after) }
    :reset => attempt.has_moved(tried, after, played.starting_rule)
  }
}

pub fn Play.apply(edit self, command: Command) {
  claim has_obeyed(old self, command, @attempt)
  claim @attempt.level == old @attempt.level
  claim @was_won == (old @was_won or @attempt.is_won())

  // Putting an entry back refunds its edit, and never costs one.
  claim if command == :put_back and (old self).selected_entry() is some(entry) {
    @attempt.edits_used() == (old @attempt).edits_used() - Int((old @attempt).is_edited(entry))
  }

  claim if command is :go(motion) {
    cursor.has_gone(old @cursor, @attempt.board(), motion, @cursor)
  }

  // An edit keeps to the entry that was boxed.
  claim if command is :change | :put_back { @selected_entry() == (old self).selected_entry() }
  claim if command == :hint and @attempt.hint() is some(entry) {
    @selected_entry() == entry and @notice == :try_color(@attempt.level.solution.color(entry))
  }

  @notice = none
  match command {
    :go(motion) => @cursor.apply(@attempt.board(), motion)
    :change => @recolor((tried, entry) => tried.level.palette.next(tried.rule.color(entry)))
    :put_back => @recolor((tried, entry) => tried.level.starting_rule.color(entry))
    :undo => if not @attempt.undo() { @notice = :nothing_to_undo }
    :reset => @attempt.reset()
    :hint => if @attempt.hint() is some(entry) {
      @cursor.apply(@attempt.board(), :select_entry(entry))
      @notice = :try_color(@attempt.level.solution.color(entry))
    }
  }

  if @attempt.is_won() { @was_won = true }
}

fn Play.recolor(edit self, color_for: fn(Attempt, Entry) -> Color) {
  entry = @cursor.begin_edit(@attempt.board()) else {
    @notice = :start_is_given
    return
  }

  if not @attempt.set(entry, color_for(@attempt, entry)) { @notice = :no_edits_left }
}
