import ./samples { Dice, level_board }

fn opened(copied: Board) -> Workshop {
  Workshop.new(copied, Cursor { spot: Spot { example: 0, step: 1, column: 0 } })
}

fn Workshop.run(edit self, commands: [Command]) {
  for command in commands { @apply(command) }
}

fn Workshop.refusal(edit self, command: Command) -> Notice? {
  before = copy self
  @apply(command)
  expect @draft == before.draft and @earlier == before.earlier
  @notice
}

fn cell(example: Size, step: Size, column: Size) -> Command {
  :go(:select_cell(Spot { example, step, column }))
}

test "a starting cell and the steps can be changed, and changed back" {
  copied = level_board("Move the stripe", "G..>G .GG>.")
  var shop = opened(copied)
  shop.run([cell(0, 0, 6), :change, :remove_step, :remove_step, cell(0, 1, 6)])
  expect shop.draft.board.history(0)
    == [".GGG..G...", "..GGG.GG..", "...GG..GG.", "....GG..GG"].map(row => rule.parse_row(row))
  expect shop.cursor.selected_entry(shop.draft.board)
    == Entry { left: :empty, own: :gold, right: :empty }
  expect shop.has_changes()

  shop.run([:undo, :undo, :undo])
  expect shop.draft.board == copied and not shop.has_changes()
  expect shop.refusal(:undo) == :nothing_to_undo
}

test "the rows and the steps stop at their limits" {
  var shop = opened(level_board("Seashell"))
  for example in 0..3 {
    shop.apply(cell(example, 0, 0))
    expect shop.refusal(:add_cell) == :misfit(:too_many_cells(30))
  }

  expect shop.refusal(:add_step) == :misfit(:steps_out_of_range)
  shop.apply(cell(0, 0, 5))
  expect shop.refusal(:remove_step) == :misfit(:steps_out_of_range)

  shop.run([:remove_cell, :remove_cell, :remove_cell])
  expect shop.draft.board.seeds[0].start == rule.parse_row("..G")
  expect shop.cursor.spot == Spot { example: 0, step: 0, column: 2 }
  expect shop.refusal(:remove_cell) == :misfit(:row_too_short)

  shop.run([cell(2, 0, 0), :add_cell, :add_cell, :add_cell])
  expect shop.draft.board.seeds[2].start == rule.parse_row("........G...........")
  expect shop.refusal(:add_cell) == :misfit(:too_many_cells(30))
}

test "with three colors, a starting cell goes round them all, and there's less room" {
  var shop = opened(level_board("Meet halfway"))
  shop.apply(cell(1, 0, 0))
  for color in [Color.blue, :empty, :gold] {
    shop.apply(:change)
    expect shop.draft.board.seeds[1].start[0] == color
  }

  expect not shop.has_changes()
  expect shop.refusal(:add_cell) == :misfit(:too_many_cells(21))
}

test "an entry is made to leave its cell alone, whatever the level gave it" {
  carried = Entry { left: :gold, own: :empty, right: :empty }
  var shop = opened(level_board("Broken conveyor"))
  shop.run([:go(:select_entry(carried)), :put_back])
  expect shop.draft.board.rule.color(carried) == :empty and shop.earlier.size == 1
  expect shop.refusal(:put_back) is none
  shop.apply(cell(0, 0, 0))
  expect shop.refusal(:put_back) == :no_entry
}

test "beginning here changes only the starting table, in one change" {
  copied = level_board("Broken conveyor")
  var shop = opened(copied)
  shop.apply(cell(1, each(0, 2), 3))
  selection = shop.cursor
  shop.apply(:begin_here)
  expect shop.draft == Draft { board: copied, starting_rule: copied.rule }
  expect shop.cursor == selection and shop.notice == :begins_here and shop.has_changes()
  expect shop.refusal(:begin_here) == :already_begins_here

  shop.apply(:undo)
  expect shop.draft == Draft(copied) and not shop.has_changes()
  expect shop.refusal(:undo) == :nothing_to_undo
}

test "a head start outlasts other changes, and an entry is put back to it" {
  carried = Entry { left: :gold, own: :empty, right: :empty }
  copied = level_board("Broken conveyor")
  var shop = opened(copied)
  shop.run([:begin_here, :add_step, :remove_cell, cell(0, 0, 0), :change])
  shop.run([:go(:select_entry(carried)), :change, :put_back])
  expect shop.draft.starting_rule == copied.rule and shop.draft.board.rule == copied.rule
  expect shop.refusal(:put_back) is none
}

test "a head start that has been taken back by hand is no change" {
  var shop = opened(level_board("Dust"))
  shop.run([:change, :begin_here, :change])
  expect shop.draft.board == level_board("Dust") and shop.has_changes()
  shop.apply(:begin_here)
  expect not shop.has_changes()
}

test "an undo that removes the selected cell selects the nearest" {
  var shop = opened(level_board("Broken conveyor"))
  shop.run([:remove_cell, cell(1, 0, 0), :add_cell, :add_step, cell(1, 5, 7), :undo, :undo])
  expect shop.cursor.spot == Spot { example: 1, step: 4, column: 6 }
}

test "undos go back through every change" (dice: Dice, commands: List<Command>) {
  var shop = opened(dice.board()), drafts: List<Draft> = [Draft(dice.board())]
  for command in commands.filter(found => found != :undo) {
    shop.apply(command)
    expect shop.cursor.is_on(shop.draft.board)
    if drafts.last() != shop.draft { drafts.push(shop.draft) }
  }

  for past in drafts.reversed() {
    expect shop.draft == past and shop.has_changes() == (past != drafts[0])
    shop.apply(:undo)
  }

  expect shop.notice == :nothing_to_undo
}
