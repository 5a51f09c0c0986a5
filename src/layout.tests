import extra/tui
import ./levels

test "every level fits on the stage" {
  played = levels.all[each(0..levels.all.size)]
  for text in [played.task, "Solved! {played.lesson}", "Solved! {played.other_lesson}"] {
    expect tui.wrap([tui.Run { text }], columns - 2).size <= 2
  }

  (first_column, _) = cell_position(played.seeds(), Spot { example: 0, step: 0, column: 0 })
  expect first_column > table_width(played.palette)
  for example in 0..played.examples.size {
    target = Spot { example, step: target_step(played.seeds(), example), column: 0 }
    expect cell_position(played.seeds(), target).1 + 1 < status_row
  }
}

test "every cell and every entry is found where it's drawn" {
  played = levels.all[each(0..levels.all.size)]
  for entry in played.palette.entries() {
    (x, y) = entry_position(played.palette, entry)
    expect entry_at(played.palette, x + result_offset, y) == entry
    expect is_result_column(x + result_offset)
  }

  for example, shown in played.examples {
    for step in 0..=shown.steps {
      for column in 0..shown.start.size {
        spot = Spot { example, step, column }
        (x, y) = cell_position(played.seeds(), spot)
        expect spot_at(played.seeds(), x, y) == spot and spot_at(played.seeds(), x + 1, y) == spot
        expect entry_at(played.palette, x, y) is none
      }
    }
  }
}
