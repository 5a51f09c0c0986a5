// These tests play a level by its keys and clicks, and read the screen back.
import ./board { Spot }
import ./keyboard { down, left, right, up }
import ./levels
import ./player { Player, dust_after }
import ./rule { Color }
import ./screen_reader

test "each arrow moves the box to the entry next to it, in a level and in the playground" {
  var player = Player.in_level("Meet halfway")
  _ = player.press(each("", "w"))

  // Three colors fill three columns, and this entry is in the middle.
  before = player.screen().rule_table().map(line => line.result)
  _ = player.click(18, 13)
  (key, column, row) = each((up, 19, 11), (down, 19, 15), (left, 8, 13), (right, 30, 13))
  _ = player.press(key)
  expect player.screen().boxed_line().map(line => (line.column, line.row)) == (column, row)
  expect player.screen().rule_table().map(line => line.result) == before
}

test "each arrow moves the cursor to the cell next to it" {
  var player = Player.in_level("Dust")
  history = player.screen().histories()[1]
  _ = player.click(history.column + 8, history.row + 2)
  (key, step, column) = each((up, 1, 4), (down, 3, 4), (left, 2, 3), (right, 2, 5))
  _ = player.press(key)
  expect player.screen().histories()[1].rows[step][column].mark == "[]"
}

test "Tab goes back to the cell that an entry was changed from" {
  var player = Player.in_level("Dust")
  _ = player.click(20, 8)
  _ = player.press(" \t")
  expect player.screen().histories()[0].rows[3][2].mark == "[]"
}

test "a click selects a cell or an entry, and a click on a result changes it" {
  // The stage's corner is at (10, 3).
  var player = Player.in_level("Dust", size: (100, 30))
  expect player.click(31, 9).contains("boxed entry: gold between empty and empty stays gold")
  expect player.click(12, 11).contains("This entry: empty between empty and gold stays empty")
  expect player.click(0, 0).contains("Edits used: 0 of 1")
  expect player.click(19, 17).contains("Solved!")
}

test "a click on a target selects the ending's cell above it" {
  var player = Player.in_level("Dust")
  _ = player.click(20, each(9, 10))
  expect player.game.play().cursor.side == :histories
  expect player.game.play().cursor.spot == Spot { example: 0, step: 3, column: 2 }
}

test "a click on any cell that's shown boxes the entry for the three cells above it" {
  var player = Player.in_level(each("Triangles", "Broken conveyor"), size: (101, 31))
  _ = player.press("h h ")
  histories = player.screen().histories()
  for index, history in histories {
    rows = history.colors()
    for step, row in rows {
      for column, color in row {
        words = player.click(history.column + 2 * column + step % 2, history.row + step)
        screen = player.screen()
        expect screen.histories()[index].rows[step][column].mark == "[]"
        if step == 0 {
          expect screen.boxed_line() is none
          continue
        }

        entry = screen_reader.neighborhood(rows[step - 1], column)
        expect screen.boxed_line().map(line => (line.entry, line.result)) == (entry, color)
        verb = if color == entry.own { "stays" } else { "becomes" }
        expect words.contains(
          "{entry.own.name} between {entry.left.name} and {entry.right.name} {verb} {color.name}."
        )
      }
    }
  }
}

test "an edit redraws every history, and the win lasts as long as the table does" {
  var player = Player.in_level("Dust")
  won = player.press("\t ")
  expect won.contains("Solved!") and won.contains("Edits used: 1 of 1")
  expect won.count("goal met ✓") == 3 and not won.contains("✗") and won.contains("│· ██· →·*│")
  expect not player.press("u").contains("Solved!")
  expect player.press("\r").contains("Solved!")
  expect not player.press("\x7f").contains("Solved!")
  expect player.press(" R").contains("Edits used: 0 of 1")
}

test "the player is told why nothing changed" {
  expect dust_after(" {down} ").contains("No edits left")
  expect dust_after("{right}{up}").contains("no entry made it")
  expect dust_after("{right}{up} ").contains("can't be changed")
  expect dust_after("u").contains("nothing to undo")
}

test "a level keeps its table while the player visits another" {
  expect dust_after("\t n").contains("Level 2: Close the gap")
  expect dust_after("\t np").contains("Solved!")
  expect dust_after("p").contains("Level 12:") and dust_after("pn").contains("Level 1:")
}

test "a hint points at a stray edit first, and changes nothing itself" {
  var player = Player.in_level("Dust")
  expect player.press(" h").contains("the boxed entry gives empty")
  expect player.look().contains("│· · · →█*│")
  expect player.press(" h").contains("│· ██· →██│")
  expect player.press(" h").contains("Solved!") and not player.look().contains("Hint")
}

test "every level is won by giving the boxed entry the color that the hint names" {
  played = each(levels.all)
  var player = Player.in_level(played.title)
  for _ in 0..played.allowance {
    words = player.press("h")
    named = Color.all.first_where(color => words.contains("entry gives {color.name}.")) else break
    for _ in 0..2 {
      if player.screen().boxed_line()?.result != named { _ = player.press(" ") }
    }
  }

  expect player.look().contains("Solved!")
}

test "the whole game can be won with the keys, by following the hints" {
  var player = Player.in_level("Dust")
  for _ in levels.all {
    player.win_by_hints()
    _ = player.press("n")
  }

  expect player.press("q").contains("You've solved all 12 levels")
}
