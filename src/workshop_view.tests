// These tests use the workshop by its keys and clicks, and read the screen back.
import ./keyboard { backspace, delete, down, left, right, up }
import ./levels
import ./player { Actions, Player }
import ./rule { Entry, Rule }
import ./samples
import ./screen_reader

fn Player.marked(edit self) -> List<Bool> {
  @screen().histories().map(history => history.is_marked)
}

test "the workshop opens on a copy of the level's table and histories, with no goals" {
  var player = Player.in_level(each(levels.all).title)
  before = player.press("h ")
  level = player.screen()
  expect player.press("m").starts_with(" Workshop")
  copied = player.screen()
  expect copied.histories().map(history => history.rows)
    == level.histories().map(history => history.rows)
  expect copied.rule_table().map(line => line.result) == level.rule_table().map(line => line.result)
  expect copied.rule_table().all(line => line.is_starred == (line.result != line.entry.own))
  expect copied.histories().all(history => history.goal.is_empty())
  expect player.press(each("q", "\x1b")) == before
}

test "a visitor tries a row of their own, and the level keeps its table and its undos" {
  var player = Player.in_level("Move the stripe")
  player.set_entries("G..>G .GG>.")
  won = player.look()
  _ = player.press("m")
  _ = player.click_cell(0, 0, 6)
  expect player.press("--").contains("Steps: 3   Cells used: 30 of 30")
  expect player.rows(0) == [".GGG..G...", "..GGG.GG..", "...GG..GG.", "....GG..GG"]
  _ = player.click_cell(0, 1, 6)
  expect player.screen().boxed_line()?.entry == Entry { left: :empty, own: :gold, right: :empty }

  _ = player.press("uuu")
  expect player.rows(0)[0] == ".GGG......" and player.rows(0).size == 6
  expect player.press("u").contains("nothing to undo")
  expect player.press("q") == won
  expect player.press("u").contains("Edits used: 1 of 2")
  expect player.game.play().attempt.rule == Rule.still().with_changes("G..>G")
}

test "a refused change says why" {
  var player = Player.in_level("Seashell")
  _ = player.press("m")
  for example in 0..3 {
    _ = player.click_cell(example, 1, 5)
    expect player.marked() == [0, 1, 2].map(index => index == example)
    expect player.press("]").contains("at most 30 cells")
  }

  expect player.press(each("+", "=")).contains("from 1 to 12 steps")
  _ = player.click_cell(0, 1, 5)
  expect player.press("-").contains("from 1 to 12 steps")
  _ = player.press("{up}[[[")
  expect player.rows(0)[0] == "..G" and player.screen().histories()[0].rows[0][2].mark == "[]"
  expect player.press("[").contains("at least 3 cells")

  // The example stays marked while the cursor is in the table.
  _ = player.press("{right.repeat(8)}\t")
  expect player.marked() == [false, false, true]
  expect not player.press("]]]").contains("at most")
  expect player.press("]").contains("at most 30 cells") and player.rows(2)[0].size == 20
}

test "Space and Enter change a starting cell, or the entry that made any other" {
  var player = Player.in_level("Meet halfway")
  _ = player.press("m\t{up}{left}{each(" ", "\r")}")
  expect player.rows(0)[0] == "B....B"
  expect player.press(backspace).contains("No entry made")
  _ = player.press("{down}{each(" ", "\r")}={each("+", "=")}")
  expect player.rows(0)[1] == "......" and player.rows(0).size == 8
  _ = player.press(each(backspace, "\x08", delete))
  expect player.rows(0)[1] == "B....B"
}

test "a click below a history does nothing" {
  var player = Player.in_level("Dust")
  before = player.press("m")
  expect player.click(50, each(9, 10)) == before
}

test "leaving asks first if there are changes, and only y loses them" {
  var player = Player.in_level("Dust")
  level = player.look()
  changed = player.press("m{each(" ", "+", "[", "\t{up} ")}")
  asked = player.press(each("q", "\x1b"))
  expect asked.contains("lose your changes?") and asked.contains("y leave  n or Esc stay")
  expect player.press("q\r u?") == asked and player.click(8, 14) == asked
  expect player.press(each("n", "\x1b")) == changed
  expect player.press(each("qy", "QY", "uq")) == level
}

test "staying in the workshop clears the notice that was showing before the question" {
  var player = Player.in_level("Dust")
  changed = player.press("m ")
  expect player.press("]").contains("at most 30 cells")
  expect player.press("qn") == changed
}

const workshop_keys: List<Text> =
  [up, down, right, left, backspace] + "\t \rub+-[[]]".char_list().map(key => "{key}")

test "whatever is done in the workshop, its histories follow its table, and no level changes" (
  level_choice: u8,
  actions: Actions,
) {
  var player = Player.in_level(levels.all[level_choice % levels.all.size].title)
  _ = player.press("h m")
  before = copy player.game.plays
  for action in actions {
    _ = player.act(action, workshop_keys)
    screen = player.screen()
    results = screen.results()
    expect screen.histories().size == 3
      and screen.histories().count(history => history.is_marked) == 1
    for history in screen.histories() {
      rows = history.colors()
      for step in 1..rows.size {
        for column, color in rows[step] {
          expect results.get(screen_reader.neighborhood(rows[step - 1], column)) == color
        }
      }
    }
  }

  expect player.game.plays == before
}

test "a kept puzzle follows level 12, and plays like any other" {
  var player = Player.in_level("Dust")
  player.set_entries(".G.>.")
  menu = player.press("mkQuick Hum 2\r")
  expect player.highlighted() == "13  Quick Hum 2" and menu.count("✓") == 0
  expect menu.contains("1 of 13 solved")
    and menu.contains("Kept “Quick Hum 2” until the game ends.")

  opened = player.press("\r")
  expect opened.contains("Level 13: Quick Hum 2") and opened.contains("Edits used: 0 of 1")
  expect not opened.contains("Solved!")
  expect player.goals() == [".....GGG..", ".GG.......", "...GGGG..."]
  expect player.press("h ").contains("Solved!") and not player.press("u").contains("Solved!")
  expect player.press("w").contains("Playground: Rule 204")
  dust = player.press("qn")
  expect dust.contains("Level 1: Dust") and dust.contains("Solved!") and dust.contains("1 of 1")
  expect player.press("pq").contains("✓  13  Quick Hum 2")

  // It can be the start of another, which may have the same name.
  expect player.press("\rh m+kQuick Hum 2\r").contains("2 of 14 solved")
  expect player.highlighted() == "14  Quick Hum 2"
}

test "a puzzle that's won before it's touched is refused" {
  var player = Player.in_level("Dust")
  expect player.press("mk").contains("would already be won")
  player.set_entries(samples.flips)
  for example in [2, 1, 0] {
    _ = player.click_cell(example, 1, 0)
    _ = player.press("-")
  }

  expect player.press("k").contains("would already be won")
  expect player.press("+kFlip\r\r").contains("Edits used: 0 of 8")
  expect player.goals() == ["GG.GG...GG", ".GG..G..G.", "G..GGGG..G"]
}

test "a kept puzzle starts with every cell staying as it is, and allows the entries that were used" {
  (title, changes, allowance, goals) = each(
    ("Meet halfway", "G..>G BBB>.", 1, ["GGGG.B", "GGGGG.B", ".GGGG.B."]),
    ("Broken conveyor", "", 11, ["....GBB", "...GBG.", "....G.G"]),
  )
  var player = Player.in_level(title)
  _ = player.press("m")
  player.set_entries(changes)
  expect player.press("kMine\r\r").contains("Edits used: 0 of {allowance}")
  expect player.goals().join(" ") == goals.join(" ")
  expect player.screen().rule_table().all(line => line.result == line.entry.own)
  player.win_by_hints()
}
