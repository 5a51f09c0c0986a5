import colors { ColorSupport }
import ./attempt { Attempt }
import ./keyboard { down }
import ./player { Player }
import ./rule { Color }
import ./samples { titled }
import ./screen_reader { Screen }

fn seen_on(terminal: ColorSupport, shown: Playground) -> Screen {
  var frame = paint.blank((80, 24))
  draw(edit frame, shown, has_colors: terminal != :no_color)
  screen_reader.on_terminal(frame, terminal)
}

test "the picture is the history of the table beside it, on every terminal" {
  roll = each(1..=3)
  (title, left) = each(("Dust", 12), ("Meet halfway", 34))
  var shown = Playground.new(Attempt.new(titled(title)), roll)
  shown.randomize(roll)
  screen = seen_on(:true_color, shown)
  results = screen.results()
  rows = screen.picture(left, 4, 80 - left, 36)
  expect rows[0] == shown.history(80 - left, 0)[0]
  expect Set.of(rows[0]).size == shown.palette.size
  for step in 1..rows.size {
    for column, color in rows[step] {
      expect results.get(screen_reader.neighborhood(rows[step - 1], column)) == color
    }
  }

  terminal = each(screen_reader.terminals)
  seen = seen_on(terminal, shown)
  if terminal == :no_color and shown.palette == :three_colors {
    expect seen.textured_picture(left, 4, 80 - left, 18) == rows[..18]
  } else {
    expect seen.picture(left, 4, 80 - left, 36) == rows
  }
}

test "without colors, gold and blue look different in the picture" {
  var frame = paint.blank((80, 24))
  draw(edit frame, Playground.new(Attempt.new(titled("Meet halfway")), 1), has_colors: false)
  top = frame.text().lines()[4].char_list()[34..]
  expect top.has('█') and top.has('▒')
}

test "a click selects or changes an entry of the copy, and does nothing on the picture" {
  var player = Player.in_level("Meet halfway")
  level = player.look()
  opened = player.press("w")
  expect opened.lines()[0].trim() == "Playground" and player.click(50, 10) == opened

  stays = "This entry: gold between empty and empty stays gold."
  expect player.click(14, 5).contains(stays)
  expect player.click(19, 5).contains("This entry: gold between empty and empty becomes blue.")
  expect player.press("q") == level and level.contains("Edits used: 0 of 4")
  _ = player.press("w")
  expect player.click(14, 5).contains(stays)
}

test "the playground starts from the player's table, has no allowance, and leaves the puzzle alone" {
  var player = Player.in_level("Dust")
  won = player.press("\t ")
  expect won.contains("n next level") and player.press("w").contains("Playground: Rule 200")
  expect player.press(" {down} ").contains("Playground: Rule 203")
  expect player.click(8, 10).contains("Playground: Rule 219")
  expect player.press("sxq") == won
}

fn Player.top_of_picture(edit self) -> List<Color> { @screen().picture(12, 4, 68, 1)[0] }

test "in the playground, s changes only the start, and x only the table" {
  var player = Player.in_level("Dust")
  _ = player.press("w")
  expect player.top_of_picture().count(color => color == :gold) > 1
  expect player.press("s").contains("Playground: Rule 204")
  expect player.top_of_picture() == rule.one_gold_cell(68)

  var titles = Set<Text>()
  for _ in 0..10 {
    titles.add(player.press("x").lines()[0])
    expect player.top_of_picture() == rule.one_gold_cell(68)
  }

  expect titles.size > 2
  _ = player.press("s")
  expect player.top_of_picture().count(color => color == :gold) > 1
  expect player.press(each("q", "w", "\x1b")).contains("Level 1: Dust")
}
