import extra/term_ui as ui
import server/scenarios
import ./design
import ./keyboard { down, end_key, home_key, page_down, page_up, up, wheel_down, wheel_up }
import ./machine { frame_of, press, start_game }
import ./main
import ./player { Player, dust_after }
import ./samples { kept_dust }

test "the menu explains the game, and opens any level by key or click" {
  var player = Player.at_menu()
  expect player.look().contains("entry made it.") and player.look().contains("0 of 12 solved")
  expect player.press("{down}{down}\r").contains("Level 3: Move the stripe")
  _ = player.press("\x1b")
  expect player.press("{up}{up}{up} ").contains("Level 12: Take away")
  _ = player.press("q")
  expect player.click(8, 21).contains("WRITE THE LOCAL RULE")
  expect player.click(8, 13).contains("Level 5: Rush hour")
  expect not player.session.has_quit()
}

test "the menu highlights the level that Enter opens, and ticks only those that were won" {
  var player = Player.in_level("Dust")
  menu = player.press("nh q{down}")
  expect menu.count("✓") == 1 and menu.contains("✓   2  Close the gap")
  expect ui.highlighted_text(player.render()).trim() == "3  Move the stripe"
  expect player.press("\r").contains("Level 3: Move the stripe")
}

test "a level stays ticked after its table is reset" {
  menu = dust_after("\t rq")
  expect menu.contains("✓   1  Dust") and menu.contains("1 of 12 solved")
}

test "a click beside the menu's list opens nothing" {
  var player = Player.at_menu(size: (100, 30))
  before = player.look()
  (column, row) = each((9, 12), (38, 12), (20, 11), (20, 24))
  expect player.click(column, row) == before
}

test "a double click on a level's name doesn't use up its edit" {
  var player = Player.at_menu()
  _ = player.click(8, 10)
  player.session.advance(150ms)
  level = player.click(8, 10)
  expect level.contains("Level 2: Close the gap") and level.contains("Edits used: 0 of 1")
}

test "a double click on any part of any level's name just opens it" {
  var player = Player.at_menu()
  (column, row) = (each(0..28), each(9..21))
  _ = player.click(column, row)
  opened = copy player.game.plays
  expect player.game.screen is :level and player.game.current == row - 9
  for pause in [0ms, 150ms, 300ms] {
    player.session.advance(pause)
    _ = player.click(column, row)
    expect player.game.plays == opened
  }
}

test "clicks work soon after a level is opened by one, and a quick second click counts there" {
  var player = Player.at_menu()
  player.session.advance(each(0s, 1m))
  _ = player.click(8, 9)
  player.session.advance(500ms)
  expect player.click(8, 14).contains("Solved!")
  expect player.click(8, 14).contains("Edits used: 0 of 1")
}

// Each name is as long as one can be.
fn name_of(number: Int) -> design.Name { "Puzzle {number}".pad_end(18, '!') }

fn after_visitors(count: Size) -> Player {
  Player.at_menu(App.new(List.filled_by(count, index => kept_dust(name_of(13 + index)))))
}

test "the keys and the wheel reach all of a thousand puzzles" {
  var player = after_visitors(1000)
  expect player.look().contains("↓ 1000 more") and player.look().contains("0 of 1012 solved")
  steps: List<(Text, Int)> = [
    (page_down, 13),
    (wheel_down, 14),
    (page_down.repeat(40), 494),
    (wheel_up, 493),
    (page_up, 481),
    (end_key + wheel_down + page_down, 1012),
    (down + up, 1012),
    (up, 1011),
  ]

  for (keys, number) in steps {
    _ = player.press(keys)
    expect player.highlighted() == "{number}  {name_of(number)}"
  }

  expect player.look().contains("↑ 1000 more") and not player.look().contains("↓ 0 more")
  expect player.press("\r").contains("Level 1011: Puzzle 1011!")
  _ = player.press("q{home_key}{page_up}{wheel_up}")
  expect player.highlighted() == "1  Dust"
}

test "a click opens the puzzle that's shown there, wherever the menu has scrolled" {
  var player = after_visitors(30)
  row = each(8..=21)
  menu = player.press(each(page_down.repeat(2), end_key))
  after = player.click(27, row)
  if row is 8 | 21 {
    expect after == menu
  } else {
    number = menu.lines()[row].words().first() else panic("the row is blank")
    expect after.contains("Level {number}: Puzzle {number}!")
  }
}

test "a tick scrolls with its puzzle" {
  var player = after_visitors(30)
  menu = player.press("{end_key}{up}\rh q{page_up}{wheel_down.repeat(9)}")
  expect menu.count("✓") == 1 and menu.contains("✓  41  Puzzle 41!")
  expect not player.press(home_key).contains("✓")
}

test "the wheel doesn't change the level anywhere else" {
  var player = Player.at_menu()
  before = player.press(each("?", "\r", "\rw", "\rm"))
  expect player.press(wheel_down) == before and player.game.current == 0
}

// Returns all the words on the menu in reading order, without the picture.
fn words_on(game: App) -> Text {
  var frame = paint.blank((80, 24))
  draw(edit frame, game)
  frame.text()
    .words()
    .filter(word => not word.chars.list().all(char => char is '▀' | '▄' | '█'))
    .join(" ")
}

// Returns what the menu should say, from top to bottom.
fn wanted_words(game: App, solved: Size, news: Str) -> Text {
  count = game.plays.size
  (first, end) = layout.menu_window(count, game.current)
  var parts: List<Text> = ["WRITE THE LOCAL RULE"]
  if game.why_unsavable is some(reason) { parts.push("Puzzles can't be saved: {reason}.") }
  parts.push(instructions)
  if first > 0 { parts.push("↑ {first} more") }
  for index in first..end {
    tick = if index < solved { "✓" } else { "" }
    parts.push("{tick} {index + 1} {game.plays[index].attempt.level.title}")
  }

  if end < count { parts.push("↓ {count - end} more") }
  keys = "↑↓ choose Enter play q quit ? all keys"
  parts.push(
    if game.focus is :question(:quit) {
      "Quit, and lose everything that isn't saved? y quit n or Esc stay"
    } else if solved == count {
      "You've solved all {count} levels. Well done! {keys}"
    } else {
      "{solved} of {count} solved {news} {keys}"
    }
  )

  parts.join(" ").words().list().join(" ")
}

test "every mix of the menu's messages can be read whole, and so can the list" {
  made = kept_dust(name_of(1))
  earlier = List.filled(each(0, 100), made)
  (has_file, reason) =
    each<(Bool, Text?)>((false, none), (true, none), (true, "no such file or folder"))
  var game = if has_file { App.new(earlier, "puzzles", reason) } else { App.new(earlier) }
  has_kept = each(false, true)
  if has_kept { game.keep(made) }

  solved = game.plays.size - each(0, 1)
  var player = Player.at_menu(game)
  for index in 0..solved {
    player.game.open_level(index)
    player.win_by_hints()
  }

  _ = player.press("q")
  game = player.game

  news = if has_file {
    "Saved “{made.title}” for the next visitor."
  } else {
    "Kept “{made.title}” until the game ends."
  }

  last = game.plays.size - 1
  for highlighted in [0, last / 2, last] {
    game.scroll(highlighted - game.current)
    for focus in [app.Focus.screen, :question(:quit)] {
      game.focus = focus
      shown_news = if has_kept and highlighted == last { news } else { "" }
      expect words_on(game) == wanted_words(game, solved, shown_news)
    }
  }
}

test "the news of a kept puzzle shows while it's highlighted, until the workshop is opened" {
  news = "Kept “Mine” until the game ends."
  var player = Player.at_menu()
  expect player.press("\r\t mkMine\r").contains(news)
  expect not player.press(up).contains(news)
  expect player.press(down).contains(news)
  expect player.press("\rq").contains(news)
  expect player.press("\rmqq").lines()[22].trim() == "1 of 13 solved"
}

test "the last win replaces the news of a kept puzzle" with scenarios {
  (arguments, news) = each(
    ("", "Kept “Mine” until the game ends."),
    ("--puzzles puzzles", "Saved “Mine” for the next visitor."),
  )
  scenarios.run(main.main, autostart: false, () => {
    game = start_game(arguments)
    win_next = "n" + "h ".repeat(12)
    press(game, "\r\t mkMine\r\r{win_next.repeat(12)}nq", "12 of 13 solved")
    press(game, "", news)
    press(game, "\rh q", "You've solved")
    expect frame_of(game).text().lines()[22].trim() == "You've solved all 13 levels. Well done!"
  })
}
