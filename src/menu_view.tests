import ./design
import ./player { Player, down, up }
import ./samples { level_draft }

const page_up = "\x1b[5~"
const page_down = "\x1b[6~"
const home_key = "\x1b[H"
const end_key = "\x1b[F"
const wheel_up = "\x1b[<64;9;12M"
const wheel_down = "\x1b[<65;9;12M"

// Each name is as long as one can be.
fn name_of(number: Int) -> design.Name { "Puzzle {number}".pad_end(18, '!') }

fn after_visitors(count: Size) -> Player {
  made = level_draft("Dust", ".G.>.")
  Player.after(List.filled_by(count, index => design.to_level(made, name_of(13 + index))))
}

test "the keys and the wheel reach all of a thousand puzzles" {
  var player = after_visitors(1000)
  expect player.look().contains("↓ 1000 more") and player.look().contains("0 of 1012 solved")
  steps: List<(Text, Int)> = [
    (page_down, 13),
    (wheel_down, 14),
    (page_down.repeat(40), 494),
    (wheel_up, 493),
    (page_up, 481),
    (end_key + wheel_down + page_down, 1012),
    (down + up, 1012),
    (up, 1011),
  ]

  for (keys, number) in steps {
    _ = player.press(keys)
    expect player.highlighted() == "{number}  {name_of(number)}"
  }

  expect player.look().contains("↑ 1000 more") and not player.look().contains("↓ 0 more")
  expect player.press("\r").contains("Level 1011: Puzzle 1011!")
  _ = player.press("q{home_key}{page_up}{wheel_up}")
  expect player.highlighted() == "1  Dust"
}

test "a click opens the puzzle that's shown there, wherever the menu has scrolled" {
  var player = after_visitors(30)
  row = each(8..=21)
  menu = player.press(each(page_down.repeat(2), end_key))
  after = player.click(27, row)
  if row is 8 | 21 {
    expect after == menu
  } else {
    number = menu.lines()[row].words().first() else panic("the row is blank")
    expect after.contains("Level {number}: Puzzle {number}!")
  }
}

test "a tick scrolls with its puzzle" {
  var player = after_visitors(30)
  menu = player.press("{end_key}{up}\rh q{page_up}{wheel_down.repeat(9)}")
  expect menu.count("✓") == 1 and menu.contains("✓  41  Puzzle 41!")
  expect not player.press(home_key).contains("✓")
}

test "the wheel doesn't change the level anywhere else" {
  var player = Player.at_menu()
  before = player.press(each("?", "\r", "\rw", "\rm"))
  expect player.press(wheel_down) == before and player.game.current == 0
}
