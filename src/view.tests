import clock { FakeRandom }
import ./board { Spot }
import ./keyboard {
  backspace, delete, down, end_key, home_key, left, page_down, page_up, right, up, useful_keys,
}
import ./levels
import ./player { Actions, Player, dust_after }
import ./rule { Color }
import ./screen_reader { message_on }

test "a selected cell shows its parents, its entry, and the other cells that the entry made" {
  expect dust_after("\t").lines()[3..15] == [
    " your rule (L left, S self, R right)",
    "                start                 start                 start",
    " L S R          · ·↘█↓·↙· ██████· ·   · ████· · ██· · ██·   ██· · ████████· · ██",
    " · · · →·       · · []· · ██████· ·   · ████· · █•· · █•·   █•· · ████████· · █•",
    "                · · █•· · ██████· ·   · ████· · █•· · █•·   █•· · ████████· · █•",
    " · · ██→·       · · █•· · ██████· ·   · ████· · █•· · █•·   █•· · ████████· · █•",
    "                    ✗                           ✗     ✗     ✗                 ✗",
    " ██· · →·       · · · · · ██████· ·   · ████· · · · · · ·   · · · ████████· · ·",
    "                goal                  goal                  goal",
    " ██· ██→·",
    "╭─────────╮",
    "│· ██· →██│",
  ]
  expect dust_after("\t").contains("boxed entry: gold between empty and empty stays gold.")
}

test "an edit redraws every history, and the win lasts as long as the table does" {
  var player = Player.in_level("Dust")
  won = player.press("\t ")
  expect won.contains("Solved!") and won.contains("Edits used: 1 of 1")
  expect won.count("goal met ✓") == 3 and not won.contains("✗") and won.contains("│· ██· →·*│")
  expect not player.press("u").contains("Solved!")
  expect player.press("\r").contains("Solved!")
  expect not player.press("\x7f").contains("Solved!")
  expect player.press(" R").contains("Edits used: 0 of 1")
}

test "the player is told why nothing changed" {
  expect dust_after(" {down} ").contains("No edits left")
  expect dust_after("{right}{up}").contains("no entry made it")
  expect dust_after("{right}{up} ").contains("can't be changed")
  expect dust_after("u").contains("nothing to undo")
}

test "a level keeps its table while the player visits another" {
  expect dust_after("\t n").contains("Level 2: Close the gap")
  expect dust_after("\t np").contains("Solved!")
  expect dust_after("p").contains("Level 12:") and dust_after("pn").contains("Level 1:")
}

test "every level fits on the stage" {
  played = levels.all[each(0..levels.all.size)]
  for text in [played.task, "Solved! {played.lesson}", "Solved! {played.other_lesson}"] {
    expect tui.wrap([tui.Run { text }], layout.columns - 2).size <= 2
  }

  (first_column, _) = layout.cell_position(played.seeds(), Spot { example: 0, step: 0, column: 0 })
  expect first_column > layout.table_width(played.palette)
  for example in 0..played.examples.size {
    target = Spot { example, step: layout.target_step(played.seeds(), example), column: 0 }
    expect layout.cell_position(played.seeds(), target).1 + 1 < layout.status_row
  }
}

test "in a window that's too small, the game waits for more room" {
  var player = Player.in_level("Dust", size: each((79, 24), (80, 23)))
  expect player.press("\t ").contains("at least 80 by 24")
  player.session.resize((120, 40))
  expect player.look().contains("Edits used: 0 of 1")
}

test "q quits from the menu at any size" {
  var player = Player.at_menu(size: each((0, 0), (1, 1), (80, 24)))
  _ = player.press("q")
  expect player.session.has_quit()
}

test "q quits from a window that's too small, with Caps Lock on" {
  var player = Player.in_level("Dust", size: (79, 24))
  _ = player.press("Q")
  expect player.session.has_quit()
}

test "a click selects a cell or an entry, and a click on a result changes it" {
  // The stage's corner is at (10, 3).
  var player = Player.in_level("Dust", size: (100, 30))
  expect player.click(31, 9).contains("boxed entry: gold between empty and empty stays gold")
  expect player.click(12, 11).contains("This entry: empty between empty and gold stays empty")
  expect player.click(0, 0).contains("Edits used: 0 of 1")
  expect player.click(19, 17).contains("Solved!")
}

test "a click on a target selects the ending's cell above it" {
  var player = Player.in_level("Dust")
  _ = player.click(20, each(9, 10))
  expect player.game.puzzle().cursor.side == :histories
  expect player.game.puzzle().cursor.spot == Spot { example: 0, step: 3, column: 2 }
}

test "every cell and every entry is found where it's drawn" {
  played = levels.all[each(0..levels.all.size)]
  for entry in played.palette.entries() {
    (x, y) = layout.entry_position(played.palette, entry)
    expect layout.entry_at(played.palette, x + layout.result_offset, y) == entry
    expect layout.is_result_column(x + layout.result_offset)
  }

  for example, shown in played.examples {
    for step in 0..=shown.steps {
      for column in 0..shown.start.size {
        spot = Spot { example, step, column }
        (x, y) = layout.cell_position(played.seeds(), spot)
        expect layout.spot_at(played.seeds(), x, y) == spot
          and layout.spot_at(played.seeds(), x + 1, y) == spot
        expect layout.entry_at(played.palette, x, y) is none
      }
    }
  }
}

test "a hint points at a stray edit first, and changes nothing itself" {
  var player = Player.in_level("Dust")
  expect player.press(" h").contains("the boxed entry gives empty")
  expect player.look().contains("│· · · →█*│")
  expect player.press(" h").contains("│· ██· →██│")
  expect player.press(" h").contains("Solved!") and not player.look().contains("Hint")
}

test "the menu explains the game, and opens any level by key or click" {
  var player = Player.at_menu()
  expect player.look().contains("entry made it.") and player.look().contains("0 of 12 solved")
  expect player.press("{down}{down}\r").contains("Level 3: Move the stripe")
  _ = player.press("\x1b")
  expect player.press("{up}{up}{up} ").contains("Level 12: Take away")
  _ = player.press("q")
  expect player.click(8, 21).contains("WRITE THE LOCAL RULE")
  expect player.click(8, 13).contains("Level 5: Rush hour")
  expect not player.session.has_quit()
}

test "a level stays ticked after its table is reset" {
  menu = dust_after("\t rq")
  expect menu.contains("✓   1  Dust") and menu.contains("1 of 12 solved")
}

test "the whole game can be won with the keys, by following the hints" {
  var player = Player.in_level("Dust")
  for _ in levels.all {
    player.win_by_hints()
    _ = player.press("n")
  }

  expect player.press("q").contains("You've solved all 12 levels")
}

test "the playground starts from the player's table, has no allowance, and leaves the puzzle alone" {
  var player = Player.in_level("Dust")
  won = player.press("\t ")
  expect won.contains("n next level") and player.press("w").contains("Playground: Rule 200")
  expect player.press(" {down} ").contains("Playground: Rule 203")
  expect player.click(8, 10).contains("Playground: Rule 219")
  expect player.press("sxq") == won
}

test "Triangles won by Rule 122 is called that in the lesson and in the playground" {
  var player = Player.in_level("Triangles")
  rule_90 = player.press("h h h h ")
  expect rule_90.contains("Solved! This is Rule 90")
  expect player.press("w").lines()[0].trim() == "Playground: Rule 90"

  // This is the result of gold, empty, gold.
  _ = player.press("q")
  expect player.click(8, 12).contains("Solved! This is Rule 122")
  expect player.press("w").contains("Playground: Rule 122")
}

test "no keys or clicks break the game" (level_choice: u8, actions: Actions) {
  var player = Player.in_level(levels.all[level_choice % levels.all.size].title)
  for action in actions {
    screen = player.act(action, useful_keys)
    if player.session.has_quit() { return }
    if player.game.screen is :puzzle and player.game.focus is not :help {
      // The stars, the verdicts and the banner all tell the same story.
      attempt = player.game.puzzle().attempt
      expect screen.count("*") == attempt.edits_used() <= attempt.level.allowance
      expect screen.contains("Solved!") == not screen.contains("✗")
      expect screen.contains("Solved!") == (screen.count("goal met") == attempt.level.examples.size)
    }
  }
}

test "a click on any cell that's shown boxes the entry for the three cells above it" {
  var player = Player.in_level(each("Triangles", "Broken conveyor"), size: (101, 31))
  _ = player.press("h h ")
  histories = player.screen().histories()
  for index, history in histories {
    rows = history.colors()
    for step, row in rows {
      for column, color in row {
        words = player.click(history.column + 2 * column + step % 2, history.row + step)
        screen = player.screen()
        expect screen.histories()[index].rows[step][column].mark == "[]"
        if step == 0 {
          expect screen.boxed_line() is none
          continue
        }

        entry = screen_reader.neighborhood(rows[step - 1], column)
        expect screen.boxed_line().map(line => (line.entry, line.result)) == (entry, color)
        verb = if color == entry.own { "stays" } else { "becomes" }
        expect words.contains(
          "{entry.own.name} between {entry.left.name} and {entry.right.name} {verb} {color.name}."
        )
      }
    }
  }
}

test "Tab goes back to the cell that an entry was changed from" {
  var player = Player.in_level("Dust")
  _ = player.click(20, 8)
  _ = player.press(" \t")
  expect player.screen().histories()[0].rows[3][2].mark == "[]"
}

test "each arrow moves the box to the entry next to it, in a level and in the playground" {
  var player = Player.in_level("Meet halfway")
  _ = player.press(each("", "w"))

  // Three colors fill three columns, and this entry is in the middle.
  before = player.screen().rule_table().map(line => line.result)
  _ = player.click(18, 13)
  (key, column, row) = each((up, 19, 11), (down, 19, 15), (left, 8, 13), (right, 30, 13))
  _ = player.press(key)
  expect player.screen().boxed_line().map(line => (line.column, line.row)) == (column, row)
  expect player.screen().rule_table().map(line => line.result) == before
}

test "each arrow moves the cursor to the cell next to it" {
  var player = Player.in_level("Dust")
  history = player.screen().histories()[1]
  _ = player.click(history.column + 8, history.row + 2)
  (key, step, column) = each((up, 1, 4), (down, 3, 4), (left, 2, 3), (right, 2, 5))
  _ = player.press(key)
  expect player.screen().histories()[1].rows[step][column].mark == "[]"
}

test "only a press of the left button is a click" {
  var player = Player.in_level("Dust")
  before = player.look()
  act: tui.MouseAction = each(:release(:left), :drag(:left), :press(:right))
  player.session.send_event(:mouse(tui.MouseEvent { act, column: 8, row: 14, mods: :plain }))
  expect player.look() == before
  expect player.click(8, 14).contains("Solved!")
}

test "the words and signs on every screen can be read on every color terminal" {
  var player = Player.in_level("Dust")
  _ = player.press(
    each(
      "",
      "\t",
      "h",
      "u",
      "\t ",
      "\t q",
      "\t qq",
      "w",
      "ppph h",
      "?",
      "m]",
      "m b",
      "m q",
      "m k\r",
      "m kx\r",
    )
  )
  screen_reader.on_terminal(player.render(), each(:true_color, :ansi256, :ansi16)).expect_legible()
}

test "every level is won by giving the boxed entry the color that the hint names" {
  played = each(levels.all)
  var player = Player.in_level(played.title)
  for _ in 0..played.allowance {
    words = player.press("h")
    named = Color.all.first_where(color => words.contains("entry gives {color.name}.")) else break
    for _ in 0..2 {
      if player.screen().boxed_line()?.result != named { _ = player.press(" ") }
    }
  }

  expect player.look().contains("Solved!")
}

test "the menu highlights the level that Enter opens, and ticks only those that were won" {
  var player = Player.in_level("Dust")
  menu = player.press("nh q{down}")
  expect menu.count("✓") == 1 and menu.contains("✓   2  Close the gap")
  expect ui.highlighted_text(player.render()).trim() == "3  Move the stripe"
  expect player.press("\r").contains("Level 3: Move the stripe")
}

fn Player.top_of_picture(edit self) -> List<Color> { @screen().picture(12, 4, 68, 1)[0] }

test "in the playground, s changes only the start, and x only the table" {
  var player = Player.in_level("Dust")
  _ = player.press("w")
  expect player.top_of_picture().count(color => color == :gold) > 1
  expect player.press("s").contains("Playground: Rule 204")
  expect player.top_of_picture() == rule.single_seed(68)

  var titles = Set<Text>()
  for _ in 0..10 {
    titles.add(player.press("x").lines()[0])
    expect player.top_of_picture() == rule.single_seed(68)
  }

  expect titles.size > 2
  _ = player.press("s")
  expect player.top_of_picture().count(color => color == :gold) > 1
  expect player.press(each("q", "w", "\x1b")).contains("Level 1: Dust")
}

// These keys lead to each place from a level.
table Place    | keys: Str {
  menu         | "q"
  level        | ""
  history      | "\t"
  playground   | "w"
  workshop     | "m[\t"
  small_window | ""
}

// Returns what the player sees after these keys, or none if the game has ended. They have an edit
// to take back, so that every key has something to do.
fn outcome(place: Place, keys: Str) -> Text? {
  with Random = FakeRandom.new() {
    var player = Player.in_level("Meet halfway")
    _ = player.press("h {place.keys}")
    if place == :small_window { player.session.resize((79, 24)) }
    _ = player.look()
    text = player.press(keys)
    if player.session.has_quit() { none } else { text }
  }
}

test "Caps Lock makes no difference to any letter, anywhere" {
  place = each(Place.all)
  letter = "{each("abcdefghijklmnopqrstuvwxyz".char_list())}"
  expect outcome(place, letter.upper_ascii()) == outcome(place, letter)
}

test "Backspace puts an entry back on a terminal that sends it as Ctrl-H" {
  expect dust_after(" \x08").contains("Edits used: 0 of 1")
}

test "a key does the same however the terminal sends it" {
  place = each(Place.all)
  (usual, other) = each(
    (up, "\x1bOA"),
    (down, "\x1bOB"),
    (right, "\x1bOC"),
    (left, "\x1bOD"),
    ("\r", "\x1bOM"),
    (backspace, "\x08"),
  )
  expect outcome(place, other) == outcome(place, usual)
}

test "a double click on a level's name doesn't use up its edit" {
  var player = Player.at_menu()
  _ = player.click(8, 10)
  player.session.advance(150ms)
  level = player.click(8, 10)
  expect level.contains("Level 2: Close the gap") and level.contains("Edits used: 0 of 1")
}

test "a double click on any part of any level's name just opens it" {
  var player = Player.at_menu()
  (column, row) = (each(0..28), each(9..21))
  _ = player.click(column, row)
  opened = copy player.game.puzzles
  expect player.game.screen is :puzzle and player.game.current == row - 9
  for pause in [0ms, 150ms, 300ms] {
    player.session.advance(pause)
    _ = player.click(column, row)
    expect player.game.puzzles == opened
  }
}

test "clicks work soon after a level is opened by one, and a quick second click counts there" {
  var player = Player.at_menu()
  player.session.advance(each(0s, 1m))
  _ = player.click(8, 9)
  player.session.advance(500ms)
  expect player.click(8, 14).contains("Solved!")
  expect player.click(8, 14).contains("Edits used: 0 of 1")
}

test "every level shows its task, and its lesson only once it's won" {
  played = each(levels.all)
  var player = Player.in_level(played.title)
  expect message_on(player.look()) == played.task
  player.win_by_hints()
  expect message_on(player.look()) == "Solved! {played.lesson}"
}

test "the status line describes the boxed entry, and the help says where Tab goes" {
  (keys, status, help) = each(
    (
      "{down} ",
      "This entry: empty between empty and gold becomes gold. It made each • cell.",
      "Tab cells",
    ),
    ("\t", "Made by the boxed entry: gold between empty and empty stays gold.", "Tab table"),
    ("w", "This entry: empty between empty and empty stays empty.", "x random rule"),
    ("w{down}{down} ", "This entry: empty between gold and empty becomes gold.", "x random rule"),
  )
  lines = dust_after(keys).lines()
  expect lines[22].trim() == status and lines[23].contains(help)
}

test "a click beside the menu's list opens nothing" {
  var player = Player.at_menu(size: (100, 30))
  before = player.look()
  (column, row) = each((9, 12), (38, 12), (20, 11), (20, 24))
  expect player.click(column, row) == before
}

test "the table's heading and labels, and the status line, show wherever the box is" {
  var player = Player.in_level(each("Dust", "Meet halfway"))
  _ = player.press(each("", "w"))
  entries = player.screen().rule_table()
  for entry in entries {
    lines = player.click(entry.column - 1, entry.row).lines()
    expect player.screen().boxed_line()?.entry == entry.entry
    expect lines[3] == " your rule (L left, S self, R right)"
    expect lines[22].starts_with(" This entry: ") and lines[22].ends_with(".")

    // Each letter is above its cell, in this entry's column of the table.
    labels = lines[entries[0].row - 1].char_list()
    expect [7, 5, 3].map(back => labels[entry.column - back]) == ['L', 'S', 'R']
  }
}

// Every plain key, with the name that a list of keys gives it.
const named_keys: List<(Text, Text)> = [
  (up, "↑"),
  (down, "↓"),
  (left, "←"),
  (right, "→"),
  ("\t", "Tab"),
  ("\r", "Enter"),
  (" ", "Space"),
  ("\x1b", "Esc"),
  (backspace, "Backspace"),
  (delete, "Delete"),
  ("\x1b[2~", "Insert"),
  (home_key, "Home"),
  (end_key, "End"),
  (page_up, "PgUp"),
  (page_down, "PgDn"),
  ("\x1bOP", "F1"),
]
  + List
    .filled_by(94, index => "{Char(u8(33 + index))}")
    .filter(key => key == key.lower_ascii())
    .map(key => (key, key))

test "every screen mentions its help, which lists every key that does something there" {
  place = each(Place.all.filter(found => found != :small_window))
  untouched = outcome(place, "") else panic("the game ended")
  expect untouched.lines()[23].ends_with("? all keys")

  help = outcome(place, "?") else panic("the game ended")
  listed = help.lines()[2..23]
    .flat_map(line => { line.trim().cut_text("  ").0.words().map(word => "{word}") })

  for (keys, name) in named_keys {
    if outcome(place, keys) != untouched { expect listed.has(name) }
  }
}

test "a key or a double click only closes the help" {
  var player = Player.in_level("Dust")
  before = player.press(each("", "\t ", "w", "q"))
  expect player.press("?").contains("Keys in ")
  expect player.press(each(useful_keys)) == before
  _ = player.press("?")
  expect player.click(8, 14) == before and player.click(8, 14) == before
}

test "a paste does nothing in the menu, a level, the playground or the workshop" {
  var player = Player.at_menu()
  before = player.press(each("", "\r", "\rw", "\rm"))
  expect player.press("\x1b[200~ q\r\x1b[201~") == before and not player.session.has_quit()
}
