// What each key and click does.
import extra/term_ui as ui
import extra/tui { Event, Key }
import ./app { App, Question }
import ./cursor { Motion }
import ./layout
import ./naming { Naming }
import ./puzzle { Command }
import ./puzzle_file
import ./saving { has_held_on, has_same_workshop }
import ./workshop

const double_click_time = 500ms

// The next game would be the same as this one: no edit, no tick, and no puzzle that's only here.
spec fn has_nothing_to_lose(game: App) -> Bool {
  (game.file is not none or game.puzzles.size <= 12)
    and every listed in game.puzzles { listed.attempt.edits_used() == 0 and not listed.was_won }
}

// Returns false if the event means nothing here. `corner` is where the stage is on the terminal.
pub fn handle(edit game: App, event: Event, corner: (Int, Int)) -> Bool {
  // No level is ever removed, and only the workshop adds one.
  claim 0 <= game.puzzles.size - (old game.puzzles).size <= Int(old game.screen is :workshop(_))

  // Only the level that's on the screen can change, so the other screens change none.
  claim every index, before in old game.puzzles {
    (old game.screen is :puzzle and index == old game.current) or game.puzzles[index] == before
  }

  // If there's a file, the menu only gets a puzzle that's in it.
  claim before App.keep(_, kept) {
    old game.file is none or puzzle_file.add(kept: kept) returned _
  }

  // On every screen, it takes a question and a y to end a game that has something to lose.
  claim before ui.quit() {
    has_nothing_to_lose(old game)
      or (old game.focus is :question(:quit) and event is :key(:char('y' | 'Y'), :plain))
  }

  // Until a question is answered, no other key, click or paste changes anything.
  claim if old game.focus is :question(_)
      and event is not :key(:char('y' | 'Y' | 'n' | 'N') | :escape, :plain) {
    identical(game, old game)
  }

  // While a save waits, not even an answer does.
  claim if old game.focus is :waiting_save(_, _) { identical(game, old game) }

  // Only n or Esc gives up on a save, and the workshop is then as the visitor left it.
  claim has_held_on(old game, game) or event is :key(:char('n' | 'N') | :escape, :plain)
  claim if old game.focus is not :screen { has_same_workshop(old game, game) }

  match event {
    :key(pressed, :plain) => handle_key(edit game, pressed)
    // Some terminals send this for Backspace.
    :key(:char('h'), :ctrl) => handle_key(edit game, :backspace)
    :paste(text) => {
      :naming(naming) = edit game.focus else return false
      for char in text.chars { naming.type_char(char) }
      true
    }
    :mouse(mouse) if mouse.act == :press(:left) => {
      handle_click(edit game, mouse.column - corner.0, mouse.row - corner.1)
      true
    }
    :mouse(mouse) if mouse.act is :scroll_up | :scroll_down => {
      is_in_menu = game.screen is :menu and game.focus is :screen
      if is_in_menu {
        game.scroll(if mouse.act == :scroll_up { -1 } else { 1 })
      }

      is_in_menu
    }
    else => false
  }
}

fn handle_key(edit game: App, pressed: Key) -> Bool {
  // Caps Lock mustn't make the game seem dead.
  key: Key = if pressed is :char(letter) { :char(letter.lower_ascii()) } else { pressed }
  match game.focus {
    :screen if key == :char('?') => game.focus = :help
    :screen => return match game.screen {
      :menu => menu_key(edit game, key)
      :puzzle => puzzle_key(edit game, key)
      :playground(_) => playground_key(edit game, key)
      :workshop(_) => workshop_key(edit game, key)
    }
    :help => game.focus = :screen
    :question(asked) => return answer_key(edit game, asked, key)
    :naming(_) => return naming_key(edit game, pressed)
    :waiting_save(_, _) => return false
  }

  true
}

fn handle_click(edit game: App, column: Int, row: Int) {
  if game.focus is not :screen | :help or ui.elapsed() < game.ignores_clicks_until { return }
  match game.screen {
    _ if game.focus is :help => {
      game.focus = :screen
      ignore_double_click(edit game)
    }
    :menu => menu_click(edit game, column, row)
    :puzzle => puzzle_click(edit game, column, row)
    :playground(_) => playground_click(edit game, column, row)
    :workshop(_) => workshop_click(edit game, column, row)
  }
}

// Only its answers end a question, so that one key too many can't lose the visitor's work.
fn answer_key(edit game: App, asked: Question, key: Key) -> Bool {
  match key {
    :char('y') => match asked {
      :quit => ui.quit()
      :leave_workshop => game.leave_workshop()
      :save_again(made, _) => saving.begin(edit game, made)
    }
    :char('n') | :escape => game.focus = :screen
    else => return false
  }

  true
}

fn naming_key(edit game: App, key: Key) -> Bool {
  :naming(naming) = edit game.focus else panic("no name is being asked for")
  match key {
    :char(char) => naming.type_char(char)
    :backspace => naming.erase_char()
    :escape => game.focus = :screen
    :enter => if naming.finish() is some(name) {
      saving.begin(edit game, game.workshop().to_level(name))
    }
    else => return false
  }

  true
}

fn menu_key(edit game: App, key: Key) -> Bool {
  match key {
    :down => game.next_level()
    :up => game.previous_level()
    :page_down => game.scroll(layout.menu_height)
    :page_up => game.scroll(-layout.menu_height)
    :end => game.scroll(game.puzzles.size)
    :home => game.scroll(-game.puzzles.size)
    :enter | :char(' ') => game.screen = :puzzle
    :char('q') if game.has_work() => game.focus = :question(:quit)
    :char('q') => ui.quit()
    else => return false
  }

  true
}

fn menu_click(edit game: App, column: Int, row: Int) {
  (first, end) = layout.menu_window(game.puzzles.size, game.current)
  index = first + row - layout.menu_row
  if 0 <= column < layout.menu_width and first <= index < end {
    game.open_level(index)
    ignore_double_click(edit game)
  }
}

// Another screen's table is now under the pointer, and a double click mustn't change it.
fn ignore_double_click(edit game: App) {
  game.ignores_clicks_until = ui.elapsed() + double_click_time
}

// Only the menu quits, so that one stray key can't lose the player's tables.
fn puzzle_key(edit game: App, key: Key) -> Bool {
  match key {
    :char('n') => game.next_level()
    :char('p') => game.previous_level()
    :char('w') => game.open_playground(new_seed())
    :char('m') => game.open_workshop()
    :char('q') | :escape => game.screen = :menu
    else => game.play(puzzle_command(key) else return false)
  }

  true
}

fn puzzle_command(key: Key) -> Command? {
  match key {
    :char(' ') | :enter => :change
    :backspace | :delete => :put_back
    :char('u') => :undo
    :char('r') => :reset
    :char('h') => :hint
    else => :go(try motion(key))
  }
}

fn motion(key: Key) -> Motion? {
  match key {
    :up => :move(:up)
    :down => :move(:down)
    :left => :move(:left)
    :right => :move(:right)
    :tab => :switch_side
    else => none
  }
}

fn puzzle_click(edit game: App, column: Int, row: Int) {
  played = game.puzzle().attempt.level
  if layout.entry_at(played.palette, column, row) is some(entry) {
    game.play(:go(:select_entry(entry)))
    if layout.is_result_column(column) { game.play(:change) }
  } else if layout.spot_at(played.seeds(), column, row) is some(spot) {
    game.play(:go(:select_cell(spot)))
  }
}

fn playground_key(edit game: App, key: Key) -> Bool {
  :playground(playground) = edit game.screen else panic("the playground isn't open")
  match key {
    :up => playground.move(:up)
    :down => playground.move(:down)
    :left => playground.move(:left)
    :right => playground.move(:right)
    :char(' ') | :enter => playground.change()
    :char('s') => playground.switch_start(new_seed())
    :char('x') => playground.randomize(new_seed())
    :char('q' | 'w') | :escape => game.screen = :puzzle
    else => return false
  }

  true
}

fn playground_click(edit game: App, column: Int, row: Int) {
  :playground(playground) = edit game.screen else panic("the playground isn't open")
  playground.entry = layout.entry_at(playground.palette, column, row) else return
  if layout.is_result_column(column) { playground.change() }
}

fn workshop_key(edit game: App, key: Key) -> Bool {
  edit shop = game.workshop()
  match key {
    :char('q') | :escape if shop.has_changes() => {
      shop.clear_notice()
      game.focus = :question(:leave_workshop)
    }
    :char('q') | :escape => game.leave_workshop()
    :char('k') => if shop.begin_keeping() { game.focus = :naming(Naming.new()) }
    else => shop.apply(workshop_command(key) else return false)
  }

  true
}

fn workshop_command(key: Key) -> workshop.Command? {
  match key {
    :char(' ') | :enter => :change
    :backspace | :delete => :put_back
    :char('b') => :begin_here
    :char('u') => :undo
    :char('+' | '=') => :add_step
    :char('-') => :remove_step
    :char(']') => :add_cell
    :char('[') => :remove_cell
    else => :go(try motion(key))
  }
}

fn workshop_click(edit game: App, column: Int, row: Int) {
  edit shop = game.workshop()
  if layout.entry_at(shop.draft.board.palette, column, row) is some(entry) {
    shop.apply(:go(:select_entry(entry)))
    if layout.is_result_column(column) { shop.apply(:change) }
  } else if layout.spot_at(shop.draft.board.seeds, column, row) is some(spot) {
    // There's no goal below a history here.
    if row != layout.cell_position(shop.draft.board.seeds, spot).1 { return }
    shop.apply(:go(:select_cell(spot)))
    if spot.step == 0 { shop.apply(:change) }
  }
}

fn new_seed() -> Int { Random.below(1 << 30) }
