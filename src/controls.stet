// What each key and click does.
import extra/term_ui as ui
import extra/tui { Event, Key }
import ./app { App, Question }
import ./cursor { Motion }
import ./design
import ./input { Input }
import ./layout
import ./naming { Naming }
import ./picking
import ./play { Command }
import ./puzzle_file
import ./saving { has_held_on, has_same_workshop }
import ./workshop

const double_click_time = 500ms

// The next game would be the same as this one: no edit, no tick, and no puzzle that's only here.
spec fn has_nothing_to_lose(game: App) -> Bool {
  (game.file is not none or game.plays.size <= 12)
    and every listed in game.plays { listed.attempt.edits_used() == 0 and not listed.was_won }
}

// Gives the event to whatever has the focus. Returns false if it's not for the game, as Ctrl-C
// isn't. `corner` is where the stage is on the terminal.
pub fn handle(edit game: App, event: Event, corner: (Int, Int)) -> Bool {
  // No level is ever removed, and only the workshop adds one.
  claim 0 <= game.plays.size - (old game.plays).size <= Int(old game.screen is :workshop(_))

  // Only the level that's on the screen can change, so the other screens change none.
  claim every index, before in old game.plays {
    (old game.screen is :level and index == old game.current) or game.plays[index] == before
  }

  // If there's a file, the menu only gets a puzzle that's in it.
  claim before App.keep(_, kept) {
    old game.file is none or puzzle_file.add(kept: kept) returned _
  }

  // On every screen, it takes a question and a y to end a game that has something to lose.
  claim before ui.quit() {
    has_nothing_to_lose(old game)
      or (old game.focus is :question(:quit) and event is :key(:char('y' | 'Y'), :plain))
  }

  // k asks for a name, exactly if the puzzle wouldn't be won before it's touched.
  claim if old game.focus is :screen
      and old game.screen is :workshop(shop)
      and event is :key(:char('k' | 'K'), :plain) {
    if design.is_already_won(shop.draft) {
      game.focus is :screen
    } else {
      game.focus is :naming(naming) and naming.typed == ""
    }
  }

  // Until a question is answered, no other key, click or paste changes anything.
  claim if old game.focus is :question(_)
      and event is not :key(:char('y' | 'Y' | 'n' | 'N') | :escape, :plain) {
    identical(game, old game)
  }

  // While a save waits, not even an answer does.
  claim if old game.focus is :waiting_save(_, _) { identical(game, old game) }

  // Only n or Esc gives up on a save, and the workshop is then as the visitor left it.
  claim has_held_on(old game, game) or event is :key(:char('n' | 'N') | :escape, :plain)
  claim if old game.focus is not :screen { has_same_workshop(old game, game) }

  exact = input.from_event(event, corner) else return false
  given = exact.in_lower_case()
  if given is :click(_, _) and ui.elapsed() < game.ignores_clicks_until { return true }

  match game.focus {
    :screen if given is :key(:char('?')) => game.focus = :help
    :screen => match game.screen {
      :menu => in_menu(edit game, given)
      :level => in_level(edit game, given)
      :playground(_) => in_playground(edit game, given)
      :workshop(_) => in_workshop(edit game, given)
    }
    :help => in_help(edit game, given)
    :question(asked) => in_question(edit game, asked, given)
    :naming(_) => in_naming(edit game, exact)
    :waiting_save(_, _) => {}
  }

  true
}

fn in_help(edit game: App, given: Input) {
  if given is :key(_) | :click(_, _) { game.focus = :screen }
  if given is :click(_, _) { ignore_double_click(edit game) }
}

// Only its answers end a question, so that one key too many can't lose the visitor's work.
fn in_question(edit game: App, asked: Question, given: Input) {
  match given {
    :key(:char('y')) => match asked {
      :quit => ui.quit()
      :leave_workshop => game.leave_workshop()
      :save_again(made, _) => saving.begin(edit game, made)
    }
    :key(:char('n') | :escape) => game.focus = :screen
    else => {}
  }
}

fn in_naming(edit game: App, given: Input) {
  :naming(naming) = edit game.focus else panic("no name is being asked for")
  match given {
    :key(:char(char)) => naming.type_char(char)
    :paste(text) => for char in text.chars { naming.type_char(char) }
    :key(:backspace) => naming.erase_char()
    :key(:escape) => game.focus = :screen
    :key(:enter) => if naming.finish() is some(name) {
      saving.begin(edit game, game.workshop().to_level(name))
    }
    else => {}
  }
}

fn in_menu(edit game: App, given: Input) {
  match given {
    :key(:down) => game.next_level()
    :key(:up) => game.previous_level()
    :key(:page_down) => game.scroll(layout.menu_height)
    :key(:page_up) => game.scroll(-layout.menu_height)
    :key(:end) => game.scroll(game.plays.size)
    :key(:home) => game.scroll(-game.plays.size)
    :key(:enter | :char(' ')) => game.screen = :level
    :key(:char('q')) if game.has_work() => game.focus = :question(:quit)
    :key(:char('q')) => ui.quit()
    :wheel(by) => game.scroll(by)
    :click(column, row) => menu_click(edit game, column, row)
    else => {}
  }
}

fn menu_click(edit game: App, column: Int, row: Int) {
  (first, end) = layout.menu_window(game.plays.size, game.current)
  index = first + row - layout.menu_row
  if 0 <= column < layout.menu_width and first <= index < end {
    game.open_level(index)
    ignore_double_click(edit game)
  }
}

// Another screen's table is now under the pointer, and a double click mustn't change it.
fn ignore_double_click(edit game: App) {
  game.ignores_clicks_until = ui.elapsed() + double_click_time
}

// q only goes back to the menu, so that one stray key can't lose the player's tables.
fn in_level(edit game: App, given: Input) {
  match given {
    :key(:char('n')) => game.next_level()
    :key(:char('p')) => game.previous_level()
    :key(:char('w')) => game.open_playground(new_roll())
    :key(:char('m')) => game.open_workshop()
    :key(:char('q') | :escape) => game.screen = :menu
    :key(key) => if level_command(key) is some(command) { game.apply(command) }
    :click(column, row) => {
      pick = picking.in_level(game.play().attempt.level, column, row) else return
      game.apply(:go(pick.motion))
      if pick.changes { game.apply(:change) }
    }
    else => {}
  }
}

fn level_command(key: Key) -> Command? {
  match key {
    :char(' ') | :enter => :change
    :backspace | :delete => :put_back
    :char('u') => :undo
    :char('r') => :reset
    :char('h') => :hint
    else => :go(try motion(key))
  }
}

fn in_playground(edit game: App, given: Input) {
  :playground(playground) = edit game.screen else panic("the playground isn't open")
  match given {
    :key(:char(' ') | :enter) => playground.change()
    :key(:char('s')) => playground.switch_start(new_roll())
    :key(:char('x')) => playground.randomize(new_roll())
    :key(:char('q' | 'w') | :escape) => game.screen = :level
    :key(key) => if motion(key) is some(wanted) { playground.go(wanted) }
    :click(column, row) => {
      pick = picking.in_table(playground.palette, column, row) else return
      playground.go(pick.motion)
      if pick.changes { playground.change() }
    }
    else => {}
  }
}

fn in_workshop(edit game: App, given: Input) {
  edit shop = game.workshop()
  match given {
    :key(:char('q') | :escape) if shop.has_changes() => {
      shop.clear_notice()
      game.focus = :question(:leave_workshop)
    }
    :key(:char('q') | :escape) => game.leave_workshop()
    :key(:char('k')) => if shop.begin_keeping() { game.focus = :naming(Naming.new()) }
    :key(key) => if workshop_command(key) is some(command) { shop.apply(command) }
    :click(column, row) => {
      pick = picking.in_workshop(shop.draft.board, column, row) else return
      shop.apply(:go(pick.motion))
      if pick.changes { shop.apply(:change) }
    }
    else => {}
  }
}

fn workshop_command(key: Key) -> workshop.Command? {
  match key {
    :char(' ') | :enter => :change
    :backspace | :delete => :put_back
    :char('b') => :begin_here
    :char('u') => :undo
    :char('+' | '=') => :add_step
    :char('-') => :remove_step
    :char(']') => :add_cell
    :char('[') => :remove_cell
    else => :go(try motion(key))
  }
}

fn motion(key: Key) -> Motion? {
  match key {
    :up => :move(:up)
    :down => :move(:down)
    :left => :move(:left)
    :right => :move(:right)
    :tab => :switch_side
    else => none
  }
}

fn new_roll() -> Int { Random.below(1 << 30) }
