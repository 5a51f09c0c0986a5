// These tests play levels by keys and clicks, and compare the screen with a plain model.
import ./keyboard { backspace, delete, down, left, right, up }
import ./level { Level }
import ./levels
import ./player { Player }
import ./rule { Color, Entry }
import ./screen_reader { TableLine }

// A plain version of one level's table: every table so far, with the present one last.
type Table = Map<Entry, Color>
data Model { tables: List<Table>, allowance: Size }

fn Model.new(played: Level) -> Model {
  start = Map.of(played.palette.entries(), entry => (entry, played.starting_rule.color(entry)))
  Model { tables: [start], allowance: played.allowance }
}

fn Model.present(self) -> Table { @tables[@tables.size - 1] }

fn Model.start_color(self, entry: Entry) -> Color {
  @tables[0].get(entry) else panic("no such entry")
}

fn Model.edits(self, tried: Table) -> Size {
  tried.count((entry, color) => color != @start_color(entry))
}

fn Model.go_to(edit self, next: Table) {
  if next != @present() and @edits(next) <= @allowance { @tables.push(next) }
}

fn Model.set(edit self, entry: Entry, color: Color) {
  var next = @present()
  next[entry] = color
  @go_to(next)
}

fn Model.change(edit self, line: TableLine) {
  @set(line.entry, match line.result {
    :empty => :gold
    :gold if @present().size == 27 => :blue
    else => :empty
  })
}

table Stroke       | keys: Str {
  arrow_up         | up
  arrow_down       | down
  arrow_left       | left
  arrow_right      | right
  tab              | "\t"
  hint             | "h"
  space            | " "
  enter            | "\r"
  backspace_key    | backspace
  delete_key       | delete
  undo             | "u"
  reset            | "r"
  next             | "n"
  previous         | "p"
  visit_menu       | "q\r"
  visit_playground | "w xq"
  visit_workshop   | "m+ b uuu-qy"
}

type Move = stroke(Stroke) | click_entry(u8) | click_result(u8)
type Moves = List<Move> where it.size <= 30

fn expect_plain_tables(first_title: Str, moves: [Move]) {
  var player = Player.in_level(first_title), models = levels.all.map(played => Model.new(played))
  var current = player.game.current
  var screen = player.screen()
  for move in moves {
    lines = screen.rule_table()
    edit model = models[current]
    match move {
      :click_entry(choice) => {
        line = lines[choice % lines.size]
        _ = player.click(line.column - 1, line.row)
        expect player.screen().boxed_line()?.entry == line.entry
      }
      :click_result(choice) => {
        line = lines[choice % lines.size]
        _ = player.click(line.column + choice % 2, line.row)
        model.change(line)
      }
      :stroke(stroke) => {
        _ = player.press(stroke.keys)
        match (stroke, screen.boxed_line()) {
          (:space | :enter, some(line)) => model.change(line)
          (:backspace_key | :delete_key, some(line)) =>
            model.set(line.entry, model.start_color(line.entry))
          (:undo, _) if model.tables.size > 1 => _ = model.tables.pop()
          (:reset, _) => model.go_to(model.tables[0])
          (:next, _) => current = (current + 1) % 12
          (:previous, _) => current = (current + 11) % 12
          else => {}
        }
      }
    }

    screen = player.screen()
    wanted = models[current]
    expect screen.results() == wanted.present()
    words = player.look()
    expect words.contains("Edits used: {wanted.edits(wanted.present())} of {wanted.allowance}")
    expect words.contains("Solved!") == screen.histories().all(history => history.is_met)
  }
}

test "the table on the screen follows a plain version of the keys and clicks" (
  level_choice: u8,
  moves: Moves,
) {
  expect_plain_tables(levels.all[level_choice % levels.all.size].title, moves)
}

test "each key does the same in the plain version, with the allowance used up" {
  // In Broken conveyor, these entries begin with a color that isn't their middle cell's.
  edits: List<Move> = [
    :click_result(3),
    :click_result(4),
    :click_result(5),
    :click_result(6),
    :click_entry(3),
  ]
  undos = List.filled(4, Move.stroke(:undo))
  expect_plain_tables("Broken conveyor", edits + [:stroke(each(Stroke.all))] + undos)
}
