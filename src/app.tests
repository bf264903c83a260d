import ./boards { Board }
import ./design { Joint }
import ./geometry { Length, Span }
import ./samples { empty_case, point }

fn App.board(self) -> Board {
  :board(index) = @selected else panic("a board is selected")
  @plan.parts.boards[index]
}

fn with_board(take design: Design, axis: Axis, start: Point) -> App {
  var app = App(design)
  index = app.plan.parts.boards.find_where(board => board.axis == axis and board.end(:low) == start)
  app.selected = :board(index else panic("a board starts there"))
  app
}

fn App.set_height(edit self, height: Length) {
  @change(design => design.refit(Pair { x: 1020, y: height }, 20, design.stock))
}

// Two shelves cut the divider at 500 in three. The left one is locked at 300, and the right one
// stays half way up.
fn cut_in_three() -> Design {
  var design = empty_case()
  design.divide(0, :x)
  for bay in [0, 1] { design.divide(bay, :y) }
  design.set_size(0, :y, 280)
  design.toggle_lock(0, :y)
  for y in [300, 500] { design.set_joint(point(500, Mm(y)), Joint { through: :x }) }
  design
}

test "when two shelves become one, that one is selected, or their one joint" {
  var app = with_board(cut_in_three(), :x, each(point(0, 300), point(500, 500)))
  app.set_height(620)
  expect app.board().at == 300 and app.board().span == Span { low: 0, high: 1000 }

  app.undo()
  app.selected = :joint(point(500, each(300, 500)))
  app.set_height(620)
  expect app.selected == :joint(point(500, 300))
}

test "a piece of a divider stays selected when the shelves that cut it pass each other" {
  (start, low, high): (Mm, Mm, Mm) = each((0, 0, 200), (300, 200, 300), (500, 300, 400))
  var app = with_board(cut_in_three(), :y, point(500, start))
  app.set_height(420)
  expect app.board().at == 500 and app.board().span == Span { low, high }
}

test "if the piece between them is gone, one of those beside it is selected" {
  var app = with_board(cut_in_three(), :y, point(500, 300))
  app.set_height(620)
  expect app.board().axis is :y and app.board().at == 500
}

test "a shelf that's moved or extended into a longer one isn't lost for a divider at its middle" {
  // The left shelf has a short divider under its middle.
  var design = cut_in_three()
  design.toggle_lock(0, :y)
  design.divide(0, :x)
  design.set_size(0, :y, 80)
  design.set_size(1, :y, 180)

  var app = with_board(design, :x, point(0, 100))
  :board(index) = app.selected else panic("a board is selected")
  if each(true, false) {
    app.move_board(index, 100)
  } else {
    app.change(edited => edited.extend(:x, point(500, 100), :high))
  }

  expect app.board().axis is :x and app.board().span == Span { low: 0, high: 1000 }
}
