// The selection stays on the same wood through a change.
import random
import ./boards { Board }
import ./design { Joint }
import ./desk { typing }
import ./geometry { Length, Point, Span }
import ./samples { Edit, apply, empty_case, gallery, point, resize_case }

fn App.board(self) -> Board {
  :board(index) = @selected else panic("a board is selected")
  @plan.parts.boards[index]
}

fn with_board(take design: Design, axis: Axis, start: Point) -> App {
  var app = App(design)
  index = app.plan.parts.boards.find_where(board => board.axis == axis and board.end(:low) == start)
  app.selected = :board(index else panic("a board starts there"))
  app
}

fn App.set_height(edit self, height: Length) {
  @change(design => resize_case(edit design, Pair { x: 1020, y: height }))
}

// Two shelves cut the divider at 500 in three. The left one is locked at 300, and the right one
// stays half way up.
fn cut_in_three() -> Design {
  var design = empty_case()
  design.divide(0, :x)
  for bay in [0, 1] { design.divide(bay, :y) }
  design.set_size(0, :y, 280)
  design.toggle_lock(0, :y)
  for y in [300, 500] { design.set_joint(point(500, Mm(y)), Joint { through: :x }) }
  design
}

test "when two shelves become one, that one is selected, or their one joint" {
  var app = with_board(cut_in_three(), :x, each(point(0, 300), point(500, 500)))
  app.set_height(620)
  expect app.board().at == 300 and app.board().span == Span { low: 0, high: 1000 }

  app.undo()
  app.selected = :joint(point(500, each(300, 500)))
  app.set_height(620)
  expect app.selected == :joint(point(500, 300))
}

test "a piece of a divider stays selected when the shelves that cut it pass each other" {
  (start, low, high): (Mm, Mm, Mm) = each((0, 0, 200), (300, 200, 300), (500, 300, 400))
  var app = with_board(cut_in_three(), :y, point(500, start))
  app.set_height(420)
  expect app.board().at == 500 and app.board().span == Span { low, high }
}

test "if the selected piece between two cuts is gone, one of those beside it is selected" {
  var app = with_board(cut_in_three(), :y, point(500, 300))
  app.set_height(620)
  expect app.board().axis is :y and app.board().at == 500
}

test "a shelf that's moved or extended into a longer one isn't lost for a divider at its middle" {
  // The left shelf has a short divider under its middle.
  var design = cut_in_three()
  design.toggle_lock(0, :y)
  design.divide(0, :x)
  design.set_size(0, :y, 80)
  design.set_size(1, :y, 180)

  var app = with_board(design, :x, point(0, 100))
  :board(index) = app.selected else panic("a board is selected")
  if each(true, false) {
    app.move_board(index, 100)
  } else {
    app.change(edited => edited.extend(:x, point(500, 100), :high))
  }

  expect app.board().axis is :x and app.board().span == Span { low: 0, high: 1000 }
}

// The openings whose low or high side a board's wood lies against.
fn faces(plan: Plan, board: Board) -> Set<(Size, Side)> {
  var found = Set<(Size, Side)>()
  for index, opening in plan.design.layout.openings {
    across = opening.clear.on(board.axis.other())
    if not selection.place(plan, :opening(index)).on(board.axis).overlaps(board.span) { continue }
    if across.low == board.at + plan.design.layout.thickness { found.add((index, :low)) }
    if across.high == board.at { found.add((index, :high)) }
  }

  found
}

// The corners of openings that are at a joint.
fn corners(plan: Plan, at: Point) -> Set<(Size, Side, Side)> {
  var found = Set<(Size, Side, Side)>()
  for index in 0..plan.design.layout.openings.size {
    place = selection.place(plan, :opening(index))
    for x in Side.all {
      for y in Side.all {
        if point(place.x.end(x), place.y.end(y)) == at { found.add((index, x, y)) }
      }
    }
  }

  found
}

// Openings keep their indexes while boards only move, so they tell one board or joint from another.
fn expect_same(before: Plan, was: Target, after: Plan, now: Target) {
  match (was, now) {
    (:board(old_index), :board(new_index)) => {
      (first, second) = (before.parts.boards[old_index], after.parts.boards[new_index])
      wanted = faces(before, first)
      (index, side) = wanted.keys()[0]
      expect second.axis == first.axis
        and second.at == selection.place(after, :opening(index)).on(first.axis.other()).end(side)

      // No board has them all if others that cut it, or that end on it, have passed its end.
      heirs = after.parts.boards.filter(
        board => board.axis == first.axis and faces(after, board).has_all(wanted)
      )
      expect heirs.is_empty() or heirs == [second]
    }
    (:joint(from), :joint(to)) => expect corners(before, from).has_any(corners(after, to))
    else => expect now == was
  }
}

test "whatever is selected stays so, wherever the boards go" (seed: u32) {
  var rng = random.new(seed)
  for design in gallery(seed) {
    start = App(design)
    for _ in 0..5 {
      (growth, choice) =
        (Pair { x: i8(rng.below(256) - 128), y: i8(rng.below(256) - 128) }, u8(rng.below(256)))
      step: Edit = match rng.below(5) {
        0 | 1 => :resize_case(growth)
        2 | 3 => :set_thickness(choice)
        else => :move(choice, growth.x / 8)
      }

      var moved = copy design
      apply(edit moved, step) catch _ { continue }
      for target in Mode.all.flat_map(mode => selection.targets(start.plan, mode)) {
        var app = App { ..start, selected: target }
        app.change(edited => { edited = copy moved })
        expect_same(start.plan, target, app.plan, app.selected)
      }
    }
  }
}

test "a shelf stays selected through a new alcove or plinth" {
  shelf = "5s\tn"
  expect typing(shelf).screen.contains("Underside 1388 from floor")
  (keys, place) = each(
    ("a\t2400\r", "Underside 1588 from floor"),
    ("a\t2400\ruf\t\t\t300\r", "Underside 1188 from plinth"),
  )

  screen = typing(shelf + keys).screen
  expect screen.contains("S5, cut to") and screen.contains(place)
}

test "a joint stays selected through a new alcove" {
  joint = "5s\tn\t"
  for keys in [joint, joint + "a\t1500\r"] {
    screen = typing(keys).screen
    expect screen.contains("U1 runs through") and screen.contains("S5 butts against it")
  }
}
