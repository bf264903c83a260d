import ./samples { Edit, apply, empty_case, four_square, point, sitting, sizes }

const left_bay = Span { low: 0, high: 500 }

test "boards are spaced evenly, to the nearest tenth" {
  var design = empty_case()
  design.divide(0, :y, 2)
  expect sizes(design, :y) == [313.3, 313.3, 313.4]
}

test "a new board stops against those that were there" {
  design = four_square()
  expect design.joints.size == 9
  expect design.joint(point(500, 0)) == Joint { through: :x }
  expect design.joint(point(500, 500)) == Joint { through: :y }
}

test "a shelf that stops at a crossing moves alone, and one that runs through moves whole" {
  var design = four_square()
  design.set_size(0, :y, 300)
  expect sizes(design, :y) == [300, 480, 660, 480]

  design = four_square()
  design.set_joint(point(500, 500), Joint { through: :x })
  design.set_size(2, :y, 300)
  expect sizes(design, :y) == [660, 660, 300, 300]
}

test "a size isn't set against its own lock or a neighbour's" {
  var design = empty_case()
  design.divide(0, :x, 2)
  design.divide(2, :y)
  design.toggle_lock(2, :x)
  expect design.set_size(each(2, 3), :x, 200) fails :locked
}

test "a joint goes with its board, and only merges with one like it" {
  var design = four_square()
  grooved = Joint { through: :y, is_grooved: true }
  design.move(:x, 500, left_bay, 100)
  design.set_joint(point(500, 600), grooved)
  design.move(:x, 600, left_bay, 100)
  expect design.joint(point(500, 700)) == grooved
  expect design.move(:x, 700, left_bay, -200) fails :joints_differ

  design.set_joint(point(500, 500), grooved)
  design.move(:x, 700, left_bay, -200)
  expect design.layout == four_square().layout
}

test "a shelf can't cut an upright where a staggered shelf meets it" {
  var design = four_square()
  step: Mm = each(0.1, 20, -20)
  design.move(:x, 500, left_bay, step)
  expect design.set_joint(point(500, 500 + step), Joint { through: :x }) fails :joints_clash
}

test "grooves never cut a board in two" {
  var design = four_square()
  expect design.set_stock(6, Stock {}) fails :groove_too_deep

  design.set_joint(point(0, 500), Joint { through: :y, is_grooved: true })
  design.set_stock(12, Stock {})
  expect design.set_joint(point(504, 504), Joint {
    through: each(:x, :y),
    is_grooved: true,
  }) fails :grooves_meet
}

test "a removed shelf comes back by extending its neighbour" {
  var design = four_square()
  design.remove(:x, 500, left_bay)
  expect design.joints.size == 8
  expect design.extend(:x, point(1000, 500), :high) fails :nothing_beyond
  design.extend(:x, point(500, 500), :low)
  expect design.joints == four_square().joints and sizes(design, :y) == [480, 480, 480, 480]
}

test "removing a divider joins the shelves on its two sides" {
  var design = four_square()
  whole = Span { low: 0, high: 1000 }
  expect design.remove(:y, each(0, 1000), whole) fails :outer_board
  design.remove(:y, 500, whole)
  expect sizes(design, :x) == [980, 980]
}

// The opening that one has become. Only removing a board renumbers them, and that moves nothing.
fn successor(was: Opening, index: Size, step: Edit, design: Design) -> Opening {
  if step is not :remove(_) { return design.layout.openings[index] }
  design.layout.openings.first_where(
    now => now.clear.x.overlaps(was.clear.x) and now.clear.y.overlaps(was.clear.y)
  ) else panic("removing a board only adds room")
}

fn expect_locks_kept(steps: [Edit]) {
  var design = four_square()
  for step in steps {
    before = copy design
    apply(edit design, step) catch refusal {
      expect refusal is not :does_not_add_up | :wrong_joints
      continue
    }

    if step is :lock(_, _) { continue }  // This is how the user unlocks an opening.
    for index, was in before.layout.openings {
      now = successor(was, index, step, design)
      for axis in Axis.all.filter(axis => was.is_locked.on(axis)) {
        expect now.is_locked.on(axis) and now.size(axis) == was.size(axis)
      }
    }

    if step is :set_size(opening, axis, size) {
      expect sizes(design, axis)[Int(opening) % design.layout.openings.size].units
        == 50 * (Int(size) + 1)
    }
  }
}

test "any edit keeps the locks, does what it says, and is only refused for a reason of the user's" (
  steps: List<Edit>,
  seed: u32,
) {
  expect_locks_kept(steps)
  expect_locks_kept(sitting(Int(seed)))
}

test "things stay under a new shelf, and are put together when it's removed" {
  var design = empty_case()
  design.drop_in(0, things.catalogue[0])
  design.divide(0, :y)
  design.drop_in(1, things.catalogue[1])
  design.set_size(0, :y, 300)
  expect design.layout.openings.map(opening => design.spare(opening).fits()) == [false, true]

  design.remove(:x, 320, Span { low: 0, high: 1000 })
  expect design.layout.openings[0].things == things.catalogue[..2]
  for _ in 0..2 { design.take_out(0) }
  expect design.take_out(0) fails :empty_opening
}

test "adding or removing a board leaves the other joints as they were chosen" (seed: u32) {
  var design = four_square()
  for step in sitting(Int(seed)) {
    before = copy design.joints
    apply(edit design, step) catch _ {}
    if step is not :divide(_, _, _) | :extend(_, _) | :remove(_) { continue }
    expect before.all((point, joint) => (design.joints.get(point) else joint) == joint)
  }
}
