import ./samples { Edit, drawn, four_square, point }

fn reachable(plan: Plan, mode: Mode) -> Size {
  var found: List<Target> = [targets(plan, mode)[0]], visited = 0
  while visited < found.size {
    for axis in Axis.all {
      for side in Side.all {
        if neighbour(plan, found[visited], axis, side) is some(next) { found.push_unique(next) }
      }
    }

    visited += 1
  }

  found.size
}

test "arrows go straight ahead, and stop at the edge" {
  plan = Plan(four_square())
  expect neighbour(plan, :opening(0), :x, :high) == :opening(1)
  expect neighbour(plan, :opening(0), :y, :high) == :opening(2)
  expect neighbour(plan, :opening(0), each(Axis.all), :low) is none
  expect neighbour(plan, :joint(point(0, 500)), :x, :high) == :joint(point(500, 500))
}

test "arrows reach everything in a plain grid" {
  (plan, mode) = (Plan(four_square()), each(Mode.all))
  expect reachable(plan, mode) == targets(plan, mode).size
}

test "a target is the one that's nearest to its own centre" (steps: List<Edit>, mode: Mode) {
  plan = Plan(drawn(steps))
  for target in targets(plan, mode) { expect nearest(plan, mode, centre(plan, target)) == target }
}
