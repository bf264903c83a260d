import ./samples { gallery, in_bays, outside_for, thickness_for }

const case_size: Pair<Length> = Pair { x: 900, y: 1080 }

// Openings of 200, 300 and 500, from the bottom up.
fn tower(locked: [Size]) -> Layout {
  var layout = Layout.new(case_size, 20)
  layout.split(0, :y, 220)
  layout.split(1, :y, 540)
  for index in locked { layout.toggle_lock(index, :y) }
  layout
}

fn heights(layout: Layout) -> List<Mm> { layout.openings.map(opening => opening.size(:y)) }

fn restocked(layout: Layout, thickness: Length) -> Layout {
  refit(layout, case_size, thickness, Breaks {})
}

test "unlocked openings share a change of thickness in proportion" {
  expect heights(restocked(tower([]), 25)) == [196, 294, 490]
  expect heights(restocked(tower([2]), 25)) == [192, 288, 500]
  expect heights(restocked(tower([1]), 13)) == [208, 300, 520]
  expect heights(restocked(tower([0, 2]), 25)) == [200, 280, 500]
}

test "a thickness is refused if nothing can take it up" {
  expect restocked(tower([0, 1, 2]), each(19.9, 20.1)) fails :locked
  expect restocked(tower([0, 1, 2]), 20) == tower([0, 1, 2])
  expect heights(restocked(tower([0, 2]), 94.9)) == [200, 0.4, 500]
  expect restocked(tower([0, 2]), 95) fails :locked
  expect restocked(tower([]), each(270, 100_000)) fails :no_room
}

test "shelves stay in line, and part only if the locks need that" {
  var layout = Layout.new(case_size, 20)
  layout.split(0, :x, 400)
  layout.split(0, :y, 540)
  layout.split(1, :y, 540)
  layout.split(0, :y, 220)
  for index in [0, 4] { layout.toggle_lock(index, :y) }
  crossing: Point = Pair { x: 400, y: 540 }
  breaks = Breaks { in_levels: Set.of([crossing]) }
  expect heights(refit(layout, case_size, 25, breaks)) == [200, 525, 480, 480, 300]

  layout.toggle_lock(1, :y)
  expect heights(refit(layout, case_size, 25, breaks)) == [200, 520, 480, 485, 300]
  expect restocked(layout, 25) fails :locked
}

test "shelves that have to part don't take others out of line" {
  // Both bays have shelves at 540 and 800. The left one has another at 220.
  var layout = Layout.new(case_size, 20)
  layout.split(0, :x, 400)
  for bay in [0, 1] { layout.split(bay, :y, 800) }
  for bay in [0, 1] { layout.split(bay, :y, 540) }
  layout.split(0, :y, 220)
  for index in [0, 6, 1] { layout.toggle_lock(index, :y) }
  crossings: List<Point> = [Pair { x: 400, y: 540 }, Pair { x: 400, y: 800 }]
  fitted = refit(layout, case_size, 25, Breaks { in_levels: Set.of(crossings) })
  expect fitted.openings[2].clear.y == fitted.openings[3].clear.y
  expect heights(fitted) == [200, 520, 227.5, 227.5, 227.5, 232.5, 300]
}

test "a moved shelf takes a locked opening with it" {
  expect heights(shift(tower([]), 0, :y, :high, 50, Breaks {})) == [250, 250, 500]
  expect heights(shift(tower([1]), 0, :y, :high, 50, Breaks {})) == [250, 300, 450]
  expect heights(shift(tower([1]), 2, :y, :low, -50, Breaks {})) == [150, 300, 550]
}

test "a shelf isn't moved against a lock, into another or away from the case's edge" {
  expect shift(tower([1, 2]), 0, :y, :high, 1, Breaks {}) fails :locked
  expect shift(tower([]), 0, :y, :high, each(300, 500, -200, 9000), Breaks {}) fails :no_room
  expect shift(tower([]), 0, :y, :low, 1, Breaks {}) fails :outer_board
}

// Two bays under a shelf at 720. The left one has four openings of 160, and the right one has 600
// and 80.
fn two_bays() -> Layout {
  var layout = Layout.new(case_size, 20)
  layout.split(0, :y, 720)
  layout.split(0, :x, 400)
  layout.split(2, :y, 620)
  for at in [540, 360, 180] { layout.split(0, :y, Mm(at)) }
  layout
}

test "equal openings all grow with the case, beside a bay that's mostly locked" {
  var layout = two_bays()
  layout.toggle_lock(2, :y)
  taller = refit(layout, Pair { x: 900, y: 1480 }, 20, Breaks {})
  expect [0, 4, 5, 6].all(index => 179.9 <= heights(taller)[index] <= 180)
}

test "openings keep their proportions in thicker stock, beside a bay with more shelves" {
  thicker = heights(restocked(two_bays(), 30))
  expect (thicker[2] * 80 - thicker[3] * 600).abs() <= 68  // A tenth, over the 680 that they share.
}

// The lines across an axis, with those that have stayed in line counted as one.
fn moved_together(was: Layout, now: Layout, axis: Axis) -> List<Line> {
  var lines = Map<(Mm, Mm), Line>()
  for line in find_lines(was, axis.other()) {
    (index, side): (Size, Side) = if line.before.first() is some(before) {
      (before, :high)
    } else {
      (line.after[0], :low)
    }

    key = (line.at, now.bounds(now.openings[index], axis).end(side))
    if edit lines.get(key) is some(first) { first.join(line) } else { lines[key] = line }
  }

  lines.values()
}

// The openings on the two faces of a line, if they all lie between the same two other lines and
// none is locked. Then nothing but their own sizes has a say in where the line goes.
fn free_pair(layout: Layout, lines: [Line], line: Line) -> (Size, Size)? {
  (first, second) = (try line.before.first(), try line.after.first())
  is_free = lines.any(other => line.before.all(index => other.after.has(index)))
    and lines.any(other => line.after.all(index => other.before.has(index)))
    and not (line.before + line.after).any(
      index => layout.openings[index].is_locked.on(line.axis.other())
    )

  if is_free { (first, second) } else { none }
}

// In tenths. Every opening keeps its last tenth, so only the rest is shared.
fn share(layout: Layout, index: Size, axis: Axis) -> Int {
  layout.openings[index].size(axis).units - 1
}

test "a board that's free to move keeps its place between its neighbours, to two tenths" (
  seed: u32,
  growth: Pair<i8>,
  tenths: u8,
) {
  for design in gallery(seed) + [in_bays(seed)] {
    (was, outside, thickness) = (design.layout, outside_for(growth), thickness_for(tenths))
    now = refit(was, outside, thickness, Breaks {}) catch _ { continue }
    for axis in Axis.all {
      lines = moved_together(was, now, axis)
      for (first, second) in lines.filter_map(line => free_pair(was, lines, line)) {
        had = share(was, first, axis) + share(was, second, axis)
        has = share(now, first, axis) + share(now, second, axis)
        expect (share(now, first, axis) * had - share(was, first, axis) * has).abs() <= had * 2
      }
    }
  }
}

test "with nothing locked, a larger case makes no opening smaller" (seed: u32, growth: Pair<u8>) {
  for design in gallery(seed) + [in_bays(seed)] {
    var was = copy design.layout
    for index in 0..was.openings.size {
      for axis in Axis.all {
        if was.openings[index].is_locked.on(axis) { was.toggle_lock(index, axis) }
      }
    }

    outside: Pair<Length> = Pair {
      x: was.outside.x + Mm(growth.x) * 10,
      y: was.outside.y + Mm(growth.y) * 10,
    }

    now = refit(was, outside, was.thickness, Breaks {})
    for index, opening in was.openings {
      expect Axis.all.all(axis => now.openings[index].size(axis) >= opening.size(axis))
    }
  }
}
