import ./geometry { Pair }

// Two bays, with the left one's shelf at 400.
fn two_bays(right_shelf: Mm) -> Layout {
  var layout = Layout.new(Pair { x: 900, y: 1000 }, 20)
  layout.split(0, :x, 300)
  layout.split(0, :y, 400)
  layout.split(1, :y, right_shelf)
  layout
}

fn shelves(layout: Layout, breaks: Set<Point>) -> List<(Mm, Mm, Mm)> {
  lines = find_lines(layout, :x, breaks)
  lines[1..lines.size - 1].map(line => (line.at, line.span.low, line.span.high))
}

test "shelves at one height are one line, unless it's broken at their crossing" {
  expect shelves(two_bays(400), Set()) == [(400, 0, 880)]
  crossing: Point = Pair { x: 300, y: 400 }
  expect shelves(two_bays(400), Set.of([crossing])) == [(400, 0, 300), (400, 300, 880)]
}

test "staggered shelves are two lines, with one upright between them" {
  expect shelves(two_bays(400.1), Set()) == [(400, 0, 300), (400.1, 300, 880)]
  divider = find_lines(two_bays(400.1), :y)[1]
  expect divider.span == Span { low: 0, high: 980 }
  expect divider.before == [0, 2] and divider.after == [1, 3]
}
