// The straight runs of wood between a layout's openings, before they're cut into boards.
import ./geometry { Axis, Mm, Point, Side, Span, pair }
import ./layout { Layout }

pub data Line {
  axis: Axis,
  at: Mm,
  // The positions of the boards at its two ends.
  span: Span,
  // The indexes of the openings to its left or below it, and of those on its other side.
  before: List<Size> = [],
  after: List<Size> = [],
}

// The lines that run along `axis`, in order. One is broken in two at a crossing that's in `breaks`.
pub fn find_lines(layout: Layout, axis: Axis, breaks: Set<Point> = Set()) -> List<Line> {
  // There's a line all along both sides of every opening.
  claim every opening in layout.openings {
    span = layout.bounds(opening, axis)
    across = layout.bounds(opening, axis.other())
    covers(result, across.low, span) and covers(result, across.high, span)
  }

  var edges = List<Line>()
  for index, opening in layout.openings {
    invariant every done in layout.openings[..index] {
      span = layout.bounds(done, axis)
      across = layout.bounds(done, axis.other())
      covers(edges, across.low, span) and covers(edges, across.high, span)
    }

    (span, across) = (layout.bounds(opening, axis), layout.bounds(opening, axis.other()))
    edges.push(Line { axis, at: across.low, span, after: [index] })
    edges.push(Line { axis, at: across.high, span, before: [index] })
  }

  spec unsorted = edges
  edges.sort_by(edge => (edge.at, edge.span.low))
  spec sorted = edges

  var lines = List<Line>()
  for index, edge in take edges {
    invariant every done in sorted[..index] { covers(lines, done.at, done.span) }
    invariant if lines.last() is some(last) {
      every later in sorted[index..] {
        last.at < later.at or (last.at == later.at and last.span.low <= later.span.low)
      }
    }

    if edit lines.last() is some(line) and line.goes_on_to(edge, breaks) {
      line.join(edge)
    } else {
      lines.push(edge)
    }
  }

  prove every edge in unsorted { covers(lines, edge.at, edge.span) }
  lines
}

pub spec fn covers(lines: [Line], at: Mm, span: Span) -> Bool {
  any line in lines {
    line.at == at and line.span.low <= span.low and span.high <= line.span.high
  }
}

fn Line.goes_on_to(self, edge: Line, breaks: Set<Point>) -> Bool {
  is_joined = @span.high == edge.span.low and not breaks.has(@end(:high))
  @at == edge.at and (is_joined or @span.overlaps(edge.span))
}

// Takes in a line at the same position, which begins no earlier.
pub fn Line.join(edit self, later: Line) {
  @span.high = max(@span.high, later.span.high)
  @before.extend(later.before)
  @after.extend(later.after)
}

pub fn Line.end(self, side: Side) -> Point { pair(@axis, @span.end(side), @at) }

pub fn Line.has(self, point: Point) -> Bool {
  point.on(@axis.other()) == @at and @span.low <= point.on(@axis) <= @span.high
}
