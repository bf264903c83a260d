// Cuts a design into boards, with their true lengths and their grooves.
import ./design { Design, Joint }
import ./geometry { Axis, Mm, Point, Side, Span, pair }
import ./lines { Line, find_lines }

pub data Board {
  axis: Axis,
  at: Mm,
  // The positions of the joints at its ends.
  span: Span,
  // Where its wood begins and ends, including what's hidden in grooves.
  extent: Span,
}

pub fn Board.length(self) -> Mm { @extent.size() }

pub fn Board.end(self, side: Side) -> Point { pair(@axis, @span.end(side), @at) }

// Whether a joint is at one of its ends, or between them.
pub fn Board.reaches(self, point: Point) -> Bool {
  point.on(@axis.other()) == @at and @span.low <= point.on(@axis) <= @span.high
}

// Whether its wood fills the whole square in which two boards meet.
pub spec fn runs_through(board: Board, point: Point, thickness: Mm) -> Bool {
  point.on(board.axis.other()) == board.at
    and board.extent.low <= point.on(board.axis)
    and point.on(board.axis) + thickness <= board.extent.high
}

// A board runs through a joint only if it's the one that was chosen to.
pub spec fn respects_joints(board: Board, design: Design) -> Bool {
  every point, joint in design.joints {
    if runs_through(board, point, design.layout.thickness) { joint.through == board.axis }
  }
}

pub proof fn never_both_through(design: Design, point: Point, upright: Board, level: Board) {
  require design.joints.has(point)
  require cut_boards(design, :y).has(upright) and cut_boards(design, :x).has(level)

  claim not (runs_through(upright, point, design.layout.thickness)
    and runs_through(level, point, design.layout.thickness))
}

// The uprights (y) from the left, or the level boards (x) from the bottom.
pub fn cut_boards(design: Design, axis: Axis) -> List<Board> {
  claim every board in result { board.axis == axis and respects_joints(board, design) }

  var boards = List<Board>()
  for line in find_lines(design.layout, axis) {
    var low = line.span.low
    while low < line.span.high {
      board = next_board(design, axis, line.at, Span { low, high: line.span.high })
      boards.push(board)
      low = board.span.high
    }
  }

  boards
}

// The first board of what's left of a line. It ends at the first joint that it doesn't run through.
fn next_board(design: Design, axis: Axis, at: Mm, rest: Span) -> Board {
  claim result.axis == axis and respects_joints(result, design)

  var span = rest
  for point, joint in design.joints {
    invariant span.low == rest.low and every seen, made in design.joints {
      if not _rest.has(seen) and seen.on(axis.other()) == at and made.through != axis {
        not span.low < seen.on(axis) < span.high
      }
    }

    if point.on(axis.other()) == at and joint.through != axis and point.on(axis) > span.low {
      span.high = min(span.high, point.on(axis))
    }
  }

  low = span.low + design.layout.thickness - reach(design, axis, pair(axis, span.low, at))
  high = span.high + reach(design, axis, pair(axis, span.high, at))
  Board { axis, at, span, extent: Span { low, high } }
}

// How far the end of a board goes into a joint.
fn reach(design: Design, axis: Axis, point: Point) -> Mm {
  joint = design.joint(point)
  if joint.through == axis { return design.layout.thickness }
  if joint.is_grooved { design.stock.groove_depth } else { 0 }
}

// The end of one board, where it's fixed to the board that runs through. Both are indexes.
pub data Fixing {
  board: Size,
  end: Side,
  host: Size,
  point: Point,
  // From the left or bottom end of the host, as it's cut, to the near edge of the board.
  offset: Mm,
  is_grooved: Bool,
}

// The face of the host that the board meets.
pub fn Fixing.face(self) -> Side { @end.other() }

// A design's boards, uprights first, and how they're fixed to each other.
pub data Parts { boards: List<Board>, names: List<Text>, fixings: List<Fixing> }

pub fn Parts.new(design: Design) -> Parts {
  (uprights, levels) = (cut_boards(design, :y), cut_boards(design, :x))
  names = List.filled_by(uprights.size, index => "U{index + 1}")
    + List.filled_by(levels.size, index => "S{index + 1}")
  boards = uprights + levels

  var fixings = List<Fixing>()
  for index, board in boards {
    for end in Side.all {
      point = board.end(end)
      Joint { through, is_grooved } = design.joint(point)
      if through == board.axis { continue }

      host = boards.find_where(other => other.axis == through and other.reaches(point))
        else panic("a board runs through every joint")
      offset = board.at - boards[host].extent.low
      fixings.push(Fixing { board: index, end, host, point, offset, is_grooved })
    }
  }

  Parts { boards, names, fixings }
}

pub fn Parts.fixings_at(self, point: Point) -> List<Fixing> {
  @fixings.filter(fixing => fixing.point == point)
}

// The board that runs through a joint.
pub fn Parts.host_at(self, point: Point) -> Size { @fixings_at(point)[0].host }

// The grooves in a board, face by face, from its left or bottom end.
pub fn Parts.grooves(self, host: Size) -> List<Fixing> {
  @fixings
    .filter(fixing => fixing.host == host and fixing.is_grooved)
    .sorted_by(fixing => (fixing.face() is :high, fixing.offset))
}
