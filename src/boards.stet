// Cuts a design into boards, with their true lengths and their grooves.
import ./design { Design, Joint }
import ./geometry { Axis, Mm, Point, Side, Span, pair }
import ./layout { Edge, Layout }
import ./lines { Line, covers, find_lines }

pub data Board {
  axis: Axis,
  at: Mm,
  // The positions of the joints at its ends.
  span: Span,
  // Where its wood begins and ends, including what's hidden in grooves.
  extent: Span,
}

pub fn Board.length(self) -> Mm { @extent.size() }

pub fn Board.end(self, side: Side) -> Point { pair(@axis, @span.end(side), @at) }

// Whether a joint is at one of its ends, or between them.
pub fn Board.reaches(self, point: Point) -> Bool {
  point.on(@axis.other()) == @at and @span.low <= point.on(@axis) <= @span.high
}

pub fn Board.lies_against(self, edge: Edge) -> Bool {
  @axis == edge.axis and @at == edge.at and @span.overlaps(edge.span)
}

// Whether its wood fills the whole square in which two boards meet.
pub spec fn runs_through(board: Board, point: Point, thickness: Mm) -> Bool {
  point.on(board.axis.other()) == board.at
    and board.extent.low <= point.on(board.axis)
    and point.on(board.axis) + thickness <= board.extent.high
}

// A board runs through a joint only if it's the one that was chosen to.
pub spec fn respects_joints(board: Board, design: Design) -> Bool {
  every point, joint in design.joints {
    if runs_through(board, point, design.layout.thickness) { joint.through == board.axis }
  }
}

// Each end is flush with the far face of the board that it runs past, or reaches the floor of its
// groove, or touches the near face of the board that it butts against. Lengths are in tenths.
pub spec fn is_cut_true(board: Board, design: Design) -> Bool {
  (thickness, groove) = (design.layout.thickness.units, design.stock.groove_depth.units)
  some(first) = design.joints.get(board.end(:low)) else return false
  some(last) = design.joints.get(board.end(:high)) else return false
  (left_face, right_face) = (board.span.low.units + thickness, board.span.high.units)
  start = if first.through == board.axis {
    left_face - thickness
  } else if first.is_grooved {
    left_face - groove
  } else {
    left_face
  }

  stop = if last.through == board.axis {
    right_face + thickness
  } else if last.is_grooved {
    right_face + groove
  } else {
    right_face
  }

  board.span.low < board.span.high
    and board.extent.low.units == start
    and board.extent.high.units == stop
}

// No board is left out: these run all along the two sides of every opening that lie along `axis`.
pub spec fn encloses(boards: [Board], layout: Layout, axis: Axis) -> Bool {
  every opening in layout.openings {
    (along, across) = (opening.clear.on(axis), opening.clear.on(axis.other()))
    is_boarded(boards, axis, across.low - layout.thickness, along.low, along.high)
      and is_boarded(boards, axis, across.high, along.low, along.high)
  }
}

spec fn is_boarded(boards: [Board], axis: Axis, at: Mm, from: Mm, to: Mm) -> Bool {
  every tenth in from.units..to.units { has_board_at(boards, axis, at, tenth) }
}

spec fn has_board_at(boards: [Board], axis: Axis, at: Mm, tenth: Int) -> Bool {
  any board in boards {
    board.axis == axis and board.at == at and board.span.low.units <= tenth < board.span.high.units
  }
}

pub proof fn never_both_through(design: Design, point: Point, upright: Board, level: Board) {
  require design.joints.has(point) and upright.axis is :y and level.axis is :x
  require Parts(design).boards.has(upright) and Parts(design).boards.has(level)

  claim not (runs_through(upright, point, design.layout.thickness)
    and runs_through(level, point, design.layout.thickness))
}

// The uprights (y) from the left, or the level boards (x) from the bottom.
pub fn cut_boards(design: Design, axis: Axis) -> List<Board> {
  claim every board in result { board.axis == axis and respects_joints(board, design) }
  claim every board in result { is_cut_true(board, design) }
  claim encloses(result, design.layout, axis)

  var boards = List<Board>()
  lines = find_lines(design.layout, axis)
  for index, line in lines {
    invariant every done in lines[..index] {
      is_boarded(boards, axis, done.at, done.span.low, done.span.high)
    }

    var low = line.span.low
    while low < line.span.high {
      board = next_board(design, axis, line.at, Span { low, high: line.span.high })
      boards.push(board)
      low = board.span.high
    }
  }

  boards
}

// The first board of what's left of a line. It ends at the first joint that it doesn't run through.
fn next_board(design: Design, axis: Axis, at: Mm, rest: Span) -> Board {
  require rest.low < rest.high
  claim result.axis == axis and respects_joints(result, design) and is_cut_true(result, design)
  claim result.at == at and result.span.low == rest.low and result.span.high <= rest.high

  var span = rest
  for point, joint in design.joints {
    invariant span.low < span.high <= rest.high
    invariant span.low == rest.low and every seen, made in design.joints {
      if not _rest.has(seen) and seen.on(axis.other()) == at and made.through != axis {
        not span.low < seen.on(axis) < span.high
      }
    }

    if point.on(axis.other()) == at and joint.through != axis and point.on(axis) > span.low {
      span.high = min(span.high, point.on(axis))
    }
  }

  low = span.low + design.layout.thickness - reach(design, axis, pair(axis, span.low, at))
  high = span.high + reach(design, axis, pair(axis, span.high, at))
  Board { axis, at, span, extent: Span { low, high } }
}

// How far the end of a board goes into a joint.
fn reach(design: Design, axis: Axis, point: Point) -> Mm {
  joint = design.joint(point)
  if joint.through == axis { return design.layout.thickness }
  if joint.is_grooved { design.stock.groove_depth } else { 0 }
}

// The end of one board, where it's fixed to the board that runs through. Both are indexes.
pub data Fixing {
  board: Size,
  end: Side,
  host: Size,
  point: Point,
  // From the left or bottom end of the host, as it's cut, to the near edge of the board.
  offset: Mm,
  is_grooved: Bool,
}

// The face of the host that the board meets.
pub fn Fixing.face(self) -> Side { @end.other() }

// A design's boards, uprights first, and how they're fixed to each other.
pub data Parts { boards: List<Board>, names: List<Text>, fixings: List<Fixing> }

// A fixing joins the two boards of its joint, as that joint was chosen. Its host has wood all
// across the joint, and the mark on the host is just where the board has to go.
pub spec fn is_marked_true(fixing: Fixing, boards: [Board], design: Design) -> Bool {
  (some(board), some(host)) = (boards.get(fixing.board), boards.get(fixing.host)) else return false
  fixing.point == board.end(fixing.end)
    and design.joints.get(fixing.point)
      == Joint { through: host.axis, is_grooved: fixing.is_grooved }
    and host.axis != board.axis
    and runs_through(host, fixing.point, design.layout.thickness)
    and host.extent.low.units + fixing.offset.units == board.at.units
}

// An end that stops at its joint has one fixing, and one that runs through has none.
pub spec fn is_fixed(
  index: Int,
  board: Board,
  end: Side,
  fixings: [Fixing],
  design: Design,
) -> Bool {
  fixings.count(fixing => fixing.board == index and fixing.end == end)
    == if design.joints.get(board.end(end))?.through == board.axis { 0 } else { 1 }
}

pub fn Parts.new(design: Design) -> Parts {
  claim every board in result.boards {
    is_cut_true(board, design) and respects_joints(board, design)
  }

  claim encloses(result.boards, design.layout, :x) and encloses(result.boards, design.layout, :y)
  claim every fixing in result.fixings { is_marked_true(fixing, result.boards, design) }
  claim every index, board in result.boards {
    every end: Side { is_fixed(index, board, end, result.fixings, design) }
  }

  (uprights, levels) = (cut_boards(design, :y), cut_boards(design, :x))
  names = List.filled_by(uprights.size, index => "U{index + 1}")
    + List.filled_by(levels.size, index => "S{index + 1}")
  boards = uprights + levels

  var fixings = List<Fixing>()
  for index in 0..boards.size {
    invariant every fixing in fixings {
      fixing.board < index and is_marked_true(fixing, boards, design)
    }

    invariant every done in 0..index {
      every end: Side { is_fixed(done, boards[done], end, fixings, design) }
    }

    if find_fixing(design, boards, index, :low) is some(fixing) { fixings.push(fixing) }
    if find_fixing(design, boards, index, :high) is some(fixing) { fixings.push(fixing) }
  }

  Parts { boards, names, fixings }
}

// How one end of a board is fixed, unless it runs through its joint.
fn find_fixing(design: Design, boards: [Board], index: Size, end: Side) -> Fixing? {
  proved require every board in boards { is_cut_true(board, design) }
  claim (result is none)
    == (design.joints.get(boards[index].end(end))?.through == boards[index].axis)
  claim if result is some(fixing) {
    fixing.board == index and fixing.end == end and is_marked_true(fixing, boards, design)
  }

  board = boards[index]
  point = board.end(end)
  Joint { through, is_grooved } = design.joint(point)
  if through == board.axis { return none }

  host = boards.find_where(other => other.axis == through and other.reaches(point))
    else panic("a board runs through every joint")
  offset = board.at - boards[host].extent.low
  Fixing { board: index, end, host, point, offset, is_grooved }
}

pub fn Parts.fixings_at(self, point: Point) -> List<Fixing> {
  @fixings.filter(fixing => fixing.point == point)
}

// The board that runs through a joint.
pub fn Parts.host_at(self, point: Point) -> Size { @fixings_at(point)[0].host }

// The grooves in a board, face by face, from its left or bottom end.
pub fn Parts.grooves(self, host: Size) -> List<Fixing> {
  @fixings
    .filter(fixing => fixing.host == host and fixing.is_grooved)
    .sorted_by(fixing => (fixing.face() is :high, fixing.offset))
}
