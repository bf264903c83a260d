// A design together with what's worked out from it, and the parts of it that can be selected.
import ./boards { Board, Parts }
import ./design { Design }
import ./geometry { Axis, Mm, Pair, Point, Rect, Side, Span, pair }
import ./layout { Layout }
import ./movement { find_moves }
import ./sag { Estimate }
import ./weakness { Weakness, find_weaknesses, weakest }

pub type Plan {
  pub readonly design: Design,
  pub readonly parts: Parts,
  pub readonly sags: List<Estimate>,
  pub readonly weaknesses: List<Weakness>,
}

pub fn Plan.new(take design: Design) -> Plan {
  parts = Parts(design)
  sags = sag.estimates(design, parts.boards)
  weaknesses = find_weaknesses(parts.fixings, design.layout.thickness, design.stock.groove_depth)
  Plan { design, parts, sags, weaknesses }
}

// The weakest place in each board that has one.
pub fn Plan.weak_boards(self) -> List<Weakness> {
  @weaknesses.chunks_by(weakness => weakness.board).filter_map(places => weakest(places))
}

pub type Target = opening(Size) | board(Size) | joint(Point)

pub table Mode | title: Str {
  openings     | "Openings"
  boards       | "Boards"
  joints       | "Joints"
}

pub fn Target.mode(self) -> Mode {
  match self {
    :opening(_) => :openings
    :board(_) => :boards
    :joint(_) => :joints
  }
}

pub fn Plan.targets(self, mode: Mode) -> List<Target> {
  match mode {
    :openings => List.filled_by(@design.layout.openings.size, index => Target.opening(index))
    :boards => List.filled_by(@parts.boards.size, index => Target.board(index))
    :joints => @design.joints.keys().map(point => Target.joint(point))
  }
}

// Where a target is, in the positions of boards, so that a board is a line and a joint is a point.
pub fn Plan.place(self, target: Target) -> Rect {
  match target {
    :opening(index) => {
      opening = @design.layout.openings[index]
      Pair { x: @design.layout.bounds(opening, :x), y: @design.layout.bounds(opening, :y) }
    }
    :board(index) => {
      board = @parts.boards[index]
      pair(board.axis, board.span, Span { low: board.at, high: board.at })
    }
    :joint(point) => Pair {
      x: Span { low: point.x, high: point.x },
      y: Span { low: point.y, high: point.y },
    }
  }
}

pub fn Plan.centre(self, target: Target) -> Point {
  place = @place(target)
  Pair { x: place.x.middle(), y: place.y.middle() }
}

fn distance(at: Mm, span: Span) -> Mm { (at - at.clamp(span.low, span.high)).abs() }

pub fn Plan.nearest(self, mode: Mode, point: Point) -> Target {
  @targets(mode).min_by(target => {
    (place, centre) = (@place(target), @centre(target))
    to_edge = distance(point.x, place.x) + distance(point.y, place.y)
    (to_edge, (centre.x - point.x).abs() + (centre.y - point.y).abs())
  }) else panic("a design has openings, boards and joints")
}

// What a target in the plan before a change has become. Boards and joints may have any new name or
// place, so they're found by the openings around them, which keep their indexes until two are
// joined. In place of a board that's removed, or an opening that's divided, it's the nearest.
pub fn Plan.follow(self, before: Plan, target: Target) -> Target {
  (was, now) = (before.design.layout, @design.layout)
  added = now.openings.size - was.openings.size
  match target {
    :opening(_) if added == 0 => target
    :board(index) if added >= 0 => :board(@follow_board(was, before.parts.boards[index]))
    :joint(point) if added == 0 => :joint(follow_joint(was, now, point))
    else => @nearest(target.mode(), before.centre(target))
  }
}

// If a crossing has parted, this is the first of its joints.
fn follow_joint(before: Layout, after: Layout, joint: Point) -> Point {
  find_moves(before, after, :y).filter_map(move => move.carry(joint)).first()
    else panic("a joint is at the end of an upright edge")
}

// The board that reaches both of the joints that were at this one's ends. There's none if another
// cut has come between those, and then it's the one that lies against most of the same openings.
fn Plan.follow_board(self, before: Layout, board: Board) -> Size {
  moves =
    find_moves(before, @design.layout, board.axis).filter(move => board.lies_against(move.was))
  ends = Side.all.flat_map(end => moves.filter_map(move => move.carry(board.end(end))))
  @parts.boards.find_max_by(other => {
    reaches_ends = other.axis == board.axis and ends.all(end => other.reaches(end))
    (reaches_ends, moves.count(move => other.lies_against(move.now)))
  }) else panic("a design has boards")
}

// The target that an arrow key leads to, favouring those that are straight ahead.
pub fn Plan.neighbour(self, from: Target, axis: Axis, side: Side) -> Target? {
  start = @centre(from)
  sign = if side is :high { 1 } else { -1 }

  // An opening has to be wholly ahead, or Up in a top opening would hop into the next bay.
  candidates = @targets(from.mode()).filter(target => {
    if from is :opening(_) {
      (@place(target).on(axis).end(side.other()) - @place(from).on(axis).end(side)) * sign >= 0
    } else {
      (@centre(target).on(axis) - start.on(axis)) * sign > 0
    }
  })

  candidates.min_by(target => {
    (place, across) = (@place(target), start.on(axis.other()))
    ahead = if from is :opening(_) {
      place.on(axis).end(side.other())
    } else {
      place.on(axis).middle()
    }

    aside = distance(across, place.on(axis.other()))
    ((ahead - start.on(axis)).abs() + aside * 3, (place.on(axis.other()).middle() - across).abs())
  })
}

// The board to the left of an opening (x) or under it (y), at its bottom left corner.
pub fn Plan.board_before(self, opening: Size, axis: Axis) -> Size {
  edge = @design.layout.edge(@design.layout.openings[opening], axis.other(), :low)
  @parts.boards.find_where(board => board.lies_against(edge))
    else panic("an opening has a board on every side")
}
