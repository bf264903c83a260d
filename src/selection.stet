// The parts of a plan that can be selected, where they are, and where the arrow keys lead.
import ./geometry { Axis, Mm, Pair, Point, Rect, Side, Span, pair }
import ./plan { Plan }

pub type Target = opening(Size) | board(Size) | joint(Point)

pub table Mode | title: Str {
  openings     | "Openings"
  boards       | "Boards"
  joints       | "Joints"
}

pub fn Target.mode(self) -> Mode {
  match self {
    :opening(_) => :openings
    :board(_) => :boards
    :joint(_) => :joints
  }
}

pub fn targets(plan: Plan, mode: Mode) -> List<Target> {
  match mode {
    :openings => List.filled_by(plan.design.layout.openings.size, index => Target.opening(index))
    :boards => List.filled_by(plan.parts.boards.size, index => Target.board(index))
    :joints => plan.design.joints.keys().map(point => Target.joint(point))
  }
}

// Where a target is, in the positions of boards, so that a board is a line and a joint is a point.
pub fn place(plan: Plan, target: Target) -> Rect {
  match target {
    :opening(index) => {
      opening = plan.design.layout.openings[index]
      Pair { x: plan.design.layout.bounds(opening, :x), y: plan.design.layout.bounds(opening, :y) }
    }
    :board(index) => {
      board = plan.parts.boards[index]
      pair(board.axis, board.span, Span { low: board.at, high: board.at })
    }
    :joint(point) => Pair {
      x: Span { low: point.x, high: point.x },
      y: Span { low: point.y, high: point.y },
    }
  }
}

pub fn centre(plan: Plan, target: Target) -> Point {
  rect = place(plan, target)
  Pair { x: rect.x.middle(), y: rect.y.middle() }
}

fn distance(at: Mm, span: Span) -> Mm { (at - at.clamp(span.low, span.high)).abs() }

pub fn nearest(plan: Plan, mode: Mode, point: Point) -> Target {
  targets(plan, mode).min_by(target => {
    (rect, middle) = (place(plan, target), centre(plan, target))
    to_edge = distance(point.x, rect.x) + distance(point.y, rect.y)
    (to_edge, (middle.x - point.x).abs() + (middle.y - point.y).abs())
  }) else panic("a design has openings, boards and joints")
}

// The target that an arrow key leads to, favouring those that are straight ahead.
pub fn neighbour(plan: Plan, from: Target, axis: Axis, side: Side) -> Target? {
  start = centre(plan, from)
  sign = if side is :high { 1 } else { -1 }

  // An opening has to be wholly ahead, or Up in a top opening would hop into the next bay.
  candidates = targets(plan, from.mode()).filter(target => {
    if from is :opening(_) {
      (place(plan, target).on(axis).end(side.other()) - place(plan, from).on(axis).end(side)) * sign
        >= 0
    } else {
      (centre(plan, target).on(axis) - start.on(axis)) * sign > 0
    }
  })

  candidates.min_by(target => {
    (rect, across) = (place(plan, target), start.on(axis.other()))
    ahead = if from is :opening(_) {
      rect.on(axis).end(side.other())
    } else {
      rect.on(axis).middle()
    }

    aside = distance(across, rect.on(axis.other()))
    ((ahead - start.on(axis)).abs() + aside * 3, (rect.on(axis.other()).middle() - across).abs())
  })
}
