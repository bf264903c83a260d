// How the front of the case is divided into openings. Boards aren't stored, since they're simply
// what lies between the openings. A board's position is that of its left or lower face.
import ./geometry { Axis, Length, Mm, Pair, Rect, Span }
import ./refusal { Refusal }

pub data Opening {
  // The space between the faces of its four boards.
  clear: Rect,
  is_locked: Pair<Bool> = Pair { x: false, y: false },
}

pub fn Opening.size(self, axis: Axis) -> Mm { @clear.on(axis).size() }

pub type Layout {
  pub readonly outside: Pair<Length>,
  pub readonly thickness: Length,
  pub readonly openings: List<Opening>,
}
  // Every opening has some room in it, and is inside the four outer boards.
  claim every opening in @openings { is_inside(opening.clear, @outside, @thickness) }
  // Wherever a tape is laid across the case or up it, the openings that it crosses and the boards
  // on either side of them add up to the outside size.
  claim every axis: Axis, at: Int {
    if 0 <= at < (@outside.on(axis.other()) - @thickness).units {
      @thickness.units + @openings.sum(opening => taped(opening.clear, @thickness, axis, at))
        == @outside.on(axis).units
    }
  }

fn is_inside(clear: Rect, outside: Pair<Length>, thickness: Length) -> Bool {
  thickness <= clear.x.low < clear.x.high <= outside.x - thickness
    and thickness <= clear.y.low < clear.y.high <= outside.y - thickness
}

// What an opening and the board before it add to a tape that runs along `axis`, in tenths. A tape
// that lies on a board's edge measures the openings just past that board.
spec fn taped(clear: Rect, thickness: Length, axis: Axis, at: Int) -> Int {
  (along, across) = (clear.on(axis), clear.on(axis.other()))
  if not across.low.units - thickness.units <= at < across.high.units { return 0 }
  thickness.units + along.high.units - along.low.units
}

// An empty case, with two sides, a top and a bottom.
pub fn Layout.new(outside: Pair<Length>, thickness: Length) -> Layout {
  clear = Pair {
    x: Span { low: thickness, high: outside.x - thickness },
    y: Span { low: thickness, high: outside.y - thickness },
  }

  if not is_inside(clear, outside, thickness) { fail Refusal.no_room }
  Layout { outside, thickness, openings: [Opening { clear }] }
}

// The positions of the boards before and after an opening.
pub fn Layout.bounds(self, opening: Opening, axis: Axis) -> Span {
  Span { low: opening.clear.on(axis).low - @thickness, high: opening.clear.on(axis).high }
}

// The position of the right side, or of the top.
pub fn Layout.last_position(self, axis: Axis) -> Mm { @outside.on(axis) - @thickness }

pub fn Layout.toggle_lock(edit self, index: Size, axis: Axis) {
  @openings[index].is_locked.on(axis) = not @openings[index].is_locked.on(axis)
}

// Divides an opening's width (x) or height (y) with a board. The left or lower part keeps the
// index, and the other part becomes the last opening.
pub fn Layout.split(edit self, index: Size, axis: Axis, at: Mm) {
  claim keeps_locks(old @openings, @openings)

  var before = copy @openings[index], after = copy @openings[index]
  if before.is_locked.on(axis) { fail Refusal.locked }
  if not before.clear.on(axis).low < at < before.clear.on(axis).high - @thickness {
    fail Refusal.no_room
  }

  before.clear.on(axis).high = at
  after.clear.on(axis).low = at + @thickness
  @openings[index] = before
  @openings.push(after)
}

// Every width and height that was locked is still locked, at the same size.
pub spec fn keeps_locks(before: [Opening], after: [Opening]) -> Bool {
  before.size <= after.size and every index, opening in before {
    every axis: Axis {
      if opening.is_locked.on(axis) {
        (was, now) = (opening.clear.on(axis), after[index].clear.on(axis))
        after[index].is_locked.on(axis) and now.high - now.low == was.high - was.low
      }
    }
  }
}

// Takes out the board to the right of an opening (x) or above it (y), which joins it to the next.
pub fn Layout.join(edit self, index: Size, axis: Axis) {
  first = @openings[index]
  next = @openings.find_where(opening => {
    opening.clear.on(axis).low == first.clear.on(axis).high + @thickness
      and opening.clear.on(axis.other()) == first.clear.on(axis.other())
  }) else fail Refusal.carries_boards

  second = @openings[next]
  if first.is_locked.on(axis) or second.is_locked.on(axis) { fail Refusal.locked }

  var joined = copy first
  joined.clear.on(axis).high = second.clear.on(axis).high
  if second.is_locked.on(axis.other()) { joined.is_locked.on(axis.other()) = true }
  @openings[index] = joined
  _ = @openings.remove(next)
}
