// How the front of the case is divided into openings. Boards aren't stored, since they're simply
// what lies between the openings. A board's position is that of its left or lower face.
import ./geometry { Axis, Length, Mm, Pair, Point, Rect, Side, Span, pair }
import ./refusal { Refusal }
import ./things { Thing }

pub data Opening {
  // The space between the faces of its four boards.
  clear: Rect,
  is_locked: Pair<Bool> = Pair { x: false, y: false },
  things: List<Thing> = [],
}

pub fn Opening.size(self, axis: Axis) -> Mm { @clear.on(axis).size() }

pub type Layout {
  pub readonly outside: Pair<Length>,
  pub readonly thickness: Length,
  pub readonly openings: List<Opening>,
}
  // There's an opening, and so there's room to lay the tape that's described below.
  claim not @openings.is_empty()
  claim every axis: Axis { @thickness.units * 2 < @outside.on(axis).units }
  // Every opening has some room in it, and is inside the four outer boards.
  claim every opening in @openings { is_inside(opening.clear, @outside, @thickness) }
  // Any two openings have at least a board between them.
  claim every index, opening in @openings {
    every other in 0..index { are_apart(opening.clear, @openings[other].clear, @thickness) }
  }
  // Wherever a tape is laid across the case or up it, the openings that it crosses and the boards
  // on either side of them add up to the outside size.
  claim every axis: Axis, at: Int {
    if 0 <= at < (@outside.on(axis.other()) - @thickness).units {
      tape(@openings, @thickness, axis, at) == @outside.on(axis).units
    }
  }

fn is_inside(clear: Rect, outside: Pair<Length>, thickness: Length) -> Bool {
  thickness <= clear.x.low < clear.x.high <= outside.x - thickness
    and thickness <= clear.y.low < clear.y.high <= outside.y - thickness
}

spec fn are_apart(one: Rect, other: Rect, thickness: Length) -> Bool {
  one.x.high + thickness <= other.x.low
    or other.x.high + thickness <= one.x.low
    or one.y.high + thickness <= other.y.low
    or other.y.high + thickness <= one.y.low
}

// The openings that a tape along `axis` crosses, with one more board than openings, in tenths. A
// tape that lies along a board measures the openings just past that board.
spec fn tape(openings: [Opening], thickness: Length, axis: Axis, at: Int) -> Int {
  thickness.units + openings.sum(opening => taped(opening.clear, thickness, axis, at))
}

spec fn taped(clear: Rect, thickness: Length, axis: Axis, at: Int) -> Int {
  (along, across) = (clear.on(axis), clear.on(axis.other()))
  if not across.low.units - thickness.units <= at < across.high.units { return 0 }
  thickness.units + along.high.units - along.low.units
}

// An empty case, with two sides, a top and a bottom.
pub fn Layout.new(outside: Pair<Length>, thickness: Length) -> Layout {
  clear = Pair {
    x: Span { low: thickness, high: outside.x - thickness },
    y: Span { low: thickness, high: outside.y - thickness },
  }

  if not is_inside(clear, outside, thickness) { fail Refusal.no_room }
  Layout { outside, thickness, openings: [Opening { clear }] }
}

// Checks openings that were worked out elsewhere, or read from a file.
pub fn Layout.of(outside: Pair<Length>, thickness: Length, take openings: List<Opening>) -> Layout {
  claim if succeeds {
    result.outside == outside and result.thickness == thickness and result.openings == openings
  }

  if not openings.all(opening => is_inside(opening.clear, outside, thickness)) {
    fail Refusal.no_room
  }

  if openings.is_empty()
      or not adds_up(outside, thickness, openings, :x)
      or not adds_up(outside, thickness, openings, :y)
      or has_overlap(thickness, openings) {
    fail Refusal.does_not_add_up
  }

  Layout { outside, thickness, openings }
}

// Whether two openings have less than a board between them.
fn has_overlap(thickness: Length, openings: [Opening]) -> Bool {
  claim result != every index, opening in openings {
    every other in 0..index { are_apart(opening.clear, openings[other].clear, thickness) }
  }

  for index, first in openings {
    for second in openings[..index] {
      is_close = Axis.all.all(axis => {
        (one, other) = (first.clear.on(axis), second.clear.on(axis))
        one.low < other.high + thickness and other.low < one.high + thickness
      })

      if is_close { return true }
    }
  }

  false
}

// A tape's reading only changes at the edge of an opening, so it's enough to measure at those.
fn adds_up(outside: Pair<Length>, thickness: Length, openings: [Opening], axis: Axis) -> Bool {
  claim every at: Int {
    if result and 0 <= at < (outside.on(axis.other()) - thickness).units {
      tape(openings, thickness, axis, at) == outside.on(axis).units
    }
  }

  end = outside.on(axis.other()) - thickness
  length = outside.on(axis)
  if measure(openings, thickness, axis, 0) != length { return false }
  for opening in openings {
    (low, high) =
      (opening.clear.on(axis.other()).low - thickness, opening.clear.on(axis.other()).high)
    if measure(openings, thickness, axis, low) != length { return false }
    if high < end and measure(openings, thickness, axis, high) != length { return false }
  }

  prove every at in 0..end.units { tape(openings, thickness, axis, at) == length.units } by {
    edges_suffice(openings, thickness, axis, end.units, length.units, at)
  }

  true
}

fn measure(openings: [Opening], thickness: Length, axis: Axis, at: Mm) -> Mm {
  claim result.units == tape(openings, thickness, axis, at.units)

  var total: Mm = thickness
  for opening in openings {
    across = opening.clear.on(axis.other())
    if across.low - thickness <= at < across.high { total += opening.size(axis) + thickness }
  }

  total
}

spec fn reads_at_edges(
  openings: [Opening],
  thickness: Length,
  axis: Axis,
  clear: Rect,
  end: Int,
  length: Int,
) -> Bool {
  across = clear.on(axis.other())
  tape(openings, thickness, axis, across.low.units - thickness.units) == length
    and (across.high.units >= end or tape(openings, thickness, axis, across.high.units) == length)
}

proof fn edges_suffice(
  openings: [Opening],
  thickness: Length,
  axis: Axis,
  end: Int,
  length: Int,
  at: Int,
) {
  require 0 <= at < end and tape(openings, thickness, axis, 0) == length
  require every opening in openings {
    reads_at_edges(openings, thickness, axis, opening.clear, end, length)
  }

  claim tape(openings, thickness, axis, at) == length

  is_edge = any opening in openings {
    taped(opening.clear, thickness, axis, at) != taped(opening.clear, thickness, axis, at - 1)
  }

  if at > 0 and not is_edge {
    edges_suffice(openings, thickness, axis, end, length, at - 1)
  }
}

// The positions of the boards before and after an opening.
pub fn Layout.bounds(self, opening: Opening, axis: Axis) -> Span {
  Span { low: opening.clear.on(axis).low - @thickness, high: opening.clear.on(axis).high }
}

// One of an opening's four sides, which runs along `axis`. `at` is the position of the board on
// that side, and `span` has those of the boards at its ends.
pub data Edge { axis: Axis, at: Mm, span: Span }

pub fn Edge.end(self, side: Side) -> Point { pair(@axis, @span.end(side), @at) }

pub fn Layout.edge(self, opening: Opening, axis: Axis, side: Side) -> Edge {
  Edge { axis, at: @bounds(opening, axis.other()).end(side), span: @bounds(opening, axis) }
}

// The position of the right side, or of the top.
pub fn Layout.last_position(self, axis: Axis) -> Mm { @outside.on(axis) - @thickness }

// The indexes of the openings in one's Across (x) or Up (y) sum, from the left or the bottom.
// They're those that a tape crosses when it's laid along that opening's bottom or left.
pub fn Layout.in_sum(self, opening: Opening, axis: Axis) -> List<Size> {
  claim every index in result { index < @openings.size }
  claim every index, other in @openings {
    result.has(index) == is_in_sum(self, opening, other, axis)
  }

  at = opening.clear.on(axis.other()).low
  indexes: List<Size> = List.filled_by(@openings.size, index => index)
  indexes
    .filter(index => {
      across = @bounds(@openings[index], axis.other())
      across.low <= at < across.high
    })
    .sorted_by(index => @openings[index].clear.on(axis).low)
}

pub spec fn is_in_sum(layout: Layout, opening: Opening, other: Opening, axis: Axis) -> Bool {
  taped(other.clear, layout.thickness, axis, opening.clear.on(axis.other()).low.units) > 0
}

// The unlocked openings in one's sum differ by a tenth at most.
pub spec fn is_even(layout: Layout, index: Size, axis: Axis) -> Bool {
  some(opening) = layout.openings.get(index) else return false
  every one in layout.openings {
    every other in layout.openings {
      if is_in_sum(layout, opening, one, axis)
          and is_in_sum(layout, opening, other, axis)
          and not one.is_locked.on(axis)
          and not other.is_locked.on(axis) {
        tenths(one, axis) - tenths(other, axis) <= 1
      }
    }
  }
}

pub spec fn tenths(opening: Opening, axis: Axis) -> Int {
  opening.clear.on(axis).high.units - opening.clear.on(axis).low.units
}

// The openings have only moved or changed size along `axis`, and keep their things and their locks.
pub spec fn only_moves_along(before: [Opening], after: [Opening], axis: Axis) -> Bool {
  before.size == after.size and every index, was in before {
    after[index].clear.on(axis.other()) == was.clear.on(axis.other())
      and after[index].is_locked == was.is_locked
      and after[index].things == was.things
  }
}

// An opening to the left of, or below, the board that runs along `axis` over this span.
pub fn Layout.opening_before(self, axis: Axis, at: Mm, span: Span) -> Size? {
  @openings.find_where(opening => {
    opening.clear.on(axis.other()).high == at and @bounds(opening, axis).overlaps(span)
  })
}

// Whether a board meets this face of the one that runs along `axis` through a point. It does if an
// opening on that face has a corner there.
pub fn Layout.is_met(self, point: Point, axis: Axis, face: Side) -> Bool {
  @openings.any(opening => {
    (along, across) = (@bounds(opening, axis), @bounds(opening, axis.other()))
    across.end(face.other()) == point.on(axis.other())
      and (along.low == point.on(axis) or along.high == point.on(axis))
  })
}

pub fn Layout.toggle_lock(edit self, index: Size, axis: Axis) {
  @openings[index].is_locked.on(axis) = not @openings[index].is_locked.on(axis)
}

pub fn Layout.set_things(edit self, index: Size, take things: List<Thing>) {
  @openings[index].things = things
}

// Divides an opening's width (x) or height (y) with a board. The left or lower part keeps the
// index and the things, and the other part becomes the last opening.
pub fn Layout.split(edit self, index: Size, axis: Axis, at: Mm) {
  claim keeps_locks(old @openings, @openings)

  var before = copy @openings[index], after = copy @openings[index]
  if before.is_locked.on(axis) { fail Refusal.locked }
  if not before.clear.on(axis).low < at < before.clear.on(axis).high - @thickness {
    fail Refusal.no_room
  }

  before.clear.on(axis).high = at
  after.clear.on(axis).low = at + @thickness
  after.things.clear()
  @openings[index] = before
  @openings.push(after)
}

// Every width and height that was locked is still locked, at the same size.
pub spec fn keeps_locks(before: [Opening], after: [Opening]) -> Bool {
  before.size <= after.size and every index, opening in before {
    every axis: Axis {
      if opening.is_locked.on(axis) {
        (was, now) = (opening.clear.on(axis), after[index].clear.on(axis))
        after[index].is_locked.on(axis) and now.high - now.low == was.high - was.low
      }
    }
  }
}

// The same for a change that joins openings, and so renumbers them. The opening that has taken in a
// locked one is locked too, between the same two faces.
pub spec fn keeps_locks_in_place(before: [Opening], after: [Opening]) -> Bool {
  every was in before { holds_lock(after, was, :x) and holds_lock(after, was, :y) }
}

spec fn holds_lock(openings: [Opening], was: Opening, axis: Axis) -> Bool {
  not was.is_locked.on(axis) or any now in openings { inherits_lock(now, was, axis) }
}

spec fn inherits_lock(now: Opening, was: Opening, axis: Axis) -> Bool {
  (inner, outer) = (was.clear.on(axis.other()), now.clear.on(axis.other()))
  now.is_locked.on(axis)
    and now.clear.on(axis) == was.clear.on(axis)
    and outer.low <= inner.low
    and inner.high <= outer.high
}

// Takes out the board to the right of an opening (x) or above it (y), which joins it to the next.
pub fn Layout.join(edit self, index: Size, axis: Axis) {
  claim keeps_locks_in_place(old @openings, @openings)

  first = @openings[index]
  next = @openings.find_where(opening => {
    opening.clear.on(axis).low == first.clear.on(axis).high + @thickness
      and opening.clear.on(axis.other()) == first.clear.on(axis.other())
  }) else fail Refusal.carries_boards

  second = @openings[next]
  if first.is_locked.on(axis) or second.is_locked.on(axis) { fail Refusal.locked }

  var joined = copy first
  joined.clear.on(axis).high = second.clear.on(axis).high
  if second.is_locked.on(axis.other()) { joined.is_locked.on(axis.other()) = true }
  joined.things.extend(second.things)
  @openings[index] = joined
  _ = @openings.remove(next)
}
