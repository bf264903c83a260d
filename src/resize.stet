// Moves a layout's boards while its locked openings keep their sizes. Openings keep their indexes.
// Here `axis` is always the direction in which boards move, so the boards themselves run across it.
import ./geometry { Axis, Length, Mm, Pair, Point, Side, Span, first_parts, pair }
import ./layout { Layout, Opening, is_even, keeps_locks, only_moves_along, tenths }
import ./lines { Line, find_lines }
import ./refusal { Refusal }
import ./spacing { Gap, Rules }

const smallest_opening: Mm = 0.1

// How much of its size an opening keeps, beyond the smallest, in thousandths.
const whole = 1000

// The joints at which boards that are in line can part, since they stop there.
pub data Breaks { in_levels: Set<Point> = Set(), in_uprights: Set<Point> = Set() }

// Those in the boards that run across `axis`.
fn Breaks.across(self, axis: Axis) -> read Set<Point> {
  if axis is :x { @in_uprights } else { @in_levels }
}

// Fits the layout to another outside size or thickness. The unlocked openings share the difference
// in proportion to their sizes, and where they can't all, the hardest hit loses as little as it
// can. Boards that are in line stay so, whether or not they meet, unless the locks or the room
// leave no other way. Those that meet can only part at the crossings in `breaks`.
pub fn refit(layout: Layout, outside: Pair<Length>, thickness: Length, breaks: Breaks) -> Layout {
  claim if succeeds { result.outside == outside and result.thickness == thickness }
  claim if succeeds { keeps_locks(layout.openings, result.openings) }

  widths = refit_axis(layout, :x, outside.x, thickness, breaks)
  heights = refit_axis(layout, :y, outside.y, thickness, breaks)
  Layout.of(outside, thickness, with_spans(layout.openings, Pair { x: widths, y: heights }))
}

fn refit_axis(
  layout: Layout,
  axis: Axis,
  outside: Length,
  thickness: Length,
  breaks: Breaks,
) -> List<Span> {
  claim if succeeds { suits_locks(layout, axis, result) }

  has_locks = layout.openings.any(opening => opening.is_locked.on(axis))
  partings = needed_breaks(layout, axis, outside, thickness, breaks.across(axis))
    else fail if has_locks { Refusal.locked } else { Refusal.no_room }

  pieces = find_lines(layout, axis.other(), partings)
  lines = join_in_line(pieces, find_rules(layout, axis, pieces, outside, thickness))
  before = find_rules(layout, axis, lines, layout.outside.on(axis), layout.thickness)
  kept = most_kept(layout, axis, lines, outside, thickness)
  after = find_rules(layout, axis, lines, outside, thickness, kept)
  wanted = spacing.rescale(lines.map(line => line.at), before, after)
  positions = spacing.place(wanted, after.limits, after.gaps) else panic("the boards have room")
  clear_spans(after.gaps, positions, thickness)
}

// The breaks at which boards have to part, or none if there's no room even then. Most breaks can be
// done without, so it tries to close them in groups, and halves a group that won't close.
fn needed_breaks(
  layout: Layout,
  axis: Axis,
  outside: Length,
  thickness: Length,
  breaks: Set<Point>,
) -> Set<Point>? {
  if has_room(layout, axis, outside, thickness, Set()) { return Set<Point>() }
  if not has_room(layout, axis, outside, thickness, breaks) { return none }

  var open = copy breaks, groups: List<List<Point>> = [breaks.keys()]
  while groups.pop() is some(group) {
    fewer = open.difference(Set.of(group))
    if has_room(layout, axis, outside, thickness, fewer) {
      open = fewer
    } else if group.size > 1 {
      groups.push(copy group[..group.size / 2])
      groups.push(copy group[group.size / 2..])
    }
  }

  open
}

// Joins each line to the first one at its position that the rules let it stay in line with. They
// then move as one, as if they met.
fn join_in_line(pieces: [Line], take rules: Rules) -> List<Line> {
  var lines = Map<Size, Line>()  // Each is under the index of its first piece.
  for index, piece in pieces {
    first =
      lines.keys().first_where(other => pieces[other].at == piece.at and rules.tie(other, index))
    if first is some(other) { lines[other].join(piece) } else { lines[index] = piece }
  }

  lines.values()
}

fn has_room(
  layout: Layout,
  axis: Axis,
  outside: Length,
  thickness: Length,
  breaks: Set<Point>,
) -> Bool {
  lines = find_lines(layout, axis.other(), breaks)
  find_rules(layout, axis, lines, outside, thickness).can_be_met()
}

// The most of its size that every opening can keep.
fn most_kept(layout: Layout, axis: Axis, lines: [Line], outside: Length, thickness: Length) -> Int {
  var enough = 0, too_much = whole + 1
  while too_much - enough > 1 {
    kept = (enough + too_much) / 2
    if find_rules(layout, axis, lines, outside, thickness, kept).can_be_met() {
      enough = kept
    } else {
      too_much = kept
    }
  }

  enough
}

// What an outside size and a thickness ask of the layout's lines.
fn find_rules(
  layout: Layout,
  axis: Axis,
  lines: [Line],
  outside: Length,
  thickness: Length,
  kept: Int = 0,
) -> Rules {
  Rules {
    limits: lines.map(line => limit(line, layout.last_position(axis), outside - thickness)),
    gaps: find_gaps(layout, axis, lines, thickness, kept),
  }
}

// The outer boards stay at the case's edges, and the others stay between them.
fn limit(line: Line, old_last: Mm, last: Mm) -> Span {
  Span {
    low: if line.at == old_last { last } else { 0 },
    high: if line.at == 0 { 0 } else { last },
  }
}

// Moves the board on one side of an opening, along with any that locked openings tie to it. It
// parts from the boards that it's in line with at the crossings in `breaks`.
pub fn shift(
  layout: Layout,
  index: Size,
  axis: Axis,
  side: Side,
  distance: Mm,
  breaks: Breaks,
) -> Layout {
  claim if succeeds { keeps_locks(layout.openings, result.openings) }

  lines = find_lines(layout, axis.other(), breaks.across(axis))
  moved = lines.find_where(line => if side is :low {
    line.after.has(index)
  } else {
    line.before.has(index)
  }) else panic("an opening has a board on every side")

  last = layout.last_position(axis)
  target = lines[moved].at + distance
  if lines[moved].at == 0 or lines[moved].at == last { fail Refusal.outer_board }
  if not 0 < target < last { fail Refusal.no_room }

  var limits = lines.map(line => limit(line, last, last))
  limits[moved] = Span { low: target, high: target }
  pull_along(layout, axis, lines, limits, find_gaps(layout, axis, lines, layout.thickness))
}

// Shares the room that the unlocked openings in one's sum have equally among them. Their boards all
// move at once, each as it would in `shift`.
pub fn even_out(layout: Layout, index: Size, axis: Axis, breaks: Breaks) -> Layout {
  claim if succeeds { keeps_locks(layout.openings, result.openings) }
  claim if succeeds { only_moves_along(layout.openings, result.openings, axis) }
  claim if succeeds { is_even(result, index, axis) }

  lines = find_lines(layout, axis.other(), breaks.across(axis))
  var gaps = find_gaps(layout, axis, lines, layout.thickness)
  unlocked = layout.in_sum(layout.openings[index], axis)
    .filter(each => not layout.openings[each].is_locked.on(axis))
  room = unlocked.sum(each => layout.openings[each].size(axis) + layout.thickness)
  share_out(edit gaps, unlocked, room)

  last = layout.last_position(axis)
  pull_along(layout, axis, lines, lines.map(line => limit(line, last, last)), gaps)
}

// Gives each of the chosen gaps an equal part of the room, to the nearest tenth.
fn share_out(edit gaps: List<Gap>, chosen: [Size], room: Mm) {
  require room >= 0
  claim gaps.size == (old gaps).size
  claim every index, gap in gaps {
    if chosen.has(index) { is_share(gap, room, chosen.size) } else { gap == (old gaps)[index] }
  }

  for number, index in chosen {
    invariant every at, gap in gaps {
      if chosen[..number].has(at) {
        is_share(gap, room, chosen.size)
      } else {
        gap == (old gaps)[at]
      }
    }

    size = first_parts(room, number + 1, chosen.size) - first_parts(room, number, chosen.size)
    gaps[index] = Gap { ..gaps[index], size, is_exact: true }
  }
}

spec fn is_share(gap: Gap, room: Mm, count: Int) -> Bool {
  gap.is_exact and count > 0 and 0 <= gap.size.units - room.units / count <= 1
}

// Moves the lines that the limits and the exact gaps pull along, and no others. If a board runs
// into another, Layout.of refuses it.
fn pull_along(layout: Layout, axis: Axis, lines: [Line], limits: [Span], gaps: [Gap]) -> Layout {
  require gaps.size == layout.openings.size
  claim if succeeds {
    result.thickness == layout.thickness
      and only_moves_along(layout.openings, result.openings, axis)
  }

  claim if succeeds {
    every index, gap in gaps {
      if gap.is_exact {
        tenths(result.openings[index], axis) + layout.thickness.units == gap.size.units
      }
    }
  }

  positions = spacing.place(lines.map(line => line.at), limits, gaps.filter(gap => gap.is_exact))
    else fail Refusal.locked
  along = clear_spans(gaps, positions, layout.thickness)
  across = layout.openings.map(opening => opening.clear.on(axis.other()))
  Layout.of(
    layout.outside,
    layout.thickness,
    with_spans(layout.openings, pair(axis, along, across)),
  )
}

// What each opening asks of the two lines that it lies between.
fn find_gaps(
  layout: Layout,
  axis: Axis,
  lines: [Line],
  thickness: Length,
  kept: Int = 0,
) -> List<Gap> {
  claim result.size == layout.openings.size
  claim every index, opening in layout.openings {
    if opening.is_locked.on(axis) {
      result[index].is_exact and result[index].size == opening.size(axis) + thickness
    }
  }

  var low = List<Size>.filled(layout.openings.size, 0), high = copy low
  for number, line in lines {
    for index in line.after { low[index] = number }
    for index in line.before { high[index] = number }
  }

  List.filled_by(layout.openings.size, index => {
    is_exact = layout.openings[index].is_locked.on(axis)
    size = layout.openings[index].size(axis)
    clear = if is_exact {
      size
    } else {
      smallest_opening + ((size - smallest_opening) * kept).div(whole, :down)
    }

    Gap { low: low[index], high: high[index], size: clear + thickness, is_exact }
  })
}

fn clear_spans(gaps: [Gap], positions: [Mm], thickness: Length) -> List<Span> {
  gaps.map(gap => Span { low: positions[gap.low] + thickness, high: positions[gap.high] })
}

fn with_spans(openings: [Opening], spans: Pair<List<Span>>) -> List<Opening> {
  List.filled_by(openings.size, index => {
    Opening { ..openings[index], clear: Pair { x: spans.x[index], y: spans.y[index] } }
  })
}

spec fn suits_locks(layout: Layout, axis: Axis, spans: [Span]) -> Bool {
  spans.size == layout.openings.size and every index, opening in layout.openings {
    was = opening.clear.on(axis)
    if opening.is_locked.on(axis) { spans[index].high - spans[index].low == was.high - was.low }
  }
}
