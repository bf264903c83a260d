// Finds positions along one axis that leave given gaps between them. Since shelves may be staggered
// from bay to bay, the gaps form a graph and not just a chain.
import ./geometry { Mm, Span }

// Position number `high` is `size` past position number `low`, or more unless it's exact.
pub data Gap { low: Size, high: Size, size: Mm, is_exact: Bool }

pub fn Gap.is_met(self, positions: [Mm]) -> Bool {
  distance = positions[@high] - positions[@low]
  if @is_exact { distance == @size } else { distance >= @size }
}

// Raises positions as little as it takes to meet every gap, or returns none if the gaps contradict
// each other. This is the Bellman-Ford algorithm.
fn push_up(take positions: List<Mm>, gaps: [Gap]) -> List<Mm>? {
  claim if result is some(found) { gaps.all(gap => gap.is_met(found)) }

  for _ in 0..=positions.size {
    if gaps.all(gap => gap.is_met(positions)) { return positions }
    for gap in gaps {
      positions[gap.high] = max(positions[gap.high], positions[gap.low] + gap.size)
      if gap.is_exact { positions[gap.low] = positions[gap.high] - gap.size }
    }
  }

  none
}

// Narrows each position's limits to where the gaps let it be, or returns none if they don't fit.
pub fn leeway(limits: [Span], gaps: [Gap]) -> List<Span>? {
  lowest = try push_up(limits.map(limit => limit.low), gaps)
  mirrored_gaps = gaps.map(gap => Gap { ..gap, low: gap.high, high: gap.low })
  mirrored = try push_up(limits.map(limit => -limit.high), mirrored_gaps)
  spans = List.filled_by(limits.size, index => Span { low: lowest[index], high: -mirrored[index] })
  if spans.all(span => span.low <= span.high) { spans } else { none }
}

// Returns positions that meet the limits and the gaps, near those that are wanted, if there are
// any.
pub fn place(wanted: [Mm], limits: [Span], gaps: [Gap]) -> List<Mm>? {
  claim if result is some(found) { gaps.all(gap => gap.is_met(found)) }

  spans = try leeway(limits, gaps)
  nearest = List.filled_by(spans.size, index => {
    wanted[index].clamp(spans[index].low, spans[index].high)
  })

  push_up(nearest, gaps)
}

// Each position's own limits, and the gaps between positions.
pub data Rules { limits: List<Span>, gaps: List<Gap> }

pub fn Rules.can_be_met(self) -> Bool { leeway(@limits, @gaps) is not none }

// Adds a rule that two positions are the same, if all the rules can still be met then.
pub fn Rules.tie(edit self, one: Size, other: Size) -> Bool {
  // The limits are kept narrow, since this is much quicker than finding a contradiction.
  if @limits[one].high < @limits[other].low or @limits[other].high < @limits[one].low {
    return false
  }

  gaps = @gaps + [Gap { low: one, high: other, size: 0, is_exact: true }]
  limits = leeway(@limits, gaps) else return false
  self = Rules { limits, gaps }
  true
}

// Carries positions that meet the rules `before` over to the rules `after`, which have to leave
// room for them. Each goes as far through its new leeway as it was through its old one. They're
// settled one at a time, since each narrows the leeway of the rest. Those with the least leeway go
// first, and one that's simply between two others goes last, so that it keeps its proportion.
pub fn rescale(positions: [Mm], before: Rules, after: Rules) -> List<Mm> {
  is_simple = List.filled_by(positions.size, index => has_two_neighbours(after.gaps, index))
  var from = copy before.limits, to = copy after.limits
  var waiting: List<Size> = List.filled_by(positions.size, index => index)
  loop {
    from = leeway(from, before.gaps) else panic("the old positions meet the old rules")
    to = leeway(to, after.gaps) else panic("a position within its leeway leaves room for the rest")
    waiting.retain(index => from[index].size() + to[index].size() > 0)
    next = waiting.min_by(index => (is_simple[index], from[index].size() + to[index].size()))
      else return to.map(span => span.low)

    at = in_proportion(positions[next], from[next], to[next])
    from[next] = Span { low: positions[next], high: positions[next] }
    to[next] = Span { low: at, high: at }
  }
}

fn has_two_neighbours(gaps: [Gap], index: Int) -> Bool {
  Set.of(gaps.filter(gap => gap.high == index).map(gap => gap.low)).size == 1
    and Set.of(gaps.filter(gap => gap.low == index).map(gap => gap.high)).size == 1
}

fn in_proportion(at: Mm, from: Span, to: Span) -> Mm {
  if from.size() == 0 { return to.middle() }
  offset = to.size().mul_div_decimal(at - from.low, from.size(), :half_up)
    else panic("the offset is within its span")
  to.low + offset
}
