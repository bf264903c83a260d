// Finds positions along one axis that leave given gaps between them. Since shelves may be staggered
// from bay to bay, the gaps form a graph and not just a chain.
import ./geometry { Mm, Span }

// Position number `high` is `size` past position number `low`, or more unless it's exact.
pub data Gap { low: Size, high: Size, size: Mm, is_exact: Bool }

pub fn Gap.is_met(self, positions: [Mm]) -> Bool {
  distance = positions[@high] - positions[@low]
  if @is_exact { distance == @size } else { distance >= @size }
}

// Raises positions as little as it takes to meet every gap, or returns none if the gaps contradict
// each other. This is the Bellman-Ford algorithm.
fn push_up(take positions: List<Mm>, gaps: [Gap]) -> List<Mm>? {
  claim if result is some(found) { gaps.all(gap => gap.is_met(found)) }

  for _ in 0..=positions.size {
    if gaps.all(gap => gap.is_met(positions)) { return positions }
    for gap in gaps {
      positions[gap.high] = max(positions[gap.high], positions[gap.low] + gap.size)
      if gap.is_exact { positions[gap.low] = positions[gap.high] - gap.size }
    }
  }

  none
}

// Narrows each position's limits to where the gaps let it be, or returns none if they don't fit.
pub fn leeway(limits: [Span], gaps: [Gap]) -> List<Span>? {
  lowest = try push_up(limits.map(limit => limit.low), gaps)
  mirrored_gaps = gaps.map(gap => Gap { ..gap, low: gap.high, high: gap.low })
  mirrored = try push_up(limits.map(limit => -limit.high), mirrored_gaps)
  spans = List.filled_by(limits.size, index => Span { low: lowest[index], high: -mirrored[index] })
  if spans.all(span => span.low <= span.high) { spans } else { none }
}

// Returns positions that meet the limits and the gaps, near those that are wanted, if there are
// any.
pub fn place(wanted: [Mm], limits: [Span], gaps: [Gap]) -> List<Mm>? {
  claim if result is some(found) { gaps.all(gap => gap.is_met(found)) }

  spans = try leeway(limits, gaps)
  nearest = List.filled_by(spans.size, index => {
    wanted[index].clamp(spans[index].low, spans[index].high)
  })

  push_up(nearest, gaps)
}
