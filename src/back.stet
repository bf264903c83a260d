// Divides the back into panels that come out of a sheet.
import ./geometry { Length, Mm, Pair, Span }
import ./layout { Layout }
import ./lines { find_lines }
import ./plywood { fits_sheet }

// The panels' places across the case, from the left. Each is as high as the case.
pub fn panels(layout: Layout) -> List<Span> {
  claim covers_exactly(result, layout.outside.x)

  divide(layout.outside, joins(layout))
}

// The middle of each unbroken line of dividers from the bottom to the top.
fn joins(layout: Layout) -> List<Mm> {
  whole_height = Span { low: 0, high: layout.last_position(:y) }
  find_lines(layout, :y)
    .filter(line => line.span == whole_height and 0 < line.at < layout.last_position(:x))
    .map(line => line.at + layout.thickness.div(2, :down))
}

// Each panel has some width and begins where the last one ended, from one edge to the other.
pub spec fn covers_exactly(spans: [Span], width: Mm) -> Bool {
  (spans.last()?.high else 0) == width and every index, span in spans {
    span.low < span.high and span.low == if index == 0 { 0 } else { spans[index - 1].high }
  }
}

// A panel ends at a join or the edge, and no wider one would come out of a sheet. If it's too big
// itself, there's no join at which it could have ended sooner.
spec fn is_best_panel(span: Span, size: Pair<Length>, joins: [Mm]) -> Bool {
  (span.high == size.x or joins.has(span.high))
    and (span.high == size.x or not fits_sheet(size.y, size.x - span.low))
    and every join in joins {
      (not span.high < join < size.x or not fits_sheet(size.y, join - span.low))
        and (not span.low < join < span.high or fits_sheet(size.y, span.size()))
    }
}

fn divide(size: Pair<Length>, joins: [Mm]) -> List<Span> {
  claim covers_exactly(result, size.x)
  claim every span in result { is_best_panel(span, size, joins) }

  var spans = List<Span>(), low: Mm = 0
  while low < size.x {
    invariant 0 <= low <= size.x and covers_exactly(spans, low)

    ends = joins.filter(join => low < join < size.x) + [size.x]
    widest = ends.filter(end => fits_sheet(size.y, end - low)).max()
    high = widest else ends.min() else panic("the case's edge is still ahead")
    spans.push(Span { low, high })
    low = high
  }

  spans
}
