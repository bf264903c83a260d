// Lays cut boards out on the bench, to see whether they really make the case.
import ./geometry { Axis, Mm, Rect, Side, Span, pair }
import ./layout { Layout }

// Its span is measured from the board's left or bottom end.
pub data Groove { face: Side, span: Span, depth: Mm }

// A board in its place in the front view.
pub data Piece { axis: Axis, outline: Rect, grooves: List<Groove> }

// What's left of a board once its grooves are cut, from one end to the other.
fn Piece.wood(self) -> List<Rect> {
  along = @outline.on(@axis)
  expect along.size() > 0

  var cuts = Set.of([Mm.units(0), along.size()])
  for groove in @grooves {
    expect 0 <= groove.span.low < groove.span.high <= along.size()
    cuts.extend([groove.span.low, groove.span.high])
  }

  edges = cuts.keys().sorted()
  List.filled_by(edges.size - 1, number => {
    var across = @outline.on(@axis.other())
    for groove in @grooves.filter(each => each.span.low <= edges[number] < each.span.high) {
      if groove.face is :low { across.low += groove.depth } else { across.high -= groove.depth }
    }

    stretch = Span { low: along.low + edges[number], high: along.low + edges[number + 1] }
    pair(@axis, stretch, across)
  })
}

// The least wood that joins one end of a board to the other. Two stretches are only joined by the
// wood that they both have, or by that which lies between them along the board.
pub fn Piece.thinnest(self) -> Mm {
  wood = @wood()
  var least = @outline.on(@axis.other()).size()
  for number, later in wood {
    for earlier in wood[..=number] {
      (one, other) = (earlier.on(@axis.other()), later.on(@axis.other()))
      in_common = min(one.high, other.high) - max(one.low, other.low)
      least = min(least, max(in_common, later.on(@axis).low - earlier.on(@axis).high))
    }
  }

  least
}

fn overlap(one: Rect, other: Rect) -> Bool { one.x.overlaps(other.x) and one.y.overlaps(other.y) }

// Each board is still in one piece, and with the openings they fill the case exactly once.
pub fn expect_to_fill(layout: Layout, pieces: [Piece]) {
  var rects = layout.openings.map(opening => opening.clear)
  for piece in pieces {
    wood = piece.wood()
    across = wood.map(stretch => stretch.on(piece.axis.other()))
    expect across.all(span => span.size() > 0)
    for number in 1..across.size { expect across[number - 1].overlaps(across[number]) }
    rects.append(wood)
  }

  outside = layout.outside
  for number, rect in rects {
    expect Axis.all.all(axis => 0 <= rect.on(axis).low and rect.on(axis).high <= outside.on(axis))
    expect not rects[..number].any(other => overlap(rect, other))
  }

  expect rects.sum(rect => rect.x.size().units * rect.y.size().units)
    == outside.x.units * outside.y.units
}
