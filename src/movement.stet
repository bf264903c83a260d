// Where the boards have gone after a change. Boards have no identity of their own, so they're known
// by the edges of the openings that they lie against. Openings keep their indexes until two are
// joined.
import ./geometry { Axis, Mm, Point, Side }
import ./layout { Edge, Layout }

// One edge of an opening, before a change and after it.
pub data Move { was: Edge, now: Edge }

// The edges that run along `axis`, opening by opening. Openings that `after` has added are left
// out.
pub fn find_moves(before: Layout, after: Layout, axis: Axis) -> List<Move> {
  var moves = List<Move>()
  for index, opening in before.openings {
    for side in Side.all {
      moves.push(Move {
        was: before.edge(opening, axis, side),
        now: after.edge(after.openings[index], axis, side),
      })
    }
  }

  moves
}

// Where a joint has gone, if it was at one end of this edge.
pub fn Move.carry(self, joint: Point) -> Point? {
  end = try Side.all.first_where(side => @was.end(side) == joint)
  @now.end(end)
}

// Whether any boards that were in line are no longer.
pub fn has_parted(before: Layout, after: Layout) -> Bool {
  Axis.all.any(axis => {
    var moved_to = Map<Mm, Mm>()
    for move in find_moves(before, after, axis) {
      if moved_to.get_or_insert(move.was.at, move.now.at) != move.now.at { return true }
    }

    false
  })
}
