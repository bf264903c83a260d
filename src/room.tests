// A model of whether a design's boards have room in a case of another size or stock.
import ./boards { Board, Parts }
import ./design { Design }
import ./faults { wall }
import ./geometry { Axis, Length, Mm, Side }
import ./layout { Layout }

// The boards that are placed along an axis, and so run across it.
fn boards_across(design: Design, axis: Axis) -> List<Board> {
  Parts(design).boards.filter(board => board.axis != axis)
}

// Two of those boards that were in line, and whether they still are after a change.
pub data Alignment { one: Size, other: Size, meets: Bool, is_kept: Bool }

// Whether the boards can be placed along an axis at all. This finds the most that each can be past
// each other, in tenths, by the Floyd-Warshall algorithm, and looks for a contradiction.
// The boards in `held` have to stay in line, and each unlocked opening has to keep the percentage
// of its size that's in `kept`.
pub fn can_fit(
  design: Design,
  axis: Axis,
  outside: Length,
  thickness: Length,
  held: [Alignment] = [],
  kept: Int = 0,
) -> Bool {
  layout = design.layout
  boards = boards_across(design, axis)
  var most = List.filled(boards.size, List.filled(boards.size, outside.units))
  for alignment in held { limit(edit most, alignment.one, alignment.other, 0, 0) }
  for one, first in boards {
    for other, second in boards {
      if first.at == 0 and second.at == layout.last_position(axis) {
        limit(edit most, one, other, (outside - thickness).units, (outside - thickness).units)
      }
    }
  }

  for opening in layout.openings {
    size = opening.size(axis).units
    (least, largest) = if opening.is_locked.on(axis) {
      (size, size)
    } else {
      (max(1, (size * kept).ceil_div(100)), outside.units)
    }

    walls = Side.all.map(side => wall(layout, boards, opening, axis, side))
    limit(edit most, walls[0][0], walls[1][0], least + thickness.units, largest + thickness.units)
    for straight in walls {
      for board in straight { limit(edit most, straight[0], board, 0, 0) }
    }
  }

  for by in 0..boards.size {
    for from in 0..boards.size {
      for to in 0..boards.size {
        most[from][to] = min(most[from][to], most[from][by] + most[by][to])
        if from == to and most[from][to] < 0 { return false }
      }
    }
  }

  true
}

fn limit(edit most: List<List<Int>>, from: Size, to: Size, least: Int, largest: Int) {
  most[from][to] = min(most[from][to], largest)
  most[to][from] = min(most[to][from], -least)
}

pub fn thickest_stock(design: Design) -> Mm {
  outside = design.layout.outside
  var fits: Mm = design.layout.thickness, too_thick: Mm = outside.x
  while too_thick - fits > 0.1 {
    middle = (fits + too_thick).div(2, :down)
    if Axis.all.all(axis => can_fit(design, axis, outside.on(axis), middle)) {
      fits = middle
    } else {
      too_thick = middle
    }
  }

  fits
}

// Every two boards that are in line in a design, and what has become of them in another layout.
pub fn alignments(design: Design, after: Layout, axis: Axis) -> List<Alignment> {
  boards = boards_across(design, axis)
  var moved_to = Map<Int, Mm>(), found = List<Alignment>()
  for index, was in design.layout.openings {
    for side in Side.all {
      at = after.bounds(after.openings[index], axis).end(side)
      for board in wall(design.layout, boards, was, axis, side) {
        expect moved_to.get_or_insert(board, at) == at
      }
    }
  }

  for other, second in boards {
    for one, first in boards[..other] {
      if first.at != second.at { continue }
      meets = first.end(:high) == second.end(:low)
      found.push(Alignment { one, other, meets, is_kept: moved_to[one] == moved_to[other] })
    }
  }

  found
}
