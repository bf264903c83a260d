// Finds the places where grooves leave less than a quarter of a board's thickness.
import ./boards { Fixing }
import ./geometry { Length, Mm, Point, Side }

// A groove, by its board's index and its joint, and the least wood that it leaves.
pub data Weakness { board: Size, point: Point, left: Mm }

// The wood that has to break, in tenths, for a board to part between a place on its low face and
// one on its high face. That's the distance along the board or the thickness that the grooves there
// leave, whichever is more. A groove's edges count as part of it.
spec fn wood_between(
  fixings: [Fixing],
  thickness: Length,
  depth: Length,
  board: Int,
  low_at: Int,
  high_at: Int,
) -> Int {
  low = if is_grooved_at(fixings, thickness, board, :low, low_at) { depth.units } else { 0 }
  high = if is_grooved_at(fixings, thickness, board, :high, high_at) { depth.units } else { 0 }
  max((high_at - low_at).abs(), thickness.units - low - high)
}

spec fn is_grooved_at(
  fixings: [Fixing],
  thickness: Length,
  board: Int,
  face: Side,
  at: Int,
) -> Bool {
  any fixing in fixings {
    fixing.is_grooved
      and fixing.host == board
      and fixing.face() == face
      and fixing.offset.units <= at <= fixing.offset.units + thickness.units
  }
}

// The weak grooves.
pub fn find_weaknesses(fixings: [Fixing], thickness: Length, depth: Length) -> List<Weakness> {
  proved require depth < thickness

  // Wherever too little wood holds a board together, it's listed, with no more than it has there.
  claim every board: Int, low_at: Int, high_at: Int {
    wood = wood_between(fixings, thickness, depth, board, low_at, high_at)
    if wood * 4 < thickness.units {
      any found in result { found.board == board and found.left.units <= wood }
    }
  }

  // Each one that's listed is too thin, and really has just that much wood somewhere.
  claim every found in result {
    found.left.units * 4 < thickness.units and any low_at: Int, high_at: Int {
      wood_between(fixings, thickness, depth, found.board, low_at, high_at) == found.left.units
    }
  }

  var weaknesses = List<Weakness>()
  for groove in fixings {
    if not groove.is_grooved { continue }

    left = wood_left(fixings, thickness, depth, groove)
    if left * 4 < thickness {
      weaknesses.push(Weakness { board: groove.host, point: groove.point, left })
    }
  }

  weaknesses
}

// The least wood behind a groove, or between it and one in the opposite face.
fn wood_left(fixings: [Fixing], thickness: Length, depth: Length, groove: Fixing) -> Mm {
  proved require depth < thickness and groove.is_grooved and fixings.has(groove)
  claim every low_at: Int, high_at: Int {
    at = if groove.face() is :low { low_at } else { high_at }
    if groove.offset.units <= at <= groove.offset.units + thickness.units {
      result.units <= wood_between(fixings, thickness, depth, groove.host, low_at, high_at)
    }
  }

  claim any low_at: Int, high_at: Int {
    wood_between(fixings, thickness, depth, groove.host, low_at, high_at) == result.units
  }

  opposite = fixings.filter(other => {
    other.host == groove.host and other.is_grooved and other.face() != groove.face()
  })

  spec start = groove.offset.units
  some(nearest) = opposite.min_by(other => (other.offset - groove.offset).abs()) else {
    prove wood_between(fixings, thickness, depth, groove.host, start, start)
      == thickness.units - depth.units
    return thickness - depth
  }

  gap = max((nearest.offset - groove.offset).abs() - thickness, 0)
  left = min(thickness - depth, max(gap, thickness - depth * 2))

  // The board breaks where the two grooves come closest, unless it does behind this one.
  spec near = nearest.offset.units.clamp(start, start + thickness.units)
  spec far = near.clamp(nearest.offset.units, nearest.offset.units + thickness.units)
  spec low_at = if groove.face() is :low { near } else { far }
  spec high_at = if groove.face() is :low { far } else { near }
  prove wood_between(fixings, thickness, depth, groove.host, low_at, high_at) == left.units
    or wood_between(fixings, thickness, depth, groove.host, start, start) == left.units
  left
}

// The weakest place in each board that has one, in the order of the boards.
pub fn weakest_by_board(weaknesses: [Weakness]) -> List<Weakness> {
  weaknesses
    .sorted_by(weakness => weakness.board)
    .chunks_by(weakness => weakness.board)
    .filter_map(places => places.min_by(weakness => weakness.left))
}
