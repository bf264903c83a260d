// The order in which to put the boards together. Every groove is open at the front, so with the
// case on its back, any board can be slid down into place between those that are there.
import ./boards { Fixing, Parts }
import ./design { Design }

// A board to put in, and the joints that can be fixed once it's there.
pub data Step { board: Size, fixings: List<Fixing> }

pub fn steps(parts: Parts) -> List<Step> {
  // Every board is put in exactly once.
  claim result.size == parts.boards.size
  claim every board in 0..parts.boards.size { result.count(step => step.board == board) == 1 }

  // No joint is fixed before both of its boards are there.
  claim every number, step in result {
    every fixing in step.fixings {
      (any earlier in 0..=number { result[earlier].board == fixing.board })
        and (any earlier in 0..=number { result[earlier].board == fixing.host })
    }
  }

  // Every joint between two of the boards is fixed, in just one step, and nothing else is.
  claim every fixing in parts.fixings {
    if fixing.board != fixing.host and max(fixing.board, fixing.host) < parts.boards.size {
      any step in result { step.fixings.has(fixing) }
    }
  }

  claim every number, step in result {
    every fixing in step.fixings {
      parts.fixings.has(fixing)
        and every earlier in 0..number { not result[earlier].fixings.has(fixing) }
    }
  }

  order = board_order(parts)
  prove every i in 0..order.size {
    every j in 0..i { order[i] != order[j] }
  } by {
    has_no_repeats(order)
  }

  prove every board in 0..order.size { order.has(board) }
  planned = List.filled_by(order.size, number => {
    (board, earlier) = (order[number], order[..number])
    fixings = parts.fixings.filter(fixing => {
      (fixing.board == board and earlier.has(fixing.host))
        or (fixing.host == board and earlier.has(fixing.board))
    })

    Step { board, fixings }
  })

  // A joint is fixed as the later of its two boards goes in.
  prove every fixing in parts.fixings {
    if fixing.board != fixing.host and max(fixing.board, fixing.host) < order.size {
      any step in planned { step.fixings.has(fixing) }
    }
  } by {
    prove order.has(fixing.board) and order.has(fixing.host)
  }

  planned
}

// A design's own parts meet that condition, so none of its joints is left unfixed.
pub proof fn fixes_every_joint(design: Design) {
  claim if Parts(design) returns parts and steps(parts) returns planned {
    every fixing in parts.fixings {
      any step in planned { step.fixings.has(fixing) }
    }
  }
}

proof fn has_no_repeats(order: [Size]) {
  require every board in order { order.count(each => each == board) == 1 }
  claim every i in 0..order.size {
    every j in 0..i { order[i] != order[j] }
  }
}

fn board_order(parts: Parts) -> List<Size> {
  claim result.size == parts.boards.size
  claim every board in result { board < parts.boards.size }
  claim every board in 0..parts.boards.size { result.count(each => each == board) == 1 }

  var missing_hosts = List.filled(parts.boards.size, List<Size>())
  for fixing in parts.fixings { missing_hosts[fixing.board].push(fixing.host) }

  var order: List<Size> = List.filled_by(parts.boards.size, board => board)
  for placed in 0..order.size {
    order.swap(placed, placed + choose_next(order[placed..], missing_hosts))
    for edit hosts in missing_hosts { hosts.retain(host => host != order[placed]) }
  }

  order
}

// The position in `waiting` of a board whose ends both have something to be fixed to. If boards end
// on each other in a ring, as in a pinwheel, one of that ring has to go in first and be propped.
fn choose_next(waiting: [Size], missing_hosts: [List<Size>]) -> Size {
  var board = waiting.min_by(each => (missing_hosts[each].size, each)) else panic("a board is left")
  var seen = Set<Size>()
  while missing_hosts[board].first() is some(host) and not seen.has(board) {
    seen.add(board)
    board = host
  }

  waiting.find(board) else panic("a missing host is still waiting")
}
