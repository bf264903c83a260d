// What the models of changes share: which boards move together, and which rules a result breaks.
import ./boards { Board }
import ./design { Design, Joints, Stock }
import ./geometry { Axis, Point, Side, pair }
import ./layout { Layout, Opening }
import ./refusal { Refusal }
import ./samples { point }

// The rules that these joints break, found by comparing the corners of openings that face each
// other across a board.
pub fn joint_faults(layout: Layout, stock: Stock, joints: Joints) -> List<Refusal> {
  thickness = layout.thickness
  var faults = List<Refusal>()
  if stock.groove_depth >= thickness { faults.push(:groove_too_deep) }
  for axis in Axis.all {
    for before in layout.openings {
      at = before.clear.on(axis.other()).high
      for after in layout.openings {
        if after.clear.on(axis.other()).low != at + thickness { continue }
        for one in [before.clear.on(axis).low - thickness, before.clear.on(axis).high] {
          for other in [after.clear.on(axis).low - thickness, after.clear.on(axis).high] {
            if (one - other).abs() > thickness { continue }

            both = [joints[pair(axis, one, at)], joints[pair(axis, other, at)]]
            if both.any(joint => joint.through != axis) {
              if one != other { faults.push(:joints_clash) }
            } else if both.all(joint => joint.is_grooved) and stock.groove_depth * 2 >= thickness {
              faults.push(:grooves_meet)
            }
          }
        }
      }
    }
  }

  faults
}

// A change has to be accepted if there's no reason against it, and else refused for one of them.
pub fn expect_verdict(design: Design, reasons: [Refusal], change: fn(edit Design) fails Refusal) {
  var changed = copy design
  change(edit changed) catch refusal {
    expect reasons.has(refusal)
    return
  }

  expect reasons.is_empty()
}

fn corner(layout: Layout, opening: Opening, across: Side, up: Side) -> Point {
  point(layout.bounds(opening, :x).end(across), layout.bounds(opening, :y).end(up))
}

// The rules that are broken once each joint has gone with its opening to another layout.
pub fn faults_when_moved(design: Design, layout: Layout, stock: Stock) -> List<Refusal> {
  var joints = Joints(), faults = List<Refusal>()
  for index, was in design.layout.openings {
    for across in Side.all {
      for up in Side.all {
        joint = design.joints[corner(design.layout, was, across, up)]
        now = corner(layout, layout.openings[index], across, up)
        if joints.get_or_insert(now, joint) != joint { faults.push(:joints_differ) }
      }
    }
  }

  faults + joint_faults(layout, stock, joints)
}

// Each corner of each opening has the joint that it had.
pub fn expect_joints_carried(before: Design, after: Design) {
  for index, was in before.layout.openings {
    for across in Side.all {
      for up in Side.all {
        expect after.joints[corner(after.layout, after.layout.openings[index], across, up)]
          == before.joints[corner(before.layout, was, across, up)]
      }
    }
  }
}

// The indexes of the boards that make up one side of an opening.
pub fn wall(
  layout: Layout,
  boards: [Board],
  opening: Opening,
  axis: Axis,
  side: Side,
) -> List<Int> {
  List.filled_by(boards.size, index => index).filter(index => {
    board = boards[index]
    board.axis != axis
      and board.at == layout.bounds(opening, axis).end(side)
      and board.span.overlaps(layout.bounds(opening, board.axis))
  })
}

// The boards that have to move with one: the rest of each wall, and the far wall of a locked
// opening.
pub fn tied_to(design: Design, boards: [Board], first: Int) -> Set<Int> {
  axis = boards[first].axis.other()
  var groups = List<List<Int>>()
  for opening in design.layout.openings {
    walls = Side.all.map(side => wall(design.layout, boards, opening, axis, side))
    if opening.is_locked.on(axis) { groups.push(walls[0] + walls[1]) } else { groups.append(walls) }
  }

  var tied = Set.of([first])
  while groups.find_where(group => group.any(board => tied.has(board))) is some(index) {
    tied.extend(groups.remove(index))
  }

  tied
}
