// A program that refused every change would keep every claim, so these tests say, from the rules in
// NOTES.md, which changes have to be accepted.
import ./design { Design, Joint, Joints, Stock }
import ./geometry { Axis, pair }
import ./layout { Layout }
import ./refusal { Refusal }
import ./samples { gallery }

// The rules that these joints break, found by comparing the corners of openings that face each
// other across a board.
fn joint_faults(layout: Layout, stock: Stock, joints: Joints) -> List<Refusal> {
  thickness = layout.thickness
  var faults = List<Refusal>()
  if stock.groove_depth >= thickness { faults.push(:groove_too_deep) }
  for axis in Axis.all {
    for before in layout.openings {
      at = before.clear.on(axis.other()).high
      for after in layout.openings {
        if after.clear.on(axis.other()).low != at + thickness { continue }
        for one in [before.clear.on(axis).low - thickness, before.clear.on(axis).high] {
          for other in [after.clear.on(axis).low - thickness, after.clear.on(axis).high] {
            if (one - other).abs() > thickness { continue }

            both = [joints[pair(axis, one, at)], joints[pair(axis, other, at)]]
            if both.any(joint => joint.through != axis) {
              if one != other { faults.push(:joints_clash) }
            } else if both.all(joint => joint.is_grooved) and stock.groove_depth * 2 >= thickness {
              faults.push(:grooves_meet)
            }
          }
        }
      }
    }
  }

  faults
}

// A change has to be accepted if there's no reason against it, and else refused for one of them.
fn expect_verdict(design: Design, reasons: [Refusal], change: fn(edit Design) fails Refusal) {
  var changed = copy design
  change(edit changed) catch refusal {
    expect reasons.has(refusal)
    return
  }

  expect reasons.is_empty()
}

test "a joint is only refused if it would spoil a board" (seed: u32, joint: Joint) {
  for design in gallery(seed) {
    for point, _ in design.joints {
      var joints = copy design.joints
      joints[point] = joint
      faults = joint_faults(design.layout, design.stock, joints)
      expect_verdict(design, faults, changed => changed.set_joint(point, joint))
    }
  }
}
