// When a case loses room, the opening that's hardest hit loses as little as it can.
import ./geometry { Axis, Pair }
import ./layout { Layout }
import ./resize
import ./room { alignments, can_fit }
import ./samples { locked_gallery, outside_for, thickness_for }

// The percentage of its size that the hardest-hit opening has kept, or would with a tenth more.
fn least_kept(before: Layout, after: Layout, axis: Axis) -> Int {
  List
      .filled_by(before.openings.size, index => {
        (after.openings[index].size(axis).units + 1) * 100 / before.openings[index].size(axis).units
      })
      .min()
    else panic("there's an opening")
}

test "no opening is squeezed harder than the locks and the case's size need" (
  seed: u32,
  growth: Pair<i8>,
  tenths: u8,
) {
  (outside, thickness) = (outside_for(growth), thickness_for(tenths))
  for design in locked_gallery(seed) {
    if not Axis.all.all(axis => can_fit(design, axis, outside.on(axis), thickness)) { continue }

    layout = resize.refit(design.layout, outside, thickness, design.breaks())
    for axis in Axis.all {
      held = alignments(design, layout, axis).filter(each => each.is_kept)
      kept = least_kept(design.layout, layout, axis)
      expect kept >= 100 or not can_fit(design, axis, outside.on(axis), thickness, held, kept + 1)
    }
  }
}
