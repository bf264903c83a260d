// Boards that are in line stay so through a new alcove, fitting or stock, unless they're forced
// apart.
import ./design { Design }
import ./geometry { Axis, Length, Pair }
import ./resize
import ./room { alignments, can_fit, thickest_stock }
import ./samples { alcove_for, locked_gallery, thickness_for }

// Two boards may only part if they can't be in line along with all that still are. Two that meet
// aren't parted for the sake of any that don't. Any parting has to be noticed.
fn expect_in_line(design: Design, outside: Pair<Length>, thickness: Length) {
  if not Axis.all.all(axis => can_fit(design, axis, outside.on(axis), thickness)) { return }

  breaks = Pair { x: design.stops(:x), y: design.stops(:y) }
  layout = resize.refit(design.layout, outside, thickness, breaks)
  expect resize.has_parted(design.layout, layout)
    == Axis.all.any(axis => alignments(design, layout, axis).any(each => not each.is_kept))
  for axis in Axis.all {
    pairs = alignments(design, layout, axis)
    for parted in pairs.filter(each => not each.is_kept) {
      held = pairs.filter(each => each.is_kept and (each.meets or not parted.meets)) + [parted]
      expect not can_fit(design, axis, outside.on(axis), thickness, held)
    }
  }
}

test "boards that were in line only part where the locks or the room force it" (
  seed: u32,
  growth: Pair<i8>,
  tenths: u8,
) {
  for design in locked_gallery(seed) {
    expect_in_line(design, alcove_for(growth), thickness_for(tenths))
    expect_in_line(design, design.layout.outside, thickness_for(tenths))
    expect_in_line(design, design.layout.outside, thickest_stock(design))
  }
}
