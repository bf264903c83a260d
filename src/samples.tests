// Designs that several modules' tests start from.
import ./design { Design }
import ./geometry { Mm, Pair, Point }

pub fn point(x: Mm, y: Mm) -> Point { Pair { x, y } }

// The outer boards are at 0 and 1,000 in both directions.
pub fn empty_case() -> Design { Design.new(Pair { x: 1020, y: 1020 }, 20) }

// A divider runs through two shelves at (500, 500). The openings are the bottom left, bottom right,
// top left and top right.
pub fn four_square() -> Design {
  var design = empty_case()
  design.divide(0, :x)
  design.divide(0, :y)
  design.divide(1, :y)
  design
}
