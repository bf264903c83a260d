// How high a room has to be for the case to be stood up in it.
import ./design { Design }
import ./geometry { Mm }

// Whether the case clears a ceiling, in tenths, both as it's tipped up from its back and once it's
// on its plinth.
spec fn clears(design: Design, ceiling: Int) -> Bool {
  height = design.layout.outside.y.units
  depth = design.stock.depth.units + design.fitting.back.units
  design.fitting.plinth.units + height <= ceiling
    and height * height + depth * depth <= ceiling * ceiling
}

pub fn needed(design: Design) -> Mm {
  // It's the lowest that will do.
  claim clears(design, result.units) and not clears(design, result.units - 1)

  (height, depth) = (design.layout.outside.y, design.alcove.depth)
  square = height.units * height.units + depth.units * depth.units
  root = square.isqrt()
  diagonal = Mm.units(if root * root == square { root } else { root + 1 })
  max(diagonal, design.fitting.plinth + height)
}

pub fn is_too_low(design: Design) -> Bool {
  // There's a warning just when a ceiling is given and the case would hit it.
  claim result == (design.fitting.ceiling > 0 and not clears(design, design.fitting.ceiling.units))

  0 < design.fitting.ceiling < needed(design)
}
