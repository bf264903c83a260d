// The alcove, and the figures that say how the case is fitted into it.
import ./geometry { Length, Mm }

pub data Alcove { width: Length, height: Length, depth: Length }

// A length that may be 0, which means none.
pub type Allowance = Mm where 0 <= it <= 100_000

pub data Fitting {
  left_gap: Allowance = 0,
  right_gap: Allowance = 0,
  top_gap: Allowance = 0,
  plinth: Allowance = 0,   // Its height.
  back: Allowance = 0,     // Its thickness.
  ceiling: Allowance = 0,  // The height of the room.
}
