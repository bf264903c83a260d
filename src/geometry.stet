// Lengths and positions in the front view, whose origin is the case's bottom left corner.

// Millimetres, exact to a tenth, so that sums never drift.
pub type Mm = Decimal(1)

// A length that someone has measured. Its limit of 100 m only keeps the arithmetic in range.
pub type Length = Mm where 0.1 <= it <= 100_000

pub fn mm(length: Mm) -> Text { length.text().without_trailing_zeros() }

// The first few of `count` equal parts of a length, together, to the nearest tenth. This decides
// where the odd tenths fall.
pub fn first_parts(length: Mm, parts: Int, count: Int) -> Mm {
  (length * parts).div(count, :half_up)
}

// Level boards run along x, and uprights along y.
pub type Axis = x | y

pub fn Axis.other(self) -> Axis {
  if self is :x { :y } else { :x }
}

// Low is left or down, and high is right or up.
pub type Side = low | high

pub fn Side.other(self) -> Side {
  if self is :low { :high } else { :low }
}

// One value for each axis, so that a rule is written once for both directions.
pub data Pair<T> { x: T, y: T }

pub fn Pair.on(self, axis: Axis) -> edit T {
  if axis is :x { @x } else { @y }
}

pub fn pair<T>(axis: Axis, take along: T, take across: T) -> Pair<T> {
  if axis is :x { Pair { x: along, y: across } } else { Pair { x: across, y: along } }
}

pub data Span { low: Mm, high: Mm }

pub fn Span.size(self) -> Mm { @high - @low }

pub fn Span.middle(self) -> Mm { (@low + @high).div(2, :down) }

pub fn Span.end(self, side: Side) -> Mm {
  if side is :low { @low } else { @high }
}

// Spans that only touch don't overlap.
pub fn Span.overlaps(self, other: Span) -> Bool { @low < other.high and other.low < @high }

pub type Point = Pair<Mm>
pub type Rect = Pair<Span>
