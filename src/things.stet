// What's kept in an opening, and whether it fits. Things stand side by side, the right way up.
import ./geometry { Length, Mm }

// These limits only keep the arithmetic in range.
pub type Count = Int where 1 <= it <= 100_000
pub type Kg = Decimal(3)
pub type Weight = Kg where 0 <= it <= 100_000

// A row of like things. The sizes and the weight are those of one.
pub data Thing {
  name: Text,
  count: Count,
  width: Length,
  height: Length,
  depth: Length,
  weight: Weight,
}

// Typical figures, which the user can change as he drops one in.
pub const catalogue: List<Thing> = [
  Thing { name: "Records", count: 50, width: 5, height: 315, depth: 315, weight: 0.25 },
  Thing { name: "Wine case", count: 1, width: 500, height: 180, depth: 330, weight: 20 },
  Thing { name: "Paperbacks", count: 10, width: 22, height: 198, depth: 129, weight: 0.25 },
  Thing { name: "Hardbacks", count: 10, width: 35, height: 240, depth: 160, weight: 0.7 },
  Thing { name: "Box files", count: 4, width: 75, height: 370, depth: 245, weight: 2.5 },
  Thing { name: "Other", count: 1, width: 100, height: 100, depth: 100, weight: 1 },
]

pub fn Thing.row_width(self) -> Mm { @width * @count }

pub fn Thing.title(self) -> Text {
  if @count == 1 { @name } else { "{@name} ×{@count}" }
}

// The room that's left over each way, which is negative where there's too little.
pub data Spare { width: Mm, height: Mm, depth: Mm }

pub fn Spare.fits(self) -> Bool { @width >= 0 and @height >= 0 and @depth >= 0 }

pub fn spare(things: [Thing], width: Length, height: Length, depth: Length) -> Spare {
  claim result.fits()
    == (things.sum(thing => thing.width.units * thing.count) <= width.units
      and things.all(thing => thing.height <= height and thing.depth <= depth))

  var left = Spare { width, height, depth }
  for thing in things {
    left.width -= thing.row_width()
    left.height = min(left.height, height - thing.height)
    left.depth = min(left.depth, depth - thing.depth)
  }

  left
}

test "records fit with nothing to spare, and not in a tenth less" {
  records = catalogue[..1]
  expect spare(records, 250, 315, 315) == Spare { width: 0, height: 0, depth: 0 }
  expect spare(records, 250, 315, 315).fits()
  expect not spare(records, 249.9, 315, 315).fits()
}

expect spare(catalogue[..2], 700, 300, 340) == Spare { width: -50, height: -15, depth: 10 }
