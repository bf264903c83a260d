// Designs that several modules' tests start from.
import ./boards { Parts }
import ./design { Design, Joint }
import ./geometry { Axis, Length, Mm, Pair, Point, Side }

pub fn point(x: Mm, y: Mm) -> Point { Pair { x, y } }

// The outer boards are at 0 and 1,000 in both directions.
pub fn empty_case() -> Design { Design.new(Pair { x: 1020, y: 1020 }, 20) }

// A divider runs through two shelves at (500, 500). The openings are the bottom left, bottom right,
// top left and top right.
pub fn four_square() -> Design {
  var design = empty_case()
  design.divide(0, :x)
  design.divide(0, :y)
  design.divide(1, :y)
  design
}

// Sizes are multiples of 5 mm, so that boards often line up or nearly do.
pub type Edit =
  | divide(opening: u8, Axis, count: u8)
  | set_joint(joint: u8, Joint)
  | lock(opening: u8, Axis)
  | set_size(opening: u8, Axis, size: u8)
  | move(board: u8, distance: i8)
  | extend(board: u8, Side)
  | remove(board: u8)
  | refit(growth: i8, tenths_thick: u8)

pub fn apply(edit design: Design, step: Edit) {
  count = design.layout.openings.size
  boards = Parts(design).boards
  match step {
    :divide(opening, axis, number) => design.divide(Int(opening) % count, axis, number % 3 + 1)
    :set_joint(number, joint) =>
      design.set_joint(design.joints.keys()[Int(number) % design.joints.size], joint)
    :lock(opening, axis) => design.toggle_lock(Int(opening) % count, axis)
    :set_size(opening, axis, size) =>
      design.set_size(Int(opening) % count, axis, Mm.units(50) * (Int(size) + 1))
    :move(number, distance) => {
      board = boards[Int(number) % boards.size]
      design.move(board.axis, board.at, board.span, Mm.units(50) * Int(distance))
    }
    :extend(number, side) => {
      board = boards[Int(number) % boards.size]
      design.extend(board.axis, board.end(side), side)
    }
    :remove(number) => {
      board = boards[Int(number) % boards.size]
      design.remove(board.axis, board.at, board.span)
    }
    :refit(growth, tenths) => {
      size: Length = Mm.units(10_200 + Int(growth) * 50)
      design.refit(Pair { x: size, y: size }, Mm.units(100 + Int(tenths)), design.stock)
    }
  }
}

// The design that these edits make. Those that are refused are passed over, as a user would.
pub fn drawn(steps: [Edit]) -> Design {
  var design = four_square()
  for step in steps {
    apply(edit design, step) catch _ {}
  }

  design
}

// The same, with every joint that can be changed chosen afresh.
pub fn jointed(steps: [Edit], joints: [Joint; 7]) -> Design {
  var design = drawn(steps)
  for index, point in design.joints.keys() {
    design.set_joint(point, joints[index % 7]) catch _ {}
  }

  design
}
