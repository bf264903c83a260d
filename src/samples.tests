// Designs that several modules' tests start from.
import random { Rng }
import ./boards { Parts }
import ./design { Design, Joint, Stock }
import ./fitting { Alcove, Allowance, Fitting }
import ./geometry { Axis, Length, Mm, Pair, Point, Side }
import ./things { Kg, Thing }

pub fn point(x: Mm, y: Mm) -> Point { Pair { x, y } }

// The openings' widths (x) or heights (y), in the order of their indexes.
pub fn sizes(design: Design, axis: Axis) -> List<Mm> {
  design.layout.openings.map(opening => opening.size(axis))
}

// The outer boards are at 0 and 1,000 in both directions.
pub fn empty_case() -> Design { Design.new(Pair { x: 1020, y: 1020 }, 20) }

// What a new file holds once its alcove has been measured.
pub fn new_file(width: Length, height: Length) -> Design {
  Design.new(Pair { x: width, y: height }, 18)
}

// A divider runs through two shelves at (500, 500). The openings are the bottom left, bottom right,
// top left and top right.
pub fn four_square() -> Design {
  var design = empty_case()
  design.divide(0, :x)
  design.divide(0, :y)
  design.divide(1, :y)
  design
}

// A divider, U2, with a shelf on each side, in 6 mm grooves that face each other. The 18 mm stock
// is then changed for another.
pub fn grooved_crossing(thickness: Length) -> Design {
  var design = new_file(1200, 2100)
  design.divide(0, :x)
  for bay in [0, 1] { design.divide(bay, :y) }
  design.set_joint(point(591, 1041), Joint { through: :y, is_grooved: true })
  design.set_stock(thickness, design.stock)
  design
}

// The same in 18 mm stock, with the right shelf at 1041 and the left one at another height.
pub fn staggered_grooves(groove_depth: Length, left_shelf: Mm) -> Design {
  var design = grooved_crossing(18)
  design.move(:x, 1041, design.layout.bounds(design.layout.openings[0], :x), left_shelf - 1041)
  design.set_stock(18, Stock { groove_depth })
  design
}

// Sizes are multiples of 5 mm, so that boards often line up or nearly do.
pub type Edit =
  | divide(opening: u8, Axis, count: u8)
  | set_joint(joint: u8, Joint)
  | lock(opening: u8, Axis)
  | set_size(opening: u8, Axis, size: u8)
  | even_out(opening: u8, Axis)
  | move(board: u8, distance: i8)
  | extend(board: u8, Side)
  | remove(board: u8)
  | resize_case(growth: Pair<i8>)
  | set_thickness(tenths: u8)
  | restock(Stock)
  | drop_in(opening: u8, Thing)

pub fn outside_for(growth: Pair<i8>) -> Pair<Length> {
  Pair { x: Mm.units(10_200 + Int(growth.x) * 50), y: Mm.units(10_200 + Int(growth.y) * 50) }
}

pub fn thickness_for(tenths: u8) -> Length { Mm.units(100 + Int(tenths)) }

// The alcove that leaves the case this outside size, with the fitting that it has.
pub fn alcove_for_case(design: Design, outside: Pair<Length>) -> Alcove {
  Alcove {
    ..design.alcove,
    width: design.fitting.left_gap + outside.x + design.fitting.right_gap,
    height: design.fitting.plinth + outside.y + design.fitting.top_gap,
  }
}

pub fn resize_case(edit design: Design, outside: Pair<Length>) {
  design.set_alcove(alcove_for_case(design, outside), design.fitting)
}

pub fn apply(edit design: Design, step: Edit) {
  count = design.layout.openings.size
  boards = Parts(design).boards
  match step {
    :divide(opening, axis, number) => design.divide(Int(opening) % count, axis, number % 3 + 1)
    :set_joint(number, joint) =>
      design.set_joint(design.joints.keys()[Int(number) % design.joints.size], joint)
    :lock(opening, axis) => design.toggle_lock(Int(opening) % count, axis)
    :set_size(opening, axis, size) =>
      design.set_size(Int(opening) % count, axis, Mm.units(50) * (Int(size) + 1))
    :even_out(opening, axis) => design.even_out(Int(opening) % count, axis)
    :move(number, distance) => {
      board = boards[Int(number) % boards.size]
      design.move(board.axis, board.at, board.span, Mm.units(50) * Int(distance))
    }
    :extend(number, side) => {
      board = boards[Int(number) % boards.size]
      design.extend(board.axis, board.end(side), side)
    }
    :remove(number) => {
      board = boards[Int(number) % boards.size]
      design.remove(board.axis, board.at, board.span)
    }
    :resize_case(growth) => resize_case(edit design, outside_for(growth))
    :set_thickness(tenths) => design.set_stock(thickness_for(tenths), design.stock)
    :restock(stock) => design.set_stock(design.layout.thickness, stock)
    :drop_in(opening, thing) => design.drop_in(Int(opening) % count, thing)
  }
}

// The design that these edits make. Those that are refused are passed over, as a user would.
pub fn drawn(steps: [Edit]) -> Design {
  var design = four_square()
  for step in steps {
    apply(edit design, step) catch _ {}
  }

  design
}

// The same, with every joint that can be changed chosen afresh.
pub fn jointed(steps: [Edit], joints: [Joint; 7]) -> Design {
  var design = drawn(steps)
  for index, point in design.joints.keys() {
    design.set_joint(point, joints[index % 7]) catch _ {}
  }

  design
}

fn any_byte(edit rng: Rng) -> u8 { u8(rng.below(256)) }

fn any_axis(edit rng: Rng) -> Axis { Axis.all[rng.below(2)] }

fn any_length(edit rng: Rng, most: Int) -> Length { Mm.units(1 + rng.below(most * 10)) }

fn any_stock(edit rng: Rng) -> Stock {
  Stock {
    depth: any_length(edit rng, 600),
    groove_depth: any_length(edit rng, 20),
    stiffness: 1000 + rng.below(20_000),
    density: 300 + rng.below(900),
    allowed_sag: any_length(edit rng, 5),
  }
}

fn any_thing(edit rng: Rng) -> Thing {
  Thing {
    name: "Box",
    count: 1 + rng.below(4),
    width: any_length(edit rng, 200),
    height: any_length(edit rng, 300),
    depth: any_length(edit rng, 400),
    weight: Kg.units(rng.below(30_000)),
  }
}

// Most moves are short, so that shelves are often staggered by about a thickness.
fn any_edit(edit rng: Rng) -> Edit {
  target = any_byte(edit rng)
  match rng.below(21) {
    0..=2 => :divide(target, any_axis(edit rng), u8(rng.below(2)))
    3..=7 => :set_joint(target, Joint { through: any_axis(edit rng), is_grooved: rng.chance(0.6) })
    8 | 9 => :lock(target, any_axis(edit rng))
    10 => :set_size(target, any_axis(edit rng), u8(rng.below(100)))
    11..=13 => :move(target, i8(rng.below(13) - 6))
    14 => :extend(target, Side.all[rng.below(2)])
    15 => :remove(target)
    16 => :resize_case(Pair { x: i8(rng.below(121) - 60), y: i8(rng.below(121) - 60) })
    17 => :set_thickness(any_byte(edit rng))
    18 => :restock(any_stock(edit rng))
    else => :drop_in(target, any_thing(edit rng))
  }
}

// A long sitting at the drawing board. Generated lists of edits are mostly short, and a quick test
// run tries very few of them, so they seldom bring locks, grooves and staggered shelves together.
pub fn sitting(seed: Int) -> List<Edit> {
  var rng = random.new(seed)
  List.filled_by(53, _ => any_edit(edit rng))
}

// Several crowded designs, each with its own alcove, stock and things.
pub fn gallery(seed: u32) -> List<Design> {
  List.filled_by(6, number => drawn(sitting(Int(seed) * 6 + number)))
}

fn any_allowance(edit rng: Rng, most: Int) -> Allowance {
  if rng.chance(0.3) { 0 } else { any_length(edit rng, most) }
}

pub fn any_fitting(edit rng: Rng) -> Fitting {
  Fitting {
    left_gap: any_allowance(edit rng, 60),
    right_gap: any_allowance(edit rng, 60),
    top_gap: any_allowance(edit rng, 60),
    plinth: any_allowance(edit rng, 150),
    back: any_allowance(edit rng, 20),
    ceiling: any_allowance(edit rng, 4000),
  }
}

// The gallery, fitted into alcoves up to four times as wide, with gaps, plinths and backs.
pub fn fitted_gallery(seed: u32) -> List<Design> {
  var designs = gallery(seed), rng = random.new(seed)
  for edit design in designs {
    (width, height) =
      (design.alcove.width * (1 + rng.below(4)), design.alcove.height * (1 + rng.below(2)))
    design.set_alcove(Alcove { ..design.alcove, width, height }, any_fitting(edit rng)) catch _ {}
  }

  designs
}

// Five bays, with boards across them at a few positions. Many are in line, and only some of those
// meet. The bays lie side by side or one above the other.
pub fn in_bays(seed: Int) -> Design {
  var design = empty_case(), rng = random.new(seed)
  axis = any_axis(edit rng)
  design.divide(0, axis.other(), 4)
  for bay in 0..5 {
    for step in reverse 1..7 {
      if rng.chance(0.6) { continue }
      design.divide(bay, axis)
      design.set_size(bay, axis, Mm(step * 140))
    }
  }

  design
}

// The gallery and some designs in bays, with up to half of the sizes locked besides.
pub fn locked_gallery(seed: u32) -> List<Design> {
  var designs = gallery(seed) + List.filled_by(6, number => in_bays(Int(seed) * 6 + number))
  var rng = random.new(seed)
  for number, edit design in designs {
    for index in 0..design.layout.openings.size {
      for axis in Axis.all {
        if rng.below(10) < number % 6 { design.toggle_lock(index, axis) }
      }
    }
  }

  designs
}

test "the gallery has crowded designs, with uncommon stock and dividers that stand on shelves" {
  designs = gallery(0) + gallery(1)
  expect designs.count(design => design.layout.openings.size >= 10) >= 6
  expect designs.any(design => design.layout.outside.x != design.layout.outside.y)
  expect designs.any(design => design.stock.groove_depth * 2 >= design.layout.thickness)
  expect designs.any(design => design.stock.density != Stock {}.density)
  expect designs.any(design => {
    Parts(design).boards.any(board => board.axis is :y and board.span.low > 0)
  })
}

test "most of the fitted gallery has gaps, a plinth and a back" {
  fittings = (fitted_gallery(0) + fitted_gallery(1)).map(design => design.fitting)
  expect fittings.count(fitting => fitting.left_gap > 0) >= 4
  expect fittings.count(fitting => fitting.plinth > 0) >= 4
  expect fittings.count(fitting => fitting.back > 0) >= 4
}
