import ./bench { Groove, Piece, expect_to_fill }
import ./design { Stock }
import ./geometry { Length }
import ./samples { empty_case, four_square, gallery, point }

fn lengths(design: Design, axis: Axis) -> List<Mm> {
  cut_boards(design, axis).map(board => board.length())
}

test "a corner's choice moves a thickness from one board to the other" {
  var design = empty_case()
  expect lengths(design, :y) == [1020, 1020] and lengths(design, :x) == [980, 980]
  design.set_joint(point(0, 1000), Joint { through: :x })
  expect lengths(design, :y) == [1000, 1020] and lengths(design, :x) == [980, 1000]
  design.set_joint(point(0, 1000), Joint { through: :x, is_grooved: true })
  expect lengths(design, :y) == [1006, 1020] and lengths(design, :x) == [980, 1000]
}

test "the board that stops at a crossing becomes two" {
  var design = four_square()
  expect lengths(design, :y) == [1020, 980, 1020] and lengths(design, :x) == [980, 480, 480, 980]
  design.set_joint(point(500, 500), Joint { through: :x, is_grooved: true })
  expect lengths(design, :y) == [1020, 486, 486, 1020] and lengths(design, :x) == [980, 980, 980]
}

test "a groove is measured from the board's cut end, which may itself be in a groove" {
  var design = four_square()
  design.set_joint(point(500, 500), Joint { through: :y, is_grooved: true })
  design.set_joint(point(500, 0), Joint { through: :x, is_grooved: true })
  grooves = Parts(design).grooves(1)
  expect grooves.map(groove => (groove.face(), groove.offset)) == [(:low, 486), (:high, 486)]
}

test "a new thickness changes every length that it affects" {
  var design = four_square()
  design.toggle_lock(0, :x)
  design.set_stock(25.5, design.stock)
  expect lengths(design, :y) == [1020, 969, 1020] and lengths(design, :x) == [969, 480, 463.5, 969]
}

fn expect_sound(design: Design) {
  parts = Parts(design)
  thickness = design.layout.thickness
  pieces = List.filled_by(parts.boards.size, index => {
    board = parts.boards[index]
    grooves = parts.grooves(index).map(groove => Groove {
      face: groove.face(),
      span: Span { low: groove.offset, high: groove.offset + thickness },
      depth: design.stock.groove_depth,
    })

    across = Span { low: board.at, high: board.at + thickness }
    Piece { axis: board.axis, outline: pair(board.axis, board.extent, across), grooves }
  })

  expect_to_fill(design.layout, pieces)
}

test "every board is in one piece, and they go together with no gap or overlap" (seed: u32) {
  for design in gallery(seed) { expect_sound(design) }
}

test "grooves from both faces are refused just when they'd part the board" {
  // The stock is 20 thick, and the board that stops is on both sides of a crossing at (500, 500).
  stagger: Mm = each(-20.1, -20, -5, 0, 0.1, 19.9, 20, 20.1)
  groove_depth: Length = each(9.9, 10, 19.9)
  through = each(Axis.all)
  var design = four_square()
  design.set_joint(point(500, 500), Joint { through })
  design.move(through.other(), 500, Span { low: 0, high: 500 }, stagger)
  design.set_stock(20, Stock { groove_depth: 1 })
  for along in [500, 500 + stagger] {
    design.set_joint(pair(through, along, 500), Joint { through, is_grooved: true })
  }

  deeper = Stock { groove_depth }
  if groove_depth >= 10 and stagger.abs() <= 20 {
    expect design.set_stock(20, deeper) fails :grooves_meet
  } else {
    design.set_stock(20, deeper)
    expect_sound(design)
  }
}
