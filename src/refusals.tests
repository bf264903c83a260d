// A program that refused every change would keep every claim, so these tests say, from the rules in
// README.md and NOTES.md, which changes have to be accepted.
import random
import ./boards { Board, Parts }
import ./design { Design, Joint, Stock }
import ./evening_model { faults_when_evened }
import ./faults {
  expect_joints_carried, expect_verdict, faults_when_moved, joint_faults, tied_to, wall,
}
import ./fitting { Alcove, Fitting }
import ./geometry { Axis, Length, Mm, Pair, Side, Span, pair }
import ./layout { Layout }
import ./refusal { Refusal }
import ./resize
import ./room { can_fit, thickest_stock }
import ./samples {
  Edit, alcove_for_case, any_fitting, apply, four_square, gallery, locked_gallery, outside_for,
  sitting, thickness_for,
}

test "a joint is only refused if it would spoil a board" (seed: u32, joint: Joint) {
  for design in gallery(seed) {
    for point, _ in design.joints {
      var joints = copy design.joints
      joints[point] = joint
      faults = joint_faults(design.layout, design.stock, joints)
      expect_verdict(design, faults, changed => changed.set_joint(point, joint))
    }
  }
}

// The reasons against giving the case this outside size and stock.
fn faults_when_refitted(
  design: Design,
  outside: Pair<Length>,
  thickness: Length,
  stock: Stock,
) -> List<Refusal> {
  var reasons = List<Refusal>()
  for axis in Axis.all.filter(axis => not can_fit(design, axis, outside.on(axis), thickness)) {
    has_locks = design.layout.openings.any(opening => opening.is_locked.on(axis))
    reasons.push(if has_locks { :locked } else { :no_room })
  }

  if not reasons.is_empty() { return reasons }
  faults_when_moved(design, resize.refit(design.layout, outside, thickness, design.breaks()), stock)
}

fn expect_thickness(design: Design, thickness: Length) {
  stock = Stock { ..design.stock, groove_depth: 0.1 }
  reasons = faults_when_refitted(design, design.layout.outside, thickness, stock)
  expect_verdict(design, reasons, changed => changed.set_stock(thickness, stock))
}

// The case is the alcove less the gaps and the plinth, and is refitted to that size.
fn expect_fit(design: Design, alcove: Alcove, fitting: Fitting) {
  outside: Pair<Length> = Pair {
    x: alcove.width - fitting.left_gap - fitting.right_gap,
    y: alcove.height - fitting.top_gap - fitting.plinth,
  }

  (thickness, board_width) = (design.layout.thickness, alcove.depth - fitting.back)
  var reasons = faults_when_refitted(design, outside, thickness, design.stock)
  if board_width <= 0 { reasons.push(:no_board_width) }
  if fitting.plinth > 0 and board_width - thickness - thickness <= 0 { reasons.push(:no_bearer) }

  expect_verdict(design, reasons, changed => {
    changed.set_alcove(alcove, fitting)
    expect changed.layout == resize.refit(design.layout, outside, thickness, design.breaks())
    expect changed.stock == Stock { ..design.stock, depth: board_width }
    expect_joints_carried(design, changed)
  })
}

test "an alcove and a thickness are accepted if the locks and the joints allow them" (
  seed: u32,
  growth: Pair<i8>,
  tenths: u8,
) {
  for design in locked_gallery(seed) {
    expect_thickness(design, thickness_for(tenths))

    alcove = alcove_for_case(design, outside_for(growth))
    expect_fit(design, alcove, design.fitting)

    var resized = copy design
    resized.set_alcove(alcove, design.fitting) catch _ { continue }
    expect_thickness(resized, thickness_for(tenths))
  }
}

test "gaps, a plinth and a back are accepted if the case can be refitted and no part vanishes" (
  seed: u32,
) {
  var rng = random.new(seed)
  for design in locked_gallery(seed) {
    fitting = any_fitting(edit rng)
    expect_fit(design, design.alcove, fitting)

    // These depths leave the boards no width, or the bearers no length, or else just a tenth.
    for least in [fitting.back, fitting.back + design.layout.thickness * 2] {
      for depth in [least, least + 0.1].filter(each => each > 0) {
        expect_fit(design, Alcove { ..design.alcove, depth }, fitting)
      }
    }
  }
}

test "the thickest stock that fits is accepted, and a tenth more is refused" (seed: u32) {
  for design in locked_gallery(seed) {
    fits = thickest_stock(design)
    for thickness in [fits, fits + 0.1] { expect_thickness(design, thickness) }
  }
}

test "the alcove and the stock that a design already has change nothing" (seed: u32) {
  for design in locked_gallery(seed) {
    var changed = copy design
    changed.set_stock(design.layout.thickness, design.stock)
    expect changed == design
    changed.set_alcove(design.alcove, design.fitting)
    expect changed == design
  }
}

// Why an opening can't be divided by boards at these positions, which are in order.
fn faults_when_split(design: Design, index: Size, axis: Axis, positions: [Mm]) -> List<Refusal> {
  var layout = copy design.layout
  opening = design.layout.openings[index]
  if opening.is_locked.on(axis) { return [:locked] }

  bounds = layout.bounds(opening, axis)
  walls = [bounds.low] + positions + [bounds.high]
  for number in 1..walls.size {
    if walls[number] - walls[number - 1] <= layout.thickness { return [:no_room] }
  }

  var joints = copy design.joints
  for at in reverse positions {
    layout.split(index, axis, at)
    for side in Side.all {
      end = pair(axis, at, layout.bounds(opening, axis.other()).end(side))
      _ = joints.get_or_insert(end, Joint { through: axis })
    }
  }

  joint_faults(layout, design.stock, joints)
}

fn faults_when_extended(design: Design, board: Board, side: Side) -> List<Refusal> {
  layout = design.layout
  beyond = layout.openings.find_where(opening => {
    across = opening.clear.on(board.axis.other())
    layout.bounds(opening, board.axis).end(side.other()) == board.span.end(side)
      and across.overlaps(Span { low: board.at, high: board.at + layout.thickness })
  }) else return [:nothing_beyond]

  faults_when_split(design, beyond, board.axis.other(), [board.at])
}

// A board can go if the openings on its two faces pair off, and none is locked against it.
fn faults_when_removed(design: Design, board: Board) -> List<Refusal> {
  layout = design.layout
  faces = Side.all.map(side => layout.openings.filter(opening => {
    layout.bounds(opening, board.axis.other()).end(side) == board.at
      and layout.bounds(opening, board.axis).overlaps(board.span)
  }))

  if faces.any(face => face.is_empty()) { return [:outer_board] }

  var faults = List<Refusal>()
  spans = faces.map(face => Set.of(face.map(opening => opening.clear.on(board.axis))))
  if spans[0] != spans[1] { faults.push(:carries_boards) }
  if faces.any(face => face.any(opening => opening.is_locked.on(board.axis.other()))) {
    faults.push(:locked)
  }

  faults
}

fn faults_when_pushed(design: Design, boards: [Board], index: Int, distance: Mm) -> List<Refusal> {
  (layout, axis) = (design.layout, boards[index].axis.other())
  outer = [Mm.units(0), layout.last_position(axis)]
  if outer.has(boards[index].at) { return [:outer_board] }
  if distance == 0 { return [] }

  tied = tied_to(design, boards, index)
  var faults = List<Refusal>(), openings = copy layout.openings
  if tied.any(
    board => not outer[0] < boards[board].at + distance < outer[1] or outer.has(boards[board].at)
  ) {
    faults.push(:no_room)
    if tied.any(board => boards[board].at != boards[index].at) { faults.push(:locked) }
  }

  for number, was in layout.openings {
    edit span = openings[number].clear.on(axis)
    if tied.has(wall(layout, boards, was, axis, :low)[0]) { span.low += distance }
    if tied.has(wall(layout, boards, was, axis, :high)[0]) { span.high += distance }
    if span.size() <= 0 { faults.push(:no_room) }
  }

  if not faults.is_empty() { return faults }
  faults_when_moved(design, Layout.of(layout.outside, layout.thickness, openings), design.stock)
}

// An opening can be sized if either of its walls can move without the other.
fn faults_when_sized(design: Design, index: Size, axis: Axis, size: Mm) -> List<Refusal> {
  (boards, opening) = (Parts(design).boards, design.layout.openings[index])
  growth = size - opening.size(axis)
  if growth == 0 { return [] }

  walls = Side.all.map(side => wall(design.layout, boards, opening, axis, side)[0])
  low = faults_when_pushed(design, boards, walls[0], -growth)
  high = faults_when_pushed(design, boards, walls[1], growth)
  if tied_to(design, boards, walls[0]).has(walls[1]) { return low + high + [:locked] }
  if low.is_empty() or high.is_empty() { [] } else { low + high }
}

// The reasons against a change to the boards. Other edits have their own tests, above.
fn faults_of(design: Design, step: Edit) -> List<Refusal>? {
  (boards, openings) = (Parts(design).boards, design.layout.openings)
  match step {
    :divide(opening, axis, number) => {
      (index, count) = (Int(opening) % openings.size, Int(number) % 3 + 1)
      bounds = design.layout.bounds(openings[index], axis)
      positions = List.filled_by(
        count,
        at => bounds.low + (bounds.size() * (at + 1)).div(count + 1, :half_up),
      )
      faults_when_split(design, index, axis, positions)
    }
    :set_size(opening, axis, size) =>
      faults_when_sized(design, Int(opening) % openings.size, axis, Mm.units(50) * (Int(size) + 1))
    :even_out(opening, axis) => faults_when_evened(design, Int(opening) % openings.size, axis)
    :move(number, distance) =>
      faults_when_pushed(design, boards, Int(number) % boards.size, Mm.units(50) * Int(distance))
    :extend(number, side) => faults_when_extended(design, boards[Int(number) % boards.size], side)
    :remove(number) => faults_when_removed(design, boards[Int(number) % boards.size])
    :set_joint(_, _)
      | :lock(_, _)
      | :resize_case(_)
      | :set_thickness(_)
      | :restock(_)
      | :drop_in(_, _) => none
  }
}

test "adding, sizing, moving and removing are accepted unless a rule is against them" (
  seed: u32,
  last_steps: List<Edit>,
) {
  var design = four_square()
  for step in sitting(Int(seed)) + last_steps {
    if faults_of(design, step) is some(faults) {
      expect_verdict(design, faults, changed => apply(edit changed, step))
    }

    apply(edit design, step) catch _ {}
  }
}
