// A whole bookcase, and the changes that can be made to it. A refused change alters nothing.
import ./fitting { Alcove, Fitting }
import ./geometry { Axis, Length, Mm, Pair, Point, Side, Span, first_parts, pair }
import ./layout { Layout, Opening, is_even, keeps_locks, keeps_locks_in_place, only_moves_along }
import ./movement { find_moves }
import ./refusal { Refusal }
import ./resize { Breaks }
import ./things { Spare, Thing }

// A figure from a material's data sheet. The limit only keeps the arithmetic in range.
pub type Figure = Int where 1 <= it <= 1_000_000

// What every board has in common, apart from the layout's thickness. The defaults suit plywood.
pub data Stock {
  depth: Length = 330,  // The width of the boards, which leaves out the back.
  groove_depth: Length = 6,
  stiffness: Figure = 8000,   // The modulus of elasticity, in N/mm².
  density: Figure = 650,      // In kg/m³.
  allowed_sag: Length = 1.7,  // For each metre of span.
}

// Where an upright meets a level board. The one that runs along `through` continues, and the other
// stops against it, or sits in a groove in it.
pub data Joint { through: Axis, is_grooved: Bool = false }

// There's a joint at each corner of each opening, under the positions of its two boards.
pub type Joints = Map<Point, Joint>

pub type Design {
  pub readonly layout: Layout,
  pub readonly stock: Stock,
  pub readonly joints: Joints,
  pub readonly fitting: Fitting,
  pub readonly alcove: Alcove,
}
  // The case, the back, the plinth and the gaps add up to the alcove.
  claim @fitting.left_gap.units + @layout.outside.x.units + @fitting.right_gap.units
    == @alcove.width.units
  claim @fitting.plinth.units + @layout.outside.y.units + @fitting.top_gap.units
    == @alcove.height.units
  claim @stock.depth.units + @fitting.back.units == @alcove.depth.units
  // A plinth has room for bearers between its two rails.
  claim if @fitting.plinth > 0 { @layout.thickness.units * 2 < @stock.depth.units }
  // No groove goes right through its board.
  claim @stock.groove_depth < @layout.thickness
  // Where two boards meet a third within a thickness of each other, it runs through both joints,
  // and their grooves leave some wood between them.
  claim every axis: Axis { keeps_near_joints(@joints, axis, @layout.thickness, @stock) }
  // So do the grooves of one joint that has a board on each face.
  claim every point, joint in @joints {
    if joint.is_grooved and @stock.groove_depth * 2 >= @layout.thickness {
      not (@layout.is_met(point, joint.through, :low)
        and @layout.is_met(point, joint.through, :high))
    }
  }

spec fn keeps_near_joints(joints: Joints, axis: Axis, thickness: Mm, stock: Stock) -> Bool {
  every low, _ in joints {
    every high, _ in joints { can_coexist(joints, low, high, axis, thickness, stock) }
  }
}

spec fn can_coexist(
  joints: Joints,
  low: Point,
  high: Point,
  axis: Axis,
  thickness: Mm,
  stock: Stock,
) -> Bool {
  is_near =
    low.on(axis.other()) == high.on(axis.other()) and 0 < high.on(axis) - low.on(axis) <= thickness
  (some(first), some(second)) = (joints.get(low), joints.get(high)) else return true
  not is_near
    or (first.through == axis
      and second.through == axis
      and not (first.is_grooved and second.is_grooved and stock.groove_depth * 2 >= thickness))
}

// An empty case, whose sides run from the floor to the top.
pub fn Design.new(outside: Pair<Length>, thickness: Length, stock: Stock = Stock {}) -> Design {
  layout = Layout.new(outside, thickness)
  joints = Map.of(corners(layout), point => (point, Joint { through: :y }))
  Design.of(layout, stock, joints, Fitting {})
}

pub fn Design.of(
  take layout: Layout,
  stock: Stock,
  take joints: Joints,
  fitting: Fitting,
) -> Design {
  claim if succeeds {
    result.layout == layout
      and result.stock == stock
      and result.joints == joints
      and result.fitting == fitting
  }

  if stock.groove_depth >= layout.thickness { fail Refusal.groove_too_deep }
  if fitting.plinth > 0 and stock.depth <= layout.thickness * 2 { fail Refusal.no_bearer }
  if Set.of(corners(layout)) != Set.of(joints.keys()) { fail Refusal.wrong_joints }
  check_near_joints(joints, :x, layout.thickness, stock)
  check_near_joints(joints, :y, layout.thickness, stock)
  for point, joint in joints {
    if joint.is_grooved
        and grooves_can_meet(layout.thickness, stock)
        and layout.is_met(point, joint.through, :low)
        and layout.is_met(point, joint.through, :high) {
      fail Refusal.grooves_meet
    }
  }

  alcove = alcove_around(layout.outside, stock.depth, fitting) else fail Refusal.too_large
  Design { layout, stock, joints, fitting, alcove }
}

fn alcove_around(outside: Pair<Length>, depth: Length, fitting: Fitting) -> Alcove? {
  Alcove {
    width: try Length.of(fitting.left_gap + outside.x + fitting.right_gap),
    height: try Length.of(fitting.plinth + outside.y + fitting.top_gap),
    depth: try Length.of(depth + fitting.back),
  }
}

// The alcove is still as it was measured, and the case is fitted into it in the same way.
spec fn keeps_fitting(before: Design, after: Design) -> Bool {
  after.alcove == before.alcove and after.fitting == before.fitting
}

// Four points for each opening, in the order of the openings.
fn corners(layout: Layout) -> List<Point> {
  var points = List<Point>()
  for opening in layout.openings {
    (across, up) = (layout.bounds(opening, :x), layout.bounds(opening, :y))
    for x in [across.low, across.high] {
      for y in [up.low, up.high] { points.push(Pair { x, y }) }
    }
  }

  points
}

fn grooves_can_meet(thickness: Length, stock: Stock) -> Bool { stock.groove_depth * 2 >= thickness }

// Boards that meet a line from opposite sides, within a thickness of each other, share its wood.
// Those on one side are always further apart than that.
fn check_near_joints(joints: Joints, axis: Axis, thickness: Length, stock: Stock) {
  claim succeeds == keeps_near_joints(joints, axis, thickness, stock)

  points = joints.keys().sorted_by(point => (point.on(axis.other()), point.on(axis)))

  // The points are in order and all differ, so those that are near one come straight after it.
  prove every i in 0..points.size {
    every j in i..points.size {
      points[i].on(axis.other()) < points[j].on(axis.other())
        or (points[i].on(axis.other()) == points[j].on(axis.other())
          and points[i].on(axis) <= points[j].on(axis))
    }
  }

  prove every i in 0..points.size {
    every j in 0..i { points[i] != points[j] }
  }

  for index, low in points {
    invariant every done in 0..index {
      every other in 0..points.size {
        can_coexist(joints, points[done], points[other], axis, thickness, stock)
      }
    }

    for next in index + 1..points.size {
      invariant every other in 0..next {
        can_coexist(joints, low, points[other], axis, thickness, stock)
      }

      high = points[next]
      is_in_line = low.on(axis.other()) == high.on(axis.other())
      if not is_in_line or high.on(axis) - low.on(axis) > thickness { break }

      (first, second) = (joints[low], joints[high])
      if first.through != axis or second.through != axis { fail Refusal.joints_clash }
      if first.is_grooved and second.is_grooved and grooves_can_meet(thickness, stock) {
        fail Refusal.grooves_meet
      }
    }
  }
}

pub fn Design.joint(self, point: Point) -> Joint {
  @joints.get(point) else panic("every corner of an opening has a joint")
}

// Every joint is a break in the boards that don't run through it.
pub fn Design.breaks(self) -> Breaks {
  var breaks = Breaks {}
  for point, joint in @joints {
    if joint.through is :x { breaks.in_uprights.add(point) } else { breaks.in_levels.add(point) }
  }

  breaks
}

pub fn Design.set_joint(edit self, point: Point, joint: Joint) {
  claim @layout == old @layout
  claim keeps_fitting(old self, self)
  claim if fails { identical(self, old self) }

  var joints = copy @joints
  joints[point] = joint
  self = Design.of(copy @layout, @stock, joints, @fitting)
}

pub fn Design.toggle_lock(edit self, index: Size, axis: Axis) { @layout.toggle_lock(index, axis) }

pub fn Design.drop_in(edit self, index: Size, thing: Thing) {
  @layout.set_things(index, @layout.openings[index].things + [thing])
}

// Takes out whatever was last dropped into an opening.
pub fn Design.take_out(edit self, index: Size) {
  var rest = copy @layout.openings[index].things
  _ = rest.pop() else fail Refusal.empty_opening
  @layout.set_things(index, rest)
}

pub fn Design.spare(self, opening: Opening) -> Spare {
  // Things fit just when they go between the faces of the boards, and don't stick out in front.
  claim result.fits()
    == (opening.clear.x.low.units + opening.things.sum(thing => thing.width.units * thing.count)
        <= opening.clear.x.high.units
      and every thing in opening.things {
        opening.clear.y.low.units + thing.height.units <= opening.clear.y.high.units
          and thing.depth <= @stock.depth
      })

  things.spare(opening.things, opening.size(:x), opening.size(:y), @stock.depth)
}

// Every joint that's still there is made as it was.
spec fn keeps_joints(before: Joints, after: Joints) -> Bool {
  every point, joint in after { not before.has(point) or before.get(point) == joint }
}

// Divides an opening's width or height into equal parts, to the nearest tenth, with `count` boards.
pub fn Design.divide(edit self, index: Size, axis: Axis, count: Size = 1) {
  claim keeps_joints(old @joints, @joints)
  claim keeps_locks(old @layout.openings, @layout.openings)
  claim keeps_fitting(old self, self)
  claim if fails { identical(self, old self) }

  var layout = copy @layout
  bounds = layout.bounds(layout.openings[index], axis)
  for number in reverse 0..count {
    layout.split(index, axis, bounds.low + first_parts(bounds.size(), number + 1, count + 1))
  }

  self = @redrawn(layout, Joint { through: axis })
}

// Adds a board in line with one that runs along `axis`, across the opening past its end.
pub fn Design.extend(edit self, axis: Axis, end: Point, side: Side) {
  claim keeps_joints(old @joints, @joints)
  claim keeps_locks(old @layout.openings, @layout.openings)
  claim keeps_fitting(old self, self)
  claim if fails { identical(self, old self) }

  var layout = copy @layout
  at = end.on(axis.other())
  index = layout.openings.find_where(opening => {
    across = layout.bounds(opening, axis.other())
    layout.bounds(opening, axis).end(side.other()) == end.on(axis) and across.low < at < across.high
  }) else fail Refusal.nothing_beyond

  layout.split(index, axis.other(), at)
  self = @redrawn(layout, Joint { through: axis.other() })
}

// Takes out the board that runs along `axis` between two joints.
pub fn Design.remove(edit self, axis: Axis, at: Mm, span: Span) {
  claim keeps_joints(old @joints, @joints)
  claim keeps_locks_in_place(old @layout.openings, @layout.openings)
  claim keeps_fitting(old self, self)
  claim if fails { identical(self, old self) }

  var layout = copy @layout
  if at == 0 or at == layout.last_position(axis.other()) { fail Refusal.outer_board }
  while layout.opening_before(axis, at, span) is some(index) { layout.join(index, axis.other()) }
  self =
    Design.of(layout, @stock, Map.of(corners(layout), point => (point, @joint(point))), @fitting)
}

// This design with more boards in it, whose new joints are all alike.
fn Design.redrawn(self, layout: Layout, new_joint: Joint) -> Design {
  Design.of(
    layout,
    @stock,
    Map.of(corners(layout), point => (point, @joints.get(point) else new_joint)),
    @fitting,
  )
}

// Moves the board that runs along `axis` between two joints.
pub fn Design.move(edit self, axis: Axis, at: Mm, span: Span, distance: Mm) {
  claim keeps_locks(old @layout.openings, @layout.openings)
  claim keeps_fitting(old self, self)
  claim if fails { identical(self, old self) }

  index = @layout.opening_before(axis, at, span) else fail Refusal.outer_board
  direction = axis.other()  // A shelf moves up or down, and a divider sideways.
  layout = resize.shift(@layout, index, direction, :high, distance, @breaks())
  self = @moved_to(layout, @stock, @fitting)
}

// Moves the board above or to the right of an opening, or the other one if that can't move.
pub fn Design.set_size(edit self, index: Size, axis: Axis, size: Length) {
  claim keeps_locks(old @layout.openings, @layout.openings)
  claim keeps_fitting(old self, self)
  claim if fails { identical(self, old self) }

  growth = size - @layout.openings[index].size(axis)
  if growth == 0 { return }
  self = @stretched(index, axis, :high, growth) catch first {
    @stretched(index, axis, :low, -growth) catch second {
      fail if first is :outer_board { second } else { first }
    }
  }
}

fn Design.stretched(self, index: Size, axis: Axis, side: Side, distance: Mm) -> Design {
  layout = resize.shift(@layout, index, axis, side, distance, @breaks())

  // If locks tie its two boards together, the opening has moved and not grown.
  if layout.openings[index].size(axis) == @layout.openings[index].size(axis) { fail Refusal.locked }
  @moved_to(layout, @stock, @fitting)
}

// Evens out the unlocked widths in an opening's Across sum (x), or the heights in its Up sum (y).
pub fn Design.even_out(edit self, index: Size, axis: Axis) {
  claim if succeeds { is_even(@layout, index, axis) }
  claim only_moves_along(old @layout.openings, @layout.openings, axis)
  claim keeps_locks(old @layout.openings, @layout.openings)
  claim keeps_fitting(old self, self)
  claim if fails { identical(self, old self) }

  layout = resize.even_out(@layout, index, axis, @breaks())
  self = @moved_to(layout, @stock, @fitting)
}

// Changes what the boards are made of. The case keeps its width and height.
pub fn Design.set_stock(edit self, thickness: Length, stock: Stock) {
  claim if succeeds { @layout.thickness == thickness and @stock == stock }
  claim @layout.outside == old @layout.outside and @fitting == old @fitting
  claim keeps_locks(old @layout.openings, @layout.openings)
  claim if fails { identical(self, old self) }

  layout = resize.refit(@layout, @layout.outside, thickness, @breaks())
  self = @moved_to(layout, stock, @fitting)
}

// Changes the alcove, or how the case is fitted into it. The case takes whatever room is left.
pub fn Design.set_alcove(edit self, alcove: Alcove, fitting: Fitting) {
  claim if succeeds { @alcove == alcove and @fitting == fitting }
  claim @layout.thickness == old @layout.thickness
  claim if @layout.outside == old @layout.outside { @layout == old @layout }
  claim keeps_locks(old @layout.openings, @layout.openings)
  claim if fails { identical(self, old self) }

  outside: Pair<Length> = Pair {
    x: Length.of(alcove.width - fitting.left_gap - fitting.right_gap) else fail Refusal.no_room,
    y: Length.of(alcove.height - fitting.plinth - fitting.top_gap) else fail Refusal.no_room,
  }

  depth = Length.of(alcove.depth - fitting.back) else fail Refusal.no_board_width
  layout = if outside == @layout.outside {
    copy @layout
  } else {
    resize.refit(@layout, outside, @layout.thickness, @breaks())
  }

  self = @moved_to(layout, Stock { ..@stock, depth }, fitting)
}

// Carries each joint to its place in a layout that has the same openings.
fn Design.moved_to(self, layout: Layout, stock: Stock, fitting: Fitting) -> Design {
  var joints = Joints()
  for move in find_moves(@layout, layout, :y) {  // Every joint is at the end of an upright edge.
    for end in Side.all {
      joint = @joint(move.was.end(end))
      if joints.get_or_insert(move.now.end(end), joint) != joint { fail Refusal.joints_differ }
    }
  }

  Design.of(layout, stock, joints, fitting)
}
