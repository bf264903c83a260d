// Checks the sag estimates against a plain model, which follows every load down to the floor.
import random
import ./boards { Parts }
import ./design { Design, Joint, Stock }
import ./geometry { Axis, Length, Mm, Span }
import ./lines { Line, find_lines }
import ./sag { Estimate }
import ./samples { Edit, empty_case, gallery, jointed, point }
import ./things { Thing }

// A shelf between two supports, with the kilograms on it and its sag times EI / g.
data Stretch { level: Mm, clear: Span, kg: F64 = 0, bending: F64 = 0, is_held: Bool = true }

// `waiting` is what each upright has yet to pass on, `landed` is what has reached the floor, and
// `fallen` is what was left in mid-air.
data Model {
  thickness: Mm,
  uprights: List<Line>,
  stretches: List<Stretch>,
  waiting: List<F64>,
  landed: F64 = 0,
  fallen: F64 = 0,
}

fn real(length: Mm) -> F64 { F64(length.units) / 10 }

fn is_near(found: F64, wanted: F64) -> Bool { (found - wanted).abs() <= wanted * 1e-6 }

fn sags(design: Design) -> List<Estimate> { sag.estimates(design, Parts(design).boards) }

fn Model.new(design: Design) -> Model {
  (thickness, uprights) = (design.layout.thickness, find_lines(design.layout, :y))
  var stretches = List<Stretch>()
  for board in Parts(design).boards.filter(board => board.axis is :x and board.at > 0) {
    on_floor = uprights.filter(line => line.span.low == 0 and board.at <= line.span.high)
    between = on_floor.map(line => line.at).filter(at => board.span.low < at < board.span.high)
    supports = [board.span.low] + between + [board.span.high]
    for index in 1..supports.size {
      clear = Span { low: supports[index - 1] + thickness, high: supports[index] }
      stretches.push(Stretch { level: board.at, clear })
    }
  }

  Model { thickness, uprights, stretches, waiting: List.filled(uprights.size, 0.0) }
}

fn Model.load_upright(edit self, at: Mm, level: Mm, kg: F64) {
  index = @uprights.find_where(line => line.has(point(at, level))) else panic("a span has supports")
  @waiting[index] += kg
}

// The textbook's point load, and the law of the lever.
fn Model.load_point(edit self, index: Size, from_left: F64, kg: F64) {
  Stretch { level, clear, .. } = @stretches[index]
  length = real(clear.size())
  near = min(from_left, length - from_left)
  @stretches[index].kg += kg
  @stretches[index].bending += kg * near * (3 * length * length - 4 * near * near) / 48
  @load_upright(clear.low - @thickness, level, kg * (length - from_left) / length)
  @load_upright(clear.high, level, kg * from_left / length)
}

// Spreads a load along a level. What isn't on a span is on top of a support.
fn Model.spread(edit self, level: Mm, over: Span, kg: F64) {
  per_mm = kg / real(over.size())
  var supports = Set<Mm>()
  for index in 0..@stretches.size {
    clear = @stretches[index].clear
    if @stretches[index].level != level { continue }
    supports.extend([clear.low - @thickness, clear.high])

    // Simpson's rule is exact on each half, where a point load's effect is a cubic.
    half = real(clear.size()) / 2
    for start in [0.0, half] {
      from = real(over.low - clear.low).clamp(start, start + half)
      to = real(over.high - clear.low).clamp(start, start + half)
      for (at, sixths) in [(from, 1.0), ((from + to) / 2, 4.0), (to, 1.0)] {
        if from < to { @load_point(index, at, per_mm * (to - from) * sixths / 6) }
      }
    }
  }

  for at in supports {
    covered = min(over.high, at + @thickness) - max(over.low, at)
    if covered > 0 { @load_upright(at, level, per_mm * real(covered)) }
  }
}

// The lowest shelf that runs past an upright that's off the floor. One that's held up comes first.
fn Model.carrier(self, upright: Line) -> Stretch? {
  if upright.span.low == 0 { return none }
  @stretches
    .filter(stretch => {
      upright.has(point(upright.at, stretch.level))
        and stretch.clear.low - @thickness < upright.at < stretch.clear.high
    })
    .min_by(stretch => (not stretch.is_held, stretch.level))
}

fn Model.is_held(self, at: Mm, level: Mm) -> Bool {
  @uprights.any(
    line => line.has(point(at, level)) and (line.span.low == 0 or @carrier(line)?.is_held == true)
  )
}

// Lets each shelf with a loose end give way, and then those that relied on it.
fn Model.give_way(edit self) {
  for _ in 0..@stretches.size {
    for index in 0..@stretches.size {
      Stretch { level, clear, .. } = @stretches[index]
      is_held = @is_held(clear.low - @thickness, level) and @is_held(clear.high, level)
      @stretches[index].is_held = is_held
    }
  }
}

fn Model.settle(edit self) {
  while @waiting.find_max_by(kg => kg) is some(index) and @waiting[index] > 1e-18 {
    (upright, kg) = (copy @uprights[index], replace(edit @waiting[index], 0))
    if @carrier(upright) is some(carrier) {
      @spread(carrier.level, Span { low: upright.at, high: upright.at + @thickness }, kg)
    } else if upright.span.low == 0 {
      @landed += kg
    } else {
      @fallen += kg
    }
  }
}

// Puts a design's own wood and its things on the model, and returns what they weigh.
fn Model.load(edit self, design: Design) -> F64 {
  kg_per_mm = real(design.stock.depth) * real(@thickness) * F64(design.stock.density) / 1e9
  @waiting = @uprights.map(upright => real(upright.span.size()) * kg_per_mm)
  var total = @waiting.sum(kg => kg)
  var loads = @stretches.map(each => (each.level, each.clear, real(each.clear.size()) * kg_per_mm))
  for opening in design.layout.openings {
    (level, room) = (opening.clear.y.low - @thickness, opening.clear.x)
    under = @under(level, room).first() else continue
    for thing in opening.things {
      width = min(thing.width * thing.count, room.size())
      low = (under.middle() - width.div(2, :down)).clamp(room.low, room.high - width)
      loads.push(
        (level, Span { low, high: low + width }, F64(thing.weight.units * thing.count) / 1000)
      )
    }
  }

  for (level, over, kg) in loads {
    @spread(level, over, kg)
    total += kg
  }

  total
}

fn Model.under(self, level: Mm, room: Span) -> List<Span> {
  @stretches
    .filter(each => each.level == level and each.clear.overlaps(room))
    .map(each => each.clear)
}

fn row(width: Length) -> Thing {
  Thing { name: "Load", count: 1, width, height: 100, depth: 100, weight: 50 }
}

fn expect_to_match(take design: Design) {
  // A short row that could be on either of two spans is counted on both, which no real load is. So
  // such an opening is filled from side to side here, and the last test has the short rows.
  var model = Model(design)
  for index, opening in copy design.layout.openings {
    if model.under(opening.clear.y.low - model.thickness, opening.clear.x).size < 2 { continue }
    for _ in opening.things { design.take_out(index) }
    design.drop_in(index, row(opening.size(:x)))
  }

  model.give_way()
  total = model.load(design)
  model.settle()
  expect is_near(model.landed + model.fallen, total)

  (stock, found) = (design.stock, sags(design))
  rigidity = F64(stock.stiffness) * real(stock.depth) * real(model.thickness).powi(3) / 12
  expect found.map(estimate => estimate.span) == model.stretches.map(stretch => stretch.clear)
  for index, estimate in found {
    Stretch { clear, kg, bending, is_held, .. } = model.stretches[index]
    expect is_near(estimate.kg, kg)
    expect is_near(estimate.allowed, real(stock.allowed_sag) * real(clear.size()) / 1000)
    expect (estimate.sag is not none) == is_held
    if estimate.sag is some(sag) { expect is_near(sag, bending * 9.81 / rigidity) }
  }
}

test "every span's load and sag match the model's, on crowded designs" (seed: u32) {
  for design in gallery(seed) { expect_to_match(design) }
}

test "they match for any stock" (steps: List<Edit>, joints: [Joint; 7], stock: Stock) {
  var design = jointed(steps, joints)
  groove_depth = design.stock.groove_depth
  design.refit(design.layout.outside, design.layout.thickness, Stock { ..stock, groove_depth })
  expect_to_match(design)
}

// Dividers that stand on a shelf across the case, with most of the level boards cut at them.
fn stacked(seed: Int) -> Design {
  var design = empty_case(), rng = random.new(seed)
  design.divide(0, :y)
  for _ in 0..8 {
    design.divide(1 + rng.below(design.layout.openings.size - 1), Axis.all[rng.below(2)]) catch _ {}
  }

  for at in design.joints.keys() {
    if rng.chance(0.7) {
      design.set_joint(at, Joint { through: :y }) catch _ {}
    }
  }

  design
}

test "whatever is put on a shelf that has an estimate reaches the floor" (seed: u32) {
  for number in 0..20 {
    design = stacked(Int(seed) * 20 + number)
    var model = Model(design)
    for index, estimate in sags(design) {
      model.stretches[index].is_held = estimate.sag is not none
    }

    for stretch in model.stretches.filter(each => each.is_held) {
      model.spread(stretch.level, stretch.clear, 1)
    }

    model.settle()
    expect model.fallen == 0
  }
}

test "loads and sag match the model's where dividers stand on shelves" (seed: u32) {
  for number in 0..20 { expect_to_match(stacked(Int(seed) * 20 + number)) }
}

test "all of a load reaches the shelf that its dividers stand on" {
  // Two dividers stand on a shelf, and a second shelf between them is cut in two by a third.
  var design = empty_case()
  design.divide(0, :y)
  design.divide(1, :x, 2)
  design.divide(3, :y)
  design.divide(3, :x)
  design.set_joint(point(500, 750), Joint { through: :y })
  before = sags(design)[0].kg

  width: Length = each(0.1, 20, 100, 150, 160, 200, 300, 313.4, 1000)
  design.drop_in(4, row(width))
  added = sags(design)[0].kg - before
  expect added > 50 - 1e-6 and (width < 313.4 or is_near(added, 50))
}
