// Checks the sag estimates against a plain model, which follows every load down to the floor.
import random
import ./boards { Parts }
import ./design { Design, Joint, Stock }
import ./geometry { Axis, Length, Mm, Span }
import ./lines { Line, find_lines }
import ./samples { Edit, empty_case, fitted_gallery, gallery, jointed, point }
import ./weighing { fifty_kg, is_near, sags }
import ./wording

// A shelf between two supports, with the kilograms on it and its sag times EI / g.
data Stretch { level: Mm, clear: Span, kg: F64 = 0, bending: F64 = 0, is_held: Bool = true }

// Which shelf takes a divider's load, and how far along each span its sag is measured.
data Setup { loads_highest: Bool = false, along: F64 = 0.5 }

// `waiting` is what each upright has yet to pass on, `landed` is what has reached the floor, and
// `fallen` is what was left in mid-air.
data Model {
  setup: Setup,
  thickness: Mm,
  uprights: List<Line>,
  stretches: List<Stretch>,
  waiting: List<F64>,
  landed: F64 = 0,
  fallen: F64 = 0,
}

// A row of things on a level, which may stand anywhere in its room.
data Row { level: Mm, room: Span, width: Mm, kg: F64 }

fn real(length: Mm) -> F64 { F64(length.units) / 10 }

// Every board is narrower than the alcove is deep, by the back's thickness.
fn board_width(design: Design) -> F64 { real(design.alcove.depth - design.fitting.back) }

fn Model.new(design: Design, setup: Setup = Setup {}) -> Model {
  (thickness, uprights) = (design.layout.thickness, find_lines(design.layout, :y))
  var stretches = List<Stretch>()
  for board in Parts(design).boards.filter(board => board.axis is :x and board.at > 0) {
    on_floor = uprights.filter(line => line.span.low == 0 and board.at <= line.span.high)
    between = on_floor.map(line => line.at).filter(at => board.span.low < at < board.span.high)
    supports = [board.span.low] + between + [board.span.high]
    for index in 1..supports.size {
      clear = Span { low: supports[index - 1] + thickness, high: supports[index] }
      stretches.push(Stretch { level: board.at, clear })
    }
  }

  Model { setup, thickness, uprights, stretches, waiting: List.filled(uprights.size, 0.0) }
}

fn Model.upright_at(self, at: Mm, level: Mm) -> Size {
  @uprights.find_where(line => line.has(point(at, level))) else panic("a span has supports")
}

fn Model.load_upright(edit self, at: Mm, level: Mm, kg: F64) {
  @waiting[@upright_at(at, level)] += kg
}

// The textbook's point load.
fn point_bending(length: F64, from_left: F64, along: F64 = 0.5) -> F64 {
  (left, right) = (min(from_left, length * along), length - max(from_left, length * along))
  left * right * (length * length - left * left - right * right) / (6 * length)
}

// The supports share a load by the law of the lever.
fn Model.load_point(edit self, index: Size, from_left: F64, kg: F64) {
  Stretch { level, clear, .. } = @stretches[index]
  length = real(clear.size())
  @stretches[index].kg += kg
  @stretches[index].bending += kg * point_bending(length, from_left, @setup.along)
  @load_upright(clear.low - @thickness, level, kg * (length - from_left) / length)
  @load_upright(clear.high, level, kg * from_left / length)
}

// Spreads a load along a level. What isn't on a span is on top of a support.
fn Model.spread(edit self, level: Mm, over: Span, kg: F64) {
  per_mm = kg / real(over.size())
  var supports = Set<Mm>()
  for index in 0..@stretches.size {
    clear = @stretches[index].clear
    if @stretches[index].level != level { continue }
    supports.extend([clear.low - @thickness, clear.high])

    // Simpson's rule is exact on each side of the place that's measured, where a point load's
    // effect is a cubic.
    length = real(clear.size())
    for (start, end) in [(0.0, length * @setup.along), (length * @setup.along, length)] {
      from = real(over.low - clear.low).clamp(start, end)
      to = real(over.high - clear.low).clamp(start, end)
      for (at, sixths) in [(from, 1.0), ((from + to) / 2, 4.0), (to, 1.0)] {
        if from < to { @load_point(index, at, per_mm * (to - from) * sixths / 6) }
      }
    }
  }

  for at in supports {
    covered = min(over.high, at + @thickness) - max(over.low, at)
    if covered > 0 { @load_upright(at, level, per_mm * real(covered)) }
  }
}

// The lowest or highest shelf that runs past an upright that's off the floor. One that's held up
// comes first.
fn Model.carrier(self, upright: Line) -> Stretch? {
  if upright.span.low == 0 { return none }
  @stretches
    .filter(stretch => {
      upright.has(point(upright.at, stretch.level))
        and stretch.clear.low - @thickness < upright.at < stretch.clear.high
    })
    .min_by(
      stretch => (not stretch.is_held, stretch.level * if @setup.loads_highest { -1 } else { 1 })
    )
}

fn Model.is_held(self, at: Mm, level: Mm) -> Bool {
  @uprights.any(
    line => line.has(point(at, level)) and (line.span.low == 0 or @carrier(line)?.is_held == true)
  )
}

// Lets each shelf with a loose end give way, and then those that relied on it.
fn Model.give_way(edit self) {
  for _ in 0..@stretches.size {
    for index in 0..@stretches.size {
      Stretch { level, clear, .. } = @stretches[index]
      is_held = @is_held(clear.low - @thickness, level) and @is_held(clear.high, level)
      @stretches[index].is_held = is_held
    }
  }
}

fn Model.settle(edit self) {
  while @waiting.find_max_by(kg => kg) is some(index) and @waiting[index] > 1e-18 {
    (upright, kg) = (copy @uprights[index], replace(edit @waiting[index], 0))
    if @carrier(upright) is some(carrier) {
      @spread(carrier.level, Span { low: upright.at, high: upright.at + @thickness }, kg)
    } else if upright.span.low == 0 {
      @landed += kg
    } else {
      @fallen += kg
    }
  }
}

// The model of a design with nothing in it, which bears its own wood.
fn unstocked(design: Design, setup: Setup = Setup {}) -> Model {
  var model = Model(design, setup)
  model.give_way()
  kg_per_mm = board_width(design) * real(model.thickness) * F64(design.stock.density) / 1e9
  model.waiting = model.uprights.map(upright => real(upright.span.size()) * kg_per_mm)
  var total = model.waiting.sum(kg => kg)
  for stretch in copy model.stretches {
    model.spread(stretch.level, stretch.clear, real(stretch.clear.size()) * kg_per_mm)
    total += real(stretch.clear.size()) * kg_per_mm
  }

  model.settle()
  expect is_near(model.landed + model.fallen, total)
  model
}

// The rows that aren't on the bottom board.
fn rows(design: Design) -> List<Row> {
  design.layout.openings
    .flat_map(opening => opening.things.map(thing => Row {
      level: opening.clear.y.low - design.layout.thickness,
      room: opening.clear.x,
      width: min(thing.width * thing.count, opening.size(:x)),
      kg: F64(thing.weight.units * thing.count) / 1000,
    }))
    .filter(row => row.level > 0)
}

// This model with more rows on it, each with its left end at a position.
fn Model.bearing(self, placed: [(Row, Mm)]) -> Model {
  var model = copy self
  for (row, low) in placed {
    model.spread(row.level, Span { low, high: low + row.width }, row.kg)
  }

  model.settle()
  expect is_near(model.landed + model.fallen, @landed + @fallen + placed.sum(((row, _)) => row.kg))
  model
}

// How much a kilogram on each upright bends each stretch.
fn bending_by_upright(design: Design) -> List<List<F64>> {
  var weightless = Model(design)
  weightless.give_way()
  List.filled_by(weightless.uprights.size, index => {
    var model = copy weightless
    model.waiting[index] = 1
    model.settle()
    model.stretches.map(stretch => stretch.bending)
  })
}

// How much a kilogram on each tenth of a row's room bends the target. It's empty if none does.
fn Model.bending_by_tenth(self, row: Row, target: Size, by_upright: [List<F64>]) -> List<F64> {
  var tenths = List<F64>()
  for index, stretch in @stretches {
    clear = stretch.clear
    if stretch.level != row.level or not clear.overlaps(row.room) { continue }
    left = by_upright[@upright_at(clear.low - @thickness, row.level)][target]
    right = by_upright[@upright_at(clear.high, row.level)][target]
    if index != target and left == 0 and right == 0 { continue }

    tenths.grow_to(row.room.size().units, 0)
    (length, start, size) = (real(clear.size()), clear.low.units, clear.size().units)
    first = max(row.room.low, clear.low - @thickness).units
    for tenth in first..min(row.room.high, clear.high + @thickness).units {
      middle = (F64(tenth - start) + 0.5) / 10
      var bending = left + (right - left) * middle.clamp(0, length) / length
      if index == target and 0 <= tenth - start < size {
        edges = point_bending(length, middle - 0.05) + point_bending(length, middle + 0.05)
        bending += (edges + 4 * point_bending(length, middle)) / 6
      }

      tenths[tenth - row.room.low.units] = bending
    }
  }

  tenths
}

// Slides a row all the way across its room, a tenth at a time, to see where it does most harm.
fn Row.worst_place(self, tenths: [F64]) -> Mm {
  width = @width.units
  var gain = 0.0, most = 0.0, worst = 0
  for head in width..tenths.size {
    gain += tenths[head] - tenths[head - width]
    if gain > most {
      most = gain
      worst = head - width + 1
    }
  }

  @room.low + Mm.units(worst)
}

fn rigidity(design: Design) -> F64 {
  F64(design.stock.stiffness) * board_width(design) * real(design.layout.thickness).powi(3) / 12
}

fn expect_to_match(design: Design) {
  (model, by_upright, found) = (unstocked(design), bending_by_upright(design), sags(design))
  expect found.map(estimate => estimate.span) == model.stretches.map(stretch => stretch.clear)
  for index, estimate in found {
    placed = rows(design)
      .map(row => (row, row.worst_place(model.bending_by_tenth(row, index, by_upright))))
    Stretch { clear, kg, bending, is_held, .. } = model.bearing(placed).stretches[index]
    expect is_near(estimate.kg, kg)
    expect is_near(estimate.allowed, real(design.stock.allowed_sag) * real(clear.size()) / 1000)
    expect (estimate.sag is not none) == is_held
    if estimate.sag is some(sag) { expect is_near(sag, bending * 9.81 / rigidity(design)) }
  }
}

// A design with more rows in it, from a sliver to one that's too wide. An opening over several
// spans also gets a row that fills it.
fn stocked(take design: Design, seed: Int) -> Design {
  var rng = random.new(seed)
  stretches = Model(design).stretches
  for index, opening in copy design.layout.openings {
    room = opening.clear.x
    level = opening.clear.y.low - design.layout.thickness
    if stretches.count(each => each.level == level and each.clear.overlaps(room)) > 1 {
      design.drop_in(index, fifty_kg(room.size()))
      design.drop_in(index, fifty_kg(Mm.units(1 + rng.below(room.size().units))))
    } else if rng.chance(0.4) {
      design.drop_in(index, fifty_kg(Mm.units(1 + rng.below(room.size().units * 5 / 4))))
    }
  }

  design
}

test "every span's load and sag match the model's, on crowded designs" (seed: u32) {
  for design in gallery(seed) { expect_to_match(stocked(design, seed)) }
}

test "loads and sag match the model's with a back, which bears nothing, and on a plinth" (
  seed: u32,
) {
  for design in fitted_gallery(seed) { expect_to_match(stocked(design, seed)) }
}

test "loads and sag match the model's for any stock" (
  steps: List<Edit>,
  joints: [Joint; 7],
  stock: Stock,
) {
  var design = jointed(steps, joints)
  groove_depth = design.stock.groove_depth
  design.set_stock(design.layout.thickness, Stock { ..stock, groove_depth })
  expect_to_match(stocked(design, 0))
}

// Dividers that stand on a shelf across the case, with most of the level boards cut at them.
fn stacked(seed: Int) -> Design {
  var design = empty_case(), rng = random.new(seed)
  design.divide(0, :y)
  for _ in 0..8 {
    design.divide(1 + rng.below(design.layout.openings.size - 1), Axis.all[rng.below(2)]) catch _ {}
  }

  for at in design.joints.keys() {
    if rng.chance(0.7) {
      design.set_joint(at, Joint { through: :y }) catch _ {}
    }
  }

  design
}

test "whatever is put on a shelf that has an estimate reaches the floor" (seed: u32) {
  for number in 0..20 {
    design = stacked(Int(seed) * 20 + number)
    var model = Model(design)
    for index, estimate in sags(design) {
      model.stretches[index].is_held = estimate.sag is not none
    }

    for stretch in model.stretches.filter(each => each.is_held) {
      model.spread(stretch.level, stretch.clear, 1)
    }

    model.settle()
    expect model.fallen == 0
  }
}

test "loads and sag match the model's where dividers stand on shelves" (seed: u32) {
  for number in 0..20 {
    expect_to_match(stocked(stacked(Int(seed) * 20 + number), number))
  }
}

// Things are often pushed to one end.
fn Row.any_place(self, edit rng: random.Rng) -> Mm {
  play = @room.size() - @width
  @room.low + [0, play, Mm.units(rng.below(play.units + 1))][rng.below(3)]
}

test "wherever the rows are slid, no span sags more than its estimate" (seed: u32) {
  var rng = random.new(seed)
  for drawn in gallery(seed) + List.filled_by(10, number => stacked(Int(seed) * 10 + number)) {
    design = stocked(drawn, seed)
    (model, found) = (unstocked(design), sags(design))
    for _ in 0..8 {
      loaded = model.bearing(rows(design).map(row => (row, row.any_place(edit rng))))
      for index, estimate in found {
        sag = estimate.sag else continue
        expect loaded.stretches[index].bending * 9.81 / rigidity(design) <= sag * (1 + 1e-6)
      }
    }
  }
}

test "a span that says within sags no more anywhere, whichever shelf takes a divider's load" (
  seed: u32,
) {
  var rng = random.new(seed)
  for drawn in gallery(seed) + List.filled_by(10, number => stacked(Int(seed) * 10 + number)) {
    design = stocked(drawn, seed)
    found = sags(design)
    for number in 0..8 {
      model =
        unstocked(design, Setup { loads_highest: number % 2 == 0, along: 0.3 + rng.float() * 0.4 })
      loaded = model.bearing(rows(design).map(row => (row, row.any_place(edit rng))))
      for index, estimate in found {
        if not wording.sag_verdict(estimate).contains("within") { continue }
        sag = estimate.sag else panic("it has a figure")

        // Rows are placed to a tenth, so the worst place may be half a tenth from the middle.
        slack = 1e-6 + (0.2 / real(estimate.span.size())).powi(2)
        expect loaded.stretches[index].bending * 9.81 / rigidity(design) <= sag * (1 + slack)
      }
    }
  }
}

test "all of a load reaches the shelf that its dividers stand on, and only once" {
  // Two dividers stand on a shelf, and a second shelf between them is cut in two by a third.
  var design = empty_case()
  design.divide(0, :y)
  design.divide(1, :x, 2)
  design.divide(3, :y)
  design.divide(3, :x)
  design.set_joint(point(500, 750), Joint { through: :y })
  before = sags(design)[0].kg

  width: Length = each(0.1, 20, 100, 150, 160, 200, 300, 313.4, 1000)
  design.drop_in(4, fifty_kg(width))
  expect is_near(sags(design)[0].kg - before, 50)
}
