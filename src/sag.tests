import random
import ./design { Joint, Stock }
import ./geometry { Length }
import ./samples { Edit, empty_case, four_square, jointed, new_file, point }
import ./things { Thing, catalogue }
import ./weighing { fifty_kg, is_near, sags }
import ./wording

// The figures for the samples' 980 mm shelf, for the formulas in any table of beams.
const rigidity = 8000.0 * 330 * 20 * 20 * 20 / 12
const own_kg = 0.98 * 0.33 * 0.02 * 650

fn spread_sag(kg: F64) -> F64 { 5 * kg * 9.81 * 980 * 980 * 980 / (384 * rigidity) }
fn point_sag(kg: F64) -> F64 { kg * 9.81 * 980 * 980 * 980 / (48 * rigidity) }

fn one_shelf() -> Design {
  var design = empty_case()
  design.divide(0, :y)
  design
}

test "a spread load and a point load match the textbook" {
  (width, wanted): (Length, F64) = each((980, spread_sag(50)), (1, point_sag(50)))
  var design = one_shelf()
  design.drop_in(1, fifty_kg(width))
  [shelf, top] = sags(design) else panic("there are two spans")
  expect is_near(shelf.sag, wanted + spread_sag(own_kg)) and is_near(shelf.kg, 50 + own_kg)
  expect is_near(shelf.allowed, 1.666) and shelf.verdict() is :over(_)
  expect is_near(top.sag, spread_sag(own_kg)) and top.verdict() is :within(_)
}

test "stiffer stock sags less" {
  var design = one_shelf()
  design.set_stock(20, Stock { stiffness: 16_000 })
  expect is_near(sags(design)[0].sag, spread_sag(own_kg) / 2)
}

test "a shelf's own weight follows the stock's density and depth" {
  var design = one_shelf()
  design.set_stock(20, Stock { density: 975, depth: 660 })
  expect is_near(sags(design)[0].kg, own_kg * 3)
  expect is_near(sags(design)[0].sag, spread_sag(own_kg) * 1.5)
}

test "a divider under a shelf halves its span, and a load may be on either half" {
  var design = one_shelf()
  design.divide(0, :x)
  design.drop_in(1, fifty_kg(100))
  expect sags(design).map(estimate => estimate.span.size()) == [480, 480, 980]
  expect sags(design)[..2].all(estimate => is_near(estimate.kg, 50 + own_kg * 480 / 980))
}

test "a divider that stands on a shelf loads it with what the divider carries" {
  var design = one_shelf()
  design.divide(1, :x)
  design.divide(1, :y)
  design.drop_in(3, fifty_kg(100))

  // Against the divider, the middle of the load is 430 along its span of 480.
  on_divider = own_kg * 500 / 980 + own_kg * 480 / 980 / 2 + 50.0 * 430 / 480

  // The formula takes the divider's foot for a point, though it's 20 wide.
  expect is_near(sags(design)[0].sag, point_sag(on_divider) + spread_sag(own_kg), tolerance: 1e-3)
}

test "shelves that end on a divider in mid-air aren't held up" {
  var design = one_shelf()
  design.divide(1, :x)
  design.set_joint(point(500, 500), Joint { through: :y })
  expect sags(design).all(estimate => estimate.sag is not none)  // It hangs from the top.

  design.set_joint(point(500, 1000), Joint { through: :y })
  expect sags(design).count(estimate => estimate.sag is none and estimate.verdict() is :not_held)
    == 4
}

test "adding a load never lessens any sag" (steps: List<Edit>, joints: [Joint; 7], opening: u8) {
  var design = jointed(steps, joints)
  before = sags(design)
  design.drop_in(Int(opening) % design.layout.openings.size, fifty_kg(100))
  for index, after in sags(design) {
    if before[index].sag is some(was) {
      expect after.sag is some(now) and 0 < was * 0.999999 <= now
    }
  }
}

test "a sag is fine up to the limit, and no further" {
  at_limit = Estimate {
    board: 0,
    span: Span { low: 0, high: 1000 },
    kg: 1,
    sag: 1.7,
    allowed: 1.7,
    has_divider: false,
  }

  expect at_limit.verdict() is :within(_)
  expect Estimate { ..at_limit, has_divider: true }.verdict() is :unsure(_)
  expect Estimate { ..at_limit, sag: 1.701, has_divider: each(false, true) }.verdict() is :over(_)
}

// The shelf at 500 is cut by a short divider in mid-air at 750, as is the one above it. A tall
// divider at 370 stands on it, and carries 50 kg on a small shelf to its left.
fn on_unheld_shelf() -> Design {
  var design = one_shelf()
  design.divide(1, :x)
  design.set_size(1, :x, 350)
  design.divide(2, :y)
  design.divide(2, :x)
  design.set_size(2, :x, 360)
  design.divide(1, :y)
  design.drop_in(5, fifty_kg(100))
  for y in [500, 750] { design.set_joint(point(750, Mm(y)), Joint { through: :y }) }
  design
}

test "a shelf isn't held up by a divider that only stands on one which isn't" {
  var design = on_unheld_shelf()
  design.set_joint(point(370, 1000), Joint { through: :y })
  expect sags(design).all(estimate => estimate.sag is none)
}

test "a divider on a shelf that isn't held up hangs from the top, if that runs past it" {
  top = sags(on_unheld_shelf()).last() else panic("there's a top")
  expect top.span.size() == 980 and top.kg > 25 + own_kg and top.verdict() is :over(_)
}

test "two shelves that each carry the divider that the other ends on are held up" {
  var design = one_shelf()
  design.divide(1, :y)
  design.divide(1, :x, 2)
  for at in [point(333.3, 500), point(666.7, 750)] { design.set_joint(at, Joint { through: :y }) }
  expect sags(design).size == 5 and sags(design).all(estimate => estimate.sag is not none)
}

fn verdicts(design: Design) -> List<Text> {
  sags(design).map(estimate => "{estimate.kg.to_fixed(1)} kg, {wording.sag_verdict(estimate)}")
}

test "records that are pushed against a divider bend the shelf that it stands on" {
  var design = new_file(940, 1500)
  design.divide(0, :y)
  design.divide(1, :x)
  design.divide(1, :y)
  design.drop_in(3, catalogue[0])
  expect verdicts(design)[0] == "16.2 kg, SAGS 1.75, over 1.54"
  expect verdicts(design)[1].ends_with("sags 0.16, within 0.75")
}

test "a row between two dividers isn't counted against both" {
  var design = new_file(940, 1500)
  design.divide(0, :y)
  design.divide(1, :x, 2)
  design.divide(3, :y)
  design.drop_in(4, Thing { ..catalogue[5], weight: 5 })
  expect verdicts(design)[0] == "15.3 kg, about 1.44, unsure, limit 1.54"
}

// Spans in a row, on supports that are 1 mm thick.
fn in_a_row(tenths: [Int]) -> List<Beam> {
  var beams = List<Beam>(), at: Mm = 0
  for left, length in tenths {
    between = Span { low: at, high: at + 1 + Mm.units(length) }
    clear = Span { ..between, low: at + 1 }
    beams.push(Beam { board: 0, at: 100, left, right: left + 1, between, clear })
    at = between.high
  }

  beams
}

// Drawn designs seldom have a row that bends a span both by standing on it and through dividers.
test "a row's worst place is found, whatever the supports pass back to the span" (seed: u32) {
  var rng = random.new(seed)
  for _ in 0..20 {
    beams = in_a_row(List.filled_by(3, _ => 1 + rng.below(250)))
    target = rng.below(3)
    most = beams[target].length().powi(3) / 48
    of_uprights = List.filled_by(4, _ => Effect { bending: most * rng.float().powi(3), force: 1 })
    influence = Influence { beams, target, of_uprights }

    room = Span { low: beams[0].clear.low, high: beams[2].clear.high }
    width = Mm.units(1 + rng.below(room.size().units))
    load = Load { force: 1, width, room, under: [0, 1, 2] }
    everywhere = List.filled_by((room.size() - width).units + 1, step => {
      low = room.low + Mm.units(step)
      influence.effect(load.under, Span { low, high: low + width }).bending
    })

    worst = influence.worst_effect(load).bending
    expect everywhere.has(worst) and everywhere.all(bending => bending <= worst * (1 + 1e-9))
  }
}
