import ./design { Design, Joint, Stock }
import ./geometry { Length, Span }
import ./sag { Estimate }
import ./samples {
  fitted_gallery, four_square, gallery, grooved_crossing, new_file, point, staggered_grooves,
}
import ./things { Thing, catalogue }

fn grooved() -> Plan {
  var design = four_square()
  design.set_joint(point(500, 500), Joint { through: :y, is_grooved: true })
  design.set_joint(point(500, 0), Joint { through: :x, is_grooved: true })
  design.set_joint(point(0, 1000), Joint { through: :x, is_grooved: true })
  design.drop_in(0, catalogue[0])
  design.drop_in(3, Thing { ..catalogue[1], depth: 335, weight: 200 })
  Plan(design)
}

test "the cut list groups boards by length" {
  expect cut_list(grooved()).lines()[1..] == [
    "Qty  Length  Width  Thick  Boards",
    "  1    1020    330     20  U3",
    "  1    1006    330     20  U1",
    "  1    1000    330     20  S4",
    "  1     986    330     20  U2",
    "  1     980    330     20  S1",
    "  2     486    330     20  S2 S3",
  ]
}

test "each groove has a face and both of its edges" {
  expect grooves(grooved()).lines()[1..] == [
    "Board  Face    Measure from  Start  End  Depth  Takes",
    "U2     left    bottom end      486  506      6  S2",
    "U2     right   bottom end      486  506      6  S3",
    "S1     top     left end        480  500      6  U2",
    "S4     bottom  left end          0   20      6  U1 (a rebate)",
  ]
}

// What follows the table of grooves, which has two lines of heading.
fn groove_warnings(design: Design) -> List<Text> {
  plan = Plan(design)
  grooves(plan)
    .lines()[2 + plan.parts.fixings.count(fixing => fixing.is_grooved)..]
    .map(line => "{line}")
}

test "grooves in both faces are warned of if they leave less than a quarter" {
  expect groove_warnings(grooved_crossing(each(18, 16))).is_empty()
  expect groove_warnings(grooved_crossing(15.9)) == ["WEAK: grooves leave only 3.9 of U2."]
  expect groove_warnings(grooved_crossing(12.7)) == ["WEAK: grooves leave only 0.7 of U2."]
  expect grooved_crossing(12) fails :grooves_meet
}

test "staggered grooves are warned of until they're a quarter of the thickness apart" {
  (step, left): (Mm, Str?) =
    each((0.1, "0.7"), (12.7, "0.7"), (12.8, "0.7"), (15.8, "3.1"), (15.9, none))
  var design = grooved_crossing(12.7)
  shelf = design.layout.bounds(design.layout.openings[0], :x)
  design.move(:x, design.layout.openings[0].clear.y.high, shelf, step * each(1, -1))
  expect groove_warnings(design)
    == if left is some(amount) { ["WEAK: grooves leave only {amount} of U2."] } else { [] }
}

test "grooves that only just miss each other are warned of, with the wood between them" {
  (depth, at, left): (Length, Mm, Str?) = each(
    (9, 1059.1, "0.1"),
    (9, 1061, "2"),
    (9, 1063.4, "4.4"),
    (9, 1063.5, none),
    (6, 1061, none),
    (7, 1061, "4"),
    (14, 1061, "2"),
    (14, 1069, "4"),
  )

  expect groove_warnings(staggered_grooves(depth, at))
    == if left is some(amount) { ["WEAK: grooves leave only {amount} of U2."] } else { [] }
}

test "half-depth grooves that would touch are refused" {
  var design = staggered_grooves(9, 1061)
  expect design.move(
    :x,
    1061,
    design.layout.bounds(design.layout.openings[0], :x),
    -2,
  ) fails :grooves_meet
}

// A shelf across the case, whose left end is in a groove.
fn one_groove(groove_depth: Length) -> Design {
  var design = new_file(1200, 2100)
  design.divide(0, :y)
  design.set_joint(point(0, 1041), Joint { through: :y, is_grooved: true })
  design.set_stock(18, Stock { groove_depth })
  design
}

test "one deep groove is warned of, and each weak board has one line" {
  expect groove_warnings(one_groove(13.5)).is_empty()

  var design = one_groove(13.6)
  expect groove_warnings(design) == ["WEAK: grooves leave only 4.4 of U1."]

  design.set_joint(point(0, 0), Joint { through: :y, is_grooved: true })
  design.set_joint(point(1182, 2082), Joint { through: :x, is_grooved: true })
  expect groove_warnings(design)
    == ["WEAK: grooves leave only 4.4 of U1.", "WEAK: grooves leave only 4.4 of S3."]
}

test "the report says what doesn't fit, and what sags" {
  expect fit_table(grooved()).lines() == [
    "On  Right of  Things       Fit",
    "S1  U1        Records ×50  fits, 230 spare across, 165 above",
    "S3  U2        Wine case    20 too wide, 5 too deep",
  ]
  expect sag_table(grooved()).lines().has("S3           520   480  202.1  SAGS 1.62, over 0.82")
}

test "the report and the picture say that things fit just when they do" (seed: u32) {
  for design in gallery(seed) + fitted_gallery(seed) {
    stocked = design.layout.openings.filter(opening => not opening.things.is_empty())
    verdicts = stocked.map(opening => {
      var right = opening.clear.x.low
      for thing in opening.things { right += thing.width * thing.count }
      right <= opening.clear.x.high and opening.things.all(thing => {
        opening.clear.y.low + thing.height <= opening.clear.y.high
          and thing.depth + design.fitting.back <= design.alcove.depth
      })
    })

    plan = Plan(design)
    expect fit_table(plan).lines()[1..].map(row => row.contains("fits")) == verdicts
    picture = drawing.on_paper(plan, Pair { x: 76, y: 30 })
    expect picture.count("✓") == verdicts.count(fits => fits)
    expect picture.count("✗") == verdicts.count(fits => not fits)
  }
}

// Whether the report has an upright fixed to a span, anywhere but at its ends.
fn has_divider(plan: Plan, estimate: Estimate) -> Bool {
  plan.parts.fixings.any(fixing => {
    foot = Span { low: fixing.point.x, high: fixing.point.x + plan.design.layout.thickness }
    fixing.host == estimate.board and foot.overlaps(estimate.span)
  })
}

test "the sag table quotes the user's figures, and only passes a span that it can vouch for" (
  seed: u32,
) {
  for design in gallery(seed) {
    plan = Plan(design)
    lines = sag_table(plan).lines()
    expect lines[0].contains("{design.stock.stiffness} N/mm² and {design.stock.density} kg/m³")

    (rows, rest) = (lines[2..2 + plan.sags.size], lines[2 + plan.sags.size..])
    for index, estimate in plan.sags {
      is_under = (estimate.sag else F64.infinity()) <= estimate.allowed
      expect rows[index].contains("within") == (is_under and not has_divider(plan, estimate))
      expect rows[index].contains("unsure") == (is_under and has_divider(plan, estimate))
    }

    expect rest.map(line => line.starts_with("Unsure: "))
      == if rows.any(row => row.contains("unsure")) { [true] } else { [] }
  }
}
