import ./design { Joint }
import ./samples { empty_case, four_square, gallery, point }
import ./things { Thing, catalogue }

fn grooved() -> Plan {
  var design = four_square()
  design.set_joint(point(500, 500), Joint { through: :y, is_grooved: true })
  design.set_joint(point(500, 0), Joint { through: :x, is_grooved: true })
  design.set_joint(point(0, 1000), Joint { through: :x, is_grooved: true })
  design.drop_in(0, catalogue[0])
  design.drop_in(3, Thing { ..catalogue[1], depth: 335, weight: 200 })
  Plan(design)
}

test "the cut list groups boards by length" {
  expect cut_list(grooved()).lines()[1..] == [
    "Qty  Length  Width  Thick  Boards",
    "  1    1020    330     20  U3",
    "  1    1006    330     20  U1",
    "  1    1000    330     20  S4",
    "  1     986    330     20  U2",
    "  1     980    330     20  S1",
    "  2     486    330     20  S2 S3",
  ]
}

test "each groove has a face and both of its edges" {
  expect grooves(grooved()).lines()[1..] == [
    "Board  Face    Measure from  Start  End  Depth  Takes",
    "U2     left    bottom end      486  506      6  S2",
    "U2     right   bottom end      486  506      6  S3",
    "S1     top     left end        480  500      6  U2",
    "S4     bottom  left end          0   20      6  U1 (a rebate)",
  ]
}

test "a pinwheel's steps say what to prop, and when it's fixed" {
  var design = empty_case()
  design.set_joint(point(0, 0), Joint { through: :x, is_grooved: true })
  design.set_joint(point(1000, 1000), Joint { through: :x })
  expect assembly_order(Parts(design)).lines()[2..] == [
    "  1. Stand U1 (1006) on its back edge.",
    "     Prop its bottom end until S1 is in.",
    "  2. Put in S2 (1000).",
    "     Butt the left end of S2 to U1's right face, 986 from its bottom end.",
    "  3. Put in U2 (1000).",
    "     Butt the top end of U2 to S2's bottom face, 980 from its left end.",
    "  4. Put in S1 (1000).",
    "     Glue the bottom end of U1 into S1's top groove, 0 from its left end.",
    "     Butt the right end of S1 to U2's left face, 0 from its bottom end.",
    "  5. Check that the diagonals match, and slide the case into the alcove.",
  ]
}

test "the sheets say what doesn't fit, and what sags" {
  expect fit_table(grooved()).lines() == [
    "On  Right of  Things       Fit",
    "S1  U1        Records ×50  fits, 230 spare across, 165 above",
    "S3  U2        Wine case    20 too wide, 5 too deep",
  ]
  expect sag_table(grooved()).lines().has("S3           520   480  202.1  SAGS 1.62, over 0.82")
}

test "the sheets and the picture say that things fit just when they do" (seed: u32) {
  for design in gallery(seed) {
    stocked = design.layout.openings.filter(opening => not opening.things.is_empty())
    verdicts = stocked.map(opening => {
      var right = opening.clear.x.low
      for thing in opening.things { right += thing.width * thing.count }
      right <= opening.clear.x.high and opening.things.all(thing => {
        opening.clear.y.low + thing.height <= opening.clear.y.high
          and thing.depth <= design.stock.depth
      })
    })

    plan = Plan(design)
    expect fit_table(plan).lines()[1..].map(row => row.contains("fits")) == verdicts
    picture = drawing.on_paper(plan, Pair { x: 76, y: 30 })
    expect picture.count("✓") == verdicts.count(fits => fits)
    expect picture.count("✗") == verdicts.count(fits => not fits)
  }
}

test "the sag table quotes the user's figures, and warns of any sag over his limit" (seed: u32) {
  for design in gallery(seed) {
    plan = Plan(design)
    lines = sag_table(plan).lines()
    expect lines[0].contains("{design.stock.stiffness} N/mm² and {design.stock.density} kg/m³")
    expect lines[2..].map(row => row.contains("within"))
      == plan.sags.map(estimate => (estimate.sag else F64.infinity()) <= estimate.allowed)
  }
}
