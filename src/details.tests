import ./design { Joint, Stock }
import ./samples {
  fitted_gallery, four_square, gallery, grooved_crossing, point, staggered_grooves,
}
import ./selection { Mode }
import ./things { Thing, catalogue }

const brackets = ascii_set("[]")

fn panel(plan: Plan, target: Target) -> Text {
  var session = ui.Session.new((200, 40))
  session.render((edit provider) => with ui.View = edit provider { show(plan, target) }).text()
}

test "a board's panel gives its cutting length and its grooves" (seed: u32) {
  plan = Plan(gallery(seed)[0])
  names = plan.parts.names
  for index, board in plan.parts.boards {
    lines = panel(plan, :board(index)).lines().map(line => "{line.trim()}")
    expect lines[0] == "{names[index]}, cut to {mm(board.extent.high - board.extent.low)}"

    grooves = plan.parts.fixings.filter(fixing => fixing.host == index and fixing.is_grooved)
    expect lines.count(line => line.contains("face, for")) == grooves.size
    for groove in grooves {
      guest = plan.parts.boards[groove.board]
      face = side_name(guest.axis, if guest.span.low < board.at { :low } else { :high })
      expect lines.has("{mm(guest.at - board.extent.low)} {face} face, for {names[groove.board]}")
    }
  }
}

test "an opening's sums come to the alcove's size" (seed: u32, axis: Axis) {
  for design in gallery(seed) + fitted_gallery(seed) {
    alcove = if axis is :x { design.alcove.width } else { design.alcove.height }
    for opening in design.layout.openings {
      (terms, total) = sum_through(design, opening, axis).cut_text(" = ")
      sizes = terms.split_text(" + ").filter_map(term => Mm.read(term.trim_chars(brackets)))
      expect sizes.has(opening.size(axis)) and sizes.sum(size => size) == alcove
      expect total == mm(alcove)
    }
  }
}

test "a joint's panel gives the depth of its groove" {
  var design = four_square()
  design.set_stock(20, Stock { groove_depth: 7.5 })
  design.set_joint(point(0, 500), Joint { through: :y, is_grooved: true })
  text = panel(Plan(design), :joint(point(0, 500)))
  expect text.contains("S2 sits in a groove 7.5 deep") and text.contains("S2 is cut to 487.5")
}

test "the panels of a weak board and its weak joints say how much is left, and no others do" {
  var design = grooved_crossing(12.7)
  crossing =
    design.joints.keys().first_where(at => design.joint(at).is_grooved) else panic("one is")
  stagger: Mm = each(0, 5)
  design.move(:x, crossing.y, design.layout.bounds(design.layout.openings[0], :x), stagger)
  design.set_joint(point(0, 0), Joint { through: :y, is_grooved: true })

  plan = Plan(design)
  weak: List<Target> = [
    :board(1),
    :joint(crossing),
    :joint(point(crossing.x, crossing.y + stagger)),
  ]
  for target in Mode.all.flat_map(mode => selection.targets(plan, mode)) {
    text = panel(plan, target)
    expect text.contains("WEAK") == weak.has(target)
    expect text.contains("WEAK: grooves leave only 0.7 of U2.") == weak.has(target)
  }
}

test "a weak joint's panel gives the least that's left in its board" {
  // The groove for a third shelf, far below the other two, leaves 4.
  var design = staggered_grooves(14, 1061)
  design.divide(1, :y)
  design.set_joint(point(591, 520.5), Joint { through: :y, is_grooved: true })
  at: Mm = each(520.5, 1041, 1061)
  expect panel(Plan(design), :joint(point(591, at))).contains("WEAK: grooves leave only 2 of U2.")
}

test "an opening's panel gives the sag of its own shelf alone" {
  var design = four_square()
  design.drop_in(3, Thing { ..catalogue[1], weight: 200 })
  (left, right) = (panel(Plan(design), :opening(2)), panel(Plan(design), :opening(3)))
  expect left.contains("S2 sags") and not left.contains("S3")
  expect right.contains("S3 SAGS") and not right.contains("S2")
}
