// The panel that describes whatever is selected.
import extra/term_ui as ui
import extra/tui { Style }
import ./design { Design }
import ./drawing { bad, good, size_label }
import ./geometry { Axis, Mm, Point, Side, mm }
import ./layout { Opening }
import ./plan { Plan }
import ./sag { Estimate }
import ./selection { Target }
import ./wording { side_name }

pub fn show(plan: Plan, target: Target) {
  match target {
    :opening(index) => show_opening(plan, index)
    :board(index) => show_board(plan, index)
    :joint(point) => show_joint(plan, point)
  }
}

fn heading(text: Str) { ui.label(text, style: Style { bold: true }) }

fn show_opening(plan: Plan, index: Size) {
  layout = plan.design.layout
  opening = layout.openings[index]
  heading("Opening {size_label(opening, :x)} × {size_label(opening, :y)}")
  if not opening.things.is_empty() {
    spare = plan.design.spare(opening)
    ui.text(opening.things.map(thing => thing.title()).join(", "))
    ui.text(wording.fit_verdict(spare), style: if spare.fits() { good } else { bad })
  }

  for estimate in plan.sags {
    is_under = plan.parts.boards[estimate.board].at == layout.bounds(opening, :y).low
    if is_under and estimate.span.overlaps(opening.clear.x) { show_sag(plan, estimate) }
  }

  ui.separator()
  heading("Across")
  ui.text(sum_through(plan.design, opening, :x))
  heading("Up")
  ui.text(sum_through(plan.design, opening, :y))
}

// All that a tape crosses in the alcove, laid along the bottom or left of an opening.
fn sum_through(design: Design, opening: Opening, axis: Axis) -> Text {
  Design { layout, fitting, .. } = design
  crossed = layout.in_sum(opening, axis).map(index => layout.openings[index])
  (before, after): (Mm, Mm) = if axis is :x {
    (fitting.left_gap, fitting.right_gap)
  } else {
    (fitting.plinth, fitting.top_gap)
  }

  board = mm(layout.thickness)
  var terms = board + crossed.map(other => " + {size_label(other, axis)} + {board}").join("")
  if before > 0 { terms = "{mm(before)} + {terms}" }
  if after > 0 { terms.add(" + {mm(after)}") }
  case = layout.thickness + crossed.sum(other => other.size(axis) + layout.thickness)
  "{terms} = {mm(before + case + after)}"
}

fn show_sag(plan: Plan, estimate: Estimate) {
  text = "{plan.parts.names[estimate.board]} {wording.sag_verdict(estimate)}"
  style = match estimate.verdict() {
    :within(_) => good
    :unsure(_) => Style {}
    :over(_) | :not_held => bad
  }

  ui.text(text, style: style)
}

fn show_weakest(plan: Plan, board: Size) {
  if plan.weak_boards.first_where(each => each.board == board) is some(weakness) {
    ui.text(wording.weak_warning(plan.parts, [weakness]), style: bad)
  }
}

fn show_board(plan: Plan, index: Size) {
  parts = plan.parts
  board = parts.boards[index]
  heading("{parts.names[index]}, cut to {mm(board.length())}")
  fitting = plan.design.fitting
  ui.text(
    if board.axis is :x {
      "Underside {mm(board.at)} from {if fitting.plinth > 0 { "plinth" } else { "floor" }}"
    } else {
      "Left face {mm(board.at)} from {if fitting.left_gap > 0 { "case's left" } else { "left" }}"
    }
  )
  show_weakest(plan, index)
  for estimate in plan.sags.filter(each => each.board == index) { show_sag(plan, estimate) }

  ui.separator()
  for end in Side.all {
    how = match parts.fixings.first_where(fixing => fixing.board == index and fixing.end == end) {
      some(fixing) if fixing.is_grooved => "sits in {parts.names[fixing.host]}"
      some(fixing) => "butts to {parts.names[fixing.host]}"
      none => "runs through"
    }

    ui.text("Its {side_name(board.axis, end)} end {how}")
  }

  grooves = parts.grooves(index)
  if not grooves.is_empty() { heading("Grooves, from {side_name(board.axis, :low)} end") }
  for groove in grooves {
    ui.label(
      "{mm(groove.offset)} {wording.face_name(parts, groove)} face, for {parts.names[groove.board]}"
    )
  }
}

fn show_joint(plan: Plan, point: Point) {
  parts = plan.parts
  host = parts.host_at(point)
  heading("{parts.names[host]} runs through")
  fixings = parts.fixings_at(point)
  for fixing in fixings {
    how = if fixing.is_grooved {
      "sits in a groove {mm(plan.design.stock.groove_depth)} deep"
    } else {
      "butts against it"
    }

    ui.text("{parts.names[fixing.board]} {how}")
  }

  if plan.weaknesses.any(each => each.point == point) { show_weakest(plan, host) }
  ui.separator()
  for index in [host] + fixings.map(fixing => fixing.board) {
    ui.label("{parts.names[index]} is cut to {mm(parts.boards[index].length())}")
  }
}
