// Puts the assembly order into words.
import ./assembly { Step }
import ./boards { Parts }
import ./design { Design }
import ./extras { Extra }
import ./geometry { mm }
import ./plan { Plan }
import ./wording { face_name, side_name }

pub fn assembly_order(plan: Plan) -> Text {
  var text = "Build it on its back, sliding each board down into place. Each mark is for a\n"
  text.add("board's left or bottom face.\n")
  steps = assembly.steps(plan.parts).map(step => board_step(plan.parts, step))
  for index, lines in steps + last_steps(plan.design) {
    text.add("{numbered(index)} {lines.join("\n     ")}\n")
  }

  text
}

// The lines of each step that comes after the boards.
fn last_steps(design: Design) -> List<List<Text>> {
  (panels, plinth, fillers) = (extras.panels(design), extras.plinth(design), extras.fillers(design))
  if panels.is_empty() and plinth.is_empty() and fillers.is_empty() {
    return [["Check that the diagonals match, and slide the case into the alcove."]]
  }

  var steps: List<List<Text>> = [["Check that the diagonals match."]]
  if not panels.is_empty() {
    steps.push(with_parts("Turn the case over, keeping it square, and fix the back.", panels))
  }

  place = "{mm(design.fitting.left_gap)} from the left wall"
  if plinth.is_empty() {
    steps.push(["Stand the case up, and slide it into the alcove, {place}."])
  } else {
    steps.push(with_parts("Make the plinth, with every part on edge.", plinth))
    steps.push(["Set the plinth {place} and {mm(design.fitting.back)} from the rear wall."])
    steps.push(["Stand the case up, and put it on the plinth, {place}."])
  }

  if not fillers.is_empty() {
    steps.push(with_parts("Scribe the fillers, and fit them.", fillers))
  }

  steps
}

fn with_parts(heading: Text, parts: [Extra]) -> List<Text> {
  [heading] + parts.map(part => {
    title = "{part.name} ({mm(part.length)} × {mm(part.width)})"
    match part.role {
      :panel(at) => "Fix {title} behind the boards, {mm(at)} from the case's left edge."
      :front_rail => "Take {title} as the front rail."
      :rear_rail => "Take {title} as the rear rail."
      :bearer(at) => "Butt {title} between the rails, {mm(at)} from their left end."
      :filler(axis, side) => "Fit {title} over the {side_name(axis, side)} gap."
    }
  })
}

fn numbered(index: Size) -> Text { "{index + 1}.".pad_start(4) }

fn board_step(parts: Parts, step: Step) -> List<Text> {
  board = parts.boards[step.board]
  title = "{parts.names[step.board]} ({mm(board.length())})"
  var lines: List<Text> = [
    if step.fixings.is_empty() { "Stand {title} on its back edge." } else { "Put in {title}." },
  ]
  for fixing in step.fixings {
    end = "the {side_name(parts.boards[fixing.board].axis, fixing.end)} end of {parts.names[fixing.board]}"
    seat = "{parts.names[fixing.host]}'s {face_name(parts, fixing)}"
    mark = "{mm(fixing.offset)} from its {side_name(parts.boards[fixing.host].axis, :low)} end"
    lines.push(
      if fixing.is_grooved {
        "Glue {end} into {seat} groove, {mark}."
      } else {
        "Butt {end} to {seat} face, {mark}."
      }
    )
  }

  for loose in parts.fixings.filter(
    fixing => fixing.board == step.board and not step.fixings.has(fixing)
  ) {
    lines.push(
      "Prop its {side_name(board.axis, loose.end)} end until {parts.names[loose.host]} is in."
    )
  }

  lines
}
