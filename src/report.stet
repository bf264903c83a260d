// The sheets that go to the workshop, and the wording that the screen shares with them.
import unicode { Align }
import ./assembly { Step }
import ./back { fits_sheet }
import ./boards { Fixing, Parts }
import ./ceiling
import ./design { Design }
import ./drawing
import ./extras { Extra, find_extras }
import ./geometry { Axis, Mm, Pair, Side, mm }
import ./layout { Layout }
import ./plan { Plan }
import ./sag { Estimate }
import ./things { Spare }
import ./weakness { Weakness }

pub table side_name(axis: Axis, side: Side) -> Str {
  :x | :low  => "left"
  :x | :high => "right"
  :y | :low  => "bottom"
  :y | :high => "top"
}

pub const picture_title = "FRONT VIEW"

pub fn sheets(plan: Plan) -> Text {
  picture = drawing.on_paper(plan, Pair { x: 76, y: 30 })
  [
    "{alcove_size(plan.design)}\n{case_size(plan.design)}\n{ceiling_verdict(plan.design)}\n",
    section("CUT LIST", cut_list(plan)),
    section("GROOVES", grooves(plan)),
    section("ASSEMBLY ORDER", assembly_order(plan)),
    section("FIT", fit_table(plan)),
    section("SAG", sag_table(plan)),
    section(picture_title, "{picture.trim_end()}\n{drawing.legend}"),
  ].join("\n")
}

pub fn alcove_size(design: Design) -> Text {
  "Alcove {dimensions(design.alcove.width, design.alcove.height, design.alcove.depth)}"
}

// The depth includes the back.
pub fn case_size(design: Design) -> Text {
  Layout { outside, thickness, .. } = design.layout
  "Case {dimensions(outside.x, outside.y, design.alcove.depth)}, in {mm(thickness)} mm stock"
}

fn dimensions(width: Mm, height: Mm, depth: Mm) -> Text {
  "{mm(width)} wide × {mm(height)} high × {mm(depth)} deep"
}

pub fn ceiling_verdict(design: Design) -> Text {
  needed = mm(ceiling.needed(design))
  if not ceiling.is_too_low(design) { return "Needs a ceiling of {needed}." }
  "WON'T STAND UP: needs a ceiling of {needed}, and has {mm(design.fitting.ceiling)}."
}

fn section(title: Str, body: Str) -> Text { "{title}\n{body.trim_end()}\n" }

fn tabulate(columns: [(Str, Align)], rows: List<List<Text>>) -> Text {
  titles: List<Text> = columns.map(column => "{column.0}")
  unicode.format_table([titles] + rows, columns.map(column => column.1))
}

// Parts of one size, which share a row of the cut list.
data Batch { names: List<Text>, length: Mm, width: Mm, thickness: Mm }

// The boards from the longest down, and then the other parts.
fn find_batches(plan: Plan) -> List<Batch> {
  var names = Map<Mm, List<Text>>()
  for index, board in plan.parts.boards {
    names.get_or_insert(board.length(), []).push(plan.parts.names[index])
  }

  var batches = names.entry_list().sorted_by(each => -each.key).map(entry => Batch {
    names: entry.value,
    length: entry.key,
    width: plan.design.stock.depth,
    thickness: plan.design.layout.thickness,
  })

  for (length, width, thickness), alike in find_extras(plan.design)
      .group_by(extra => (extra.length, extra.width, extra.thickness)) {
    batches.push(Batch { names: alike.map(extra => extra.name), length, width, thickness })
  }

  batches
}

fn cut_list(plan: Plan) -> Text {
  batches = find_batches(plan)
  var text = "Lengths include what sits in grooves, and nothing for the saw's kerf.\n" + tabulate(
    [("Qty", :right), ("Length", :right), ("Width", :right), ("Thick", :right), ("Boards", :left)],
    batches.map(batch => batch.row()),
  )

  for batch in batches {
    if fits_sheet(batch.length, batch.width) { continue }
    for name in batch.names { text.add("{name} is TOO BIG for a sheet.\n") }
  }

  text
}

fn Batch.row(self) -> List<Text> {
  ["{@names.size}", mm(@length), mm(@width), mm(@thickness), @names.join(" ")]
}

// The face of its host that a board is fixed to.
pub fn face_name(parts: Parts, fixing: Fixing) -> Str {
  side_name(parts.boards[fixing.board].axis, fixing.face())
}

fn grooves(plan: Plan) -> Text {
  parts = plan.parts
  var rows = List<List<Text>>()
  for host, board in parts.boards {
    for groove in parts.grooves(host) {
      far_edge = groove.offset + plan.design.layout.thickness
      is_at_end = groove.offset == 0 or far_edge == board.length()
      rows.push([
        parts.names[host],
        face_name(parts, groove),
        "{side_name(board.axis, :low)} end",
        mm(groove.offset),
        mm(far_edge),
        mm(plan.design.stock.groove_depth),
        parts.names[groove.board] + if is_at_end { " (a rebate)" } else { "" },
      ])
    }
  }

  if rows.is_empty() { return "None. Every joint is butted." }
  var text = "Each runs from front to back. Measure from the end of the board as it's cut.\n"
    + tabulate(
      [
        ("Board", :left),
        ("Face", :left),
        ("Measure from", :left),
        ("Start", :right),
        ("End", :right),
        ("Depth", :right),
        ("Takes", :left),
      ],
      rows,
    )

  for weakness in plan.weak_boards { text.add("{weak_warning(parts, [weakness])}\n") }
  text
}

pub fn weak_warning(parts: Parts, weaknesses: [Weakness]) -> Text {
  amounts = weaknesses.map(weakness => "{mm(weakness.left)} of {parts.names[weakness.board]}")
  "WEAK: grooves leave only {amounts.join(", ")}."
}

fn assembly_order(plan: Plan) -> Text {
  var text = "Build it on its back, sliding each board down into place. Each mark is for a\n"
  text.add("board's left or bottom face.\n")
  steps = assembly.steps(plan.parts).map(step => instructions(plan.parts, step))
  for index, lines in steps + last_steps(plan.design) {
    text.add("{numbered(index)} {lines.join("\n     ")}\n")
  }

  text
}

// The lines of each step that comes after the boards.
fn last_steps(design: Design) -> List<List<Text>> {
  (panels, plinth, fillers) = (extras.panels(design), extras.plinth(design), extras.fillers(design))
  if panels.is_empty() and plinth.is_empty() and fillers.is_empty() {
    return [["Check that the diagonals match, and slide the case into the alcove."]]
  }

  var steps: List<List<Text>> = [["Check that the diagonals match."]]
  if not panels.is_empty() {
    steps.push(with_parts("Turn the case over, keeping it square, and fix the back.", panels))
  }

  place = "{mm(design.fitting.left_gap)} from the left wall"
  if plinth.is_empty() {
    steps.push(["Stand the case up, and slide it into the alcove, {place}."])
  } else {
    steps.push(with_parts("Make the plinth, with every part on edge.", plinth))
    steps.push(["Set the plinth {place} and {mm(design.fitting.back)} from the rear wall."])
    steps.push(["Stand the case up, and put it on the plinth, {place}."])
  }

  if not fillers.is_empty() {
    steps.push(with_parts("Scribe the fillers, and fit them.", fillers))
  }

  steps
}

fn with_parts(heading: Text, parts: [Extra]) -> List<Text> {
  [heading] + parts.map(part => {
    title = "{part.name} ({mm(part.length)} × {mm(part.width)})"
    match part.role {
      :panel(at) => "Fix {title} behind the boards, {mm(at)} from the case's left edge."
      :front_rail => "Take {title} as the front rail."
      :rear_rail => "Take {title} as the rear rail."
      :bearer(at) => "Butt {title} between the rails, {mm(at)} from their left end."
      :filler(axis, side) => "Fit {title} over the {side_name(axis, side)} gap."
    }
  })
}

fn numbered(index: Size) -> Text { "{index + 1}.".pad_start(4) }

fn instructions(parts: Parts, step: Step) -> List<Text> {
  board = parts.boards[step.board]
  title = "{parts.names[step.board]} ({mm(board.length())})"
  var lines: List<Text> = [
    if step.fixings.is_empty() { "Stand {title} on its back edge." } else { "Put in {title}." },
  ]
  for fixing in step.fixings {
    end = "the {side_name(parts.boards[fixing.board].axis, fixing.end)} end of {parts.names[fixing.board]}"
    seat = "{parts.names[fixing.host]}'s {face_name(parts, fixing)}"
    mark = "{mm(fixing.offset)} from its {side_name(parts.boards[fixing.host].axis, :low)} end"
    lines.push(
      if fixing.is_grooved {
        "Glue {end} into {seat} groove, {mark}."
      } else {
        "Butt {end} to {seat} face, {mark}."
      }
    )
  }

  for loose in parts.fixings.filter(
    fixing => fixing.board == step.board and not step.fixings.has(fixing)
  ) {
    lines.push(
      "Prop its {side_name(board.axis, loose.end)} end until {parts.names[loose.host]} is in."
    )
  }

  lines
}

pub fn fit_verdict(spare: Spare) -> Text {
  if spare.fits() {
    return "fits, {mm(spare.width)} spare across, {mm(spare.height)} above"
  }

  [(spare.width, "wide"), (spare.height, "tall"), (spare.depth, "deep")]
    .filter(((left, _)) => left < 0)
    .map(((left, word)) => "{mm(-left)} too {word}")
    .join(", ")
}

fn fit_table(plan: Plan) -> Text {
  var rows = List<List<Text>>()
  for index, opening in plan.design.layout.openings {
    if opening.things.is_empty() { continue }
    rows.push([
      plan.parts.names[plan.board_before(index, :y)],
      plan.parts.names[plan.board_before(index, :x)],
      opening.things.map(thing => thing.title()).join(", "),
      fit_verdict(plan.design.spare(opening)),
    ])
  }

  if rows.is_empty() { return "Nothing is stored." }
  tabulate([("On", :left), ("Right of", :left), ("Things", :left), ("Fit", :left)], rows)
}

pub fn sag_verdict(estimate: Estimate) -> Text {
  allowed = estimate.allowed.to_fixed(2)
  match estimate.verdict() {
    :within(sag) => "sags {sag.to_fixed(2)}, within {allowed}"
    :unsure(sag) => "about {sag.to_fixed(2)}, unsure, limit {allowed}"
    :over(sag) => "SAGS {sag.to_fixed(2)}, over {allowed}"
    :not_held => "NOT HELD UP at one end"
  }
}

fn sag_table(plan: Plan) -> Text {
  var rows = List<List<Text>>()
  for estimate in plan.sags {
    rows.push([
      plan.parts.names[estimate.board],
      mm(estimate.span.low),
      mm(estimate.span.size()),
      estimate.kg.to_fixed(1),
      sag_verdict(estimate),
    ])
  }

  stock = plan.design.stock
  var text = "Estimated for {stock.stiffness} N/mm² and {stock.density} kg/m³, when new. Shelves creep further with age.\n"
    + tabulate(
      [("Shelf", :left), ("From left", :right), ("Span", :right), ("kg", :right), ("Sag", :left)],
      rows,
    )

  if plan.sags.any(estimate => estimate.verdict() is :unsure(_)) {
    text.add("Unsure: a divider meets that span and doesn't reach the floor, so it may sag more.\n")
  }

  text
}
