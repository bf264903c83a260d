// Lays out the report that's printed for the workshop.
import unicode { Align }
import ./drawing
import ./extras { find_extras }
import ./geometry { Mm, Pair, mm }
import ./instructions { assembly_order }
import ./plan { Plan }
import ./plywood { fits_sheet }
import ./wording {
  alcove_size, case_size, ceiling_verdict, face_name, fit_verdict, sag_verdict, side_name,
  weak_warning,
}

pub const picture_title = "FRONT VIEW"

pub fn text(plan: Plan) -> Text {
  picture = drawing.on_paper(plan, Pair { x: 76, y: 30 })
  [
    "{alcove_size(plan.design)}\n{case_size(plan.design)}\n{ceiling_verdict(plan.design)}\n",
    section("CUT LIST", cut_list(plan)),
    section("GROOVES", grooves(plan)),
    section("ASSEMBLY ORDER", assembly_order(plan)),
    section("FIT", fit_table(plan)),
    section("SAG", sag_table(plan)),
    section(picture_title, "{picture.trim_end()}\n{drawing.legend}"),
  ].join("\n")
}

fn section(title: Str, body: Str) -> Text { "{title}\n{body.trim_end()}\n" }

fn tabulate(columns: [(Str, Align)], rows: List<List<Text>>) -> Text {
  titles: List<Text> = columns.map(column => "{column.0}")
  unicode.format_table([titles] + rows, columns.map(column => column.1))
}

// Parts of one size, which share a row of the cut list.
data Batch { names: List<Text>, length: Mm, width: Mm, thickness: Mm }

// The boards from the longest down, and then the other parts.
fn find_batches(plan: Plan) -> List<Batch> {
  var names = Map<Mm, List<Text>>()
  for index, board in plan.parts.boards {
    names.get_or_insert(board.length(), []).push(plan.parts.names[index])
  }

  var batches = names.entry_list().sorted_by(each => -each.key).map(entry => Batch {
    names: entry.value,
    length: entry.key,
    width: plan.design.stock.depth,
    thickness: plan.design.layout.thickness,
  })

  for (length, width, thickness), alike in find_extras(plan.design)
      .group_by(extra => (extra.length, extra.width, extra.thickness)) {
    batches.push(Batch { names: alike.map(extra => extra.name), length, width, thickness })
  }

  batches
}

fn cut_list(plan: Plan) -> Text {
  batches = find_batches(plan)
  var text = "Lengths include what sits in grooves, and nothing for the saw's kerf.\n" + tabulate(
    [("Qty", :right), ("Length", :right), ("Width", :right), ("Thick", :right), ("Boards", :left)],
    batches.map(batch => batch.row()),
  )

  for batch in batches {
    if fits_sheet(batch.length, batch.width) { continue }
    for name in batch.names { text.add("{name} is TOO BIG for a sheet.\n") }
  }

  text
}

fn Batch.row(self) -> List<Text> {
  ["{@names.size}", mm(@length), mm(@width), mm(@thickness), @names.join(" ")]
}

fn grooves(plan: Plan) -> Text {
  parts = plan.parts
  var rows = List<List<Text>>()
  for host, board in parts.boards {
    for groove in parts.grooves(host) {
      far_edge = groove.offset + plan.design.layout.thickness
      is_at_end = groove.offset == 0 or far_edge == board.length()
      rows.push([
        parts.names[host],
        face_name(parts, groove),
        "{side_name(board.axis, :low)} end",
        mm(groove.offset),
        mm(far_edge),
        mm(plan.design.stock.groove_depth),
        parts.names[groove.board] + if is_at_end { " (a rebate)" } else { "" },
      ])
    }
  }

  if rows.is_empty() { return "None. Every joint is butted." }
  var text = "Each runs from front to back. Measure from the end of the board as it's cut.\n"
    + tabulate(
      [
        ("Board", :left),
        ("Face", :left),
        ("Measure from", :left),
        ("Start", :right),
        ("End", :right),
        ("Depth", :right),
        ("Takes", :left),
      ],
      rows,
    )

  for weakness in plan.weak_boards { text.add("{weak_warning(parts, [weakness])}\n") }
  text
}

fn fit_table(plan: Plan) -> Text {
  var rows = List<List<Text>>()
  for index, opening in plan.design.layout.openings {
    if opening.things.is_empty() { continue }
    rows.push([
      plan.parts.names[plan.board_before(index, :y)],
      plan.parts.names[plan.board_before(index, :x)],
      opening.things.map(thing => thing.title()).join(", "),
      fit_verdict(plan.design.spare(opening)),
    ])
  }

  if rows.is_empty() { return "Nothing is stored." }
  tabulate([("On", :left), ("Right of", :left), ("Things", :left), ("Fit", :left)], rows)
}

fn sag_table(plan: Plan) -> Text {
  var rows = List<List<Text>>()
  for estimate in plan.sags {
    rows.push([
      plan.parts.names[estimate.board],
      mm(estimate.span.low),
      mm(estimate.span.size()),
      estimate.kg.to_fixed(1),
      sag_verdict(estimate),
    ])
  }

  stock = plan.design.stock
  var text = "Estimated for {stock.stiffness} N/mm² and {stock.density} kg/m³, when new. Shelves creep further with age.\n"
    + tabulate(
      [("Shelf", :left), ("From left", :right), ("Span", :right), ("kg", :right), ("Sag", :left)],
      rows,
    )

  if plan.sags.any(estimate => estimate.verdict() is :unsure(_)) {
    text.add("Unsure: a divider meets that span and doesn't reach the floor, so it may sag more.\n")
  }

  text
}
