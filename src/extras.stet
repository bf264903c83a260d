// The parts that aren't boards of the case: the back, the plinth and the fillers.
import ./back
import ./design { Design }
import ./geometry { Axis, Mm, Side }
import ./lines { find_lines }

// How much wider than its gap a filler is cut.
const scribing: Mm = 10

// A position is that of the part's left edge or face, from the case's left.
pub type Role = panel(at: Mm) | front_rail | rear_rail | bearer(at: Mm) | filler(Axis, Side)

pub data Extra { name: Text, role: Role, length: Mm, width: Mm, thickness: Mm }

// In the order of the cut list.
pub fn find_extras(design: Design) -> List<Extra> {
  // Every part has a length and a width.
  claim every extra in result { extra.length > 0 and extra.width > 0 }

  panels(design) + plinth(design) + fillers(design)
}

pub fn panels(design: Design) -> List<Extra> {
  if design.fitting.back == 0 { return [] }

  spans = back.panels(design.layout)
  List.filled_by(spans.size, index => Extra {
    name: "B{index + 1}",
    role: :panel(spans[index].low),
    length: design.layout.outside.y,
    width: spans[index].size(),
    thickness: design.fitting.back,
  })
}

// Two rails, and a bearer under each upright that reaches the bottom board.
pub fn plinth(design: Design) -> List<Extra> {
  // With a bearer between them, the rails are as deep as the boards.
  claim every extra in result {
    if extra.role is :bearer(_) {
      extra.length.units + design.layout.thickness.units * 2 == design.stock.depth.units
    }
  }

  (width, thickness) = (design.fitting.plinth, design.layout.thickness)
  if width == 0 { return [] }

  rail = Extra { name: "P1", role: :front_rail, length: design.layout.outside.x, width, thickness }
  uprights = find_lines(design.layout, :y).filter(line => line.span.low == 0)
  bearers = List.filled_by(uprights.size, index => Extra {
    name: "P{index + 3}",
    role: :bearer(uprights[index].at),
    length: design.stock.depth - thickness * 2,
    width,
    thickness,
  })

  [rail, Extra { ..rail, name: "P2", role: :rear_rail }] + bearers
}

pub fn fillers(design: Design) -> List<Extra> {
  Design { layout, fitting, alcove, .. } = design
  gaps: [(Str, Role, Mm, Mm); 3] = [
    ("FL", :filler(:x, :low), alcove.height, fitting.left_gap),
    ("FR", :filler(:x, :high), alcove.height, fitting.right_gap),
    ("FT", :filler(:y, :high), layout.outside.x, fitting.top_gap),
  ]

  gaps.filter_map(((name, role, length, gap)) => {
    if gap == 0 { return none }
    Extra { name, role, length, width: gap + scribing, thickness: layout.thickness }
  })
}
