// The parts that aren't boards of the case.
import ./back
import ./design { Design }
import ./geometry { Mm }

// A position is that of the part's left edge or face, from the case's left.
pub type Role = panel(at: Mm)

pub data Extra { name: Text, role: Role, length: Mm, width: Mm, thickness: Mm }

pub fn Extra.is_too_big(self) -> Bool {
  match @role {
    :panel(_) => not back.fits_sheet(@length, @width)
  }
}

// In the order of the cut list.
pub fn find_extras(design: Design) -> List<Extra> {
  // Every part has a length and a width.
  claim every extra in result { extra.length > 0 and extra.width > 0 }

  panels(design)
}

pub fn panels(design: Design) -> List<Extra> {
  if design.fitting.back == 0 { return [] }

  spans = back.panels(design.layout)
  List.filled_by(spans.size, index => Extra {
    name: "B{index + 1}",
    role: :panel(spans[index].low),
    length: design.layout.outside.y,
    width: spans[index].size(),
    thickness: design.fitting.back,
  })
}
