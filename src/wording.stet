// The words that the screen and the report share.
import ./boards { Fixing, Parts }
import ./ceiling
import ./design { Design }
import ./geometry { Axis, Mm, Side, mm }
import ./layout { Layout }
import ./sag { Estimate }
import ./things { Spare }
import ./weakness { Weakness }

pub table side_name(axis: Axis, side: Side) -> Str {
  :x | :low  => "left"
  :x | :high => "right"
  :y | :low  => "bottom"
  :y | :high => "top"
}

pub fn alcove_size(design: Design) -> Text {
  "Alcove {dimensions(design.alcove.width, design.alcove.height, design.alcove.depth)}"
}

// The depth includes the back.
pub fn case_size(design: Design) -> Text {
  Layout { outside, thickness, .. } = design.layout
  "Case {dimensions(outside.x, outside.y, design.alcove.depth)}, in {mm(thickness)} mm stock"
}

fn dimensions(width: Mm, height: Mm, depth: Mm) -> Text {
  "{mm(width)} wide × {mm(height)} high × {mm(depth)} deep"
}

pub fn ceiling_verdict(design: Design) -> Text {
  needed = mm(ceiling.needed(design))
  if not ceiling.is_too_low(design) { return "Needs a ceiling of {needed}." }
  "WON'T STAND UP: needs a ceiling of {needed}, and has {mm(design.fitting.ceiling)}."
}

// The face of its host that a board is fixed to.
pub fn face_name(parts: Parts, fixing: Fixing) -> Str {
  side_name(parts.boards[fixing.board].axis, fixing.face())
}

pub fn weak_warning(parts: Parts, weaknesses: [Weakness]) -> Text {
  amounts = weaknesses.map(weakness => "{mm(weakness.left)} of {parts.names[weakness.board]}")
  "WEAK: grooves leave only {amounts.join(", ")}."
}

pub fn fit_verdict(spare: Spare) -> Text {
  if spare.fits() {
    return "fits, {mm(spare.width)} spare across, {mm(spare.height)} above"
  }

  [(spare.width, "wide"), (spare.height, "tall"), (spare.depth, "deep")]
    .filter(((left, _)) => left < 0)
    .map(((left, word)) => "{mm(-left)} too {word}")
    .join(", ")
}

pub fn sag_verdict(estimate: Estimate) -> Text {
  allowed = estimate.allowed.to_fixed(2)
  match estimate.verdict() {
    :within(sag) => "sags {sag.to_fixed(2)}, within {allowed}"
    :unsure(sag) => "about {sag.to_fixed(2)}, unsure, limit {allowed}"
    :over(sag) => "SAGS {sag.to_fixed(2)}, over {allowed}"
    :not_held => "NOT HELD UP at one end"
  }
}
