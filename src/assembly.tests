import ./design { Joint }
import ./samples { Edit, four_square, jointed, point }

// Each board's name, and how many joints are fixed as it goes in.
fn summary(design: Design) -> Text {
  parts = Parts(design)
  steps(parts).map(step => "{parts.names[step.board]}:{step.fixings.size}").join(" ")
}

expect summary(four_square()) == "U1:0 U3:0 S1:2 S4:2 U2:2 S2:2 S3:2"

test "only one board of a pinwheel is left with a loose end" {
  var design = four_square()
  for corner in [point(0, 0), point(1000, 1000)] { design.set_joint(corner, Joint { through: :x }) }
  expect summary(design) == "U1:0 S4:1 U3:1 S1:2 U2:2 S2:2 S3:2"
}

test "every joint is fixed once" (edits: List<Edit>, joints: [Joint; 7]) {
  parts = Parts(jointed(edits, joints))
  made = steps(parts).flat_map(step => step.fixings)
  expect made.size == parts.fixings.size and parts.fixings.all(fixing => made.has(fixing))
}
