import ./design { Joint }
import ./samples { empty_case, point }

test "a pinwheel's steps say what to prop, and when it's fixed" {
  var design = empty_case()
  design.set_joint(point(0, 0), Joint { through: :x, is_grooved: true })
  design.set_joint(point(1000, 1000), Joint { through: :x })
  expect assembly_order(Plan(design)).lines()[2..] == [
    "  1. Stand U1 (1006) on its back edge.",
    "     Prop its bottom end until S1 is in.",
    "  2. Put in S2 (1000).",
    "     Butt the left end of S2 to U1's right face, 986 from its bottom end.",
    "  3. Put in U2 (1000).",
    "     Butt the top end of U2 to S2's bottom face, 980 from its left end.",
    "  4. Put in S1 (1000).",
    "     Glue the bottom end of U1 into S1's top groove, 0 from its left end.",
    "     Butt the right end of S1 to U2's left face, 0 from its bottom end.",
    "  5. Check that the diagonals match, and slide the case into the alcove.",
  ]
}
