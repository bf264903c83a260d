import ./design { Joint }
import ./samples { Edit, four_square, jointed }
import ./things { Thing }

test "a design reads back as it was" (steps: List<Edit>, joints: [Joint; 7], thing: Thing) {
  var design = jointed(steps, joints)
  design.drop_in(0, thing)
  expect decode(encode(design)) == design
}

fn edited(from: Str, to: Str) -> Design { decode(encode(four_square()).replace(from, to)) }

test "a file that breaks a rule is refused" {
  expect edited(`"thickness":20.0`, `"thickness":19.0`) fails Refusal.does_not_add_up
  expect edited(`"groove_depth":6.0`, `"groove_depth":20.0`) fails Refusal.groove_too_deep
  expect edited(`{"x":500.0,"y":500.0}`, `{"x":500.0,"y":501.0}`) fails Refusal.wrong_joints
  expect edited(`"low":20.0`, `"low":-922337203685477580.0`) fails Refusal.no_room
}
