import random
import system { FakeDisk }
import ./design { Joint }
import ./samples { Edit, empty_case, fitted_gallery, four_square, jointed, new_file }
import ./things { Thing }

with Fs, Disk, FileInfo, FileControl = FakeDisk.new()

fn in_file() -> Design? { open("hall.json")?.design }

test "a design reads back as it was" (steps: List<Edit>, joints: [Joint; 7], thing: Thing) {
  var design = jointed(steps, joints)
  design.drop_in(0, thing)
  expect decode(encode(design)) == design
}

test "a design with gaps, a plinth and a back reads back as it was" (seed: u32) {
  for design in fitted_gallery(seed) { expect decode(encode(design)) == design }
}

test "a file from before there were gaps opens with none" {
  saved = `{"outside":{"x":1180.0,"y":2400.0},"thickness":18.0,`
    + `"stock":{"depth":330.0,"groove_depth":6.0,"stiffness":8000,"density":650,"allowed_sag":1.7},`
    + `"openings":[{"clear":{"x":{"low":18.0,"high":1162.0},"y":{"low":18.0,"high":2382.0}},`
    + `"is_locked":{"x":false,"y":false},"things":[]}],`
    + `"joints":[[{"x":0.0,"y":0.0},{"through":"y","is_grooved":false}],`
    + `[{"x":0.0,"y":2382.0},{"through":"y","is_grooved":false}],`
    + `[{"x":1162.0,"y":0.0},{"through":"y","is_grooved":false}],`
    + `[{"x":1162.0,"y":2382.0},{"through":"y","is_grooved":false}]]}`
  design = decode(saved)
  expect design == new_file(1180, 2400) and design.fitting == Fitting {}
  expect (design.alcove.width, design.alcove.height, design.alcove.depth) == (1180, 2400, 330)
}

fn edited(from: Str, to: Str) -> Design { decode(encode(four_square()).replace(from, to)) }

test "a file that breaks a rule is refused" {
  expect edited(`"thickness":20.0`, `"thickness":19.0`) fails Refusal.does_not_add_up
  expect edited(`"groove_depth":6.0`, `"groove_depth":20.0`) fails Refusal.groove_too_deep
  expect edited(`{"x":500.0,"y":500.0}`, `{"x":500.0,"y":501.0}`) fails Refusal.wrong_joints
  expect edited(`"low":20.0`, `"low":-922337203685477580.0`) fails Refusal.no_room
  expect edited(`"left_gap":0.0`, `"left_gap":99000.0`) fails Refusal.too_large
}

test "after a save fails at any point, the next one is written, even if it undoes the change" {
  run_as_written()
  var store = Store.for_new_file(new_file(1200, 2100))
  store.save("hall.json", empty_case())
  Fs.failing_changes = [each(0..8)]
  store.save("hall.json", four_square()) catch _ {}

  Fs.failing_changes = []
  latest = each(empty_case(), four_square())
  store.save("hall.json", latest)
  expect in_file() == latest
}

test "an older version that someone has put back isn't written over" {
  run_as_written()
  var store = Store.for_new_file(new_file(1200, 2100))
  store.save("hall.json", empty_case())
  store.save("hall.json", four_square())
  io.save("hall.json", encode(empty_case()))

  var latest = four_square()
  latest.toggle_lock(0, :x)
  expect store.save("hall.json", latest) fails Problem { .. }
  expect in_file() == empty_case()
}

test "a design that someone else has already put in the file survives a power cut once it's saved" {
  run_as_written()
  var store = Store.for_new_file(empty_case())
  io.save("hall.json", encode(four_square()), durable: false)
  store.save("hall.json", four_square())
  Disk.restart(each(0..9))
  expect in_file() == four_square()
}

test "a file that can't be read isn't taken for a new design" {
  run_as_written()
  io.save("hall.json", encode(four_square()))
  Fs.denied = ["hall.json"]
  expect open("hall.json") fails Problem { .. }
}

// One of several copies that have the file open. `base` is the design that it opened or last wrote,
// until it finds that someone else has saved.
data OpenCopy { store: Store, base: Design? }

fn open_copy() -> OpenCopy {
  if open("hall.json") is some(opened) {
    return OpenCopy { store: opened.store, base: opened.design }
  }

  OpenCopy { store: Store.for_new_file(new_file(1200, 2100)), base: none }
}

fn OpenCopy.save(edit self, design: Design) -> Bool {
  @store.save("hall.json", design) catch _ { return false }
  true
}

// There are so few designs that the copies keep arriving at each other's.
test "whatever copies save, and whatever fails, each only ever replaces its own work" (seed: u32) {
  run_as_written()
  designs = [empty_case(), four_square(), new_file(900, 2100)]
  var rng = random.new(seed)
  for _ in 0..30 {
    io.save("hall.json", encode(designs[0]))
    var copies = [open_copy(), open_copy()]
    for _ in 0..10 {
      edit one = copies[rng.below(2)]
      if rng.chance(0.1) { one = open_copy() }
      if rng.chance(0.05) { io.remove("hall.json") }
      design = designs[rng.below(3)]
      if one.store.has_saved(design) { continue }

      (before, is_failing) = (in_file(), rng.chance(0.4))
      if is_failing { Fs.failing_changes = [rng.below(8)] }
      is_saved = one.save(design)
      Fs.failing_changes = []

      after = in_file()
      if is_saved { expect after == design }
      if before is none or before == one.base {
        expect is_saved or (is_failing and (after == before or after == design))
        if after == design { one.base = design }
      } else {
        // The editor tries again, and by then the disk works.
        expect one.save(design) == (before == design) and in_file() == before
        one.base = none
      }
    }
  }
}
