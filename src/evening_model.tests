// Checks evening out against a model that carries each board to its place.
import random
import ./boards { Parts }
import ./design { Design, Joint }
import ./faults { expect_joints_carried, expect_verdict, faults_when_moved, tied_to, wall }
import ./geometry { Axis, Mm, Pair, Side }
import ./layout { Layout }
import ./refusal { Refusal }
import ./samples { gallery, in_bays, locked_gallery }

// The openings in one's sum, found by going from each board to the opening on its far face.
fn walk_sum(layout: Layout, index: Size, axis: Axis) -> List<Size> {
  at = layout.openings[index].clear.on(axis.other()).low
  var found = List<Size>(), board: Mm = 0
  while board < layout.last_position(axis) {
    next = layout.openings.find_where(opening => {
      across = opening.clear.on(axis.other())
      opening.clear.on(axis).low == board + layout.thickness
        and across.low - layout.thickness <= at < across.high
    }) else panic("an inner board has an opening on each face")

    found.push(next)
    board = layout.openings[next].clear.on(axis).high
  }

  found
}

// The sizes that s or d gives to `count` openings that have this much room between them.
fn freshly_divided(room: Mm, count: Size) -> List<Mm> {
  var design = Design.new(Pair { x: room + Mm(18) * (count + 1), y: 100 }, 18) catch _ {
    panic("there's room")
  }

  design.divide(0, :x, count - 1) catch _ { panic("each opening had some room before") }
  design.layout.openings.sorted_by(opening => opening.clear.x.low).map(opening => opening.size(:x))
}

// The layout once a sum is evened out. Each of its boards is carried to its place with all that are
// tied to it. No board may be wanted in two places, and the outer ones stay where they are.
fn evened(design: Design, index: Size, axis: Axis) -> Layout {
  (layout, boards) = (design.layout, Parts(design).boards)
  sum = walk_sum(layout, index, axis).map(each => layout.openings[each])
  unlocked = sum.filter(opening => not opening.is_locked.on(axis))
  if unlocked.is_empty() { return layout }

  outer = [Mm.units(0), layout.last_position(axis)]
  var sizes = freshly_divided(unlocked.sum(opening => opening.size(axis)), unlocked.size)
  var distances = Map<Int, Mm>(), at: Mm = 0
  for opening in sum {
    for side in Side.all {
      if side is :high {
        at += layout.thickness
        at += if opening.is_locked.on(axis) { opening.size(axis) } else { sizes.remove(0) }
      }

      board = wall(layout, boards, opening, axis, side)[0]
      distance = at - boards[board].at
      for tied in tied_to(design, boards, board) {
        if distances.get_or_insert(tied, distance) != distance { fail Refusal.locked }
        if outer.has(boards[tied].at) and distance != 0 { fail Refusal.locked }
        if not outer[0] <= boards[tied].at + distance <= outer[1] { fail Refusal.locked }
      }
    }
  }

  var openings = copy layout.openings
  for number, was in layout.openings {
    edit span = openings[number].clear.on(axis)
    span.low += distances.get(wall(layout, boards, was, axis, :low)[0]) else 0
    span.high += distances.get(wall(layout, boards, was, axis, :high)[0]) else 0
    if span.size() <= 0 { fail Refusal.no_room }
  }

  Layout.of(layout.outside, layout.thickness, openings) catch _ { panic("each opening has room") }
}

pub fn faults_when_evened(design: Design, index: Size, axis: Axis) -> List<Refusal> {
  layout = evened(design, index, axis) catch refusal { return [refusal] }
  faults_when_moved(design, layout, design.stock)
}

fn expect_evened(design: Design, index: Size, axis: Axis) {
  layout = evened(design, index, axis) catch refusal {
    return expect_verdict(design, [refusal], changed => changed.even_out(index, axis))
  }

  expect_verdict(design, faults_when_moved(design, layout, design.stock), changed => {
    changed.even_out(index, axis)
    expect changed.layout == layout

    sizes = walk_sum(layout, index, axis)
      .filter(each => not layout.openings[each].is_locked.on(axis))
      .map(each => layout.openings[each].size(axis))
    expect sizes.all(one => sizes.all(other => one - other <= 0.1))

    expect_joints_carried(design, changed)

    var again = copy changed
    again.even_out(index, axis) catch _ { panic("what was just evened out isn't refused") }
    expect again == changed
  })
}

// Besides the galleries, there are grooved bays, one of which is even, so that others line up with
// it.
fn uneven_designs(seed: u32) -> List<Design> {
  var bays = List.filled_by(6, number => in_bays(Int(seed) * 6 + number)), rng = random.new(seed)
  for edit design in bays {
    for axis in Axis.all { design.even_out(2, axis) }
    for at, joint in copy design.joints {
      design.set_joint(at, Joint { ..joint, is_grooved: rng.chance(0.5) })
    }
  }

  gallery(seed) + locked_gallery(seed) + bays
}

test "evening out moves just the boards that it should, with their joints, and only once" (
  seed: u32,
) {
  for design in uneven_designs(seed) {
    for index in 0..design.layout.openings.size {
      for axis in Axis.all { expect_evened(design, index, axis) }
    }
  }
}

test "the uneven designs have sums that are evened out, and others that are refused for each reason" {
  var faults = Set<Refusal>(), changes = 0
  for design in uneven_designs(0) + uneven_designs(1) + uneven_designs(2) {
    for index in 0..design.layout.openings.size {
      for axis in Axis.all {
        var changed = copy design
        changed.even_out(index, axis) catch refusal { faults.add(refusal) }
        if changed != design { changes += 1 }
      }
    }
  }

  expect changes >= 100
  expect faults.has_all(Set.of([Refusal.locked, :no_room, :joints_differ, :joints_clash]))
}
