import random
import ./boards { Parts }
import ./design { Design }
import ./samples { fitted_gallery, new_file }

fn widths(design: Design) -> List<Mm> { panels(design.layout).map(span => span.size()) }

fn in_four(width: Length, height: Length) -> Design {
  var design = new_file(width, height)
  design.divide(0, :x, 3)
  design
}

test "a panel may be just the size of a sheet, either way round" {
  expect widths(in_four(2440, 2440)) == [1220, 1220]
  expect widths(in_four(2440, 2440.1)).size == 4
  expect widths(in_four(2440, 1220)) == [2440]
  expect widths(in_four(2440, 1220.1)) == [1220, 1220]
  expect widths(in_four(2440.1, 1220)).size == 2
}

test "a join between panels is rounded down to a tenth" {
  var design = Design.new(Pair { x: 2000, y: 2000 }, 18.5)
  design.divide(0, :x)
  design.set_size(0, :x, 981.5)
  expect widths(design) == [1009.2, 990.8]
}

test "dividers that are a tenth out of line make no join" {
  var design = new_file(1500, 2100)
  design.divide(0, :y)
  for index in [0, 1] { design.divide(index, :x) }
  expect widths(design) == [750, 750]
  design.set_size(0, :x, 723.1)
  expect widths(design) == [1500]
}

// Goes by the boards as they're cut, and tries each tenth.
fn model_widths(design: Design) -> List<Mm> {
  Layout { outside, thickness, .. } = design.layout
  uprights = Parts(design).boards.filter(board => board.axis is :y)
  var ends = Set.of([outside.x.units])
  for board in uprights.filter(each => each.at != 0 and each.at + thickness != outside.x) {
    height = uprights.filter(other => other.at == board.at).sum(other => other.span.size())
    if height + thickness == outside.y { ends.add((board.at.units * 2 + thickness.units) / 2) }
  }

  widest = if outside.y <= 1220 { 24_400 } else if outside.y <= 2440 { 12_200 } else { 0 }
  var found = List<Mm>(), start = 0
  while start < outside.x.units {
    var end = start + widest
    while end > start and not ends.has(end) { end -= 1 }
    while end == start or not ends.has(end) { end += 1 }
    found.push(Mm.units(end - start))
    start = end
  }

  found
}

// Up to ten bays, of which some are divided again above or below a shelf.
fn wall(edit rng: random.Rng) -> Design {
  var design = new_file(Mm.units(10_000 + rng.below(50_000)), Mm.units(5000 + rng.below(22_000)))
  design.divide(0, :x, rng.below(10))
  for _ in 0..8 {
    index = rng.below(design.layout.openings.size)
    design.divide(index, if rng.chance(0.5) { :x } else { :y }) catch _ {}
  }

  design
}

test "the panels are those of a plain model" (seed: u32) {
  var rng = random.new(seed)
  for design in fitted_gallery(seed) + List.filled_by(20, _ => wall(edit rng)) {
    expect widths(design) == model_widths(design)
  }
}
