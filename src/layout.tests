fn empty() -> Layout { Layout.new(Pair { x: 900, y: 2000 }, 18) }

fn Layout.sizes(self) -> List<(Mm, Mm)> {
  @openings.map(opening => (opening.size(:x), opening.size(:y)))
}

expect empty().sizes() == [(864, 1964)]
expect Layout.new(Pair { x: 36, y: 2000 }, 18) fails :no_room

test "a board takes its thickness out of the opening" {
  var layout = empty()
  layout.split(0, :y, 400)
  layout.split(1, :x, 300.5)
  expect layout.sizes() == [(864, 382), (282.5, 1564), (563.5, 1564)]
}

test "a board needs some room on both sides" {
  var layout = empty()
  expect layout.split(0, :x, each(-5, 18, 864, 900)) fails :no_room
}

test "a locked width can't be divided, and passes to both parts of the height" {
  var layout = empty()
  layout.toggle_lock(0, :x)
  expect layout.split(0, :x, 400) fails :locked
  layout.split(0, :y, 400)
  expect layout.openings.all(opening => opening.is_locked.x)
}

test "joining undoes a split" {
  var layout = empty()
  axis = each(Axis.all)
  layout.split(0, axis, 400)
  layout.join(0, axis)
  expect layout == empty()
}

test "a board stays while another ends on it" {
  var layout = empty()
  layout.split(0, :y, 400)
  layout.split(each(0, 1), :x, 300)
  expect layout.join(0, :y) fails :carries_boards
}

test "joining keeps a locked width, and is refused by a locked height" {
  var layout = empty()
  layout.split(0, :y, 400)
  index = each(0, 1)
  for axis in Axis.all { layout.toggle_lock(index, axis) }
  expect layout.join(0, :y) fails :locked

  layout.toggle_lock(index, :y)
  layout.join(0, :y)
  expect layout.openings[0].is_locked == Pair { x: true, y: false }
}

test "openings from elsewhere are accepted only if they fill the case" {
  var layout = empty()
  layout.split(0, :y, 400)
  layout.split(1, :x, 300)
  expect Layout.of(layout.outside, 18, layout.openings) == layout
  expect Layout.of(layout.outside, 18, copy layout.openings[..each(0..3)]) fails :does_not_add_up

  var changed = copy layout.openings
  changed[1].clear.x.high += each(0.1, -0.1)
  expect Layout.of(layout.outside, 18, changed) fails :does_not_add_up
}

test "openings that add up but lie on each other are refused" {
  (low, high) = (Span { low: 10, high: 50 }, Span { low: 60, high: 100 })
  diagonal = [low, low, high, high].map(span => Opening { clear: Pair { x: span, y: span } })
  expect Layout.of(Pair { x: 110, y: 110 }, 10, diagonal) fails :does_not_add_up
}

test "a case that's all wood is refused" {
  expect Layout.of(Pair { x: each(22, 44), y: each(22, 44) }, 22, []) fails :does_not_add_up
}

test "a sum has the openings along one's bottom or left, in order" {
  // A shelf, with a divider above it and a shelf to the left of that, and then another under it.
  var layout = empty()
  layout.split(0, :y, 1000)
  layout.split(1, :x, 400)
  layout.split(1, :y, 1500)
  layout.split(0, :y, 500)
  expect layout.in_sum(layout.openings[each(0, 1, 3, 4)], :y) == [0, 4, 1, 3]
  expect layout.in_sum(layout.openings[2], :y) == [0, 4, 2]
  expect layout.in_sum(layout.openings[2], :x) == [1, 2]
  expect layout.in_sum(layout.openings[3], :x) == [3, 2]
}
