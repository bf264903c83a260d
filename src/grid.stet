// Fits a layout to character cells. It's roughly to scale, but every board gets a row or a column
// of its own, so that staggered shelves never look like a crossing.
import ./boards { Board }
import ./geometry { Axis, Mm, Pair, Point, Rect }
import ./layout { Layout }

// The fewest cells from one side of an opening to the other, and between any two boards. The margin
// is the columns to spare on each side of the case, for the names of the outer uprights.
pub data Density { per_opening: Pair<Int>, per_board: Int, margin: Int }

// The column (x) or row (y) of each position at which there's a board.
pub type Grid { cells: Pair<Map<Mm, Int>>, pub readonly size: Pair<Int> }

// The grid is larger than `room` if the layout needs that.
pub fn Grid.new(layout: Layout, boards: [Board], room: Pair<Int>, density: Density) -> Grid {
  // A cell is twice as tall as it's wide. The picture may be stretched a good deal, to fit text.
  (width, height) = (layout.outside.x.units, layout.outside.y.units)
  margins = density.margin * 2
  var columns =
    spread(layout, boards, :x, min(room.x - margins, room.y * 5 * width / height), density)
  var rows = spread(layout, boards, :y, min(room.y, room.x * height / width), density)

  size = Pair { x: last_cell(columns) + 1 + margins, y: last_cell(rows) + 1 }
  for _, edit column in columns { column += density.margin }
  for _, edit row in rows { row = size.y - 1 - row }
  Grid { cells: Pair { x: columns, y: rows }, size }
}

fn last_cell(cells: Map<Mm, Int>) -> Int { cells.values().max() else panic("a case has sides") }

fn cell_at(cells: Map<Mm, Int>, at: Mm) -> Int { cells.get(at) else panic("a board is there") }

// Spreads the boards' positions over `count` cells, or as many more as it takes to keep them apart.
fn spread(
  layout: Layout,
  boards: [Board],
  axis: Axis,
  count: Int,
  density: Density,
) -> Map<Mm, Int> {
  // A board is drawn no shorter than an opening, so that it has room for its name.
  spans = layout.openings.map(opening => layout.bounds(opening, axis))
    + boards.filter(board => board.axis == axis).map(board => board.span)
  last = layout.last_position(axis)
  positions = Set.of(spans.map(span => span.low) + [last]).keys().sorted()

  var needed_after = Map<Mm, Int>(), needed = 0
  for at in reverse positions {
    for span in spans.filter(span => span.low == at) {
      needed = max(needed, cell_at(needed_after, span.high) + density.per_opening.on(axis))
    }

    needed_after[at] = needed
    needed += density.per_board
  }

  end = max(count - 1, cell_at(needed_after, 0))
  var cells = Map<Mm, Int>(), cell = 0
  for at in positions {
    for span in spans.filter(span => span.high == at) {
      cell = max(cell, cell_at(cells, span.low) + density.per_opening.on(axis))
    }

    to_scale = (at.units * end + last.units / 2) / last.units
    cell = to_scale.clamp(cell, end - cell_at(needed_after, at))
    cells[at] = cell
    cell += density.per_board
  }

  cells
}

pub fn Grid.cell(self, point: Point) -> Pair<Int> {
  Pair { x: cell_at(@cells.x, point.x), y: cell_at(@cells.y, point.y) }
}

// Centres the picture in `room`, or scrolls it to the target if it's too large.
pub fn Grid.aim(edit self, target: Rect, room: Pair<Int>) {
  for axis in Axis.all {
    span = target.on(axis)
    middle = (cell_at(@cells.on(axis), span.low) + cell_at(@cells.on(axis), span.high)) / 2
    spare = room.on(axis) - @size.on(axis)
    offset = if spare >= 0 { spare / 2 } else { (room.on(axis) / 2 - middle).clamp(spare, 0) }
    for _, edit cell in @cells.on(axis) { cell += offset }
  }
}
