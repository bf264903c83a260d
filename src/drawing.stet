// Draws the front view in character cells.
import unicode
import extra/tui { Frame, Style }
import ./boards { Board }
import ./geometry { Axis, Pair, Point, Side, mm, pair }
import ./grid { Density, Grid }
import ./layout { Opening }
import ./plan { Plan }
import ./selection { Target }

const wood = Style { color: :yellow }
const highlight = Style { color: :cyan, bold: true, reverse: true }
pub const good = Style { color: :green }
pub const bad = Style { color: :red, bold: true }

pub const legend = "═║═ butts  ═╫═ in grooves  [300] locked  ▼ sags  ✗ doesn't fit"

// It stays reversed if it's selected.
fn alarming(style: Style) -> Style { Style { ..style, color: :red, bold: true } }

// The columns that the longest name of an upright covers, to the left and right of its board.
data Overhang { left: Int, right: Int }

fn Overhang.new(plan: Plan) -> Overhang {
  longest = "U{plan.parts.boards.count(board => board.axis is :y)}".size
  Overhang { left: (longest - 1) / 2, right: longest / 2 }
}

// The columns of an opening that its size can't use: the names on either side, a blank after the
// first, and the fit mark before the second.
fn Overhang.taken(self) -> Int { @right + 1 + 1 + @left }

fn for_screen(overhang: Overhang) -> Density {
  Density { per_opening: Pair { x: 6, y: 2 }, per_board: 1, margin: overhang.right }
}

// On paper there's always room for a size such as ×[1234.5].
fn for_paper(overhang: Overhang) -> Density {
  Density {
    per_opening: Pair { x: 10 + overhang.taken(), y: 3 },
    per_board: 2,
    margin: overhang.right,
  }
}

fn draw(edit frame: Frame, plan: Plan, grid: Grid, selected: Target?) {
  overhang = Overhang(plan)
  for index in 0..plan.design.layout.openings.size {
    draw_opening(edit frame, plan, grid, overhang, index, selected == :opening(index))
  }

  for index in 0..plan.parts.boards.size {
    draw_board(
      edit frame,
      plan,
      grid,
      index,
      if selected == :board(index) { highlight } else { wood },
    )
  }

  if selected is some(:joint(point)) {
    board = plan.parts.boards[plan.parts.host_at(point)]
    draw_joint(edit frame, plan, grid, board, point, highlight)
  }
}

// Draws a board, and the joints that it runs through.
fn draw_board(edit frame: Frame, plan: Plan, grid: Grid, index: Size, style: Style) {
  board = plan.parts.boards[index]
  axis = board.axis
  joints = plan.design.joints.keys().filter(point => board.reaches(point))
  stops = joints.map(point => grid.cell(point).on(axis)).sorted()
  across = grid.cell(board.end(:low)).on(axis.other())
  for along in stops[0] + 1..stops[stops.size - 1] {
    cell = pair(axis, along, across)
    frame.put(cell.x, cell.y, board_glyph(axis), style)
  }

  // Its name goes in the longest stretch between two joints.
  is_sagging = plan.sags.any(
    estimate => estimate.board == index and estimate.verdict() is :over(_) | :not_held
  )
  name = if is_sagging { "{plan.parts.names[index]}▼" } else { plan.parts.names[index] }
  stretches = List.filled_by(stops.size - 1, at => (stops[at], stops[at + 1]))
  (from, to) = stretches.max_by(((low, high)) => high - low) else panic("a board has two ends")
  if to - from > (if axis is :x { name.char_count() } else { 1 }) {
    cell = pair(axis, (from + to) / 2, across)
    name_style = if is_sagging { alarming(style) } else { style }
    frame.put(cell.x - (name.char_count() - 1) / 2, cell.y, name, name_style)
  }

  for point in joints.filter(point => plan.design.joint(point).through == axis) {
    is_weak = plan.weaknesses.any(weakness => weakness.point == point)
    draw_joint(edit frame, plan, grid, board, point, if is_weak { alarming(style) } else { style })
  }
}

fn draw_joint(edit frame: Frame, plan: Plan, grid: Grid, host: Board, point: Point, style: Style) {
  end = Side.all.first_where(side => host.end(side) == point)
  faces = plan.parts.fixings_at(point).map(fixing => fixing.face())
  face: Side? = if faces.size == 1 { faces[0] } else { none }
  glyph = if plan.design.joint(point).is_grooved {
    grooved_glyph(host.axis, end, face)
  } else {
    board_glyph(host.axis)
  }

  frame.put(grid.cell(point).x, grid.cell(point).y, glyph, style)
}

table board_glyph(axis: Axis) -> Str {
  :x => "═"
  :y => "║"
}

// `end` is the end of the through board that the joint is at, and `face` is its grooved face, or
// none for both.
table grooved_glyph(through: Axis, end: Side?, face: Side?) -> Str {
  :y | none        | none        => "╫"
  :y | none        | some(:low)  => "╢"
  :y | none        | some(:high) => "╟"
  :y | some(:low)  | none        => "╨"
  :y | some(:low)  | some(:low)  => "╜"
  :y | some(:low)  | some(:high) => "╙"
  :y | some(:high) | none        => "╥"
  :y | some(:high) | some(:low)  => "╖"
  :y | some(:high) | some(:high) => "╓"
  :x | none        | none        => "╪"
  :x | none        | some(:low)  => "╤"
  :x | none        | some(:high) => "╧"
  :x | some(:low)  | none        => "╞"
  :x | some(:low)  | some(:low)  => "╒"
  :x | some(:low)  | some(:high) => "╘"
  :x | some(:high) | none        => "╡"
  :x | some(:high) | some(:low)  => "╕"
  :x | some(:high) | some(:high) => "╛"
}

// The cells inside an opening.
data Area { left: Int, top: Int, columns: Int, rows: Int }

fn draw_opening(
  edit frame: Frame,
  plan: Plan,
  grid: Grid,
  overhang: Overhang,
  index: Size,
  is_selected: Bool,
) {
  opening = plan.design.layout.openings[index]
  place = selection.place(plan, :opening(index))
  first = grid.cell(Pair { x: place.x.low, y: place.y.high })
  last = grid.cell(Pair { x: place.x.high, y: place.y.low })
  area = Area {
    left: first.x + 1,
    top: first.y + 1,
    columns: last.x - first.x - 1,
    rows: last.y - first.y - 1,
  }

  if is_selected { fill(edit frame, area, "·", Style { color: :cyan }) }

  for_size = Area {
    ..area,
    left: area.left + overhang.right + 1,
    columns: area.columns - overhang.taken(),
  }

  lines = size_lines(opening, for_size)
  if not opening.things.is_empty() {
    (mark, style) = if plan.design.spare(opening).fits() { ("✓", good) } else { ("✗", bad) }
    below = Area { ..area, top: area.top + lines.size, rows: area.rows - lines.size }
    draw_things(edit frame, opening, below, style)

    // A low opening may have no row for its things, so this mark is all that shows them.
    frame.put(for_size.left + for_size.columns, area.top, mark, style)
  }

  top = if opening.things.is_empty() { area.top + (area.rows - lines.size) / 2 } else { area.top }
  for row, line in lines {
    style = if is_selected { highlight } else { Style {} }
    left = max(area.left + (area.columns - line.char_count()) / 2, for_size.left)
    frame.put(left, top + row, line, style)
  }
}

pub fn size_label(opening: Opening, axis: Axis) -> Text {
  if opening.is_locked.on(axis) { "[{mm(opening.size(axis))}]" } else { mm(opening.size(axis)) }
}

// An opening's size on one line or two. It's left out sooner than have a number cut short.
fn size_lines(opening: Opening, area: Area) -> List<Text> {
  (width, height) = (size_label(opening, :x), "×{size_label(opening, :y)}")
  room = area.columns
  if width.size + height.char_count() <= room { return [width + height] }
  if area.rows >= 2 and max(width.size, height.char_count()) <= room { [width, height] } else { [] }
}

// Draws each row of things as a block. What doesn't fit is cut off at the opening's edge.
fn draw_things(edit frame: Frame, opening: Opening, area: Area, style: Style) {
  var used = 0
  for number, thing in opening.things {
    width = min(thing.row_width(), opening.size(:x))
    columns =
      min((width.units * area.columns).ceil_div(opening.size(:x).units), area.columns - used)
    rows = min((thing.height.units * area.rows).ceil_div(opening.size(:y).units), area.rows)
    if rows == 0 or columns == 0 { return }

    block = Area { left: area.left + used, top: area.top + area.rows - rows, columns, rows }
    fill(edit frame, block, if number % 2 == 0 { "▒" } else { "░" }, style)
    frame.put(block.left, block.top + rows - 1, unicode.truncate(thing.name, columns), style)
    used += columns
  }
}

fn fill(edit frame: Frame, area: Area, glyph: Str, style: Style) {
  line = glyph.repeat(area.columns)
  for row in area.top..area.top + area.rows { frame.put(area.left, row, line, style) }
}

// The whole picture as text, at about this size.
pub fn on_paper(plan: Plan, room: Pair<Int>) -> Text {
  grid = Grid(plan.design.layout, plan.parts.boards, room, for_paper(Overhang(plan)))
  var frame = Frame.new((grid.size.x, grid.size.y))
  draw(edit frame, plan, grid, none)
  frame.text()
}

pub fn on_screen(edit frame: Frame, plan: Plan, selected: Target) {
  room: Pair<Int> = Pair { x: frame.columns, y: frame.rows }
  var grid = Grid(plan.design.layout, plan.parts.boards, room, for_screen(Overhang(plan)))
  grid.aim(selection.place(plan, selected), room)
  draw(edit frame, plan, grid, selected)
}
