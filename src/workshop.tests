// Builds a case from nothing but the words on its printed report, as a carpenter would.
import random
import ./bench { Groove, Piece, expect_to_fill }
import ./design { Design, Joint, Stock }
import ./fitting { Alcove }
import ./geometry { Axis, Mm, Point, Side, Span, mm, pair }
import ./plan { Plan }
import ./reading { rows }
import ./report
import ./samples { Edit, fitted_gallery, gallery, jointed, new_file, point }

const punctuation = ascii_set("().")

data Blank { length: Mm, thickness: Mm, grooves: Map<Text, Groove> = Map() }

// One end of a board goes on a face of its host, at a mark.
data Joining { board: Text, end: Side, host: Text, mark: Mm, is_glued: Bool }

fn number(word: Str) -> Mm { Mm.read(word) else panic("{word} isn't a length") }

fn direction(word: Str) -> (Axis, Side) {
  match word {
    "left" => (:x, :low)
    "right" => (:x, :high)
    "bottom" => (:y, :low)
    "top" => (:y, :high)
    else => panic("{word} isn't a direction")
  }
}

fn axis_of(name: Str) -> Axis {
  if name.starts_with("U") { :y } else { :x }
}

// The cut list's table, without the warnings below it.
fn part_rows(printed: Str) -> List<Text> {
  rows(printed, "CUT LIST").filter(row => not row.contains("TOO BIG"))
}

// The cut list's rows of boards, which come before those of the other parts.
fn board_rows(printed: Str) -> List<Text> {
  all = part_rows(printed)
  copy all[..all.count(row => row.words().last()?.get(0) is some('U' | 'S'))]
}

// The assembly order up to the step that checks the diagonals, and from there on.
fn assembly_rows(printed: Str) -> (List<Text>, List<Text>) {
  all = rows(printed, "ASSEMBLY ORDER")
  check = all.find_where(row => row.contains("Check that the diagonals match"))
    else panic("they're checked")
  (copy all[..check], copy all[check..])
}

fn cut(printed: Str, depth: Mm) -> Map<Text, Blank> {
  var blanks = Map<Text, Blank>()
  for row in board_rows(printed) {
    words = row.words().list()
    expect words[0].to_int() == words.size - 4 and number(words[2]) == depth
    for name in words[4..] {
      expect not blanks.has(name)
      blanks[name] = Blank { length: number(words[1]), thickness: number(words[3]) }
    }
  }

  for row in rows(printed, "GROOVES").filter(row => not row.starts_with("WEAK")) {
    [host, face, from, "end", start, stop, deep, takes, ..] =
      row.words().list() else panic("can't read {row}")
    span = Span { low: number(start), high: number(stop) }
    expect direction(face).0 == axis_of(takes) and direction(from) == (axis_of(host), :low)
    expect row.ends_with("(a rebate)") == (span.low == 0 or span.high == blanks[host].length)
    expect not blanks[host].grooves.has(takes)
    blanks[host].grooves[takes] = Groove { face: direction(face).1, span, depth: number(deep) }
  }

  blanks
}

// Follows the assembly order, in which a board has to be there before anything is done with it.
fn read_joinings(printed: Str, blanks: Map<Text, Blank>) -> List<Joining> {
  var present = Set<Text>(), propped = List<(Text, Side)>(), joinings = List<Joining>()
  for row in assembly_rows(printed).0 {
    match row.replace("'s", "").words().list() {
      [_, "Stand", name, length, ..] | [_, "Put", "in", name, length] => {
        expect not present.has(name)
          and number(length.trim_chars(punctuation)) == blanks[name].length
        present.add(name)
      }
      [
        verb,
        "the",
        end,
        "end",
        "of",
        board,
        _,
        host,
        face,
        _,
        mark,
        "from",
        "its",
        from,
        "end.",
      ] => {
        (axis, side) = direction(end)
        expect present.has(board) and present.has(host) and axis == axis_of(board)
        expect direction(face) == (axis, side.other()) and direction(from) == (axis_of(host), :low)
        propped.retain(loose => loose.0 != board or loose.1 != side)
        joinings.push(Joining {
          board,
          end: side,
          host,
          mark: number(mark),
          is_glued: verb == "Glue",
        })
      }
      ["Prop", "its", end, "end", "until", host, "is", "in."] => {
        expect not present.has(host)
        propped.push((present.keys()[present.size - 1], direction(end).1))
      }
      else => panic("can't read {row}")
    }
  }

  expect present.size == blanks.size and propped.is_empty()
  joinings
}

// From the host's bottom left corner to the board's.
fn Joining.step(self, blanks: Map<Text, Blank>) -> Point {
  host = blanks[@host]
  sunk: Mm = if @is_glued { host.grooves[@board].depth } else { 0 }
  along = if @end is :low { host.thickness - sunk } else { sunk - blanks[@board].length }
  pair(axis_of(@board), along, @mark)
}

// Where each board's bottom left corner ends up, with the case pushed into the alcove's corner.
fn put_together(blanks: Map<Text, Blank>, joinings: [Joining]) -> Map<Text, Point> {
  var corners = Map<Text, Point>()
  corners[joinings[0].host] = point(0, 0)
  for _ in 0..blanks.size {
    for joining in joinings {
      step = joining.step(blanks)
      if corners.get(joining.host) is some(host) {
        wanted = point(host.x + step.x, host.y + step.y)
        expect corners.get_or_insert(joining.board, wanted) == wanted
      } else if corners.get(joining.board) is some(board) {
        corners[joining.host] = point(board.x - step.x, board.y - step.y)
      }
    }
  }

  for axis in Axis.all {
    least = corners.map((_, corner) => corner.on(axis)).min() else panic("there are boards")
    for _, edit corner in corners { corner.on(axis) -= least }
  }

  corners
}

// A part that isn't a board, as it's cut.
data Cutting { length: Mm, width: Mm, thickness: Mm }

fn cut_extras(printed: Str) -> Map<Text, Cutting> {
  var cuttings = Map<Text, Cutting>()
  for row in part_rows(printed)[board_rows(printed).size..] {
    words = row.words().list()
    expect words[0].to_int() == words.size - 4
    for name in words[4..] {
      expect not cuttings.has(name)
      cuttings[name] = Cutting {
        length: number(words[1]),
        width: number(words[2]),
        thickness: number(words[3]),
      }
    }
  }

  cuttings
}

// Follows the rest of the assembly order, with the case's boards together. Every part has to be
// used once, and with the gaps they have to make up the alcove that was measured.
fn expect_to_install(design: Design, printed: Str, pieces: [Piece]) {
  Design { alcove, fitting, .. } = design
  width = pieces.map(piece => piece.outline.x.high).max() else panic("there are boards")
  height = pieces.map(piece => piece.outline.y.high).max() else panic("there are boards")
  (thickness, board_width) = (design.layout.thickness, alcove.depth - fitting.back)
  expect fitting.left_gap + width + fitting.right_gap == alcove.width
  expect fitting.plinth + height + fitting.top_gap == alcove.height

  var unused = cut_extras(printed), covered: Mm = 0, rails = 0, marks = List<Mm>()
  var gaps = Map.of_pairs([
    ("left", fitting.left_gap),
    ("right", fitting.right_gap),
    ("top", fitting.top_gap),
  ])
  var stands_at: Mm = 0
  (_, last_rows) = assembly_rows(printed)
  expect (last_rows.size == 1) == unused.is_empty()
  for row in last_rows {
    if row.cut_text(" from the left wall") is (before, some(_)) {
      stands_at = number(before.words().last() else panic("there's a distance"))
      expect stands_at == fitting.left_gap
    }

    words = row.words().list()
    if words[0].ends_with(".") { continue }  // This is a step's number.

    [verb, name, length, "×", wide, ..] = words else panic("can't read {row}")
    part = unused.swap_remove(name) else panic("{name} wasn't cut, or is used twice")
    expect number(length.trim_chars(punctuation)) == part.length and part.length > 0
    expect number(wide.trim_chars(punctuation)) == part.width and part.width > 0
    expect part.thickness == if verb == "Fix" { fitting.back } else { thickness }
    match words[5..] {
      ["behind", "the", "boards,", at, ..] => {
        expect number(at) == covered and part.length == height
        covered += part.width
      }
      ["as", "the", _, "rail."] => {
        expect part.length == width and part.width == fitting.plinth
        rails += 1
      }
      ["between", "the", "rails,", at, ..] => {
        expect rails == 2 and part.width == fitting.plinth
        expect thickness + part.length + thickness == board_width
        marks.push(number(at))
      }
      ["over", "the", side, "gap."] => {
        gap = gaps.swap_remove(side) else panic("that gap is covered")
        expect gap > 0 and part.width == gap + 10
        expect part.length == if side == "top" { width } else { alcove.height }
      }
      else => panic("can't read {row}")
    }
  }

  expect unused.is_empty() and gaps.all((_, gap) => gap == 0) and stands_at == fitting.left_gap
  expect covered == if fitting.back > 0 { width } else { 0 }

  // Every upright that comes down to the bottom board has a bearer right under it.
  feet = pieces.filter(piece => piece.axis is :y and piece.outline.y.low <= thickness)
  expect marks
    == if fitting.plinth > 0 { feet.map(piece => piece.outline.x.low).sorted() } else { [] }
}

// The cut list ends with a line for each part that won't come out of a sheet, in the same order.
fn expect_size_warnings(printed: Str) {
  var warnings = List<Text>()
  for row in part_rows(printed) {
    words = row.words().list()
    (length, width) = (number(words[1]), number(words[2]))
    if (length <= 2440 and width <= 1220) or (length <= 1220 and width <= 2440) { continue }
    for name in words[4..] { warnings.push("{name} is TOO BIG for a sheet.") }
  }

  expect rows(printed, "CUT LIST")[part_rows(printed).size..] == warnings
}

fn expect_to_build(design: Design) {
  printed = report.text(Plan(design))
  blanks = cut(printed, design.alcove.depth - design.fitting.back)
  corners = put_together(blanks, read_joinings(printed, blanks))
  pieces = blanks.map((name, blank) => {
    (axis, corner) = (axis_of(name), corners[name])
    along = Span { low: corner.on(axis), high: corner.on(axis) + blank.length }
    across = Span { low: corner.on(axis.other()), high: corner.on(axis.other()) + blank.thickness }
    Piece { axis, outline: pair(axis, along, across), grooves: blank.grooves.values() }
  })

  expect_to_fill(design.layout, pieces)
  expect_to_install(design, printed, pieces)
  expect_size_warnings(printed)

  // GROOVES ends with a warning for just those boards that are left with less than a quarter.
  var warnings = List<Text>()
  for index, name in blanks.keys() {
    left = pieces[index].thinnest()
    if left * 4 < blanks[name].thickness {
      warnings.push("WEAK: grooves leave only {mm(left)} of {name}.")
    }
  }

  grooves = rows(printed, "GROOVES")
  expect grooves.last_items(warnings.size).sorted() == warnings.sorted()
  expect grooves.count(row => row.contains("WEAK")) == warnings.size

  // Each joint is made as it was chosen: the other board only enters it if there's a groove.
  for at, joint in design.joints {
    inside = pieces.filter(piece => {
      (along, across) = (piece.axis, piece.axis.other())
      square = Span { low: at.on(along), high: at.on(along) + design.layout.thickness }
      piece.outline.on(across).low == at.on(across) and piece.outline.on(along).overlaps(square)
    })

    expect inside.count(piece => piece.axis == joint.through) == 1
    expect inside.any(piece => piece.axis != joint.through) == joint.is_grooved
  }
}

test "the report for a crowded design builds just that case" (seed: u32) {
  for design in gallery(seed) { expect_to_build(design) }
}

test "the report for a design with gaps, a plinth and a back fills just its alcove" (seed: u32) {
  for design in fitted_gallery(seed) { expect_to_build(design) }
}

test "the report warns of just the parts that are too big, in an alcove of about a sheet's size" (
  seed: u32,
) {
  var rng = random.new(seed), designs = fitted_gallery(seed)
  for edit design in designs {
    sizes = List.filled_by(3, _ => Mm([1200, 2420][rng.below(2)] + rng.below(120)))
    alcove = Alcove { width: sizes[0], height: sizes[1], depth: sizes[2] }
    design.set_alcove(alcove, design.fitting) catch _ {}
    expect_to_build(design)
  }
}

test "the report for any drawn design builds just that case" (
  steps: List<Edit>,
  joints: [Joint; 7],
) {
  expect_to_build(jointed(steps, joints))
}

test "the report warns of just the boards that grooves leave weak, on either side of the limit" (
  seed: u32,
) {
  for drawn in gallery(seed) {
    var design = copy drawn
    for at, joint in drawn.joints {
      design.set_joint(at, Joint { ..joint, is_grooved: true }) catch _ {}
    }

    // Two grooves may each be three eighths of the thickness, and one may be three quarters.
    thickness = design.layout.thickness
    for eighths in [3, 6] {
      deepest = (thickness * eighths).div(8, :down)
      for groove_depth in [deepest, deepest + 0.1] {
        stock = Stock { ..design.stock, groove_depth }
        design.set_stock(thickness, stock) catch _ { continue }
        expect_to_build(design)
      }
    }
  }
}

// A divider with three boards on each side, which pass each other by about a thickness. All the
// joints that can be are grooved.
fn staggered(edit rng: random.Rng) -> Design {
  var design = new_file(1200, 1200)
  axis = Axis.all[rng.below(2)]
  design.divide(0, axis.other())
  for bay in [0, 1] { design.divide(bay, axis, 3) }
  for board in Plan(design).parts.boards.filter(each => each.axis != axis and each.span.low > 0) {
    distance = Mm.units(160 + rng.below(100)) * [-1, 1][rng.below(2)]
    design.move(board.axis, board.at, board.span, distance)
  }

  stock = Stock { groove_depth: Mm.units(1 + rng.below(179)) }
  design.set_stock(18, stock)
  for at, joint in copy design.joints {
    design.set_joint(at, Joint { ..joint, is_grooved: true }) catch _ {}
  }

  design
}

test "the report warns of just the weak boards, where grooves overlap, touch or just miss" (
  seed: u32,
) {
  var rng = random.new(seed)
  for _ in 0..20 { expect_to_build(staggered(edit rng)) }
}
