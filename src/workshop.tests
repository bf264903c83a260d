// Builds a case from nothing but the words on its printed sheets, as a carpenter would.
import ./bench { Groove, Piece, expect_to_fill }
import ./design { Design, Joint, Stock }
import ./geometry { Axis, Mm, Point, Side, Span, mm, pair }
import ./plan { Plan }
import ./report
import ./samples { Edit, gallery, jointed, point }

const punctuation = ascii_set("().")

data Blank { length: Mm, thickness: Mm, grooves: Map<Text, Groove> = Map() }

// One end of a board goes on a face of its host, at a mark.
data Joining { board: Text, end: Side, host: Text, mark: Mm, is_glued: Bool }

fn number(word: Str) -> Mm { Mm.read(word) else panic("{word} isn't a length") }

fn direction(word: Str) -> (Axis, Side) {
  match word {
    "left" => (:x, :low)
    "right" => (:x, :high)
    "bottom" => (:y, :low)
    "top" => (:y, :high)
    else => panic("{word} isn't a direction")
  }
}

fn axis_of(name: Str) -> Axis {
  if name.starts_with("U") { :y } else { :x }
}

// The lines of a section, below its title and two lines of heading.
fn rows(sheets: Str, title: Str) -> List<Str> {
  section = sheets.split_text("\n\n").first_where(part => part.starts_with(title))
    else panic("there's no {title}")
  lines = section.lines()
  copy lines[min(3, lines.size)..]
}

fn cut(sheets: Str, depth: Mm) -> Map<Text, Blank> {
  var blanks = Map<Text, Blank>()
  for row in rows(sheets, "CUT LIST") {
    words = row.words().list()
    expect words[0].to_int() == words.size - 4 and number(words[2]) == depth
    for name in words[4..] {
      expect not blanks.has(name)
      blanks[name] = Blank { length: number(words[1]), thickness: number(words[3]) }
    }
  }

  for row in rows(sheets, "GROOVES").filter(row => not row.starts_with("WEAK")) {
    [host, face, from, "end", start, stop, deep, takes, ..] =
      row.words().list() else panic("can't read {row}")
    span = Span { low: number(start), high: number(stop) }
    expect direction(face).0 == axis_of(takes) and direction(from) == (axis_of(host), :low)
    expect row.ends_with("(a rebate)") == (span.low == 0 or span.high == blanks[host].length)
    expect not blanks[host].grooves.has(takes)
    blanks[host].grooves[takes] = Groove { face: direction(face).1, span, depth: number(deep) }
  }

  blanks
}

// Follows the assembly order, in which a board has to be there before anything is done with it.
fn read_joinings(sheets: Str, blanks: Map<Text, Blank>) -> List<Joining> {
  var present = Set<Text>(), propped = List<(Text, Side)>(), joinings = List<Joining>()
  for row in rows(sheets, "ASSEMBLY ORDER") {
    match row.replace("'s", "").words().list() {
      [_, "Stand", name, length, ..] | [_, "Put", "in", name, length] => {
        expect not present.has(name)
          and number(length.trim_chars(punctuation)) == blanks[name].length
        present.add(name)
      }
      [
        verb,
        "the",
        end,
        "end",
        "of",
        board,
        _,
        host,
        face,
        _,
        mark,
        "from",
        "its",
        from,
        "end.",
      ] => {
        (axis, side) = direction(end)
        expect present.has(board) and present.has(host) and axis == axis_of(board)
        expect direction(face) == (axis, side.other()) and direction(from) == (axis_of(host), :low)
        propped.retain(loose => loose.0 != board or loose.1 != side)
        joinings.push(Joining {
          board,
          end: side,
          host,
          mark: number(mark),
          is_glued: verb == "Glue",
        })
      }
      ["Prop", "its", end, "end", "until", host, "is", "in."] => {
        expect not present.has(host)
        propped.push((present.keys()[present.size - 1], direction(end).1))
      }
      else => expect row.contains("Check that the diagonals match")
    }
  }

  expect present.size == blanks.size and propped.is_empty()
  joinings
}

// From the host's bottom left corner to the board's.
fn Joining.step(self, blanks: Map<Text, Blank>) -> Point {
  host = blanks[@host]
  sunk: Mm = if @is_glued { host.grooves[@board].depth } else { 0 }
  along = if @end is :low { host.thickness - sunk } else { sunk - blanks[@board].length }
  pair(axis_of(@board), along, @mark)
}

// Where each board's bottom left corner ends up, with the case pushed into the alcove's corner.
fn put_together(blanks: Map<Text, Blank>, joinings: [Joining]) -> Map<Text, Point> {
  var corners = Map<Text, Point>()
  corners[joinings[0].host] = point(0, 0)
  for _ in 0..blanks.size {
    for joining in joinings {
      step = joining.step(blanks)
      if corners.get(joining.host) is some(host) {
        wanted = point(host.x + step.x, host.y + step.y)
        expect corners.get_or_insert(joining.board, wanted) == wanted
      } else if corners.get(joining.board) is some(board) {
        corners[joining.host] = point(board.x - step.x, board.y - step.y)
      }
    }
  }

  for axis in Axis.all {
    least = corners.map((_, corner) => corner.on(axis)).min() else panic("there are boards")
    for _, edit corner in corners { corner.on(axis) -= least }
  }

  corners
}

fn expect_to_build(design: Design) {
  sheets = report.sheets(Plan(design))
  blanks = cut(sheets, design.stock.depth)
  corners = put_together(blanks, read_joinings(sheets, blanks))
  pieces = blanks.map((name, blank) => {
    (axis, corner) = (axis_of(name), corners[name])
    along = Span { low: corner.on(axis), high: corner.on(axis) + blank.length }
    across = Span { low: corner.on(axis.other()), high: corner.on(axis.other()) + blank.thickness }
    Piece { axis, outline: pair(axis, along, across), grooves: blank.grooves.values() }
  })

  expect_to_fill(design.layout, pieces)

  // GROOVES ends with a warning for just those boards that are left with less than a quarter.
  var warnings = List<Text>()
  for index, name in blanks.keys() {
    left = pieces[index].thinnest()
    if left * 4 < blanks[name].thickness {
      warnings.push("WEAK: grooves leave only {mm(left)} of {name}.")
    }
  }

  grooves = rows(sheets, "GROOVES")
  expect grooves.last_items(warnings.size).map(row => "{row}").sorted() == warnings.sorted()
  expect grooves.count(row => row.contains("WEAK")) == warnings.size

  // Each joint is made as it was chosen: the other board only enters it if there's a groove.
  for at, joint in design.joints {
    inside = pieces.filter(piece => {
      (along, across) = (piece.axis, piece.axis.other())
      square = Span { low: at.on(along), high: at.on(along) + design.layout.thickness }
      piece.outline.on(across).low == at.on(across) and piece.outline.on(along).overlaps(square)
    })

    expect inside.count(piece => piece.axis == joint.through) == 1
    expect inside.any(piece => piece.axis != joint.through) == joint.is_grooved
  }
}

test "the sheets for a crowded design build just that case" (seed: u32) {
  for design in gallery(seed) { expect_to_build(design) }
}

test "the sheets for any drawn design build just that case" (
  steps: List<Edit>,
  joints: [Joint; 7],
) {
  expect_to_build(jointed(steps, joints))
}

test "the sheets warn of just the boards that grooves leave weak, on either side of the limit" (
  seed: u32,
) {
  for drawn in gallery(seed) {
    var design = copy drawn
    for at, joint in drawn.joints {
      design.set_joint(at, Joint { ..joint, is_grooved: true }) catch _ {}
    }

    // Two grooves may each be three eighths of the thickness, and one may be three quarters.
    thickness = design.layout.thickness
    for eighths in [3, 6] {
      deepest = (thickness * eighths).div(8, :down)
      for groove_depth in [deepest, deepest + 0.1] {
        stock = Stock { ..design.stock, groove_depth }
        design.refit(design.layout.outside, thickness, stock) catch _ { continue }
        expect_to_build(design)
      }
    }
  }
}
