// Estimates how far each shelf bends. Each span is taken as a beam that simply rests on its two
// supports, which errs on the safe side. Forces are in newtons, and lengths in millimetres.
//
// An upright that doesn't reach the floor is no support. It's a load on the lowest shelf that runs
// past it and is held up, along with its share of every shelf that ends on it.
import ./boards { Board }
import ./design { Design }
import ./geometry { Mm, Pair, Side, Span }
import ./lines { Line, find_lines }

const gravity = 9.81

// Loads can go round a ring of shelves and dividers, less each time. They're followed until
// they change by less than this share.
const negligible_share = 1e-9

// The sag at the middle of a shelf's span. It's none if nothing holds one of its ends up.
pub data Estimate { board: Size, span: Span, kg: F64, sag: F64?, allowed: F64 }

pub fn Estimate.is_fine(self) -> Bool { @sag is some(sag) and sag <= @allowed }

// A force that's spread evenly over a span.
data Load { over: Span, force: F64 }

// The part of a shelf between two supports.
data Beam {
  board: Size,
  at: Mm,
  // The indexes of the supports among the upright lines, their positions, and the space between.
  left: Size,
  right: Size,
  between: Span,
  clear: Span,
  loads: List<Load> = [],
  is_held: Bool = true,
}

pub fn estimates(design: Design, boards: [Board]) -> List<Estimate> {
  uprights = find_lines(design.layout, :y)
  var beams = find_beams(design, boards, uprights)
  for edit beam in beams { beam.loads = direct_loads(design, beam) }

  mark_unheld(edit beams, uprights)

  // An upright that nothing holds up still weighs on the shelf that it stands on.
  carriers: List<Size?> = uprights.map(upright => {
    beams.find_where(beam => beam.holds(upright))
      else beams.find_where(beam => beam.passes(upright))
  })

  pass_loads_on(design, edit beams, uprights, carriers)

  rigidity = F64(design.stock.stiffness) * real(design.stock.depth)
    * real(design.layout.thickness).powi(3) / 12
  beams.map(beam => {
    Estimate {
      board: beam.board,
      span: beam.clear,
      kg: (beam.reaction(:low) + beam.reaction(:high)) / gravity,
      sag: if beam.is_held { beam.bending() / rigidity } else { none },
      allowed: real(design.stock.allowed_sag) * beam.length() / 1000,
    }
  })
}

fn real(length: Mm) -> F64 { F64(length.units) / 10 }

fn is_on_floor(upright: Line) -> Bool { upright.span.low == 0 }

// The weight of this much stock.
fn weight(design: Design, span: Span) -> F64 {
  volume = real(span.size()) * real(design.stock.depth) * real(design.layout.thickness)
  volume / 1e9 * F64(design.stock.density) * gravity
}

// The spans from the bottom up. The bottom board lies on the floor, and has none.
fn find_beams(design: Design, boards: [Board], uprights: [Line]) -> List<Beam> {
  var beams = List<Beam>()
  for index, board in boards {
    if board.axis is :y or board.at == 0 { continue }

    var previous: Size? = none
    for right, upright in uprights {
      point = Pair { x: upright.at, y: board.at }
      is_end = point == board.end(:low) or point == board.end(:high)
      if not (upright.has(point) and board.reaches(point) and (is_end or is_on_floor(upright))) {
        continue
      }

      if previous is some(left) {
        between = Span { low: uprights[left].at, high: upright.at }
        clear = Span { ..between, low: between.low + design.layout.thickness }
        beams.push(Beam { board: index, at: board.at, left, right, between, clear })
      }

      previous = right
    }
  }

  beams
}

// A beam isn't held up if an end is on an upright that isn't, and then it holds nothing up itself.
// Those that are left may rest on each other in a ring, but their loads all reach the floor.
fn mark_unheld(edit beams: List<Beam>, uprights: [Line]) {
  loop {
    is_firm =
      uprights.map(upright => is_on_floor(upright) or beams.any(beam => beam.holds(upright)))
    var is_settled = true
    for edit beam in beams {
      if beam.is_held and not (is_firm[beam.left] and is_firm[beam.right]) {
        beam.is_held = false
        is_settled = false
      }
    }

    if is_settled { return }
  }
}

// A beam's own weight and what stands on it. Things can be slid along their opening, so each row is
// taken to be as near the middle of this beam as it can get.
fn direct_loads(design: Design, beam: Beam) -> List<Load> {
  var loads: List<Load> = [Load { over: beam.clear, force: weight(design, beam.clear) }]
  for opening in design.layout.openings {
    if opening.clear.y.low != beam.at + design.layout.thickness { continue }
    if not opening.clear.x.overlaps(beam.clear) { continue }

    for thing in opening.things {
      width = min(thing.row_width(), opening.size(:x))
      centred = beam.clear.middle() - width.div(2, :down)
      low = centred.clamp(opening.clear.x.low, opening.clear.x.high - width)
      force = F64((thing.weight * thing.count).units) / 1000 * gravity
      loads.push(Load { over: Span { low, high: low + width }, force })
    }
  }

  loads
}

// Adds what each upright bears to the beam that carries it, if one does.
fn pass_loads_on(design: Design, edit beams: List<Beam>, uprights: [Line], carriers: [Size?]) {
  var passed = List.filled(uprights.size, 0.0)
  loop {
    var borne = uprights.map(upright => weight(design, upright.span))
    for beam in beams {
      borne[beam.left] += beam.reaction(:low) + beam.on_top_of(:low, design.layout.thickness)
      borne[beam.right] += beam.reaction(:high) + beam.on_top_of(:high, design.layout.thickness)
    }

    var is_settled = true
    for index, upright in uprights {
      carrier = carriers[index] else continue
      force = borne[index] - passed[index]
      if force <= borne[index] * negligible_share { continue }

      over = Span { low: upright.at, high: upright.at + design.layout.thickness }
      beams[carrier].add(Load { over, force })
      passed[index] = borne[index]
      is_settled = false
    }

    if is_settled { return }
  }
}

fn Beam.add(edit self, load: Load) {
  if edit @loads.first_where(other => other.over == load.over) is some(same) {
    same.force += load.force
  } else {
    @loads.push(load)
  }
}

fn Beam.passes(self, upright: Line) -> Bool {
  upright.has(Pair { x: upright.at, y: @at }) and @between.low < upright.at < @between.high
}

fn Beam.holds(self, upright: Line) -> Bool { @is_held and @passes(upright) }

fn Beam.length(self) -> F64 { real(@clear.size()) }

// Integrates over the loads, given the integral of a unit load's effect from the left support to a
// point. Any part of a load that's past a support has no effect on this beam.
fn Beam.integrate(self, effect_up_to: fn(F64) -> F64) -> F64 {
  @loads.sum(load => {
    from = real(load.over.low.clamp(@clear.low, @clear.high) - @clear.low)
    to = real(load.over.high.clamp(@clear.low, @clear.high) - @clear.low)
    load.force / real(load.over.size()) * (effect_up_to(to) - effect_up_to(from))
  })
}

// The force on one support.
fn Beam.reaction(self, side: Side) -> F64 {
  @integrate(x => {
    on_right = x * x / (2 * @length())
    if side is :high { on_right } else { x - on_right }
  })
}

// The force that stands right on top of one support. This only counts the nearer half of it, since
// the next beam counts the other.
fn Beam.on_top_of(self, side: Side, thickness: Mm) -> F64 {
  half = real(thickness) / 2
  from = if side is :low { real(@clear.low) - half } else { real(@clear.high) }
  @loads.sum(load => {
    covered = min(real(load.over.high), from + half) - max(real(load.over.low), from)
    load.force * max(covered, 0) / real(load.over.size())
  })
}

// The deflection at the middle, times EI. For a unit load at a distance a from the nearer support,
// that's a(3L² - 4a²) / 48.
fn Beam.bending(self) -> F64 {
  half = @length() / 2
  @integrate(x => {
    if x <= half {
      @bending_up_to(x)
    } else {
      2 * @bending_up_to(half) - @bending_up_to(@length() - x)
    }
  })
}

fn Beam.bending_up_to(self, a: F64) -> F64 { (1.5 * (@length() * a).powi(2) - a.powi(4)) / 48 }
