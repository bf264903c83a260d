// Estimates how far each shelf bends. Each span is taken as a beam that simply rests on its two
// supports, which errs on the safe side. Forces are in newtons, and lengths in millimetres.
//
// An upright that doesn't reach the floor is no support. It's a load on the lowest shelf that runs
// past it and is held up, along with its share of every shelf that ends on it.
//
// Nobody knows where things will stand, so each span is worked out by itself, with every row of
// things wherever it bends that span most.
import ./boards { Board }
import ./design { Design }
import ./geometry { Mm, Pair, Side, Span }
import ./lines { Line, find_lines }

const gravity = 9.81
const tenth: Mm = 0.1

// Loads can go round a ring of shelves and dividers, less each time. They're followed until
// they change by less than this share.
const negligible_share = 1e-9

// The sag at the middle of a shelf's span. It's none if nothing holds one of its ends up.
pub data Estimate {
  board: Size,
  span: Span,
  kg: F64,
  sag: F64?,
  allowed: F64,
  // Whether a divider meets it between its supports, from above or below.
  has_divider: Bool,
}

pub type Verdict = within(sag: F64) | unsure(sag: F64) | over(sag: F64) | not_held

// How a divider shares its load depends on how it's fixed, so a span that one meets is never
// passed.
pub fn Estimate.verdict(self) -> Verdict {
  sag = @sag else return :not_held
  if sag > @allowed { :over(sag) } else if @has_divider { :unsure(sag) } else { :within(sag) }
}

// A force that's spread evenly over `width`, anywhere in its room. `under` has the indexes of the
// beams that it may be on.
data Load { force: F64, width: Mm, room: Span, under: List<Size> }

// An upright that rests on a beam, and the part of the beam that it covers. Both are indexes.
data Footing { upright: Size, beam: Size, over: Span }

// The part of a shelf between two supports.
data Beam {
  board: Size,
  at: Mm,
  // The indexes of the supports among the upright lines, their positions, and the space between.
  left: Size,
  right: Size,
  between: Span,
  clear: Span,
  is_held: Bool = true,
}

pub fn estimates(design: Design, boards: [Board]) -> List<Estimate> {
  uprights = find_lines(design.layout, :y)
  var beams = find_beams(design, boards, uprights)
  mark_unheld(edit beams, uprights)
  footings = find_footings(design, beams, uprights)
  loads = wood_loads(design, beams, uprights, footings) + row_loads(design, beams)

  rigidity = F64(design.stock.stiffness) * real(design.stock.depth)
    * real(design.layout.thickness).powi(3) / 12
  List.filled_by(beams.size, index => {
    (beam, influence) = (beams[index], Influence(beams, index, uprights.size, footings))
    var total = Effect {}
    for load in loads {
      if load.under.any(under => influence.feels(under)) {
        total.add(influence.worst_effect(load), load.force)
      }
    }

    Estimate {
      board: beam.board,
      span: beam.clear,
      kg: total.force / gravity,
      sag: if beam.is_held { total.bending / rigidity } else { none },
      allowed: real(design.stock.allowed_sag) * beam.length() / 1000,
      has_divider: uprights.any(upright => beam.passes(upright)),
    }
  })
}

fn real(length: Mm) -> F64 { F64(length.units) / 10 }

fn is_on_floor(upright: Line) -> Bool { upright.span.low == 0 }

// The weight of this much stock.
fn weight(design: Design, span: Span) -> F64 {
  volume = real(span.size()) * real(design.stock.depth) * real(design.layout.thickness)
  volume / 1e9 * F64(design.stock.density) * gravity
}

// The spans from the bottom up. The bottom board lies on the floor, and has none.
fn find_beams(design: Design, boards: [Board], uprights: [Line]) -> List<Beam> {
  var beams = List<Beam>()
  for index, board in boards {
    if board.axis is :y or board.at == 0 { continue }

    var previous: Size? = none
    for right, upright in uprights {
      point = Pair { x: upright.at, y: board.at }
      is_end = point == board.end(:low) or point == board.end(:high)
      if not (upright.has(point) and board.reaches(point) and (is_end or is_on_floor(upright))) {
        continue
      }

      if previous is some(left) {
        between = Span { low: uprights[left].at, high: upright.at }
        clear = Span { ..between, low: between.low + design.layout.thickness }
        beams.push(Beam { board: index, at: board.at, left, right, between, clear })
      }

      previous = right
    }
  }

  beams
}

// A beam isn't held up if an end is on an upright that isn't, and then it holds nothing up itself.
// Those that are left may rest on each other in a ring, but their loads all reach the floor.
fn mark_unheld(edit beams: List<Beam>, uprights: [Line]) {
  loop {
    is_firm =
      uprights.map(upright => is_on_floor(upright) or beams.any(beam => beam.holds(upright)))
    var is_settled = true
    for edit beam in beams {
      if beam.is_held and not (is_firm[beam.left] and is_firm[beam.right]) {
        beam.is_held = false
        is_settled = false
      }
    }

    if is_settled { return }
  }
}

// From the bottom up, since that's mostly the order in which they rest on each other.
fn find_footings(design: Design, beams: [Beam], uprights: [Line]) -> List<Footing> {
  var footings = List<Footing>()
  for index, upright in uprights {
    // An upright that nothing holds up still weighs on the shelf that it stands on.
    carrier = beams.find_where(beam => beam.holds(upright))
      else beams.find_where(beam => beam.passes(upright))
    beam = carrier else continue
    over = Span { low: upright.at, high: upright.at + design.layout.thickness }
    footings.push(Footing { upright: index, beam, over })
  }

  footings.sorted_by(footing => footing.beam)
}

// The weight of each beam, and of each upright that rests on one.
fn wood_loads(design: Design, beams: [Beam], uprights: [Line], footings: [Footing]) -> List<Load> {
  List.filled_by(beams.size, index => {
    fixed_load(weight(design, beams[index].clear), index, beams[index].clear)
  })
    + footings.map(footing => {
      fixed_load(weight(design, uprights[footing.upright].span), footing.beam, footing.over)
    })
}

fn fixed_load(force: F64, beam: Size, over: Span) -> Load {
  Load { force, width: over.size(), room: over, under: [beam] }
}

fn row_loads(design: Design, beams: [Beam]) -> List<Load> {
  var loads = List<Load>()
  for opening in design.layout.openings {
    if opening.things.is_empty() { continue }

    (level, room) = (design.layout.bounds(opening, :y).low, opening.clear.x)
    var under = List<Size>()
    for index, beam in beams {
      if beam.at == level and beam.clear.overlaps(room) { under.push(index) }
    }

    for thing in opening.things {
      force = F64((thing.weight * thing.count).units) / 1000 * gravity
      loads.push(Load { force, width: min(thing.row_width(), room.size()), room, under })
    }
  }

  loads
}

// What a load does to a beam: the deflection at its middle, times EI, and the force that it bears.
data Effect { bending: F64 = 0, force: F64 = 0 }

fn Effect.add(edit self, other: Effect, times: F64) {
  @bending += other.bending * times
  @force += other.force * times
}

// What a unit load, anywhere in the case, does to the beam whose index is `target`.
data Influence { beams: [Beam], target: Size, of_uprights: List<Effect> }

fn Influence.new(beams: [Beam], target: Size, uprights: Size, footings: [Footing]) -> Influence {
  var influence = Influence { beams, target, of_uprights: List.filled(uprights, Effect {}) }
  loop {
    var is_settled = true
    for footing in footings {
      if not influence.feels(footing.beam) { continue }

      now = influence.effect([footing.beam], footing.over)
      was = replace(edit influence.of_uprights[footing.upright], now)
      if now.bending - was.bending > now.bending * negligible_share { is_settled = false }
    }

    if is_settled { return influence }
  }
}

// Whether any of the load on a beam gets to the target.
fn Influence.feels(self, index: Size) -> Bool {
  beam = @beams[index]
  index == @target or @of_uprights[beam.left].force > 0 or @of_uprights[beam.right].force > 0
}

// The effect of a unit load that's spread over part of these beams.
fn Influence.effect(self, under: [Size], over: Span) -> Effect {
  var effect = Effect {}
  for index in under {
    beam = @beams[index]
    if index == @target {
      effect.add(Effect { bending: beam.bending(over), force: beam.integrate(over, x => x) }, 1)
    }

    effect.add(@of_uprights[beam.left], beam.reaction(over, :low) + beam.on_top_of(over, :low))
    effect.add(@of_uprights[beam.right], beam.reaction(over, :high) + beam.on_top_of(over, :high))
  }

  effect
}

// The effect of a unit load in the place of this one, wherever in its room it bends the target
// most.
fn Influence.worst_effect(self, load: Load) -> Effect {
  under = load.under.filter(index => @feels(index))
  (first, last) = (load.room.low, load.room.high - load.width)

  // The positions of the load's left end at which either of its ends is at the end of a beam.
  edges = under
    .flat_map(index => [@beams[index].clear.low, @beams[index].clear.high])
    .flat_map(edge => [edge, edge - load.width])
  stops = Set.of(edges.filter(at => first < at < last) + [first, last]).keys().sorted()

  // A point load's effect is concave along the target, and straight along any other beam. So
  // between two stops the gain turns once at most, and on either side of that it changes sign once
  // at most. The worst place is at a stop, or at one of those changes.
  var places = copy stops
  for number in 1..stops.size {
    (from, to) = (stops[number - 1], stops[number])
    turn = first_change(from, to - tenth, at => {
      @gain(under, at + tenth, load.width) > @gain(under, at, load.width)
    })

    places.push(first_change(from, turn, at => @gain(under, at, load.width) > 0))
    places.push(first_change(turn, to, at => @gain(under, at, load.width) > 0))
  }

  effects = places.map(low => @effect(under, Span { low, high: low + load.width }))
  effects.max_by(effect => effect.bending) else panic("a load has a place")
}

// In proportion to the bending that's added by sliding a load a tenth to the right, which takes a
// sliver from its left end and puts it past its right end.
fn Influence.gain(self, under: [Size], low: Mm, width: Mm) -> F64 {
  @effect(under, Span { low: low + width, high: low + width + tenth }).bending
    - @effect(under, Span { low, high: low + tenth }).bending
}

// The first position before `to` at which a test's answer isn't what it was at `from`, or else
// `to`. The answer may only change once.
fn first_change(from: Mm, to: Mm, answer: fn(Mm) -> Bool) -> Mm {
  if from == to { return to }

  at_first = answer(from)
  var same = from, changed = to - tenth
  if answer(changed) == at_first { return to }
  while changed - same > tenth {
    middle = Span { low: same, high: changed }.middle()
    if answer(middle) == at_first { same = middle } else { changed = middle }
  }

  changed
}

fn Beam.passes(self, upright: Line) -> Bool {
  upright.has(Pair { x: upright.at, y: @at }) and @between.low < upright.at < @between.high
}

fn Beam.holds(self, upright: Line) -> Bool { @is_held and @passes(upright) }

fn Beam.length(self) -> F64 { real(@clear.size()) }

// Integrates over a unit load, given the integral of a point load's effect from the left support to
// a point. Any part of the load that's past a support has no effect on this beam.
fn Beam.integrate(self, over: Span, effect_up_to: fn(F64) -> F64) -> F64 {
  from = real(over.low.clamp(@clear.low, @clear.high) - @clear.low)
  to = real(over.high.clamp(@clear.low, @clear.high) - @clear.low)
  (effect_up_to(to) - effect_up_to(from)) / real(over.size())
}

// The share of a load that the beam puts on one support.
fn Beam.reaction(self, over: Span, side: Side) -> F64 {
  @integrate(over, x => {
    on_right = x * x / (2 * @length())
    if side is :high { on_right } else { x - on_right }
  })
}

// The share that stands right on top of one support. This only counts the nearer half of it, since
// the next beam counts the other.
fn Beam.on_top_of(self, over: Span, side: Side) -> F64 {
  half = real(@clear.low - @between.low) / 2
  from = if side is :low { real(@clear.low) - half } else { real(@clear.high) }
  covered = min(real(over.high), from + half) - max(real(over.low), from)
  max(covered, 0) / real(over.size())
}

// The deflection at the middle, times EI. For a unit load at a distance a from the nearer support,
// that's a(3L² - 4a²) / 48.
fn Beam.bending(self, over: Span) -> F64 {
  half = @length() / 2
  @integrate(over, x => {
    if x <= half {
      @bending_up_to(x)
    } else {
      2 * @bending_up_to(half) - @bending_up_to(@length() - x)
    }
  })
}

fn Beam.bending_up_to(self, a: F64) -> F64 { (1.5 * (@length() * a).powi(2) - a.powi(4)) / 48 }
