// The design that's being drawn, with its selection and history. It knows nothing of the screen.
import ./design { Design }
import ./following { follow }
import ./geometry { Axis, Mm, Pair, Side }
import ./plan { Plan }
import ./refusal { Refusal }
import ./selection { Mode, Target }

data Version { design: Design, selected: Target }

pub type App {
  pub readonly plan: Frozen<Plan>,
  pub readonly selected: Target = :opening(0),
  past: List<Frozen<Version>> = [],
  undone: List<Frozen<Version>> = [],
}

pub fn App.new(take design: Design) -> App { App { plan: Frozen.of(Plan(design)) } }

// What a new design starts as, until the user has measured his alcove.
pub fn starting_design() -> Design {
  Design.new(Pair { x: 1200, y: 2100 }, 18) catch _ { panic("this alcove has room") }
}

pub fn App.go(edit self, axis: Axis, side: Side) {
  if selection.neighbour(@plan, @selected, axis, side) is some(next) { @selected = next }
}

// Goes through every target in turn, even one that no arrow leads to.
pub fn App.select_next(edit self) {
  targets = selection.targets(@plan, @selected.mode())
  index = targets.find(@selected) else panic("the selection is part of the plan")
  @selected = targets[(index + 1) % targets.size]
}

pub fn App.next_mode(edit self) {
  mode = Mode.all[(Int(@selected.mode()) + 1) % Mode.all.size]
  @selected = selection.nearest(@plan, mode, selection.centre(@plan, @selected))
}

// Makes a change that can be undone, and takes the selection along.
pub fn App.change(edit self, apply: fn(edit Design) fails Refusal) {
  claim if fails { identical(self, old self) }

  var design = copy @plan.design
  apply(edit design)
  if design == @plan.design { return }

  plan = Plan(design)
  @past.push(@version())
  @undone.clear()
  @selected = follow(@plan, plan, @selected)
  @plan = Frozen.of(plan)
}

pub fn App.move_board(edit self, index: Size, distance: Mm) {
  board = @plan.parts.boards[index]
  @change(design => design.move(board.axis, board.at, board.span, distance))
}

pub fn App.undo(edit self) {
  version = @past.pop() else fail Refusal.nothing_to_undo
  @undone.push(@version())
  @restore(version)
}

pub fn App.redo(edit self) {
  version = @undone.pop() else fail Refusal.nothing_to_redo
  @past.push(@version())
  @restore(version)
}

fn App.version(self) -> Frozen<Version> {
  Frozen.of(Version { design: @plan.design, selected: @selected })
}

fn App.restore(edit self, version: Frozen<Version>) {
  @plan = Frozen.of(Plan(version.design))
  @selected = version.selected
}
