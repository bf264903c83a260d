// What the screen shows, and what each key does.
import extra/term_ui as ui
import extra/tui { Run, Style }
import ./app { App }
import ./ceiling
import ./design { Design, Joint }
import ./details
import ./drawing
import ./forms { Form, Purpose }
import ./geometry { Mm, Point }
import ./report
import ./selection { Mode }
import ./things { catalogue }
import ./wording

const nudge: Mm = 10
const out_of_line = "Boards had to go out of line. The locks or the room left no other way."

pub type Dialog = form(Form) | catalogue(opening: Size, choice: Size)

pub data State {
  app: App,
  dialog: Dialog? = none,
  // How many boards the next s or d adds.
  count: Size = 1,
  notice: Text = "",
  save_problem: Text? = none,
  // The lines of the report, while it's shown.
  report_lines: Frozen<List<Text>>? = none,
}

pub fn State.new(take design: Design) -> State { State { app: App(design) } }

pub fn State.ask(edit self, purpose: Purpose) { @dialog = :form(Form(purpose, @app)) }

// Each hint is a key and what it does.
table mode_hints(mode: Mode) -> Str {
  :openings => "s shelf,3s three,d divider,w/h size,W/H lock,e/E even,i/x drop in/take out"
  :boards   => "+/- move 10 mm,m move to,</> extend,x remove"
  :joints   => "Enter swap which board runs through,g groove or butt"
}

const common_hints = "←↑↓→/n select,a alcove,f fitting,t stock,p cut list,u/r undo/redo,q quit"

// This runs again after every key, so the state may only change inside a handler.
pub fn show(edit state: State) {
  if state.report_lines is some(lines) { return show_report(edit state, lines) }

  (plan, selected) = (state.app.plan, state.app.selected)
  ui.row(() => {
    for mode in Mode.all {
      ui.label(" {mode.title} ", style: Style {
        reverse: mode == selected.mode(),
        dim: mode != selected.mode(),
      })
    }

    ui.label(wording.alcove_size(plan.design), align: :right, width: :fill)
  })

  ui.row(() => {
    show_hints("Tab mode")
    ui.label(wording.case_size(plan.design), align: :right, width: :fill)
  })

  ui.row(height: :fill, () => {
    ui.canvas((edit frame) => drawing.on_screen(edit frame, plan, selected))
    ui.panel("", width: :fixed(30), () => details.show(plan, selected))
  })

  show_status(state)
  show_hints(mode_hints(selected.mode()))
  show_hints(common_hints)
  ui.on_event(event => {
    :key(key, :plain) = event else return false
    press(edit state, key) catch refusal { state.notice = refusal.message }
    true
  })

  match state.dialog {
    some(:form(_)) => show_form(edit state)
    some(:catalogue(opening, choice)) => show_catalogue(edit state, opening, choice)
    none => {}
  }
}

fn show_form(edit state: State) {
  some(:form(form)) = edit state.dialog else return
  var is_done = false
  ui.dialog("form", copy form.title, () => {
    var is_submitted = false
    for edit field in form.fields {
      ui.row(() => {
        ui.label(field.label, width: :fixed(25))
        if ui.text_input(field.label, edit field.typed, placeholder: field.current) {
          is_submitted = true
        }
      })
    }

    if is_submitted {
      outcome = form.submit(edit state.app)
      is_done = outcome is not :refused
      if outcome is :applied_out_of_line { state.notice = out_of_line }
    }

    if ui.is_pressed(:escape) { is_done = true }
    ui.text(form.problem, style: drawing.bad)
    show_hints("↑↓ field,Enter apply,Esc cancel")
  })

  if is_done { state.dialog = none }
}

fn show_catalogue(edit state: State, opening: Size, choice: Size) {
  ui.dialog("catalogue", "Drop in", () => {
    chosen = ui.list("things", catalogue.size, choice, height: :fixed(catalogue.size), index => {
      ui.label(catalogue[index].name)
    })

    state.dialog = :catalogue(opening, chosen)
    if ui.is_pressed(:enter) { state.ask(:thing(opening, catalogue[chosen])) }
    if ui.is_pressed(:escape) { state.dialog = none }
    show_hints("↑↓ choose,Enter go on,Esc cancel")
  })
}

fn show_status(state: State) {
  // The picture marks weak joints too, but they may be scrolled out of sight.
  weak_boards = state.app.plan.weak_boards
  if not weak_boards.is_empty() {
    ui.label(wording.weak_warning(state.app.plan.parts, weak_boards), style: drawing.bad)
  }

  design = state.app.plan.design
  if ceiling.is_too_low(design) { ui.text(wording.ceiling_verdict(design), style: drawing.bad) }
  if state.save_problem is some(problem) { ui.text("Not saved: {problem}", style: drawing.bad) }
  if not state.notice.is_empty() { return ui.text(state.notice, style: drawing.bad) }
  if state.count > 1 {
    return ui.label("Add {state.count} shelves (s) or dividers (d)?")
  }

  ui.label(drawing.legend, style: Style { dim: true })
}

fn show_hints(hints: Str) {
  var runs = List<Run>()
  for hint in hints.split(',') {
    (key, some(meaning)) = hint.cut(' ') else panic("a hint has a key and a meaning")
    runs.push(Run { text: key, style: Style { color: :cyan, bold: true } })
    runs.push(Run { text: " {meaning}  " })
  }

  ui.styled_text(runs)
}

fn show_report(edit state: State, lines: Frozen<List<Text>>) {
  // Words and tables wrap, so that no figure is lost. The picture is cut off at the edge instead.
  picture = lines.find(report.picture_title) else panic("the report ends with a picture")
  ui.scroll_list("report", lines.size, index => {
    if index < picture { ui.text(lines[index]) } else { ui.label(lines[index]) }
  })

  show_hints("↑↓/PgUp/PgDn scroll,Esc back,--print on the command line prints this")
  if ui.is_pressed(:escape) or ui.is_pressed(:char('p')) or ui.is_pressed(:char('q')) {
    state.report_lines = none
  }
}

fn press(edit state: State, key: tui.Key) {
  state.notice.clear()
  count = replace(edit state.count, 1)
  match key {
    :left => state.app.go(:x, :low)
    :right => state.app.go(:x, :high)
    :down => state.app.go(:y, :low)
    :up => state.app.go(:y, :high)
    :char('n') => state.app.select_next()
    :tab => state.app.next_mode()
    :char('a') => state.ask(:alcove)
    :char('f') => state.ask(:fitting)
    :char('t') => state.ask(:stock)
    :char('u') => state.app.undo()
    :char('r') => state.app.redo()
    :char('p') =>
      state.report_lines = Frozen.of(report.text(state.app.plan).lines().map(line => "{line}"))
    :char('q') => ui.quit()
    else => match state.app.selected {
      :opening(index) => press_in_opening(edit state, key, index, count)
      :board(index) => press_on_board(edit state, key, index)
      :joint(point) => press_on_joint(edit state.app, key, point)
    }
  }
}

fn press_in_opening(edit state: State, key: tui.Key, index: Size, count: Size) {
  match key {
    :char(digit) if digit is '2'..='9' => state.count = Int(digit) - Int('0')
    :char('s') => state.app.change(design => design.divide(index, :y, count))
    :char('d') => state.app.change(design => design.divide(index, :x, count))
    :char('w') => state.ask(:size(index, :x))
    :char('h') => state.ask(:size(index, :y))
    :char('e') => state.app.change(design => design.even_out(index, :y))
    :char('E') => state.app.change(design => design.even_out(index, :x))
    :char('i') => state.dialog = :catalogue(index, 0)
    :char('W') => state.app.change(design => design.toggle_lock(index, :x))
    :char('H') => state.app.change(design => design.toggle_lock(index, :y))
    :char('x') | :delete => state.app.change(design => design.take_out(index))
    else => {}
  }
}

fn press_on_board(edit state: State, key: tui.Key, index: Size) {
  board = state.app.plan.parts.boards[index]
  match key {
    :char('+' | '=') => state.app.move_board(index, nudge)
    :char('-') => state.app.move_board(index, -nudge)
    :char('m') => state.ask(:position(index))
    :char('<') => state.app.change(design => design.extend(board.axis, board.end(:low), :low))
    :char('>') => state.app.change(design => design.extend(board.axis, board.end(:high), :high))
    :char('x') | :delete =>
      state.app.change(design => design.remove(board.axis, board.at, board.span))
    else => {}
  }
}

fn press_on_joint(edit app: App, key: tui.Key, point: Point) {
  joint = app.plan.design.joint(point)
  changed = match key {
    :enter | :char(' ') => Joint { ..joint, through: joint.through.other() }
    :char('g') => Joint { ..joint, is_grooved: not joint.is_grooved }
    else => return
  }

  app.change(design => design.set_joint(point, changed))
}
