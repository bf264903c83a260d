// Types keys into the program's screen, for any test that does so without running main.
import extra/term_ui as ui
import ./app
import ./design { Design }
import ./geometry { Mm }
import ./reading
import ./report
import ./samples { point }
import ./selection { Target }
import ./view { State }

pub const up = "\x1b[A"
pub const down = "\x1b[B"
pub const right = "\x1b[C"
pub const left = "\x1b[D"
pub const end_key = "\x1b[F"
pub const delete = "\x1b[3~"
pub const escape = "\x1b"

// `screen` is the text that's shown after the last key.
pub data Desk { state: State, session: ui.Session, screen: Text = "" }

pub fn Desk.new(take design: Design, size: (Int, Int) = (80, 24)) -> Desk {
  var desk = Desk { state: State(design), session: ui.Session.new(size) }
  desk.press("")
  desk
}

// A new file, once its first form has been accepted and these keys have been typed.
pub fn typing(keys: Str) -> Desk {
  var desk = Desk(app.starting_design())
  desk.press(keys)
  desk
}

pub fn Desk.press(edit self, keys: Str) {
  @session.send_keys(keys, uses_alt: false)
  frame =
    @session.render((edit provider) => with ui.View = edit provider { view.show(edit @state) })
  @screen = frame.text()
}

pub fn Desk.select(edit self, target: Target) {
  while @state.app.selected.mode() != target.mode() { @press("\t") }
  while @state.app.selected != target { @press("n") }
}

// Selects the opening that's at a point, and types there.
pub fn Desk.press_at(edit self, x: Mm, y: Mm, keys: Str) {
  @select(selection.nearest(@state.app.plan, :openings, point(x, y)))
  @press(keys)
}

// Selects the first shelf that's at a position, and types there.
pub fn Desk.press_on_shelf(edit self, at: Mm, keys: Str) {
  index = @state.app.plan.parts.boards.find_where(board => board.axis is :x and board.at == at)
  @select(:board(index else panic("there's no shelf at {at}")))
  @press(keys)
}

pub fn Desk.design(self) -> Design { @state.app.plan.design }

pub fn Desk.report(self) -> Text { report.text(@state.app.plan) }

// Typing either lot of keys gives the same design, screen and report.
pub fn expect_same_result(keys: Str, other_keys: Str) {
  (one, other) = (typing(keys), typing(other_keys))
  expect one.design() == other.design()
  expect one.screen == other.screen and one.report() == other.report()
}

// The keys that fill in the fitting form. A figure that's left out keeps its value.
pub fn fit(
  left_gap: Str = "",
  right_gap: Str = "",
  top_gap: Str = "",
  plinth: Str = "",
  back: Str = "",
  ceiling: Str = "",
) -> Text {
  "f{left_gap}\t{right_gap}\t{top_gap}\t{plinth}\t{back}\t{ceiling}\r"
}

// The keys for two bays, with all six figures of the fitting set.
pub fn hall() -> Text { "a1200\t2400\rd" + fit("15", "25", "20", "80", "6", "2400") }

pub fn Desk.section(self, title: Str) -> List<Text> { reading.section(@report(), title) }

pub fn Desk.rows(self, title: Str) -> List<Text> { reading.rows(@report(), title) }
