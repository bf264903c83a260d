// The forms in which figures are typed, and what submitting each one does.
import unicode
import ./app { App }
import ./design { Design, Figure, Stock }
import ./fitting { Alcove, Allowance, Fitting }
import ./geometry { Axis, Length, Mm, mm }
import ./movement { has_parted }
import ./refusal { Refusal }
import ./things { Count, Kg, Thing, Weight }

// Openings and boards are given by their indexes.
pub type Purpose = alcove | fitting | stock | size(Size, Axis) | position(Size) | thing(Size, Thing)

// Whether the program chooses where the boards go, and so tries to keep them in line.
fn Purpose.refits(self) -> Bool { self is :alcove | :fitting | :stock }

// A field that's left blank keeps its current value.
pub data Field { label: Text, current: Text, typed: Text = "" }

pub data Form { purpose: Purpose, title: Text, fields: List<Field>, problem: Text = "" }

data BadField { message: Text }

fn field(label: Str, current: Str) -> Field { Field { label, current } }

// Positions are from the case's corner, which a plinth or a gap takes away from the alcove's.
table position_label(axis: Axis, has_plinth: Bool, has_left_gap: Bool) -> Str {
  :x | false | _     => "Floor to underside (mm)"
  :x | true  | _     => "Plinth to underside (mm)"
  :y | _     | false => "Left wall to face (mm)"
  :y | _     | true  => "Case's left to face (mm)"
}

pub fn Form.new(purpose: Purpose, app: App) -> Form {
  Design { layout, stock, fitting, alcove, .. } = app.plan.design
  (title, fields): (Text, List<Field>) = match purpose {
    :alcove => (
      "Alcove",
      [
        field("Width (mm)", mm(alcove.width)),
        field("Height (mm)", mm(alcove.height)),
        field("Depth (mm)", mm(alcove.depth)),
      ],
    )
    :fitting => (
      "Fitting (0 for none)",
      [
        field("Left gap (mm)", mm(fitting.left_gap)),
        field("Right gap (mm)", mm(fitting.right_gap)),
        field("Top gap (mm)", mm(fitting.top_gap)),
        field("Plinth height (mm)", mm(fitting.plinth)),
        field("Back thickness (mm)", mm(fitting.back)),
        field("Ceiling height (mm)", mm(fitting.ceiling)),
      ],
    )
    :stock => (
      "Stock",
      [
        field("Thickness (mm)", mm(layout.thickness)),
        field("Groove depth (mm)", mm(stock.groove_depth)),
        field("Stiffness, E (N/mm²)", "{stock.stiffness}"),
        field("Density (kg/m³)", "{stock.density}"),
        field("Allowed sag (mm/m)", mm(stock.allowed_sag)),
      ],
    )
    :size(index, axis) => {
      label = if axis is :x { "Width (mm)" } else { "Height (mm)" }
      ("Opening", [field(label, mm(layout.openings[index].size(axis)))])
    }
    :position(index) => {
      board = app.plan.parts.boards[index]
      label = position_label(board.axis, fitting.plinth > 0, fitting.left_gap > 0)
      ("Move {app.plan.parts.names[index]}", [field(label, mm(board.at))])
    }
    :thing(_, thing) => (
      "Sizes and weight of one",
      [
        field("How many", "{thing.count}"),
        field("Width (mm)", mm(thing.width)),
        field("Height (mm)", mm(thing.height)),
        field("Depth (mm)", mm(thing.depth)),
        field("Weight (kg)", thing.weight.text().without_trailing_zeros()),
        field("Name", thing.name),
      ],
    )
  }

  Form { purpose, title, fields }
}

pub type Outcome = refused | applied | applied_out_of_line

// Makes the change, or notes what's wrong with it.
pub fn Form.submit(edit self, edit app: App) -> Outcome {
  before = copy app.plan
  apply(@purpose, @fields, edit app) catch e {
    @problem = match e {
      BadField(bad) => bad.message
      Refusal(refusal) => refusal.message
    }

    return :refused
  }

  is_forced = @purpose.refits() and has_parted(before.design.layout, app.plan.design.layout)
  if is_forced { :applied_out_of_line } else { :applied }
}

fn apply(purpose: Purpose, fields: [Field], edit app: App) {
  match (purpose, fields) {
    (:alcove, [width, height, depth]) => {
      alcove = Alcove { width: width.length(), height: height.length(), depth: depth.length() }
      app.change(design => design.set_alcove(alcove, design.fitting))
    }
    (:fitting, [left_gap, right_gap, top_gap, plinth, back, ceiling]) => {
      fitting = Fitting {
        left_gap: left_gap.allowance(),
        right_gap: right_gap.allowance(),
        top_gap: top_gap.allowance(),
        plinth: plinth.allowance(),
        back: back.allowance(),
        ceiling: ceiling.allowance(),
      }

      app.change(design => design.set_alcove(design.alcove, fitting))
    }
    (:stock, [thickness, groove_depth, stiffness, density, allowed_sag]) => {
      new_thickness = thickness.length()
      stock = Stock {
        depth: app.plan.design.stock.depth,
        groove_depth: groove_depth.length(),
        stiffness: stiffness.figure(),
        density: density.figure(),
        allowed_sag: allowed_sag.length(),
      }

      app.change(design => design.set_stock(new_thickness, stock))
    }
    (:size(index, axis), [size]) => {
      length = size.length()
      app.change(design => design.set_size(index, axis, length))
    }
    (:position(index), [at]) => app.move_board(index, at.length() - app.plan.parts.boards[index].at)
    (:thing(index, _), [count, width, height, depth, weight, name]) => {
      thing = Thing {
        name: name.text(),
        count: count.count(),
        width: width.length(),
        height: height.length(),
        depth: depth.length(),
        weight: weight.weight(),
      }

      app.change(design => design.drop_in(index, thing))
    }
    else => panic("a form has the fields of its purpose")
  }
}

fn Field.text(self) -> Text {
  typed = unicode.trim(@typed)
  if typed.is_empty() { @current } else { typed }
}

fn Field.must_be(self, wanted: Str) -> BadField {
  BadField { message: "{@label} must be {wanted}." }
}

fn Field.length(self) -> Length {
  if Mm.read(@text()) is some(number) and Length.of(number) is some(length) { return length }
  fail @must_be("from 0.1 to 100000, with one decimal place at most")
}

fn Field.allowance(self) -> Allowance {
  if Mm.read(@text()) is some(number) and Allowance.of(number) is some(length) { return length }
  fail @must_be("from 0 to 100000, with one decimal place at most")
}

fn Field.weight(self) -> Weight {
  if Kg.read(@text()) is some(number) and Weight.of(number) is some(weight) { return weight }
  fail @must_be("from 0 to 100000, with three decimal places at most")
}

fn Field.count(self) -> Count {
  if @text().to_int() is some(number) and Count.of(number) is some(count) { return count }
  fail @must_be("a whole number from 1 to 100000")
}

fn Field.figure(self) -> Figure {
  if @text().to_int() is some(number) and Figure.of(number) is some(figure) { return figure }
  fail @must_be("a whole number from 1 to 1000000")
}
