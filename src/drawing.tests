import ./design { Design, Joint }
import ./geometry { Mm }
import ./samples {
  Edit, empty_case, four_square, gallery, grooved_crossing, jointed, point, staggered_grooves,
}
import ./things

test "the picture shows joints, locks, things and sag" {
  var design = four_square()
  design.set_joint(point(500, 500), Joint { through: :x, is_grooved: true })
  design.set_joint(point(0, 500), Joint { through: :y, is_grooved: true })
  design.set_joint(point(0, 1000), Joint { through: :x, is_grooved: true })
  design.toggle_lock(2, :y)
  design.drop_in(0, things.catalogue[0])
  design.drop_in(3, things.Thing { ..things.catalogue[1], weight: 200 })
  expect on_paper(Plan(design), Pair { x: 35, y: 11 }).lines() == [
    " ╒═══════S3══════════════════════║",
    " ║               ║    480×480   ✗║",
    " U1  480×[480]   U3              U4",
    " ║               ║▒▒▒▒▒▒▒▒▒▒▒▒▒▒▒║",
    " ║               ║Wine case▒▒▒▒▒▒║",
    " ╟══════S2▼══════╪═══════════════║",
    " ║    480×480   ✓║               ║",
    " ║               U2   480×480    ║",
    " ║▒▒▒▒▒▒▒▒       ║               ║",
    " ║Records▒       ║               ║",
    " ║═══════S1══════════════════════║",
  ]
}

test "the selection is on the screen, however small that is" (
  steps: List<Edit>,
  joints: [Joint; 7],
  choice: u8,
  size: (u8, u8),
) {
  plan = Plan(jointed(steps, joints))
  targets = selection.targets(plan, :joints)
  var frame = Frame.new((size.0 % 90 + 1, size.1 % 40 + 1))
  on_screen(edit frame, plan, targets[Int(choice) % targets.size])
  expect frame.runs().any(row => row.any(run => run.style == highlight))
}

fn red_text(design: Design) -> List<Text> {
  var frame = Frame.new((50, 20))
  on_screen(edit frame, Plan(design), :opening(0))
  frame.runs().flat_map(row => row.filter(run => run.style == bad).map(run => "{run.text}"))
}

test "a weak joint is red" {
  expect red_text(grooved_crossing(15.9)) == ["╫"] and red_text(grooved_crossing(16)).is_empty()
}

test "two joints whose grooves only just miss each other are both red" {
  expect red_text(staggered_grooves(9, 1061)) == ["╢", "╟"]
  expect red_text(staggered_grooves(9, 1063.5)).is_empty()
}

test "an upright's name doesn't hide the warning that a thing doesn't fit" {
  var design = empty_case()
  design.divide(0, :x, 9)
  for index in 0..10 { design.drop_in(index, things.catalogue[0]) }
  expect on_paper(Plan(design), Pair { x: 76, y: 1 }).count("✗") == 10
}

// A wine rack, whose shelves run through and cut each divider into many uprights.
fn rack(bays: Size, rows: Size) -> Design {
  var design = Design.new(Pair { x: Mm.units(1182 * bays + 180), y: Mm(122 * rows + 18) }, 18)
  design.divide(0, :y, rows - 1)
  for row in 0..rows { design.divide(row, :x, bays - 1) }
  design
}

test "an upright's name isn't cut short, and doesn't spoil the size beside it" {
  picture = on_paper(Plan(rack(10, 12)), Pair { x: 76, y: 30 })
  expect (picture.count("U110"), picture.count(" 100.2")) == (1, 120)
}

test "the mark that says whether things fit doesn't hide part of a name" {
  var design = rack(4, 4)
  for index in 0..16 { design.drop_in(index, things.catalogue[0]) }
  expect on_paper(Plan(design), Pair { x: 76, y: 1 }).count("U") == 14
}

// The names and the numbers in a picture, as a reader would pick them out.
fn read_words(picture: Str) -> List<Text> {
  var spaced = ""
  for char in picture.chars {
    if char is 'U' | 'S' { spaced.push(' ') }
    spaced.push_char(if char is 'U' | 'S' | '.' | '0'..='9' { char } else { ' ' })
  }

  spaced.words().map(word => "{word}").sorted()
}

test "the printed picture has every name and every size, and each can be read" (
  seed: u32,
  bays: u8,
  rows: u8,
) {
  var wine = rack(Int(bays) % 14 + 1, Int(rows) % 14 + 1)
  for index in 0..wine.layout.openings.size { wine.drop_in(index, things.catalogue[1]) }
  for design in gallery(seed) + [wine] {
    plan = Plan(design)
    sizes = design.layout.openings.flat_map(each => [mm(each.size(:x)), mm(each.size(:y))])
    expect read_words(on_paper(plan, Pair { x: 76, y: 30 })) == (plan.parts.names + sizes).sorted()
  }
}

test "a short shelf between two staggered dividers has room for its name" {
  var design = four_square()
  design.set_joint(point(500, 500), Joint { through: :x })
  design.set_size(0, :x, 455)
  for x in [475, 500] { design.set_joint(point(Mm(x), 500), Joint { through: :y }) }
  expect on_paper(Plan(design), Pair { x: 76, y: 30 }).contains("S3")
}
