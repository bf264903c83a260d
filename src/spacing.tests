type Index = Int where 0 <= it <= 2
type Small = Mm where 0 <= it <= 0.6

test "positions are found whenever trying them all finds some" (
  drawn: List<(Index, Index, Small, Bool)>,
  wanted: [Small; 3],
) {
  gaps =
    drawn.first_items(4).map(((low, high, size, is_exact)) => Gap { low, high, size, is_exact })
  var solutions = List<List<Mm>>()
  for code in 0..343 {
    positions: List<Mm> = [Mm.units(code / 49), Mm.units(code / 7 % 7), Mm.units(code % 7)]
    if gaps.all(gap => gap.is_met(positions)) { solutions.push(positions) }
  }

  asked: List<Mm> = [wanted[0], wanted[1], wanted[2]]
  found = place(asked, List.filled(3, Span { low: 0, high: 0.6 }), gaps)
  expect if found is some(positions) { solutions.has(positions) } else { solutions.is_empty() }
  if solutions.has(asked) { expect found == asked }
}
