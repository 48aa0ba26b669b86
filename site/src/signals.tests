fn covered(signal: Signal, reach: Reach) -> List<Int> {
  [1, 2, 3, 4, 5, 6, 7].filter(ring => signal.covers(reach, ring))
}

test "A starts at the rim, B in the middle and C at the center" {
  expect covered(:a, 3) == [1, 2, 3]
  expect covered(:b, 4) == [2, 3, 4, 5]
  expect covered(:b, 5) == [2, 3, 4, 5, 6]
  expect covered(:b, 6) == [1, 2, 3, 4, 5, 6]
  expect covered(:c, 2) == [6, 7]
}

test "a signal covers one unbroken band, as many rings wide as its reach" {
  reach = each(0..=7)
  rings = covered(each(Signal.all), reach)
  expect rings.size == reach
  for at in 1..rings.size { expect rings[at] == rings[at - 1] + 1 }
}
