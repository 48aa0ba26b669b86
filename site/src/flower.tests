fn listed(flower: Flower) -> Text {
  flower.diagram().map(whorl => "{whorl.count} {whorl.organ.name}").join(", ")
}

test "a wild flower has one ring of petals, and can be either parent" {
  wild = Flower { a: 3, b: 4, c: 5 }
  expect listed(wild) == "5 sepal, 5 petal, 20 stamen, 16 stamen, 14 stamen, 8 carpel, 5 carpel"
  expect wild.petals() == 5 and wild.can_father() and wild.can_bear()
}

test "when C retreats past B, the pollen stalks are gone" {
  button = Flower { a: 5, b: 4, c: 2 }
  expect listed(button) == "5 sepal, 5 petal, 8 petal, 13 petal, 18 petal, 8 carpel, 5 carpel"
  expect button.petals() == 44 and button.can_bear() and not button.can_father()
}

test "when B reaches the center, the seed cases are gone" {
  puff = Flower { a: 5, b: 7, c: 5 }
  expect puff.can_father() and not puff.can_bear()
}

test "a ring that neither A nor C reaches stays green" {
  expect Flower { a: 3, b: 4, c: 3 }.organ_in(4) == :sepal
}

test "a flower that's all petals has a hundred, which are counted as its rings open" {
  full = Flower { a: 7, b: 7, c: 0 }
  expect List.filled_by(8, open => full.petals(open_rings: open)) == [0, 5, 10, 18, 31, 49, 70, 100]
  expect full.is_sterile()
}
