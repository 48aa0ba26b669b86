import ./stock { heirlooms }

fn first_cross() -> Cross {
  Cross.between(heirlooms[0], heirlooms[1]) else panic("both are fertile")
}

test "the forecast for the first cross matches its Punnett square" {
  // C is 5/4, 5/0, 0/4 or 0/0, and A always shows 5.
  found = forecast(first_cross(), :petals(40))
  expect found.prospects.map(it => (it.form, it.percent, it.fewest_petals, it.fullest.petals()))
    == [(:single, 50, 5, 5), (:semi_double, 25, 13, 13), (:green_eye, 25, 44, 44)]
  expect found.hues == [:blush, :crimson, :primrose, :coral]
  expect found.rosette_percent == 25.0
  expect forecast(first_cross(), :hue(:coral, 40)).rosette_percent == 6.25
}

test "two in three of a prize bloom's plain siblings carry it" {
  selfed = Cross.between(heirlooms[0], heirlooms[0])
  sibling = Plant { id: 3, genome: Genome { ..heirlooms[0], c: (5, each(5, 0)) }, is_known: false }
  expect hunches(sibling, :c, selfed) == [Hunch { signal: :c, reach: 0, percent: 67 }]
}

test "some secrets follow from the parents alone" {
  seedling = Plant { id: 3, genome: Genome { a: (5, 5), b: (5, 5), c: (0, 4) }, is_known: false }
  expect hunches(seedling, :a, first_cross()) == [Hunch { signal: :a, reach: 7, percent: 50 }]
  expect hunches(seedling, :b, first_cross()) == []
  expect hunches(seedling, :c, first_cross()) == [Hunch { signal: :c, reach: 0, percent: 100 }]
  expect hunches(Plant { ..seedling, is_known: true }, :a, first_cross()) == []
}
