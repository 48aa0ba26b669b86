import ./flower { Flower }

const carrier = Genome { a: (5, 7), b: (4, 7), c: (5, 0), pigment: (:red, :white) }

test "a carrier looks plain" {
  expect carrier.flower() == Flower { a: 5, b: 4, c: 5 }
  expect carrier.hue() == :blush and carrier.edge() == :round
}

test "a plant with one kind of organ can play only that part" {
  no_pollen = Genome { a: (5, 5), b: (4, 4), c: (2, 2) }
  no_center = Genome { a: (5, 5), b: (7, 7), c: (5, 5) }
  expect Cross.between(no_pollen, no_center) is not none
  expect Cross.between(no_center, carrier) is none
  expect Cross.between(carrier, no_pollen) is none
}

test "a carrier's seeds follow Mendel's ratios, gene by gene" {
  cross = Cross.between(carrier, carrier) else panic("a carrier is fertile")
  var rng = random.new(1)
  seeds = List.filled_by(6400, _ => cross.seed(edit rng))
  expect 1500 < seeds.count(seed => seed.shown(:c) == 0) < 1700
  expect 3050 < seeds.count(seed => seed.hue() == :blush) < 3350
  expect 70 < seeds.count(seed => seed.flower().petals() == 100) < 130
}

test "each of the ten copies is dealt evenly, and apart from every other" {
  mother = Genome {
    a: (4, 5),
    b: (4, 5),
    c: (5, 0),
    pigment: (:red, :white),
    cut: (:smooth, :toothed),
  }

  father = Genome {
    a: (6, 7),
    b: (6, 7),
    c: (4, 1),
    pigment: (:blue, :yellow),
    cut: (:smooth, :toothed),
  }

  cross = Cross.between(mother, father) else panic("both are fertile")
  var rng = random.new(1), tally = Map<Genome, Int>()
  for _ in 0..102_400 { tally.get_or_insert(cross.seed(edit rng), 0) += 1 }

  // Each genome is expected 100 times, give or take 10.
  expect tally.size == 1024
  expect tally.all((_, count) => 55 < count < 145)
}
