import ./shows { Year }
import ./stock { classic, heirlooms }

fn first_cross() -> Cross {
  Cross.between(heirlooms[0], heirlooms[1]) else panic("both are fertile")
}

test "the forecast for the first cross matches its Punnett square" {
  // C is 5/4, 5/0, 0/4 or 0/0, and A always shows 5.
  found = forecast(first_cross(), :petals(40))
  expect found.prospects.map(it => (it.form, it.percent, it.fewest_petals, it.fullest.petals()))
    == [(:single, 50, 5, 5), (:semi_double, 25, 13, 13), (:green_eye, 25, 44, 44)]
  expect found.hues == [:blush, :crimson, :primrose, :coral]
  expect found.rosette_percent == 25.0
  expect forecast(first_cross(), :hue(:coral, 40)).rosette_percent == 6.25
}

test "two in three of a prize bloom's plain siblings carry it" {
  selfed = Cross.between(heirlooms[0], heirlooms[0])
  sibling = Plant { id: 3, genome: Genome { ..heirlooms[0], c: (5, each(5, 0)) }, is_known: false }
  expect hunches(sibling, :c, selfed) == [Hunch { signal: :c, reach: 0, percent: 67 }]
}

test "some secrets follow from the parents alone" {
  seedling = Plant { id: 3, genome: Genome { a: (5, 5), b: (5, 5), c: (0, 4) }, is_known: false }
  expect hunches(seedling, :a, first_cross()) == [Hunch { signal: :a, reach: 7, percent: 50 }]
  expect hunches(seedling, :b, first_cross()) == []
  expect hunches(seedling, :c, first_cross()) == [Hunch { signal: :c, reach: 0, percent: 100 }]
  expect hunches(Plant { ..seedling, is_known: true }, :a, first_cross()) == []
}

// Deals by ten coin tosses, which are the bits of `tosses`.
pub fn dealt(mother: Genome, father: Genome, tosses: Int) -> Plant {
  Plant {
    id: 0,
    genome: Genome {
      a: (pick(mother.a, tosses, 0), pick(father.a, tosses, 1)),
      b: (pick(mother.b, tosses, 2), pick(father.b, tosses, 3)),
      c: (pick(mother.c, tosses, 4), pick(father.c, tosses, 5)),
      pigment: (pick(mother.pigment, tosses, 6), pick(father.pigment, tosses, 7)),
      cut: (pick(mother.cut, tosses, 8), pick(father.cut, tosses, 9)),
    },
    is_known: false,
  }
}

fn pick<T: Copy>(copies: (T, T), tosses: Int, bit: Int) -> T {
  if (tosses >> bit) % 2 == 0 { copies.0 } else { copies.1 }
}

fn is_rounded(percent: Int, part: Int, whole: Int) -> Bool {
  (F64(percent) - 100.0 * F64(part) / F64(whole)).abs() <= 0.5
}

test "the forecast agrees with counting every way that the coins can fall" (
  pairing: Cross,
  year: Year,
) {
  set_time_limit(2m)
  seeds = List.filled_by(1024, tosses => dealt(pairing.mother, pairing.father, tosses))
  found = forecast(pairing, classic.wish_of(year))
  expect found.rosette_percent
    == F64(seeds.count(it => classic.wish_of(year).is_met_by(it))) * 100.0 / 1024.0
  expect Hue.all.all(hue => found.hues.has(hue) == seeds.any(it => it.genome.hue() == hue))
  expect found.prospects.size == Set.of(seeds.filter_map(it => it.form())).size
  for prospect in found.prospects {
    alike = seeds.filter(it => it.form() == prospect.form)
    petals = alike.map(it => it.petals())
    expect is_rounded(prospect.percent, alike.size, 1024)
    expect alike.any(it => it.genome == prospect.fullest.genome)
    expect petals.min() == prospect.fewest_petals and petals.max() == prospect.fullest.petals()
  }
}

test "a hunch is the share of look-alike siblings that hide that copy" (pairing: Cross) {
  // The first six tosses deal the signals.
  seeds = List.filled_by(64, tosses => dealt(pairing.mother, pairing.father, tosses))
  for seed in seeds {
    alike = seeds.filter(it => it.flower() == seed.flower())
    for signal in Signal.all {
      hidden =
        alike.map(it => it.genome.carried(signal)).filter(it => it != seed.genome.shown(signal))
      found = hunches(seed, signal, pairing)
      expect found.size == Set.of(hidden).size
      for hunch in found {
        expect hunch.signal == signal and hidden.has(hunch.reach)
        expect is_rounded(hunch.percent, hidden.count(it => it == hunch.reach), alike.size)
      }
    }

    expect is_in_doubt(seed, pairing)
      == alike.any(it => it.genome.carried_flower() != seed.genome.carried_flower())
  }
}

test "a known plant promises the petals of its hidden copies, unless it's sterile" {
  promises = heirlooms.map(genome => promise_of(Plant { id: 0, genome }, first_cross()))
  expect promises == [44, 65, 49].map(petals => some(Promise { least: petals, most: petals }))

  green_eye = Plant { id: 3, genome: Genome { a: (5, 7), b: (4, 5), c: (0, 0) } }
  expect promise_of(green_eye, first_cross()) is none
}

test "a seedling that's sure to hide one of two copies promises at least the plainer one's petals" {
  // Its chips are A5, B5/6? and C2/3?, and it shows 5 petals.
  seedling = Plant { id: 3, genome: Genome { a: (5, 3), b: (4, 6), c: (5, 2) }, is_known: false }
  pairing = Cross.between(heirlooms[0], heirlooms[2])
  expect promise_of(seedling, pairing) == Promise { least: 26, most: 49 }
  expect promise_of(Plant { ..seedling, is_known: true }, pairing)
    == Promise { least: 49, most: 49 }
}

test "an edited save's seedling that its parents can't give has no chips, and promises what it shows" {
  stray = Plant { id: 3, genome: Genome { a: (6, 7), b: (6, 7), c: (3, 0) }, is_known: false }
  expect Signal.all.all(signal => hunches(stray, signal, first_cross()).is_empty())
  expect promise_of(stray, first_cross()) == Promise { least: 31, most: 31 }
}

test "a seedling's promise runs from the least to the most of its look-alike siblings'" (
  pairing: Cross,
) {
  seeds = List.filled_by(64, tosses => dealt(pairing.mother, pairing.father, tosses))
  for seed in seeds.filter(it => not it.flower().is_sterile()) {
    truths = seeds
      .filter(it => it.flower() == seed.flower())
      .map(it => it.genome.carried_flower().petals())
    found = promise_of(seed, pairing) else panic("it isn't sterile")
    expect truths.min() == found.least and truths.max() == found.most
  }
}
