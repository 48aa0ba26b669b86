import ./chips { hunches }
import ./genome { Genome }
import ./odds { dealt, first_cross }
import ./stock { heirlooms }

test "a known plant promises the petals of its hidden copies, unless it's sterile" {
  promises = heirlooms.map(genome => promise_of(Plant { id: 0, genome }, first_cross()))
  expect promises == [44, 65, 49].map(petals => some(Promise { least: petals, most: petals }))

  green_eye = Plant { id: 3, genome: Genome { a: (5, 7), b: (4, 5), c: (0, 0) } }
  expect promise_of(green_eye, first_cross()) is none
}

test "a seedling that's sure to hide one of two copies promises at least the plainer one's petals" {
  // Its chips are A5, B5/6? and C2/3?, and it shows 5 petals.
  seedling = Plant { id: 3, genome: Genome { a: (5, 3), b: (4, 6), c: (5, 2) }, is_known: false }
  pairing = Cross.between(heirlooms[0], heirlooms[2])
  expect promise_of(seedling, pairing) == Promise { least: 26, most: 49 }
  expect promise_of(Plant { ..seedling, is_known: true }, pairing)
    == Promise { least: 49, most: 49 }
}

test "an edited save's seedling that its parents can't give has no chips, and promises what it shows" {
  stray = Plant { id: 3, genome: Genome { a: (6, 7), b: (6, 7), c: (3, 0) }, is_known: false }
  expect Signal.all.all(signal => hunches(stray, signal, first_cross()).is_empty())
  expect promise_of(stray, first_cross()) == Promise { least: 31, most: 31 }
}

test "a seedling's promise runs from the least to the most of its look-alike siblings'" (
  pairing: Cross,
) {
  seeds = List.filled_by(64, tosses => dealt(pairing.mother, pairing.father, tosses))
  for seed in seeds.filter(it => not it.flower().is_sterile()) {
    truths = seeds
      .filter(it => it.flower() == seed.flower())
      .map(it => it.genome.carried_flower().petals())
    found = promise_of(seed, pairing) else panic("it isn't sterile")
    expect truths.min() == found.least and truths.max() == found.most
  }
}
