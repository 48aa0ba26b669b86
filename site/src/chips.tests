import ./odds { dealt, first_cross, is_rounded }
import ./stock { heirlooms }

test "two in three of a prize bloom's plain siblings carry it" {
  selfed = Cross.between(heirlooms[0], heirlooms[0])
  sibling = Plant { id: 3, genome: Genome { ..heirlooms[0], c: (5, each(5, 0)) }, is_known: false }
  expect hunches(sibling, :c, selfed) == [Hunch { signal: :c, reach: 0, percent: 67 }]
}

test "some secrets follow from the parents alone" {
  seedling = Plant { id: 3, genome: Genome { a: (5, 5), b: (5, 5), c: (0, 4) }, is_known: false }
  expect hunches(seedling, :a, first_cross()) == [Hunch { signal: :a, reach: 7, percent: 50 }]
  expect hunches(seedling, :b, first_cross()) == []
  expect hunches(seedling, :c, first_cross()) == [Hunch { signal: :c, reach: 0, percent: 100 }]
  expect hunches(Plant { ..seedling, is_known: true }, :a, first_cross()) == []
}

test "a hunch is the share of look-alike siblings that hide that copy" (pairing: Cross) {
  // The first six tosses deal the signals.
  seeds = List.filled_by(64, tosses => dealt(pairing.mother, pairing.father, tosses))
  for seed in seeds {
    alike = seeds.filter(it => it.flower() == seed.flower())
    for signal in Signal.all {
      hidden =
        alike.map(it => it.genome.carried(signal)).filter(it => it != seed.genome.shown(signal))
      found = hunches(seed, signal, pairing)
      expect found.size == Set.of(hidden).size
      for hunch in found {
        expect hunch.signal == signal and hidden.has(hunch.reach)
        expect is_rounded(hunch.percent, hidden.count(it => it == hunch.reach), alike.size)
      }
    }

    expect is_in_doubt(seed, pairing)
      == alike.any(it => it.genome.carried_flower() != seed.genome.carried_flower())
  }
}
