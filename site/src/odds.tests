import ./shows { Year }
import ./stock { classic, heirlooms }

pub fn first_cross() -> Cross {
  Cross.between(heirlooms[0], heirlooms[1]) else panic("both are fertile")
}

test "the forecast for the first cross matches its Punnett square" {
  // C is 5/4, 5/0, 0/4 or 0/0, and A always shows 5.
  found = forecast(first_cross(), :petals(40))
  expect found.prospects.map(it => (it.form, it.percent, it.fewest_petals, it.fullest.petals()))
    == [(:single, 50, 5, 5), (:semi_double, 25, 13, 13), (:green_eye, 25, 44, 44)]
  expect found.hues == [:blush, :crimson, :primrose, :coral]
  expect found.rosette_percent == 25.0
  expect forecast(first_cross(), :hue(:coral, 40)).rosette_percent == 6.25
}

// Deals by ten coin tosses, which are the bits of `tosses`.
pub fn dealt(mother: Genome, father: Genome, tosses: Int) -> Plant {
  Plant {
    id: 0,
    genome: Genome {
      a: (pick(mother.a, tosses, 0), pick(father.a, tosses, 1)),
      b: (pick(mother.b, tosses, 2), pick(father.b, tosses, 3)),
      c: (pick(mother.c, tosses, 4), pick(father.c, tosses, 5)),
      pigment: (pick(mother.pigment, tosses, 6), pick(father.pigment, tosses, 7)),
      cut: (pick(mother.cut, tosses, 8), pick(father.cut, tosses, 9)),
    },
    is_known: false,
  }
}

fn pick<T: Copy>(copies: (T, T), tosses: Int, bit: Int) -> T {
  if (tosses >> bit) % 2 == 0 { copies.0 } else { copies.1 }
}

pub fn is_rounded(percent: Int, part: Int, whole: Int) -> Bool {
  (F64(percent) - 100.0 * F64(part) / F64(whole)).abs() <= 0.5
}

test "the forecast agrees with counting every way that the coins can fall" (
  pairing: Cross,
  year: Year,
) {
  set_time_limit(2m)
  seeds = List.filled_by(1024, tosses => dealt(pairing.mother, pairing.father, tosses))
  found = forecast(pairing, classic.wish_of(year))
  expect found.rosette_percent
    == F64(seeds.count(it => classic.wish_of(year).is_met_by(it))) * 100.0 / 1024.0
  expect Hue.all.all(hue => found.hues.has(hue) == seeds.any(it => it.genome.hue() == hue))
  expect found.prospects.size == Set.of(seeds.filter_map(it => it.form())).size
  for prospect in found.prospects {
    alike = seeds.filter(it => it.form() == prospect.form)
    petals = alike.map(it => it.petals())
    expect is_rounded(prospect.percent, alike.size, 1024)
    expect alike.any(it => it.genome == prospect.fullest.genome)
    expect petals.min() == prospect.fewest_petals and petals.max() == prospect.fullest.petals()
  }
}
