// The forecast: what the seeds of a cross could be, and how likely each is.
import ./blends { Hue }
import ./cross { Cross }
import ./forms { Form }
import ./genome { Genome }
import ./plant { Plant }
import ./shows { Wish }

// The seeds of one form. `fullest` is the one with the most petals.
pub data Prospect { key form: Form, percent: Int, fewest_petals: Int, fullest: Plant }

// Each percentage is the chance for a single seed.
pub data Forecast { prospects: List<Prospect>, hues: List<Hue>, rosette_percent: F64 }

pub fn forecast(pairing: Cross, wish: Wish) -> Forecast {
  seeds = possible_seeds(pairing)
  Forecast {
    prospects: Form.all
      .filter_map(form => prospect(seeds, form))
      .sorted_by(it => it.fullest.petals()),
    hues: Hue.all.filter(hue => seeds.any(seed => seed.genome.hue() == hue)),
    rosette_percent: percent_meeting(wish, seeds),
  }
}

// The chance that one seed meets a wish, as the forecast gives it.
pub fn rosette_percent(pairing: Cross, wish: Wish) -> F64 {
  percent_meeting(wish, possible_seeds(pairing))
}

pub fn chance_in_words(in_percent: F64) -> Text {
  "Chance that a seed suits the judges: {in_percent.round_to(1)}%"
}

fn percent_meeting(wish: Wish, seeds: [Plant]) -> F64 {
  100.0 * F64(seeds.count(seed => wish.is_met_by(seed))) / F64(seeds.size)
}

fn prospect(seeds: [Plant], form: Form) -> Prospect? {
  alike = seeds.filter(seed => seed.form() == form)
  fullest = try alike.max_by(seed => seed.petals())
  fewest_petals = try alike.map(seed => seed.petals()).min()
  Prospect { form, percent: percent(alike.size, seeds.size), fewest_petals, fullest }
}

// Lists the 1,024 equally likely ways in which five genes can be dealt.
fn possible_seeds(pairing: Cross) -> List<Plant> {
  (mother, father) = (pairing.mother, pairing.father)
  var genomes: List<Genome> = [mother]
  genomes = genomes.flat_map(it => pairs(mother.a, father.a).map(a => Genome { ..it, a }))
  genomes = genomes.flat_map(it => pairs(mother.b, father.b).map(b => Genome { ..it, b }))
  genomes = genomes.flat_map(it => pairs(mother.c, father.c).map(c => Genome { ..it, c }))
  genomes = genomes.flat_map(it => pairs(mother.cut, father.cut).map(cut => Genome { ..it, cut }))
  genomes = genomes.flat_map(it => pairs(mother.pigment, father.pigment)
    .map(pigment => Genome { ..it, pigment }))
  genomes.map(it => Plant { id: 0, genome: it })
}

// The four equally likely ways in which one gene can be dealt.
pub fn pairs<T: Copy>(mother: (T, T), father: (T, T)) -> List<(T, T)> {
  [(mother.0, father.0), (mother.0, father.1), (mother.1, father.0), (mother.1, father.1)]
}

// Rounds to the nearest whole percent.
pub fn percent(part: Size, whole: Size) -> Int { (200 * part + whole) / (2 * whole) }
