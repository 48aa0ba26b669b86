// What a gardener can work out from two parents, without seeing inside any seedling.
import ./cross { Cross, is_child }
import ./flower { Flower }
import ./forms { Form }
import ./genome { Genome, bolder, plainer }
import ./looks { Hue }
import ./plant { Plant }
import ./shows { Wish }
import ./signals { Reach, Signal, ring_count }

// The seeds of one form. `fullest` is the one with the most petals.
pub data Prospect { key form: Form, percent: Int, fewest_petals: Int, fullest: Plant }

// Each percentage is the chance for a single seed.
pub data Forecast { prospects: List<Prospect>, hues: List<Hue>, rosette_percent: F64 }

// A bolder copy that a plant may be carrying. At 100 percent it's certain.
pub data Hunch { signal: Signal, reach: Reach, percent: Int }

// The fewest and the most petals that a plant's hidden copies could make, if they showed.
pub data Promise { least: Int, most: Int }

pub fn forecast(pairing: Cross, wish: Wish) -> Forecast {
  seeds = possible_seeds(pairing)
  Forecast {
    prospects: Form.all
      .filter_map(form => prospect(seeds, form))
      .sorted_by(it => it.fullest.petals()),
    hues: Hue.all.filter(hue => seeds.any(seed => seed.genome.hue() == hue)),
    rosette_percent: percent_meeting(wish, seeds),
  }
}

// The chance that one seed meets a wish, as the forecast gives it.
pub fn rosette_percent(pairing: Cross, wish: Wish) -> F64 {
  percent_meeting(wish, possible_seeds(pairing))
}

fn percent_meeting(wish: Wish, seeds: [Plant]) -> F64 {
  100.0 * F64(seeds.count(seed => wish.is_met_by(seed))) / F64(seeds.size)
}

fn prospect(seeds: [Plant], form: Form) -> Prospect? {
  alike = seeds.filter(seed => seed.form() == form)
  fullest = try alike.max_by(seed => seed.petals())
  fewest_petals = try alike.map(seed => seed.petals()).min()
  Prospect { form, percent: percent(alike.size, seeds.size), fewest_petals, fullest }
}

// Lists the 1,024 equally likely ways in which five genes can be dealt.
fn possible_seeds(pairing: Cross) -> List<Plant> {
  (mother, father) = (pairing.mother, pairing.father)
  var genomes: List<Genome> = [mother]
  genomes = genomes.flat_map(it => pairs(mother.a, father.a).map(a => Genome { ..it, a }))
  genomes = genomes.flat_map(it => pairs(mother.b, father.b).map(b => Genome { ..it, b }))
  genomes = genomes.flat_map(it => pairs(mother.c, father.c).map(c => Genome { ..it, c }))
  genomes = genomes.flat_map(it => pairs(mother.cut, father.cut).map(cut => Genome { ..it, cut }))
  genomes = genomes.flat_map(it => pairs(mother.pigment, father.pigment)
    .map(pigment => Genome { ..it, pigment }))
  genomes.map(it => Plant { id: 0, genome: it })
}

pub fn pairs<T: Copy>(mother: (T, T), father: (T, T)) -> List<(T, T)> {
  [(mother.0, father.0), (mother.0, father.1), (mother.1, father.0), (mother.1, father.1)]
}

fn percent(part: Size, whole: Size) -> Int { (200 * part + whole) / (2 * whole) }

// What the gardener can tell that a plant hides of one signal.
pub fn hunches(subject: Plant, signal: Signal, this_year: Cross?) -> List<Hunch> {
  spec carried = subject.genome.carried(signal)
  claim if subject.is_known {
    if carried == subject.genome.shown(signal) {
      result.is_empty()
    } else {
      result == [Hunch { signal, reach: carried, percent: 100 }]
    }
  }

  shown = subject.genome.shown(signal)
  possible = possible_copies(subject, signal, this_year)
  List
    .filled_by(ring_count + 1, reach => Reach(reach))
    .filter(reach => reach != shown and possible.has(reach))
    .map(reach => Hunch {
      signal,
      reach,
      percent: percent(possible.count(it => it == reach), possible.size),
    })
}

// Lists the equally likely copies that a plant could be carrying, for all the gardener knows. The
// chips, the marks and the promise all go by this. A plant that isn't known yet is a seedling of
// this year's cross, and if its parents can't give it, as in a save that's edited by hand, the list
// is empty.
pub fn possible_copies(subject: Plant, signal: Signal, this_year: Cross?) -> List<Reach> {
  if not subject.is_known and this_year is some(pairing) {
    return carried_behind(pairing, signal, subject.genome.shown(signal))
  }

  [subject.genome.carried(signal)]
}

// This is given only what a seedling shows, so it can't give away a secret.
fn carried_behind(pairing: Cross, signal: Signal, shown: Reach) -> List<Reach> {
  pairs(pairing.mother.copies(signal), pairing.father.copies(signal))
    .filter(copies => plainer(signal, copies) == shown)
    .map(copies => bolder(signal, copies))
}

pub proof fn the_truth_is_never_ruled_out(pairing: Cross, child: Genome, signal: Signal) {
  require is_child(child, pairing.mother, pairing.father)
  claim carried_behind(pairing, signal, child.shown(signal)).has(child.carried(signal))
}

// Whether the lens could tell the gardener anything new about a plant.
pub fn is_in_doubt(subject: Plant, this_year: Cross?) -> Bool {
  Signal.all.any(signal => hunches(subject, signal, this_year).any(hunch => hunch.percent < 100))
}

// The hidden copies that a plant's diagram marks. Where none is certain, this has the reach that
// shows.
pub fn marked_copies(subject: Plant, this_year: Cross?) -> Flower {
  claim if subject.is_known { result == subject.genome.carried_flower() }

  Flower {
    a: known_reach(subject, :a, this_year),
    b: known_reach(subject, :b, this_year),
    c: known_reach(subject, :c, this_year),
  }
}

fn known_reach(subject: Plant, signal: Signal, this_year: Cross?) -> Reach {
  sure = hunches(subject, signal, this_year).first_where(hunch => hunch.percent == 100)
  sure?.reach else subject.genome.shown(signal)
}

// A diagram marks a signal's hidden copy exactly when the gardener is sure of it.
pub proof fn marks_follow_the_chips(subject: Plant, signal: Signal, this_year: Cross?) {
  spec marked = marked_copies(subject, this_year).reach(signal)
  spec chip = hunches(subject, signal, this_year)
  claim (marked != subject.genome.shown(signal)) == any hunch in chip { hunch.percent == 100 }
  claim every hunch in chip { (hunch.reach == marked) == (hunch.percent == 100) }
}

// A seedling is never marked with a copy that it doesn't have.
pub proof fn marks_never_mislead(pairing: Cross, seedling: Plant, signal: Signal) {
  require is_child(seedling.genome, pairing.mother, pairing.father)

  spec marked = marked_copies(seedling, pairing).reach(signal)
  claim marked == seedling.genome.shown(signal) or marked == seedling.genome.carried(signal)

  the_truth_is_never_ruled_out(pairing, seedling.genome, signal)
  spec possible = carried_behind(pairing, signal, seedling.genome.shown(signal))
  prove 1 <= possible.size <= 4
  only_all_is_certain(possible, marked, seedling.genome.carried(signal))
}

// With at most four ways to deal a gene, no mere chance is rounded up to 100 percent.
proof fn only_all_is_certain(possible: [Reach], marked: Reach, truth: Reach) {
  require possible.size <= 4 and possible.has(truth)
  claim if percent(possible.count(it => it == marked), possible.size) == 100 { marked == truth }
}

// Until the lens is used, two seedlings that look alike can't be told apart by what they hide.
pub proof fn only_the_lens_tells(pairing: Cross, one: Plant, other: Plant, signal: Signal) {
  require not one.is_known and not other.is_known and one.flower() == other.flower()
  claim hunches(one, signal, pairing) == hunches(other, signal, pairing)
  claim is_in_doubt(one, pairing) == is_in_doubt(other, pairing)
  claim marked_copies(one, pairing) == marked_copies(other, pairing)
  claim promise_of(one, pairing) == promise_of(other, pairing)
}

// What a plant promises, as far as the gardener can tell. A sterile one can pass nothing on.
pub fn promise_of(subject: Plant, this_year: Cross?) -> Promise? {
  spec truth = subject.genome.carried_flower().petals()
  claim (result is none) == (not subject.flower().can_bear() and not subject.flower().can_father())
  claim if subject.is_known and result is some(it) { it.least == truth and it.most == truth }
  claim if result is some(it) { it.least >= 0 }

  if subject.flower().is_sterile() { return none }

  Extremes { poorest, fullest } = extremes_of(subject, this_year)
  Promise { least: poorest.petals(), most: fullest.petals() }
}

// Two flowers that a plant could be hiding, with every other between them.
data Extremes { poorest: Flower, fullest: Flower }

fn extremes_of(subject: Plant, this_year: Cross?) -> Extremes {
  a = carried_range(subject, :a, this_year)
  b = carried_range(subject, :b, this_year)
  c = carried_range(subject, :c, this_year)
  Extremes {
    poorest: Flower { a: plainer(:a, a), b: plainer(:b, b), c: plainer(:c, c) },
    fullest: Flower { a: bolder(:a, a), b: bolder(:b, b), c: bolder(:c, c) },
  }
}

// The shortest and the longest of the possible copies. With none, a plant is taken to hide nothing.
fn carried_range(subject: Plant, signal: Signal, this_year: Cross?) -> (Reach, Reach) {
  possible = possible_copies(subject, signal, this_year)
  shown = subject.genome.shown(signal)
  (possible.min() else shown, possible.max() else shown)
}

// A seedling never promises more than it has, and a figure that's given as certain is the truth.
pub proof fn promises_never_mislead(pairing: Cross, seedling: Plant) {
  require is_child(seedling.genome, pairing.mother, pairing.father)
  claim if promise_of(seedling, pairing) is some(it) {
    it.least <= seedling.genome.carried_flower().petals() <= it.most
  }

  // Each copy that it carries is between the extremes, and a bolder copy never costs a petal.
  the_truth_is_in_range(pairing, seedling, :a)
  the_truth_is_in_range(pairing, seedling, :b)
  the_truth_is_in_range(pairing, seedling, :c)
  spec extremes = extremes_of(seedling, pairing)
  bolder_is_no_plainer(extremes.poorest, seedling.genome.carried_flower())
  bolder_is_no_plainer(seedling.genome.carried_flower(), extremes.fullest)
}

proof fn the_truth_is_in_range(pairing: Cross, seedling: Plant, signal: Signal) {
  require is_child(seedling.genome, pairing.mother, pairing.father)

  spec range = carried_range(seedling, signal, pairing)
  claim range.0 <= seedling.genome.carried(signal) <= range.1

  the_truth_is_never_ruled_out(pairing, seedling.genome, signal)
}

proof fn bolder_is_no_plainer(plain: Flower, bold: Flower) {
  require plain.a <= bold.a and plain.b <= bold.b and plain.c >= bold.c
  claim plain.petals() <= bold.petals()
}
