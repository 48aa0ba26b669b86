// The figure that "Best carriers" gives a plant in the tray.
import ./chips { possible_copies, the_truth_is_never_ruled_out }
import ./cross { Cross, is_child }
import ./flower { Flower }
import ./genome { bolder, plainer }
import ./plant { Plant }
import ./signals { Reach, Signal }

// The fewest and the most petals that a plant's hidden copies could make, if they showed.
pub data Promise { least: Int, most: Int }

// What a plant promises, as far as the gardener can tell. A sterile one can pass nothing on.
pub fn promise_of(subject: Plant, this_year: Cross?) -> Promise? {
  spec truth = subject.genome.carried_flower().petals()
  claim (result is none) == (not subject.flower().can_bear() and not subject.flower().can_father())
  claim if subject.is_known and result is some(it) { it.least == truth and it.most == truth }
  claim if result is some(it) { it.least >= 0 }

  if subject.flower().is_sterile() { return none }

  Extremes { poorest, fullest } = extremes_of(subject, this_year)
  Promise { least: poorest.petals(), most: fullest.petals() }
}

// Two flowers that a plant could be hiding, with every other between them.
data Extremes { poorest: Flower, fullest: Flower }

fn extremes_of(subject: Plant, this_year: Cross?) -> Extremes {
  a = carried_range(subject, :a, this_year)
  b = carried_range(subject, :b, this_year)
  c = carried_range(subject, :c, this_year)
  Extremes {
    poorest: Flower { a: plainer(:a, a), b: plainer(:b, b), c: plainer(:c, c) },
    fullest: Flower { a: bolder(:a, a), b: bolder(:b, b), c: bolder(:c, c) },
  }
}

// The shortest and the longest of the possible copies. With none, a plant is taken to hide nothing.
fn carried_range(subject: Plant, signal: Signal, this_year: Cross?) -> (Reach, Reach) {
  possible = possible_copies(subject, signal, this_year)
  shown = subject.genome.shown(signal)
  (possible.min() else shown, possible.max() else shown)
}

// A seedling never promises more than it has, and a figure that's given as certain is the truth.
pub proof fn promises_never_mislead(pairing: Cross, seedling: Plant) {
  require is_child(seedling.genome, pairing.mother, pairing.father)
  claim if promise_of(seedling, pairing) is some(it) {
    it.least <= seedling.genome.carried_flower().petals() <= it.most
  }

  // Each copy that it carries is between the extremes, and a bolder copy never costs a petal.
  the_truth_is_in_range(pairing, seedling, :a)
  the_truth_is_in_range(pairing, seedling, :b)
  the_truth_is_in_range(pairing, seedling, :c)
  spec extremes = extremes_of(seedling, pairing)
  bolder_is_no_plainer(extremes.poorest, seedling.genome.carried_flower())
  bolder_is_no_plainer(seedling.genome.carried_flower(), extremes.fullest)
}

proof fn the_truth_is_in_range(pairing: Cross, seedling: Plant, signal: Signal) {
  require is_child(seedling.genome, pairing.mother, pairing.father)

  spec range = carried_range(seedling, signal, pairing)
  claim range.0 <= seedling.genome.carried(signal) <= range.1

  the_truth_is_never_ruled_out(pairing, seedling.genome, signal)
}

proof fn bolder_is_no_plainer(plain: Flower, bold: Flower) {
  require plain.a <= bold.a and plain.b <= bold.b and plain.c >= bold.c
  claim plain.petals() <= bold.petals()
}

// Until the lens is used, two seedlings that look alike get the same promise.
pub proof fn promises_tell_no_secret(pairing: Cross, one: Plant, other: Plant) {
  require not one.is_known and not other.is_known and one.flower() == other.flower()
  claim promise_of(one, pairing) == promise_of(other, pairing)
}
