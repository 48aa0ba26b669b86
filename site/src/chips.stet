// What the gardener can tell of a plant's hidden copies, which is what its chips say.
import ./cross { Cross, is_child }
import ./genome { Genome, bolder, plainer }
import ./odds { pairs, percent }
import ./plant { Plant }
import ./signals { Reach, Signal, ring_count }

// A bolder copy that a plant may be carrying. At 100 percent it's certain.
pub data Hunch { signal: Signal, reach: Reach, percent: Int }

// Lists the equally likely copies that a plant could be carrying, for all the gardener knows. The
// chips, the marks and the promise all go by this. A plant that isn't known yet is a seedling of
// this year's cross, and if its parents can't give it, as in a save that's edited by hand, the list
// is empty.
pub fn possible_copies(subject: Plant, signal: Signal, this_year: Cross?) -> List<Reach> {
  if not subject.is_known and this_year is some(pairing) {
    return carried_behind(pairing, signal, subject.genome.shown(signal))
  }

  [subject.genome.carried(signal)]
}

// This is given only what a seedling shows, so it can't give away a secret.
fn carried_behind(pairing: Cross, signal: Signal, shown: Reach) -> List<Reach> {
  pairs(pairing.mother.copies(signal), pairing.father.copies(signal))
    .filter(copies => plainer(signal, copies) == shown)
    .map(copies => bolder(signal, copies))
}

// What the gardener can tell that a plant hides of one signal.
pub fn hunches(subject: Plant, signal: Signal, this_year: Cross?) -> List<Hunch> {
  spec carried = subject.genome.carried(signal)
  claim if subject.is_known {
    if carried == subject.genome.shown(signal) {
      result.is_empty()
    } else {
      result == [Hunch { signal, reach: carried, percent: 100 }]
    }
  }

  shown = subject.genome.shown(signal)
  possible = possible_copies(subject, signal, this_year)
  List
    .filled_by(ring_count + 1, reach => Reach(reach))
    .filter(reach => reach != shown and possible.has(reach))
    .map(reach => Hunch {
      signal,
      reach,
      percent: percent(possible.count(it => it == reach), possible.size),
    })
}

// Whether the lens could tell the gardener anything new about a plant.
pub fn is_in_doubt(subject: Plant, this_year: Cross?) -> Bool {
  Signal.all.any(signal => hunches(subject, signal, this_year).any(hunch => hunch.percent < 100))
}

pub proof fn the_truth_is_never_ruled_out(pairing: Cross, child: Genome, signal: Signal) {
  require is_child(child, pairing.mother, pairing.father)
  claim carried_behind(pairing, signal, child.shown(signal)).has(child.carried(signal))
}

// Until the lens is used, two seedlings that look alike can't be told apart by what they hide.
pub proof fn only_the_lens_tells(pairing: Cross, one: Plant, other: Plant, signal: Signal) {
  require not one.is_known and not other.is_known and one.flower() == other.flower()
  claim hunches(one, signal, pairing) == hunches(other, signal, pairing)
  claim is_in_doubt(one, pairing) == is_in_doubt(other, pairing)
}
