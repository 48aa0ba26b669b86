// The hidden copies that a plant's diagram marks, which are those that the gardener is sure of.
import ./chips { hunches, possible_copies, the_truth_is_never_ruled_out }
import ./cross { Cross, is_child }
import ./flower { Flower }
import ./odds { percent }
import ./plant { Plant }
import ./signals { Reach, Signal }

// For a signal with no copy to mark, this has the reach that shows.
pub fn marked_copies(subject: Plant, this_year: Cross?) -> Flower {
  claim if subject.is_known { result == subject.genome.carried_flower() }

  Flower {
    a: marked_reach(subject, :a, this_year),
    b: marked_reach(subject, :b, this_year),
    c: marked_reach(subject, :c, this_year),
  }
}

fn marked_reach(subject: Plant, signal: Signal, this_year: Cross?) -> Reach {
  sure = hunches(subject, signal, this_year).first_where(hunch => hunch.percent == 100)
  sure?.reach else subject.genome.shown(signal)
}

// A diagram marks a signal's hidden copy exactly when the gardener is sure of it.
pub proof fn marks_follow_the_chips(subject: Plant, signal: Signal, this_year: Cross?) {
  spec marked = marked_copies(subject, this_year).reach(signal)
  spec chip = hunches(subject, signal, this_year)
  claim (marked != subject.genome.shown(signal)) == any hunch in chip { hunch.percent == 100 }
  claim every hunch in chip { (hunch.reach == marked) == (hunch.percent == 100) }
}

// A seedling is never marked with a copy that it doesn't have.
pub proof fn marks_never_mislead(pairing: Cross, seedling: Plant, signal: Signal) {
  require is_child(seedling.genome, pairing.mother, pairing.father)

  spec marked = marked_copies(seedling, pairing).reach(signal)
  claim marked == seedling.genome.shown(signal) or marked == seedling.genome.carried(signal)

  the_truth_is_never_ruled_out(pairing, seedling.genome, signal)
  spec possible = possible_copies(seedling, signal, pairing)
  prove 1 <= possible.size <= 4
  only_all_is_certain(possible, marked, seedling.genome.carried(signal))
}

// With at most four ways to deal a gene, no mere chance is rounded up to 100 percent.
proof fn only_all_is_certain(possible: [Reach], marked: Reach, truth: Reach) {
  require possible.size <= 4 and possible.has(truth)
  claim if percent(possible.count(it => it == marked), possible.size) == 100 { marked == truth }
}

// Until the lens is used, two seedlings that look alike get the same marks.
pub proof fn marks_tell_no_secret(pairing: Cross, one: Plant, other: Plant) {
  require not one.is_known and not other.is_known and one.flower() == other.flower()
  claim marked_copies(one, pairing) == marked_copies(other, pairing)
}
