// The orders that the tray can be shown in. The garden's own tray always stays as it was sown.
import json { Json }
import ./cross { Cross }
import ./plant { Plant }
import ./promises { promise_of }

pub table Order | label: Str {
  as_sown       | "As sown"
  most_petals   | "Most petals"
  best_carriers | "Best carriers"
}

pub Order is Json

pub fn Order.arrange(self, tray: [Plant], this_year: Cross?) -> List<Plant> {
  claim is_permutation(result, tray)
  claim if self == :as_sown { result == tray }
  claim every later in 0..result.size {
    every earlier in 0..later {
      not comes_before(self, result[later], result[earlier], this_year)
    }
  }

  claim keeps_ties(result, tray, (one, other) => comes_before(self, one, other, this_year))

  tray.sorted_by(plant => -@merit(plant, this_year))
}

spec fn comes_before(order: Order, one: Plant, other: Plant, this_year: Cross?) -> Bool {
  match order {
    :as_sown => false
    :most_petals => one.petals() > other.petals()
    :best_carriers => match (promise_of(one, this_year), promise_of(other, this_year)) {
      (some(first), some(second)) => first.least > second.least
      (some(_), none) => true
      (none, _) => false
    }
  }
}

// The higher this is, the earlier a plant comes.
fn Order.merit(self, subject: Plant, this_year: Cross?) -> Int {
  match self {
    :as_sown => 0
    :most_petals => subject.petals()
    // A sterile plant comes after even one that promises no petals.
    :best_carriers => promise_of(subject, this_year)?.least else -1
  }
}
