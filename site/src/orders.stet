// The orders that the tray can be shown in. The garden's own tray always stays as it was sown.
import json { Json }
import ./cross { Cross }
import ./odds { promise_of }
import ./plant { Plant }

pub table Order | label: Str {
  as_sown       | "As sown"
  most_petals   | "Most petals"
  best_carriers | "Best carriers"
}

pub Order is Json

pub fn Order.arrange(self, tray: [Plant], this_year: Cross?) -> List<Plant> {
  tray.sorted_by(plant => -@merit(plant, this_year))
}

// The higher this is, the earlier a plant comes.
fn Order.merit(self, subject: Plant, this_year: Cross?) -> Int {
  match self {
    :as_sown => 0
    :most_petals => subject.petals()
    // A sterile plant comes after even one that promises no petals.
    :best_carriers => promise_of(subject, this_year)?.least else -1
  }
}
