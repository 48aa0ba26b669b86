// The names that gardeners give to flowers, going by their diagrams.
import ./blends { Hue }
import ./flower { Flower, rings }

// A description is all that the judges say of a form, so it has to fit that form and no other.
pub table Form | label: Str     | description: Str | example: Flower {
  single       | "single"       | "One ring of petals, sepals at the rim and nowhere else, and fully fertile." | Flower { a: 3, b: 4, c: 5 }
  semi_double  | "semi-double"  | "Two rings of petals, sepals at the rim and nowhere else, and fully fertile." | Flower { a: 5, b: 4, c: 4 }
  double       | "double"       | "Three rings of petals, sepals at the rim and nowhere else, and fully fertile." | Flower { a: 5, b: 5, c: 3 }
  peony        | "peony"        | "Four or five rings of petals, no sepals inside the rim, and still fully fertile." | Flower { a: 5, b: 6, c: 2 }
  hose_in_hose | "hose-in-hose" | "One to three rings of petals, no sepals even at the rim, and fully fertile." | Flower { a: 5, b: 6, c: 5 }
  ruff         | "green ruff"   | "Some petals, green sepals inside the rim, and fully fertile." | Flower { a: 3, b: 5, c: 3 }
  button       | "button"       | "Some petals, a working center, but no pollen. It can only be a mother." | Flower { a: 5, b: 4, c: 2 }
  powder_puff  | "powder puff"  | "One to three rings of petals, and pollen stalks at the center. It can only be a father." | Flower { a: 5, b: 7, c: 5 }
  golden_heart | "golden heart" | "Four or more rings of petals, and pollen stalks at the center." | Flower { a: 7, b: 7, c: 2 }
  green_rose   | "green rose"   | "No C at all, some petals, and more green rings than petal ones." | Flower { a: 3, b: 4, c: 0 }
  green_eye    | "green eye"    | "No C at all, four or more rings of petals, and a green center." | Flower { a: 7, b: 5, c: 0 }
  centifolia   | "centifolia"   | "A and B everywhere, and no C. A hundred petals, and not one seed." | Flower { a: 7, b: 7, c: 0 }
}

// A flower with no petals has no name. Only the sandbox can make one.
pub fn form_of(flower: Flower) -> Form? {
  claim (result is none) == (flower.petals() == 0)
  claim (result == :centifolia) == (flower.petals() == 100)

  petal_rings = rings.count(ring => flower.organ_in(ring) == :petal)
  if petal_rings == 0 { return none }
  if flower.can_bear() and flower.can_father() {
    has_gap = rings.any(ring => ring > 1 and flower.organ_in(ring) == :sepal)
    return fertile_form(has_gap, flower.organ_in(1) == :petal, petal_rings)
  }

  spent_form(flower.can_bear(), flower.can_father(), petal_rings)
}

// Gives a name such as "Coral semi-double".
pub fn variety_of(flower: Flower, hue: Hue) -> Text {
  "{hue.label} {form_of(flower)?.label else "oddity"}"
}

table fertile_form(has_gap: Bool, has_petal_rim: Bool, petal_rings: Int) -> Form {
  true | _    | _     => :ruff
  _    | _    | 4..=7 => :peony
  _    | true | _     => :hose_in_hose
  _    | _    | 1     => :single
  _    | _    | 2     => :semi_double
  _    | _    | _     => :double
}

table spent_form(can_bear: Bool, can_father: Bool, petal_rings: Int) -> Form {
  true | _    | _     => :button
  _    | true | 1..=3 => :powder_puff
  _    | true | _     => :golden_heart
  _    | _    | 1..=3 => :green_rose
  _    | _    | 7     => :centifolia
  _    | _    | _     => :green_eye
}
