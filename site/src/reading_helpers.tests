// What the words in a form's description mean. This doesn't use the code that names the forms.
import ./flower { Flower }
import ./signals { Organ }

// Reads a description as a player would, with only the flower's diagram to go by.
pub fn fits(description: Str, flower: Flower) -> Bool {
  clauses = description.lower_ascii().replace(".", ",").split(',').map(it => Text(it.trim()))
  clauses
    .filter(clause => not clause.is_empty())
    .all(clause => is_true_of(clause.strip_prefix("and ") else clause, flower))
}

fn is_true_of(clause: Str, flower: Flower) -> Bool {
  organs: List<Organ> = flower.diagram().map(whorl => whorl.organ)
  (rim, center) = (organs[0], organs[6])
  petal_rings = organs.count(organ => organ == :petal)
  has_inner_sepals = organs[1..].has(:sepal)
  (has_pollen, has_seed_cases) = (organs.has(:stamen), center == :carpel)

  match clause {
    "some petals" => petal_rings > 0
    "one ring of petals" => petal_rings == 1
    "two rings of petals" => petal_rings == 2
    "three rings of petals" => petal_rings == 3
    "one to three rings of petals" => 1 <= petal_rings <= 3
    "four or five rings of petals" => 4 <= petal_rings <= 5
    "four or more rings of petals" => petal_rings >= 4
    "a hundred petals" => flower.petals() == 100
    "sepals at the rim and nowhere else" => rim == :sepal and not has_inner_sepals
    "no sepals inside the rim" => not has_inner_sepals
    "green sepals inside the rim" => has_inner_sepals
    "no sepals even at the rim" => not organs.has(:sepal)
    "more green rings than petal ones" => organs.count(organ => organ == :sepal) > petal_rings
    "a green center" => center == :sepal
    "a working center" => has_seed_cases
    "pollen stalks at the center" => center == :stamen
    "but no pollen" => not has_pollen
    "fully fertile" | "still fully fertile" => has_pollen and has_seed_cases
    "it can only be a mother" => has_seed_cases and not has_pollen
    "it can only be a father" => has_pollen and not has_seed_cases
    "not one seed" => not has_pollen and not has_seed_cases
    "no c" | "no c at all" => flower.c == 0
    "a and b everywhere" => flower.a == 7 and flower.b == 7
    else => panic("a description has new words, so add what they mean to is_true_of")
  }
}
