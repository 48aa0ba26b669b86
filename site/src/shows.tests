import ./blends { Cut, Pigment }
import ./flower { Flower }
import ./genome { Genome }
import ./helpers { all_flowers, true_breeding }
import ./numbered { stock_of }
import ./reading_helpers { fits }
import ./stock { classic }

const plum_single = Plant {
  id: 0,
  genome: Genome {
    a: (5, 5),
    b: (4, 4),
    c: (5, 0),
    pigment: (:blue, :red),
    cut: (:toothed, :toothed),
  },
}

const plum_double = Plant { id: 1, genome: Genome { ..plum_single.genome, c: (3, 0) } }
const ivory_eye = Plant { id: 2, genome: Genome { a: (5, 5), b: (4, 4), c: (0, 0) } }

test "a show pays for every petal, and once for the rosette" {
  show = Show { year: 1, plants: [plum_single, ivory_eye, Plant { ..ivory_eye, id: 3 }] }
  expect show.petals() == 5 + 44 + 44
  expect show.points(classic.wish_of(1)) == 243
}

test "one plant has to meet the whole of a wish" {
  year = each(5, 7)
  expect Show { year, plants: [plum_single, ivory_eye] }.points(classic.wish_of(year)) == 49
}

test "the rosette's winner is the best in show, even beside a fuller bloom" {
  expect Show { year: 5, plants: [ivory_eye, plum_double] }.best(classic.wish_of(5)) == plum_double
  expect Show { year: 10, plants: [plum_double, ivory_eye] }.best(classic.wish_of(10)) == ivory_eye
}

test "an empty bench earns nothing" {
  show = Show { year: 1, plants: [] }
  expect show.points(classic.wish_of(1)) == 0 and show.best(classic.wish_of(1)) is none
}

// Reads a label such as "A plum bloom with 20+ petals", and its tip, as a player would.
fn seems_to_qualify(plant: Plant, label: Str, tip: Str) -> Bool {
  (wanted, condition) = label.cut_text(" with ")
  if condition is some(words) {
    least = words.strip_suffix("+ petals")?.to_int() else panic("it gives a number of petals")
    if plant.petals() < least { return false }
  }

  (pigment, cut) = (plant.genome.pigment, plant.genome.cut)
  if wanted == "Any bloom" { return true }
  if tip.strip_prefix("Its color genes are ") is some(genes) {
    return is_pair(genes, pigment.0.name, pigment.1.name)
  }

  if tip.strip_prefix("Its edge genes are ") is some(genes) {
    return is_pair(genes, cut.0.name, cut.1.name)
  }

  fits(tip, plant.flower())
}

fn is_pair(genes: Str, one: Str, other: Str) -> Bool {
  genes == "{one} + {other}." or genes == "{other} + {one}."
}

fn every_blend(flower: Flower) -> List<Plant> {
  var plants = List<Plant>()
  for pigment in Pigment.all.flat_map(one => Pigment.all.map(other => (one, other))) {
    for cut in Cut.all.flat_map(one => Cut.all.map(other => (one, other))) {
      plants.push(Plant { id: 0, genome: Genome { ..true_breeding(flower), pigment, cut } })
    }
  }

  plants
}

fn every_wish() -> List<Wish> {
  stocks = [classic].list() + List.filled_by(999, at => stock_of(:numbered(at + 1)))
  Set.of(stocks.flat_map(it => it.wishes.list())).keys()
}

test "in any garden, a plant wins a rosette exactly when it fits the judges' words" {
  set_time_limit(5m)
  plants = all_flowers().flat_map(every_blend)
  for wish in every_wish() {
    (label, tip) = (wish.label(), wish.tip())
    var winners = 0
    for plant in plants {
      has_won = Show { year: 1, plants: [plant] }.has_rosette(wish)
      expect has_won == seems_to_qualify(plant, label, tip)
      if has_won { winners += 1 }
    }

    expect winners > 0
  }
}

test "a fringed bloom takes two toothed copies, and a pointed one won't do" {
  (cut, points) = each(
    ((Cut.toothed, Cut.toothed), 44 + 150),
    ((Cut.toothed, Cut.smooth), 44),
    ((Cut.smooth, Cut.toothed), 44),
    ((Cut.smooth, Cut.smooth), 44),
  )
  entrant = Plant { ..ivory_eye, genome: Genome { ..ivory_eye.genome, cut } }
  expect Show { year: 7, plants: [entrant] }.points(classic.wish_of(7)) == points
}

test "a wish's label has the right article" {
  expect Hue.all.map(hue => Wish.hue(hue, 20).label()).filter(label => label.starts_with("An "))
    == ["An ivory bloom with 20+ petals", "An indigo bloom with 20+ petals"]
}
