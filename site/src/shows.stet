// The yearly flower show. Every petal on the bench earns a point, and a rosette earns more.
import ./blends { Edge, Hue }
import ./forms { Form }
import ./plant { Plant }

pub const last_year = 10
pub const rosette_points = 150

pub type Year = Int where 1 <= it <= last_year

// What a plant has to be to win a year's rosette.
pub type Wish = petals(least: Int) | form(Form) | hue(Hue, least: Int) | edge(Edge, least: Int)

pub fn Wish.is_met_by(self, plant: Plant) -> Bool {
  // The judges take just what they asked for, and one plant has to be all of it.
  claim if self is :petals(least) { result == (plant.petals() >= least) }
  claim if self is :form(form) { result == (plant.form() == form) }
  claim if self is :hue(hue, least) {
    result == (plant.genome.hue() == hue and plant.petals() >= least)
  }

  claim if self is :edge(edge, least) {
    result == (plant.genome.edge() == edge and plant.petals() >= least)
  }

  match self {
    :petals(least) => plant.petals() >= least
    :form(form) => plant.form() == form
    :hue(hue, least) => plant.genome.hue() == hue and plant.petals() >= least
    :edge(edge, least) => plant.genome.edge() == edge and plant.petals() >= least
  }
}

pub fn Wish.label(self) -> Text {
  match self {
    :petals(least) => "Any bloom with {least}+ petals"
    :form(form) => "A {form.label}"
    :hue(hue, 0) => "Any {hue.name} bloom"
    :hue(hue, least) => "{article(hue.name)} {hue.name} bloom with {least}+ petals"
    :edge(edge, least) => "A {edge.name} bloom with {least}+ petals"
  }
}

fn article(word: Str) -> Str {
  if word.starts_with("i") { "An" } else { "A" }
}

pub fn Wish.tip(self) -> Text {
  match self {
    :petals(_) => "The inner rings hold the most."
    :form(form) => form.description
    :hue(hue, _) => "Its color genes are {hue.recipe()}."
    :edge(edge, _) => "Its edge genes are {edge.recipe()}."
  }
}

// The bench as the judges saw it.
pub data Show { key year: Year, plants: List<Plant> }

pub fn Show.petals(self) -> Int { @plants.sum(plant => plant.petals()) }

// Of the plants that meet the judges' wish, the one with the most petals gets the rosette.
pub fn Show.winner(self, wish: Wish) -> Plant? {
  claim (result is none) == every plant in @plants { not wish.is_met_by(plant) }
  claim if result is some(plant) { @plants.has(plant) and wish.is_met_by(plant) }
  claim if result is some(plant) {
    every rival in @plants {
      if wish.is_met_by(rival) { rival.petals() <= plant.petals() }
    }
  }

  @plants.filter(plant => wish.is_met_by(plant)).max_by(plant => plant.petals())
}

pub fn Show.has_rosette(self, wish: Wish) -> Bool { @winner(wish) is not none }

pub fn Show.best(self, wish: Wish) -> Plant? {
  claim (result is none) == @plants.is_empty()
  claim if @winner(wish) is not none { result == @winner(wish) }
  claim if @winner(wish) is none and result is some(plant) {
    @plants.has(plant) and every rival in @plants { rival.petals() <= plant.petals() }
  }

  @winner(wish) else @plants.max_by(plant => plant.petals())
}

pub fn Show.points(self, wish: Wish) -> Int {
  spec is_won = any plant in @plants { wish.is_met_by(plant) }
  claim result == @plants.sum(plant => plant.flower().petals()) + (if is_won { 150 } else { 0 })

  @petals() + (if @has_rosette(wish) { rosette_points } else { 0 })
}

// A plant is judged on what shows, so a hidden copy can neither win a rosette nor lose one.
pub proof fn look_alikes_are_judged_alike(wish: Wish, one: Plant, other: Plant) {
  require one.flower() == other.flower()
  require one.genome.hue() == other.genome.hue() and one.genome.edge() == other.genome.edge()
  claim wish.is_met_by(one) == wish.is_met_by(other)
}
