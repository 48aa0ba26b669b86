// A game. Each year the gardener makes one cross, chooses what to keep, and shows the bench.
import json { Json }
import random
import ./cross { Cross, is_child }
import ./numbered { stock_of }
import ./plant { Origin, Plant, lifespan }
import ./plot { Plot }
import ./shows { Show, Wish, Year, last_year }
import ./stock { Stock, heirloom_count }

pub const bench_size = 5
pub const seeds_in_a_pod = 8
pub const looks_a_year = 3

pub type Season = crossing | choosing | over
pub type Looks = Int where 0 <= it <= looks_a_year

pub type Garden {
  pub readonly plot: Plot = :classic,
  pub readonly bench: List<Plant>,
  // Whatever is here at the show is given away.
  pub readonly tray: List<Plant> = [],
  // This year's cross, once it has been sown.
  pub readonly cross: Cross? = none,
  pub readonly looks_left: Looks = looks_a_year,
  pub readonly shows: List<Show> = [],
}
  claim @bench.size <= bench_size
  claim @shows.size <= last_year
  claim if @cross is none { @tray.is_empty() } else { @shows.size < last_year }

pub Garden is Json

// Only this year's seedlings are unknown, which the odds of what they hide rely on. Every move
// keeps this true. It isn't a claim on Garden, since that would change which saves can be read.
pub spec fn only_seedlings_are_unknown(garden: Garden) -> Bool {
  (every plant in garden.bench { is_known_or_seedling(plant, garden.cross) })
    and every plant in garden.tray { is_known_or_seedling(plant, garden.cross) }
}

spec fn is_known_or_seedling(plant: Plant, this_year: Cross?) -> Bool {
  plant.is_known
    or (this_year is some(pairing) and is_child(plant.genome, pairing.mother, pairing.father))
}

pub fn Garden.new(plot: Plot = :classic) -> Garden {
  claim result.plot == plot and result.shows.is_empty()
  claim only_seedlings_are_unknown(result)

  heirlooms = stock_of(plot).heirlooms
  Garden { plot, bench: List.filled_by(heirloom_count, id => Plant { id, genome: heirlooms[id] }) }
}

// The year of the next show, or of the tenth once that has been held.
pub fn Garden.year(self) -> Year { min(@shows.size + 1, last_year) }

pub fn Garden.stock(self) -> Stock { stock_of(@plot) }

// This year's wish.
pub fn Garden.wish(self) -> Wish {
  claim if @shows.size < last_year { result == stock_of(@plot).wishes[@shows.size] }

  @stock().wish_of(@year())
}

pub fn Garden.score(self) -> Int { points_of(@shows, @stock()) }

fn points_of(shows: [Show], fixed: Stock) -> Int {
  shows.sum(show => show.points(fixed.wish_of(show.year)))
}

pub fn Garden.season(self) -> Season {
  claim (result == :choosing) == (@cross is not none)

  // The game goes on for as long as there's a show to come, and a cross that can be made.
  claim (result == :crossing)
    == (@cross is none and @shows.size < last_year and any mother in @bench {
      any father in @bench { Cross.between(mother.genome, father.genome) is not none }
    })

  if @cross is not none { return :choosing }
  if @shows.size < last_year and can_breed(@bench) { :crossing } else { :over }
}

pub fn can_breed(plants: [Plant]) -> Bool {
  plants.any(plant => plant.flower().can_bear())
    and plants.any(plant => plant.flower().can_father())
}

pub fn Garden.on_bench(self, id: Int) -> Plant? {
  claim (result is none) == every plant in @bench { plant.id != id }
  claim if result is some(plant) { plant.id == id and @bench.has(plant) }

  @bench.first_where(plant => plant.id == id)
}

pub fn Garden.find(self, id: Int) -> Plant? {
  @on_bench(id) else @tray.first_where(plant => plant.id == id)
}

// Fills the tray with the seedlings of two plants on the bench, which may be the same plant, and
// then with the year's gift.
pub fn Garden.sow(edit self, mother_id: Int, father_id: Int, luck: Int) -> Bool {
  spec bearer = old @on_bench(mother_id)
  spec sire = old @on_bench(father_id)
  claim result
    == (old @season() == :crossing
      and (bearer is some(one) and one.flower().can_bear())
      and (sire is some(other) and other.flower().can_father()))
  claim if not result { identical(self, old self) }
  claim @plot == old @plot and @bench == old @bench and @shows == old @shows
  claim if result and bearer is some(one) and sire is some(other) {
    @tray.size >= seeds_in_a_pod
      and every at in 0..seeds_in_a_pod { is_child(@tray[at].genome, one.genome, other.genome) }
  }

  claim if result and bearer is some(one) and sire is some(other) {
    @cross == Cross.between(one.genome, other.genome)
  }

  claim if result {
    every at in 0..seeds_in_a_pod { not @tray[at].is_known and @tray[at].shows_left == lifespan }
  }

  claim @looks_left == old @looks_left
  claim if only_seedlings_are_unknown(old self) { only_seedlings_are_unknown(self) }

  if @season() != :crossing { return false }
  mother = @on_bench(mother_id) else return false
  father = @on_bench(father_id) else return false
  pairing = Cross.between(mother.genome, father.genome) else return false

  @tray = arrivals(@stock(), @year(), pairing, :seed(mother.name(), father.name()), luck)
  @cross = pairing
  true
}

// What a sowing puts in the tray.
pub fn arrivals(
  fixed: Stock,
  year: Year,
  pairing: Cross,
  origin: Origin,
  luck: Int,
) -> List<Plant> {
  first_id = heirloom_count + (year - 1) * (seeds_in_a_pod + 1)
  var plants = raise(pairing, origin, first_id, luck)
  if fixed.gift_in(year) is some(gift) {
    plants.push(Plant {
      id: first_id + seeds_in_a_pod,
      genome: gift.genome,
      origin: :gift(gift.giver),
    })
  }

  plants
}

fn raise(pairing: Cross, origin: Origin, first_id: Int, luck: Int) -> List<Plant> {
  var rng = random.new(luck), seedlings = List<Plant>()
  for at in 0..seeds_in_a_pod {
    seedlings.push(Plant {
      id: first_id + at,
      genome: pairing.seed(edit rng),
      origin,
      is_known: false,
    })
  }

  seedlings
}

// Moves a plant from the tray to the bench, if there's room.
pub fn Garden.keep(edit self, id: Int) -> Bool {
  claim result == (old @bench.size < bench_size and any plant in old @tray { plant.id == id })
  claim is_permutation(@bench + @tray, old @bench + old @tray)
  claim if result {
    @bench[..@bench.size - 1] == old @bench and @bench[@bench.size - 1].id == id
  }

  claim if not result { identical(self, old self) }
  claim identical(self, Garden { ..old self, bench: @bench, tray: @tray })
  claim if only_seedlings_are_unknown(old self) { only_seedlings_are_unknown(self) }

  if @bench.size == bench_size { return false }
  at = @tray.find_where(plant => plant.id == id) else return false
  @bench.push(@tray.remove(at))
  true
}

// Moves a plant from the bench to the tray. It can be brought back until the show.
pub fn Garden.set_aside(edit self, id: Int) {
  claim is_permutation(@bench + @tray, old @bench + old @tray)
  claim if old @season() == :choosing and old @on_bench(id) is some(plant) {
    @tray == old @tray + [plant]
  } else {
    identical(self, old self)
  }

  claim identical(self, Garden { ..old self, bench: @bench, tray: @tray })
  claim if only_seedlings_are_unknown(old self) { only_seedlings_are_unknown(self) }

  if @season() != :choosing { return }
  at = @bench.find_where(plant => plant.id == id) else return
  @tray.push(@bench.remove(at))
}

// Spends one look through the lens to learn what a seedling carries.
pub fn Garden.examine(edit self, id: Int) {
  spec has_secret = any plant in old @bench + old @tray { plant.id == id and not plant.is_known }
  claim if has_secret and old @looks_left > 0 {
    @looks_left == old @looks_left - 1
      and unknown(@bench) + unknown(@tray) == unknown(old @bench) + unknown(old @tray) - 1
  } else {
    identical(self, old self)
  }

  claim reveals_only(id, old @bench, @bench) and reveals_only(id, old @tray, @tray)
  claim @plot == old @plot and @cross == old @cross and @shows == old @shows
  claim if only_seedlings_are_unknown(old self) { only_seedlings_are_unknown(self) }

  if @looks_left == 0 { return }
  if learn(edit @bench, id) or learn(edit @tray, id) { @looks_left -= 1 }
}

spec fn unknown(plants: [Plant]) -> Int { plants.count(plant => not plant.is_known) }

spec fn reveals_only(id: Int, earlier: [Plant], later: [Plant]) -> Bool {
  later.size == earlier.size and every at, plant in earlier {
    later[at] == plant or (plant.id == id and later[at] == Plant { ..plant, is_known: true })
  }
}

fn learn(edit plants: [Plant], id: Int) -> Bool {
  at = plants.find_where(plant => plant.id == id and not plant.is_known) else return false
  plants[at].is_known = true
  true
}

// The show as it would be if it were held now.
pub fn Garden.entry(self) -> Show {
  claim result.plants == @bench
  claim if @shows.size < last_year { result.year == @shows.size + 1 }

  Show { year: @year(), plants: @bench }
}

// The bench as it would be next spring.
pub fn Garden.survivors(self) -> List<Plant> {
  // Just the plants with a show left come through, a year older and known, and otherwise the same.
  spec lasting = @bench.filter(plant => plant.shows_left > 1)
  claim result.size == lasting.size
  claim every at, plant in result {
    plant.is_known
      and plant.shows_left == lasting[at].shows_left - 1
      and (plant.id, plant.genome, plant.origin)
        == (lasting[at].id, lasting[at].genome, lasting[at].origin)
  }

  overwinter(@bench)
}

// Ages the plants of a show. A winter is long enough to learn what each one carries.
pub fn overwinter(shown: [Plant]) -> List<Plant> {
  shown
    .filter(plant => plant.shows_left > 1)
    .map(plant => Plant { ..plant, shows_left: plant.shows_left - 1, is_known: true })
}

// Whether going to the show now would end the game early, with nothing left to cross.
pub fn Garden.would_die_out(self) -> Bool {
  // No pot has to be saved for breeding at the last show.
  claim if @shows.size >= last_year - 1 { not result }

  @year() < last_year and not can_breed(@survivors())
}

pub fn Garden.hold_show(edit self) {
  claim @plot == old @plot
  claim if old @season() != :choosing { identical(self, old self) }
  claim if old @season() == :choosing { @shows == old @shows + [old @entry()] }
  claim if old @season() == :choosing
      and (old self).wish() returns wish
      and (old self).score() returns earlier
      and @score() returns later {
    later == earlier + old @entry().points(wish)
  }

  claim if old @season() == :choosing {
    @bench == old @survivors() and @cross is none and @looks_left == looks_a_year
  }

  claim if only_seedlings_are_unknown(old self) { only_seedlings_are_unknown(self) }

  // The line never ends early without the gardener's having been able to see it coming.
  claim if old @season() == :choosing and @shows.size < last_year {
    (@season() == :over) == old @would_die_out()
  }

  if @season() != :choosing { return }
  self = Garden { plot: @plot, bench: @survivors(), shows: @shows + [@entry()] }
}
