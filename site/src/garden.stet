// A game. Each year the gardener makes one cross, chooses what to keep, and shows the bench.
import json { Json }
import random
import ./cross { Cross, is_child }
import ./plant { Origin, Plant }
import ./shows { Show, Year, last_year }
import ./stock

pub const bench_size = 5
pub const seeds_in_a_pod = 8
pub const looks_a_year = 3

pub type Season = crossing | choosing | over
pub type Looks = Int where 0 <= it <= looks_a_year

pub type Garden {
  pub readonly bench: List<Plant>,
  // Whatever is here at the show is given away.
  pub readonly tray: List<Plant> = [],
  // This year's cross, once it has been sown.
  pub readonly cross: Cross? = none,
  pub readonly looks_left: Looks = looks_a_year,
  pub readonly shows: List<Show> = [],
}
  claim @bench.size <= bench_size
  claim @shows.size <= last_year
  claim if @cross is none { @tray.is_empty() } else { @shows.size < last_year }

pub Garden is Json

pub fn Garden.new() -> Garden {
  Garden {
    bench: List.filled_by(stock.heirlooms.size, id => Plant { id, genome: stock.heirlooms[id] }),
  }
}

pub fn Garden.year(self) -> Year { min(@shows.size + 1, last_year) }

pub fn Garden.score(self) -> Int { @shows.sum(show => show.points()) }

pub fn Garden.season(self) -> Season {
  if @cross is not none { return :choosing }
  if @shows.size < last_year and can_breed(@bench) { :crossing } else { :over }
}

pub fn can_breed(plants: [Plant]) -> Bool {
  plants.any(plant => plant.flower().can_bear())
    and plants.any(plant => plant.flower().can_father())
}

pub fn Garden.on_bench(self, id: Int) -> Plant? { @bench.first_where(plant => plant.id == id) }

pub fn Garden.find(self, id: Int) -> Plant? {
  @on_bench(id) else @tray.first_where(plant => plant.id == id)
}

// Fills the tray with the seedlings of two plants on the bench, which may be the same plant, and
// then with the year's gift.
pub fn Garden.sow(edit self, mother_id: Int, father_id: Int, luck: Int) -> Bool {
  spec bearer = old @on_bench(mother_id)
  spec sire = old @on_bench(father_id)
  claim result
    == (old @season() == :crossing
      and (bearer is some(one) and one.flower().can_bear())
      and (sire is some(other) and other.flower().can_father()))
  claim if not result { identical(self, old self) }
  claim @bench == old @bench and @shows == old @shows
  claim if result and bearer is some(one) and sire is some(other) {
    @tray.size >= seeds_in_a_pod
      and every at in 0..seeds_in_a_pod { is_child(@tray[at].genome, one.genome, other.genome) }
  }

  if @season() != :crossing { return false }
  mother = @on_bench(mother_id) else return false
  father = @on_bench(father_id) else return false
  pairing = Cross.between(mother.genome, father.genome) else return false

  first_id = stock.heirlooms.size + @shows.size * (seeds_in_a_pod + 1)
  var arrivals = raise(pairing, :seed(mother.name(), father.name()), first_id, luck)
  if stock.gift_in(@year()) is some(gift) {
    arrivals.push(Plant {
      id: first_id + seeds_in_a_pod,
      genome: gift.genome,
      origin: :gift(gift.giver),
    })
  }

  @cross = pairing
  @tray = arrivals
  true
}

fn raise(pairing: Cross, origin: Origin, first_id: Int, luck: Int) -> List<Plant> {
  var rng = random.new(luck), seedlings = List<Plant>()
  for at in 0..seeds_in_a_pod {
    seedlings.push(Plant {
      id: first_id + at,
      genome: pairing.seed(edit rng),
      origin,
      is_known: false,
    })
  }

  seedlings
}

// Moves a plant from the tray to the bench, if there's room.
pub fn Garden.keep(edit self, id: Int) -> Bool {
  claim result == (old @bench.size < bench_size and any plant in old @tray { plant.id == id })
  claim is_permutation(@bench + @tray, old @bench + old @tray)

  if @bench.size == bench_size { return false }
  at = @tray.find_where(plant => plant.id == id) else return false
  @bench.push(@tray.remove(at))
  true
}

// Moves a plant from the bench to the tray. It can be brought back until the show.
pub fn Garden.set_aside(edit self, id: Int) {
  claim is_permutation(@bench + @tray, old @bench + old @tray)

  if @season() != :choosing { return }
  at = @bench.find_where(plant => plant.id == id) else return
  @tray.push(@bench.remove(at))
}

// Spends one look through the lens to learn what a seedling carries.
pub fn Garden.examine(edit self, id: Int) {
  if @looks_left == 0 { return }
  if learn(edit @bench, id) or learn(edit @tray, id) { @looks_left -= 1 }
}

fn learn(edit plants: [Plant], id: Int) -> Bool {
  at = plants.find_where(plant => plant.id == id and not plant.is_known) else return false
  plants[at].is_known = true
  true
}

// The show as it would be if it were held now.
pub fn Garden.entry(self) -> Show { Show { year: @year(), plants: @bench } }

// The bench as it would be next spring. A winter is long enough to learn what each plant carries.
pub fn Garden.survivors(self) -> List<Plant> {
  @bench
    .filter(plant => plant.shows_left > 1)
    .map(plant => Plant { ..plant, shows_left: plant.shows_left - 1, is_known: true })
}

// Whether going to the show now would end the game early, with nothing left to cross.
pub fn Garden.would_die_out(self) -> Bool { @year() < last_year and not can_breed(@survivors()) }

pub fn Garden.hold_show(edit self) {
  claim if old @season() != :choosing { identical(self, old self) }
  claim if old @season() == :choosing { @shows == old @shows + [old @entry()] }

  // The line never ends early without the gardener's having been able to see it coming.
  claim if old @season() == :choosing and @shows.size < last_year {
    (@season() == :over) == old @would_die_out()
  }

  if @season() != :choosing { return }
  self = Garden { bench: @survivors(), shows: @shows + [@entry()] }
}
