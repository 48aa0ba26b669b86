// The head gardener's plan. It's made by playing a real game, so it can't break the game's rules.
import ./cross { Cross, is_child }
import ./garden { Garden, only_seedlings_are_unknown }
import ./numbered { stock_of }
import ./odds
import ./plant { Plant }
import ./plot { Plot }
import ./shows { Show, Wish, last_year }

pub const least_score = 3400

// A winner whose cross had less of a chance than this would be a fluke.
pub const least_percent = 12.5

// What the head gardener does in one year. `kept` has the ids of the bench at the show.
pub data Move { mother_id: Int, father_id: Int, luck: Int, kept: List<Int> }

// One year of a plan. `percent` is the chance that a seed of its cross meets its wish.
pub data Step { wish: Wish, mother: Plant, father: Plant, show: Show, percent: F64 }

pub fn Step.winner(self) -> Plant? { @show.winner(@wish) }

pub fn Step.points(self) -> Int { @show.points(@wish) }

pub data Plan { steps: List<Step>, total: Int }

// The year has parents with the organs, five pots, and a winner that's their seed and no fluke.
spec fn is_fair_win(step: Step) -> Bool {
  step.mother.flower().can_bear()
    and step.father.flower().can_father()
    and step.show.plants.size <= 5
    and step.percent >= 12.5
    and Cross.between(step.mother.genome, step.father.genome) is some(pairing)
    and step.percent == odds.rosette_percent(pairing, step.wish)
    and step.winner() is some(winner)
    and is_child(winner.genome, step.mother.genome, step.father.genome)
}

// Plays the moves in a garden of their own. It gives none unless they're all legal, and win every
// rosette without a fluke, and enough points.
pub fn rehearse(plot: Plot, moves: [Move]) -> Plan? {
  claim if result is some(plan) {
    plan.steps.size == 10 and every at, step in plan.steps {
      step.show.year == at + 1 and step.wish == stock_of(plot).wishes[at] and is_fair_win(step)
    }
  }

  claim if result is some(plan) {
    plan.total >= 3400 and plan.total == plan.steps.sum(step => step.show.petals() + 150)
  }

  var garden = Garden(plot: plot), steps = List<Step>()
  for move in moves {
    invariant garden.plot == plot and garden.shows.size == steps.size
    invariant only_seedlings_are_unknown(garden)
    invariant every at, step in steps {
      step.show.year == at + 1 and step.wish == stock_of(plot).wishes[at] and is_fair_win(step)
    }

    steps.push(try play_year(edit garden, move))
  }

  total = steps.sum(step => step.points())
  if steps.size != last_year or total < least_score { return none }
  Plan { steps, total }
}

fn play_year(edit garden: Garden, move: Move) -> Step? {
  proved require only_seedlings_are_unknown(garden)
  claim garden.plot == old garden.plot and only_seedlings_are_unknown(garden)
  claim if result is some(step) {
    is_fair_win(step)
      and garden.shows == old garden.shows + [step.show]
      and step.show.year == garden.shows.size
      and step.wish == stock_of(garden.plot).wishes[old garden.shows.size]
  }

  (mother, father) = (try garden.on_bench(move.mother_id), try garden.on_bench(move.father_id))
  if not garden.sow(mother.id, father.id, move.luck) { return none }
  if not fill_bench(edit garden, move.kept) { return none }

  wish = garden.wish()
  percent = odds.rosette_percent(try garden.cross, wish)
  step = Step { wish, mother, father, show: garden.entry(), percent }

  // That chance is only the winner's if it's one of this year's seedlings, which are still unknown.
  is_fair = not (try step.winner()).is_known and percent >= least_percent
  if not is_fair { return none }
  prove step.winner() is some(winner)
    and garden.bench.has(winner)
    and is_child(winner.genome, step.mother.genome, step.father.genome)
  prove is_fair_win(step)
  garden.hold_show()
  step
}

// Leaves just these plants on the bench, if they're all at hand and there's room.
fn fill_bench(edit garden: Garden, ids: [Int]) -> Bool {
  proved require only_seedlings_are_unknown(garden)
  claim only_seedlings_are_unknown(garden) and is_same_year(garden, old garden)

  for id in garden.bench.map(plant => plant.id) {
    invariant only_seedlings_are_unknown(garden) and is_same_year(garden, old garden)

    garden.set_aside(id)
  }

  for id in ids {
    if not garden.keep(id) { return false }
  }

  true
}

spec fn is_same_year(one: Garden, other: Garden) -> Bool {
  one.plot == other.plot and one.shows == other.shows and one.cross == other.cross
}
