// The head gardener's plan. It's made by playing a real game, so it can't break the game's rules.
import ./garden { Garden }
import ./odds
import ./plant { Plant }
import ./plot { Plot }
import ./shows { Show, Wish, last_year }

pub const least_score = 3400

// A winner whose cross had less of a chance than this would be a fluke.
pub const least_percent = 12.5

// What the head gardener does in one year. `kept` has the ids of the bench at the show.
pub data Move { mother_id: Int, father_id: Int, luck: Int, kept: List<Int> }

// One year of a plan. `percent` is the chance that a seed of its cross meets its wish.
pub data Step { wish: Wish, mother: Plant, father: Plant, show: Show, percent: F64 }

pub fn Step.winner(self) -> Plant? { @show.winner(@wish) }

pub fn Step.points(self) -> Int { @show.points(@wish) }

pub data Plan { steps: List<Step>, total: Int }

// Plays the moves in a garden of their own. It gives none unless they're all legal, and win every
// rosette without a fluke, and enough points.
pub fn rehearse(plot: Plot, moves: [Move]) -> Plan? {
  var garden = Garden(plot: plot), steps = List<Step>()
  for move in moves { steps.push(try play_year(edit garden, move)) }
  total = garden.score()
  if steps.size != last_year or total < least_score { return none }
  Plan { steps, total }
}

fn play_year(edit garden: Garden, move: Move) -> Step? {
  (mother, father) = (try garden.on_bench(move.mother_id), try garden.on_bench(move.father_id))
  if not garden.sow(mother.id, father.id, move.luck) { return none }
  for id in garden.bench.map(plant => plant.id) { garden.set_aside(id) }
  for id in move.kept {
    if not garden.keep(id) { return none }
  }

  wish = garden.wish()
  percent = odds.rosette_percent(try garden.cross, wish)
  step = Step { wish, mother, father, show: garden.entry(), percent }

  // That chance is only the winner's if it's one of this year's seedlings, which are still unknown.
  if (try step.winner()).is_known or percent < least_percent { return none }
  garden.hold_show()
  step
}
