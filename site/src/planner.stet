// Searches for the head gardener's moves. It only proposes them, and plan.rehearse decides.
//
// Each year it sows many pods from its few best lines. From a pod it keeps a winner, the most
// promising parents that could win next year, and the fullest of the rest.
import random
import ./blends { blend, edge_of }
import ./cross { Cross }
import ./garden { Garden, arrivals, bench_size, overwinter }
import ./genome { Genome, plainer }
import ./odds { pairs }
import ./plan { Move, Plan, least_percent, rehearse }
import ./plant { Plant }
import ./plot { Plot }
import ./shows { Wish, Year, last_year }
import ./signals { Reach, Signal, ring_count }
import ./stock { Stock }

const line_count = 4
const pods_a_year = 40

// A chance here is a count of the ways to deal A, B, C and the one other gene that a wish can ask
// about, each of which can be dealt in four.
const deal_count = 4 * 4 * 4 * 4

const least_chance =
  (least_percent / 100.0 * F64(deal_count)).ceil().to_int() else panic("it's small")

// What a coming wish adds to a couple's outlook, in petals. These are rules of thumb, and any
// change to them changes the plans. Having the genes at all outweighs almost any gain in carried
// petals, since a line that loses them can miss a rosette. A better chance adds more, up to an
// ample one.
const worth_of_any_chance = 200
const worth_of_each_deal = 3
const ample_chance = 2 * least_chance

// Gives the same plan each time. The tests find one for every garden.
pub fn plan_for(plot: Plot) -> Plan? {
  start = Garden(plot: plot)
  rehearse(plot, try search(start.stock(), start.bench))
}

// The parents of the next cross, and how well they're likely to do after it.
data Couple { mother: Plant, father: Plant, outlook: Int = 0 }

// A game so far.
data Line { moves: List<Move> = [], petals: Int = 0, bench: List<Plant>, next: Couple }

fn search(fixed: Stock, heirlooms: [Plant]) -> List<Move>? {
  targets = fixed.wishes.map(target_of)

  // Every plan starts as the first year's hint does.
  next = Couple { mother: heirlooms[0], father: heirlooms[1] }
  if targets[0].chance(next.mother.genome, next.father.genome) < least_chance { return none }

  var rng = random.new(0), lines: List<Line> = [Line { bench: heirlooms, next }]
  for year in 1..=last_year {
    var grown = List<Line>()
    for pod in 0..pods_a_year {
      luck = rng.below(1_000_000_000)
      if grow(lines[pod % lines.size], year, luck, fixed, targets) is some(line) {
        grown.push(line)
      }
    }

    if grown.is_empty() { return none }
    grown.sort_by(line => -(line.petals + line.next.outlook))
    grown.truncate(line_count)
    lines = grown
  }

  lines[0].moves
}

// Plays one year, or gives none if this pod has no winner or no parents for next year.
fn grow(line: Line, year: Year, luck: Int, fixed: Stock, targets: [Target]) -> Line? {
  (mother, father, wish) = (line.next.mother, line.next.father, fixed.wish_of(year))
  pairing = try Cross.between(mother.genome, father.genome)
  tray = arrivals(fixed, year, pairing, :seed(mother.name(), father.name()), luck)
  (winner, allowed) = try pick_winner(tray + line.bench, wish)
  next = try pick_parents(winner, allowed, year, fixed, targets)
  kept = pick_bench([winner, next.mother, next.father].list() + allowed)

  move = Move { mother_id: mother.id, father_id: father.id, luck, kept: kept.map(it => it.id) }
  Line {
    moves: line.moves + [move],
    petals: line.petals + kept.sum(it => it.petals()),
    bench: overwinter(kept),
    next,
  }
}

// Gives the fullest seedling that meets the wish, and the plants that may be shown with it, fullest
// first. This year's seedlings are the plants that aren't known yet.
fn pick_winner(at_hand: [Plant], wish: Wish) -> (Plant, List<Plant>)? {
  fullest = at_hand.sorted_by(plant => -plant.petals())
  winner = try fullest.first_where(plant => not plant.is_known and wish.is_met_by(plant))

  // An older plant mustn't take the rosette from this year's seedling.
  allowed = fullest.filter(
    plant => not plant.is_known or not wish.is_met_by(plant) or plant.petals() < winner.petals()
  )
  (winner, allowed)
}

// No cross follows the last show, so there the winner stands in for both parents, and saves a pot.
fn pick_parents(
  winner: Plant,
  allowed: [Plant],
  year: Year,
  fixed: Stock,
  targets: [Target],
) -> Couple? {
  if year == last_year { return Couple { mother: winner, father: winner } }
  best_couple(allowed.filter(plant => plant.shows_left > 1), year + 1, fixed, targets)
}

// Fills the pots with the first plants that are wanted, each once.
fn pick_bench(wanted: [Plant]) -> List<Plant> {
  var kept = List<Plant>()
  for plant in wanted {
    if kept.size < bench_size and not kept.any(it => it.id == plant.id) { kept.push(plant) }
  }

  kept
}

// The best of the couples that can win this year without a fluke.
fn best_couple(plants: [Plant], year: Year, fixed: Stock, targets: [Target]) -> Couple? {
  var best: Couple? = none
  fathers = plants.filter(it => it.flower().can_father())
  for mother in plants.filter(it => it.flower().can_bear()) {
    for father in fathers {
      if targets[year - 1].chance(mother.genome, father.genome) < least_chance { continue }
      outlook = outlook_of(mother.genome, father.genome, year, fixed, targets)
      if best is some(it) and it.outlook >= outlook { continue }
      best = Couple { mother, father, outlook }
    }
  }

  best
}

// Guesses a couple's worth in petals, from what they carry, and from whether they or the coming
// gifts have the genes for the two wishes after this year's.
fn outlook_of(mother: Genome, father: Genome, year: Year, fixed: Stock, targets: [Target]) -> Int {
  var outlook = mother.carried_flower().petals() + father.carried_flower().petals()
  for ahead in 1..=2 {
    target = targets.get(year - 1 + ahead) else break
    var chance = target.chance(mother, father)
    if fixed.gift_in(year + ahead - 1) is some(gift) {
      chance = max(chance, target.chance(mother, gift.genome))
      chance = max(chance, target.chance(gift.genome, father))
    }

    if chance == 0 { continue }

    // The further wish counts for half, since there's another year to prepare for it.
    outlook += (worth_of_any_chance + worth_of_each_deal * min(chance, ample_chance)) / ahead
  }

  outlook
}

// A wish, and whether each flower has the shape for it, as `has_shape[a][b][c]`. This is far
// quicker to ask than the forecast.
data Target { wish: Wish, has_shape: List<List<List<Bool>>> }

const reaches = List.filled_by(ring_count + 1, reach => Reach(reach))

fn target_of(wish: Wish) -> Target {
  shape: Wish = match wish {
    :hue(_, least) | :edge(_, least) => :petals(least)
    else => wish
  }

  has_shape = reaches.map(a => reaches.map(b => reaches.map(c => {
    shape.is_met_by(Plant { id: 0, genome: Genome { a: (a, a), b: (b, b), c: (c, c) } })
  })))

  Target { wish, has_shape }
}

// Each gene is dealt by itself, so the deals with the right blend and the right shape multiply.
fn Target.chance(self, mother: Genome, father: Genome) -> Int {
  blend_deals = match @wish {
    :hue(hue, _) => pairs(mother.pigment, father.pigment).count(it => blend(it.0, it.1) == hue)
    :edge(edge, _) => pairs(mother.cut, father.cut).count(it => edge_of(it.0, it.1) == edge)
    else => 4
  }

  if blend_deals == 0 { return 0 }
  var shape_deals = 0
  (shown_b, shown_c) = (shown_reaches(:b, mother, father), shown_reaches(:c, mother, father))
  for a in shown_reaches(:a, mother, father) {
    for b in shown_b { shape_deals += shown_c.count(c => @has_shape[a][b][c]) }
  }

  blend_deals * shape_deals
}

// The reach that shows in each of the four deals of a signal.
fn shown_reaches(signal: Signal, mother: Genome, father: Genome) -> List<Reach> {
  pairs(mother.copies(signal), father.copies(signal)).map(copies => plainer(signal, copies))
}
