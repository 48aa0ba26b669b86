// Draws the stock of each numbered garden.
//
// A number has to give the same garden for good, so nothing here may change what's drawn, or in
// what order. numbered.tests has a digest of them all.
import random { Rng }
import ./attempts { attempts }
import ./blends { Cut, Edge, Hue, Pigment }
import ./forms { Form }
import ./genome { Genome }
import ./plant { Plant, lifespan }
import ./plot { Number, Plot }
import ./shows { Wish, Year, last_year }
import ./signals { Reach }
import ./stock { Gift, Stock, classic }

pub fn stock_of(plot: Plot) -> Stock {
  match plot {
    :classic => classic
    :numbered(number) =>
      draw(number, attempts[number - 1]) else panic("each garden's draw is known to work")
  }
}

// Gives none if it comes to a year with nothing left to wish for.
fn draw(number: Number, attempt: Int) -> Stock? {
  var rng = random.stream(number, attempt)
  heirlooms = [
    draw_plant(:carrier, edit rng),
    draw_plant(:carrier, edit rng),
    draw_plant(:heirloom, edit rng),
  ]
  var gifts = List<Gift>()
  for at, gift in classic.gifts {
    gifts.push(Gift { giver: gift.giver, genome: draw_plant(gift_sorts[at], edit rng) })
  }

  var drawn = Stock { heirlooms, gifts, wishes: [:form(:centifolia); last_year] }
  var kinds: List<Kind> = [:petals, :form, :form, :form, :hue, :hue, :hue, :edge]
  kinds.push(pick(Kind.all, edit rng))
  rng.shuffle(edit kinds)
  for at, kind in kinds {
    year = Year(at + 1)
    allowed = wishes_for(kind, year).filter(wish => {
      not drawn.wishes[..at].any(earlier => is_repeat(wish, earlier))
        and not is_ready_made(wish, year, drawn)
    })

    if allowed.is_empty() { return none }
    drawn.wishes[at] = pick(allowed, edit rng)
  }

  drawn
}

fn pick<T: Copy>(choices: [T], edit rng: Rng) -> T { choices[rng.below(choices.size)] }

// The reaches that each sort of plant's copies are drawn from. The first two heirlooms hide C0, as
// the first year's hint says. Later gifts bring back the copies that a centifolia needs.
table Sort | a: [Reach]   | hidden_a: [Reach] | b: [Reach]      | hidden_b: [Reach] | hidden_c: [Reach] {
  carrier  | [4, 5, 5]    | [5, 5, 6, 7]      | [4, 4, 5]       | [4, 5, 5]         | [0]
  heirloom | [3, 4, 5]    | [5, 6, 7]         | [4, 5, 6]       | [5, 6]            | [1, 2, 3]
  early    | [3, 4, 5, 6] | [5, 6, 7]         | [4, 5, 6]       | [5, 6, 6]         | [2, 3, 3]
  middle   | [4, 5, 6, 7] | [6, 7, 7]         | [4, 5, 6]       | [6, 6, 7]         | [0, 1, 2]
  late     | [6, 7, 7]    | [7]               | [4, 5, 6, 7, 7] | [7]               | [0]
}

const gift_sorts: List<Sort> = [:early, :early, :early, :middle, :middle, :middle, :late, :late]

fn draw_plant(sort: Sort, edit rng: Rng) -> Genome {
  loop {
    genome = Genome {
      a: (pick(sort.a, edit rng), pick(sort.hidden_a, edit rng)),
      b: (pick(sort.b, edit rng), pick(sort.hidden_b, edit rng)),
      c: (pick([3, 4, 4, 5, 5], edit rng), pick(sort.hidden_c, edit rng)),
      pigment: (pick(Pigment.all, edit rng), pick(Pigment.all, edit rng)),
      cut: (pick(Cut.all, edit rng), pick(Cut.all, edit rng)),
    }

    if 5 <= genome.flower().petals() <= 26 { return genome }
  }
}

type Kind = petals | form | hue | edge

// The judges ask for more petals every three years.
table Stage | petals: [Int] | with_hue: [Int] | with_edge: [Int] {
  first     | [30, 40]      | [0, 20]         | [20]
  second    | [40, 60]      | [0, 20, 40]     | [20, 40]
  third     | [60, 70]      | [20, 40, 60]    | [20, 40, 60]
}

fn wishes_for(kind: Kind, year: Year) -> List<Wish> {
  stage = Stage.all[(year - 1) / 3]
  match kind {
    :petals => stage.petals.map(least => Wish.petals(least))
    :form => Form.all.filter(form => is_in_season(form, year)).map(form => Wish.form(form))
    :hue => Hue.all.flat_map(hue => stage.with_hue.map(least => Wish.hue(hue, least)))
    :edge => Edge.all.flat_map(edge => stage.with_edge.map(least => Wish.edge(edge, least)))
  }
}

table is_in_season(form: Form, year: Int) -> Bool {
  :centifolia                            | _     => false
  :single or :semi_double or :green_rose | 5..=9 => false
  :peony or :golden_heart                | 1..=3 => false
  _                                      | _     => true
}

// A wish for petals alone has to ask for more than the last did.
fn is_repeat(wish: Wish, earlier: Wish) -> Bool {
  match (wish, earlier) {
    (:petals(least), :petals(fewer)) => least <= fewer
    (:hue(one, _), :hue(other, _)) => one == other
    (:edge(one, _), :edge(other, _)) => one == other
    else => wish == earlier
  }
}

// Whether an heirloom or a gift could live to win this year's rosette.
fn is_ready_made(wish: Wish, year: Year, drawn: Stock) -> Bool {
  if year <= lifespan and drawn.heirlooms.any(genome => wish.is_met_by(Plant { id: 0, genome })) {
    return true
  }

  living = drawn.gifts[max(year - lifespan, 0)..min(year, drawn.gifts.size)]
  living.any(gift => wish.is_met_by(Plant { id: 0, genome: gift.genome }))
}
