// The first half of a year: choosing two parents, and seeing what they might give.
import icons { Icon }
import ./blends { Hue }
import ./bloom { Bloom }
import ./cross { Cross }
import ./facts { Facts }
import ./game
import ./garden { bench_size, seeds_in_a_pod }
import ./odds { Prospect }
import ./plant { lifespan }
import ./shows { last_year }

pub view Crossing() {
  <section class="panel" aria-label="This year's cross">
    <header class="toolbar">
      <div>
        <h2>{heading()}</h2>
        <p class="hint">{advice()}</p>
      </div>
      <button class="primary" disabled={game.planned_cross is none} on.click={game.sow()}>
        <Icon name={icons.sprout}/>"Sow {seeds_in_a_pod} seeds"
      </button>
    </header>
    if game.planned_cross is some(pairing) { <Forecast pairing={pairing}/> } else { <Primer/> }
  </section>
}

fn heading() -> Text {
  match (game.mother, game.father) {
    (some(mother), some(father)) => "{mother.name()} × {father.name()}"
    (some(_), none) => "Now choose a father"
    (none, some(_)) => "Now choose a mother"
    (none, none) => "Choose a mother and a father"
  }
}

fn advice() -> Text {
  if game.planned_cross is not none { return "These are the odds for each seed." }
  if game.year == 1 {
    return "Try Mabel with Albert. They look modest, but both hide C0, a C signal that reaches no ring at all."
  }

  "You get one cross a year. A fertile plant can be both parents."
}

view Primer() {
  <ul class="primer">
    <li>
      <h3><Icon name={icons.flower}/>"More petals"</h3>
      "A ring makes petals where signals A and B meet and C doesn't reach. For {last_year} years, each petal on your bench earns a point at the show."
    </li>
    <li>
      <h3><Icon name={icons.bean_off}/>"Fewer seeds"</h3>
      "Inner petals take the place of pollen stalks and seed cases, so the best blooms can't breed. You have {bench_size} pots, and a plant lasts {lifespan} shows."
    </li>
    <li>
      <h3><Icon name={icons.dna}/>"Family secrets"</h3>
      "A plant has two copies of each signal's gene, and shows the plainer. A seed gets one from each parent, so two carriers can make a champion."
    </li>
  </ul>
}

view Forecast(pairing: Cross) {
  live forecast = odds.forecast(pairing, game.wish)

  <ul class="prospects" aria-label="Possible seedlings">
    for at, prospect in @forecast.prospects {
      <Outcome prospect={prospect} hue={@forecast.hues[at % @forecast.hues.size]}/>
    }
  </ul>
  <footer>
    <p class="hues">
      "Colors:"
      for hue in @forecast.hues { <span class="swatch tint-{hue.name}">{hue.name}</span> }
    </p>
    <p class="rosette-odds">
      if @forecast.rosette_percent == 0.0 {
        "No seed of this cross can win this year's rosette."
      } else {
        {odds.chance_in_words(@forecast.rosette_percent)}
      }
    </p>
  </footer>
}

// Color is inherited apart from form, so any of the cross's hues makes a fair sample.
view Outcome(prospect: Prospect, hue: Hue) {
  <li>
    <div class="sample">
      <Bloom flower={prospect.fullest.flower()} hue={hue} edge={prospect.fullest.genome.edge()}/>
    </div>
    <h3>"{prospect.percent}% {prospect.form.label}"</h3>
    <p>
      if prospect.fewest_petals < prospect.fullest.petals() { "{prospect.fewest_petals}–" }
      <Facts flower={prospect.fullest.flower()}/>
    </p>
  </li>
}
