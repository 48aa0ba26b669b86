// The head gardener's plan, year by year, beside how the gardener did.
import icons { Icon }
import ./bloom { Portrait }
import ./facts { Facts }
import ./game
import ./odds
import ./plan { Step }
import ./planner { plan_for }
import ./plant { Plant, lifespan }
import ./plot { Plot }
import ./shows { Year, rosette_points }
import ./signals { Signal }

pub view PlanBook(plot: Plot) {
  live plan = plan_for(plot) else panic("every garden has a plan")

  <section id="plan" class="plan" aria-label="The head gardener's plan">
    <header>
      <h2>"The head gardener's plan for {plot.name()}"</h2>
      <p class="hint">
        "One way to win every rosette, with a lucky pod each year. Each plant lists both copies of its genes."
      </p>
    </header>
    for step in @plan.steps key step.show.year { <PlanYear step={step}/> }
    <p class="sum">"Total: {@plan.total.with_commas()} points"</p>
  </section>
}

view PlanYear(step: Step) {
  live year = step.show.year
  live winner = step.winner()
  live mine = game.garden.shows.get(@year - 1)

  <article class="panel">
    <header>
      <h3>"Year {@year}: {step.wish.label()}"</h3>
      <p class="mine">
        match @mine {
          some(show) if show.has_rosette(step.wish) => <span class="won">
            "You won this rosette."
          </span>
          some(_) => "You missed this rosette."
          none => "You missed this rosette, as your line had ended."
        }
      </p>
    </header>
    <div class="parents">
      <h4>"The cross"</h4>
      <ul>
        <Card plant={step.mother} year={@year}><span class="role">"Mother"</span></Card>
        <Card plant={step.father} year={@year}><span class="role">"Father"</span></Card>
      </ul>
      <p class="chance">{odds.chance_in_words(step.percent)}</p>
    </div>
    <div class="shown">
      <h4>"The bench at the show"</h4>
      <ul>
        for plant in step.show.plants {
          <Card plant={plant} year={@year}>
            if plant.id == @winner?.id {
              <span class="role winner"><Icon name={icons.award}/>"Winner"</span>
            }
          </Card>
        }
      </ul>
      <p class="points">
        "{step.show.petals()} petals + {rosette_points} for the rosette = {step.points()} points"
      </p>
    </div>
  </article>
}

// `children` is the plant's part in the year, if it has one.
view Card(plant: Plant, year: Year, children: view()) {
  (pigment, cut) = (plant.genome.pigment, plant.genome.cut)
  first_year = year - (lifespan - plant.shows_left)

  <li>
    children()
    <div class="picture"><Portrait plant={plant}/></div>
    <h5>{plant.name()}</h5>
    <p>{plant.variety()}</p>
    <p class="facts"><Facts flower={plant.flower()}/></p>
    <p class="copies">
      for signal in Signal.all {
        copies = plant.genome.copies(signal)
        <span class="signal-{signal.name}">"{signal.letter}{copies.0}+{copies.1} "</span>
      }
    </p>
    <p class="blend">"{pigment.0.name} + {pigment.1.name}"</p>
    <p class="blend">"{cut.0.name} + {cut.1.name}"</p>
    <p class="origin">
      {plant.origin.label()}
      if plant.origin is not :heirloom { " in year {first_year}" }
    </p>
  </li>
}
