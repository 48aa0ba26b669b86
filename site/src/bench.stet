// The five pots that last from one year to the next.
import ./buds
import ./focus
import ./game
import ./garden { bench_size }
import ./plant { Plant }
import ./plant_card { Head, Label, LensButton }

pub view Bench() {
  <ul id="bench" class="bench" aria-label="Your bench" tabindex="-1">
    for plant in game.garden.bench { <Potted plant={plant}/> }
    for place in game.garden.bench.size..bench_size {
      <li class="vacant">
        <div class="stand"><Pot is_planted={false}/></div>
        <p class="hint">"Empty pot"</p>
      </li>
    }
  </ul>
}

view Potted(plant: Plant) {
  <li id={focus.card_of(plant)} class="potted" aria-label={plant.name()} tabindex="-1">
    <div class="stand">
      <Head plant={plant}/>
      <Pot is_planted/>
      <span class="age" class.last={plant.shows_left == 1}>
        if plant.shows_left == 1 { "last show" } else { "{plant.shows_left} shows" }
      </span>
    </div>
    <Label plant={plant}/>
    if game.season == :crossing { <ParentButtons plant={plant}/> }
    if game.season == :choosing { <ChoosingButtons plant={plant}/> }
  </li>
}

view ChoosingButtons(plant: Plant) {
  <div class="actions">
    <button
      class="small"
      aria-label="Set {plant.name()} aside"
      disabled={buds.are_opening}
      on.click={
        focus.pass_on(plant, game.garden.bench, "bench", event)
        game.set_aside(plant.id)
      }
    >
      "Set aside"
    </button>
    <LensButton plant={plant}/>
  </div>
}

view ParentButtons(plant: Plant) {
  <div class="actions">
    <button
      class="small"
      aria-label="{plant.name()} as mother"
      aria-pressed={game.mother?.id == plant.id}
      disabled={not plant.flower().can_bear()}
      on.click={game.toggle_mother(plant.id)}
    >
      "Mother"
    </button>
    <button
      class="small"
      aria-label="{plant.name()} as father"
      aria-pressed={game.father?.id == plant.id}
      disabled={not plant.flower().can_father()}
      on.click={game.toggle_father(plant.id)}
    >
      "Father"
    </button>
  </div>
}

view Pot(is_planted: Bool) {
  <svg class="pot" viewBox="-50 -70 100 116" aria-hidden="true">
    if is_planted {
      <path d="M0 2C4-20-4-44 0-70" fill="none" stroke="#4c8a43" stroke-width="5"/>
    }
    <path d="M-37 10H37L30 43Q29 46 26 46H-26Q-29 46-30 43Z" fill="#b5603c"/>
    <path d="M-37 10H37L30 43Q29 46 26 46H17L22 16H-36Z" fill="#91472b"/>
    <rect x="-42" y="0" width="84" height="12" rx="3" fill="#cd7a52"/>
  </svg>
}
