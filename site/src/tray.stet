// The second half of a year: the seedlings open, and the gardener chooses which to keep.
import icons { Icon }
import ./game
import ./plant { Plant }
import ./plant_card { Head, Label, LensButton }
import ./signals { ring_count }

pub view Tray() {
  <section class="panel" aria-label="Seed tray">
    <header class="toolbar">
      if game.is_opening { <Progress/> } else { <Choices/> }
    </header>
    <ul class="tray" tabindex="-1">
      for plant in game.garden.tray { <Seedling plant={plant}/> }
    </ul>
  </section>
}

view Progress() {
  <div>
    <h2>"The buds are opening…"</h2>
    <p class="hint">"{game.open_rings} of {ring_count} rings"</p>
  </div>
  <button on.click={game.skip_opening()}>"Open them now"</button>
}

view Choices() {
  <div>
    if game.free_pots == 0 {
      <h2>"The bench is full"</h2>
      <p class="hint">"Set a plant aside to make room for another."</p>
    } else {
      <h2>"Room for {game.free_pots.with_noun("more plant", "more plants")}"</h2>
      <p class="hint">"Keep blooms to show, and carriers to breed. The rest go."</p>
    }
  </div>
  <p class="looks" data-tip="The lens turns a seedling's question marks into answers">
    <Icon name={icons.search}/>"{game.garden.looks_left.with_noun("look", "looks")} left"
  </p>
}

view Seedling(plant: Plant) {
  <li>
    if plant.origin is :gift(giver) { <span class="tag" data-tip="From {giver}">"gift"</span> }
    <Head plant={plant} open_rings={game.open_rings}/>
    <Label plant={plant} open_rings={game.open_rings}/>
    <div class="actions">
      <button
        class="small"
        aria-label="Keep {plant.name()}"
        disabled={game.is_opening or game.free_pots == 0}
        on.click={game.keep(plant.id)}
      >
        <Icon name={icons.arrow_up}/>"Keep"
      </button>
      <LensButton plant={plant}/>
    </div>
  </li>
}
