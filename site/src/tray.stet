// The second half of a year: the seedlings open, and the gardener chooses which to keep.
import ./game
import ./plant { Plant }
import ./plant_card { Head, Label }
import ./signals { ring_count }

pub view Tray() {
  <section class="panel" aria-label="Seed tray">
    <header class="toolbar">
      if game.is_opening { <Progress/> } else { <h2>"The buds are open"</h2> }
    </header>
    <ul class="tray" tabindex="-1">
      for plant in game.garden.tray { <Seedling plant={plant}/> }
    </ul>
  </section>
}

view Progress() {
  <div>
    <h2>"The buds are opening…"</h2>
    <p class="hint">"{game.open_rings} of {ring_count} rings"</p>
  </div>
  <button on.click={game.skip_opening()}>"Open them now"</button>
}

view Seedling(plant: Plant) {
  <li>
    if plant.origin is :gift(giver) { <span class="tag" data-tip="From {giver}">"gift"</span> }
    <Head plant={plant} open_rings={game.open_rings}/>
    <Label plant={plant} open_rings={game.open_rings}/>
  </li>
}
