// The second half of a year: the seedlings open, and the gardener chooses which to keep.
import icons { Icon }
import ./buds
import ./focus
import ./game
import ./orders { Order }
import ./plant { Plant }
import ./plant_card { Head, Label, LensButton }
import ./promises { promise_of }
import ./save
import ./shows { last_year }
import ./signals { ring_count }

pub view Tray() {
  <section id="tray" class="panel" aria-label="Seed tray">
    <header class="toolbar">
      if buds.are_opening { <Progress/> } else { <Choices/> }
      <Controls/>
    </header>
    <OrderButtons/>
    // The wishes and the page's header scroll out of sight above the tray.
    <p class="wanted">
      <Icon name={icons.award}/>
      <span>
        "{game.garden.plot.title()}, year {game.year}: "
        <strong>"{game.wish.label()}."</strong>
        " {game.wish.tip()}"
      </span>
    </p>
    <ul id="seedlings" class="tray" tabindex="-1">
      for plant in game.arranged_tray { <Seedling plant={plant}/> }
    </ul>
  </section>
}

view Progress() {
  <div>
    <h2>"The buds are opening…"</h2>
    <p class="hint">"{buds.open_rings} of {ring_count} rings"</p>
  </div>
}

view Choices() {
  <div>
    <h2>
      if game.free_pots == 0 {
        "The bench is full"
      } else {
        "Room for {game.free_pots.with_noun("more plant", "more plants")}"
      }
    </h2>
    if game.garden.would_die_out() {
      <p class="hint dying-out">"Keep a mother and a father for next year, or the line ends."</p>
    } else if game.free_pots == 0 {
      <p class="hint">"Set a plant aside to make room for another."</p>
    } else if game.year == last_year {
      <p class="hint">"This is the last show, so keep only the best."</p>
    } else {
      <p class="hint">"Keep blooms to show, and carriers to breed. The rest go."</p>
    }
  </div>
}

// The count of looks takes over the column of "Open them now", so a late press there makes no move.
view Controls() {
  <div class="controls">
    if buds.are_opening {
      <button class="skip" on.click={buds.open_now()}>"Open them now"</button>
    } else {
      <p class="looks" data-tip="The lens turns a seedling's question marks into answers">
        <Icon name={icons.search}/>"{game.garden.looks_left.with_noun("look", "looks")} left"
      </p>
    }
    <button
      id="go-to-show"
      class="primary"
      disabled={buds.are_opening}
      on.click={game.go_to_show()}
    >
      "Go to the show for {game.garden.entry().points(game.wish)} points"
    </button>
  </div>
}

view OrderButtons() {
  <div class="orders segmented" role="group" aria-label="Order of the tray">
    for order in Order.all {
      <button
        class="small"
        aria-pressed={order == save.chosen_order}
        on.click={save.choose_order(order)}
      >
        {order.label}
      </button>
    }
  </div>
}

view Seedling(plant: Plant) {
  <li id={focus.card_of(plant)} aria-label={plant.name()} tabindex="-1">
    if plant.origin is :gift(giver) {
      <span class="tag" data-tip="From {giver}"><span>"gift"</span></span>
    }
    <Head plant={plant}/>
    <Label plant={plant}/>
    if buds.order == :best_carriers { <PromiseLine plant={plant}/> }
    <div class="actions">
      <button
        class="small"
        aria-label="Keep {plant.name()}"
        disabled={buds.are_opening or game.free_pots == 0}
        on.click={
          focus.pass_on(plant, game.arranged_tray, "seedlings", event)
          game.keep(plant.id)
        }
      >
        <Icon name={icons.arrow_up}/>"Keep"
      </button>
      <LensButton plant={plant}/>
    </div>
  </li>
}

view PromiseLine(plant: Plant) {
  promise = promise_of(plant, game.garden.cross) else return

  <p class="promise">
    "promises {promise.least}"
    if promise.most > promise.least { " or more" }
  </p>
}
