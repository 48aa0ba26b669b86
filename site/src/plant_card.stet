// The pieces of a plant's card, which the bench and the tray share.
import icons { Icon }
import ./bloom { Portrait }
import ./buds
import ./chips { Hunch }
import ./facts { Facts }
import ./focus
import ./game
import ./plant { Plant }
import ./selection
import ./signals { Signal }

pub const badge_meaning = "Can win this year's rosette if it's on the bench"

// Pressing a plant's flower puts it in the close-up.
pub view Head(plant: Plant) {
  <button
    class="plain head"
    class.selected={selection.plant?.id == plant.id}
    aria-label="Look at {plant.name()}"
    on.click={selection.look_at(plant.id)}
  >
    <Portrait plant={plant} open_rings={buds.open_rings_of(plant)}/>
    if buds.is_open(plant) and game.wish.is_met_by(plant) {
      <span class="contender" data-tip={badge_meaning}>
        <Icon name={icons.award}/>
      </span>
    }
  </button>
}

pub view Label(plant: Plant) {
  live secrets = Signal.all.map(signal => chips.hunches(plant, signal, game.garden.cross))

  <h3>{plant.name()}</h3>
  <p class="facts">
    if buds.is_open(plant) {
      <Facts flower={plant.flower()}/>
    } else {
      "{plant.flower().petals(open_rings: buds.open_rings_of(plant))} petals"
    }
  </p>
  <p class="secrets">
    if buds.is_open(plant) {
      if @secrets.all(hunches => hunches.is_empty()) {
        "hides nothing"
      } else {
        <span>"hides"</span>
      }
      for at, hunches in @secrets key at { <Chip hunches={hunches}/> }
    }
  </p>
}

// What a plant hides of one signal, such as "C0", or "C0/4?" if it could be either.
view Chip(hunches: [Hunch]) {
  first = hunches.first() else return
  is_sure = first.percent == 100
  reaches = hunches.map(hunch => "{hunch.reach}")
  lead = if is_sure { "Carries" } else { "May carry" }

  <span
    class="secret signal-{first.signal.name}"
    class.unsure={not is_sure}
    data-tip="{lead} a copy of {first.signal.letter} with a reach of {reaches.join(" or ")}"
  >
    "{first.signal.letter}{reaches.join("/")}"
    if not is_sure { "?" }
  </span>
}

pub view LensButton(plant: Plant) {
  if buds.is_lens_offered(plant) {
    <button
      class="small icon"
      aria-label="Use the lens on {plant.name()}"
      data-tip="Spend a look to find out what it hides"
      disabled={buds.are_opening or game.garden.looks_left == 0}
      on.click={
        focus.stay_on(plant, event)
        game.examine(plant.id)
      }
    >
      <Icon name={icons.search}/>
    </button>
  }
}
