// One plant at full size, with its diagram and what's known of its genes.
import icons { Icon }
import ./bloom { Portrait }
import ./buds
import ./chips { Hunch }
import ./diagram { Diagram }
import ./facts { Facts }
import ./game
import ./marks { marked_copies }
import ./plant { Plant }
import ./plant_card { badge_meaning }
import ./signals { Signal }

pub view CloseUp(plant: Plant) {
  live open_rings = buds.open_rings_of(plant)
  live is_open = buds.is_open(plant)

  <div class="close-up">
    <div class="portrait"><Portrait key={plant.id} plant={plant} open_rings={@open_rings}/></div>
    <header>
      <h2>"‘{plant.name()}’"</h2>
      <p class="variety">
        if @is_open {
          "{plant.variety()} · " <Facts flower={plant.flower()}/>
        } else {
          "Still opening"
        }
      </p>
      <p class="hint">{plant.origin.label()}</p>
      if @is_open and game.wish.is_met_by(plant) {
        <p class="prize"><Icon name={icons.award}/>{badge_meaning}</p>
      }
    </header>
    <Diagram
      flower={plant.flower()}
      hue={plant.genome.hue()}
      edge={plant.genome.edge()}
      carried={if @is_open { marked_copies(plant, game.garden.cross) } else { none }}
      open_rings={@open_rings}
    />
    if @is_open { <Genes plant={plant}/> }
  </div>
}

view Genes(plant: Plant) {
  (pigment, cut) = (plant.genome.pigment, plant.genome.cut)

  <ul class="genes" aria-label="Genes">
    for signal in Signal.all {
      <li class="signal-{signal.name}">
        <b class="letter">{signal.letter}</b>
        " reaches {plant.genome.shown(signal).with_noun("ring", "rings")}"
        <em>{hidden_copies(chips.hunches(plant, signal, game.garden.cross))}</em>
      </li>
    }
    <li class="blends">
      "Color: {pigment.0.name} + {pigment.1.name}. Edge: {cut.0.name} + {cut.1.name}."
    </li>
  </ul>
}

fn hidden_copies(hunches: [Hunch]) -> Text {
  match hunches {
    [] => ""
    [only] if only.percent == 100 => ", and hides a reach of {only.reach}"
    else => ", may hide " + hunches.map(hunch => "{hunch.reach} ({hunch.percent}%)").join(" or ")
  }
}
