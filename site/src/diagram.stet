// A flower's diagram: a column for each ring, with the signals that reach it and what they make.
import ./blends { Edge, Hue }
import ./bloom { Specimen }
import ./flower { Flower }
import ./signals { Reach, Ring, Signal, ring_count }

// `carried` has the reach of each hidden copy, which is marked where it differs from the flower's.
pub view Diagram(
  flower: Flower,
  hue: Hue,
  edge: Edge,
  carried: Flower? = none,
  open_rings: Reach = ring_count,
) {
  live has_marks = (carried else flower) != flower

  <ol
    class="diagram"
    class.with-margin={carried is not none}
    aria-label="Diagram, from the rim to the center"
  >
    for whorl in flower.diagram() {
      <li>
        <small>{ring_label(whorl.ring)}</small>
        if whorl.ring <= open_rings {
          for signal in Signal.all {
            <Band
              signal={signal}
              ring={whorl.ring}
              reach={flower.reach(signal)}
              hidden_reach={(carried else flower).reach(signal)}
            />
          }
          <Specimen organ={whorl.organ} hue={hue} edge={edge}/>
          <span class="listed"><b>"{whorl.count}"</b>" {whorl.organ.noun}"</span>
        } else {
          <span class="folded">"in bud"</span>
        }
      </li>
    }
  </ol>
  if @has_marks {
    <ul class="key" aria-label="Key to the diagram's marks">
      <li><span class="dots"></span>"Hidden copy reaches here"</li>
      <li><span class="no-ring"></span>"Hidden copy reaches no ring"</li>
    </ul>
  }
}

view Band(signal: Signal, ring: Ring, reach: Reach, hidden_reach: Reach) {
  <span
    class="band signal-{signal.name}"
    class.lit={signal.covers(reach, ring)}
    class.carried={hidden_reach != reach and signal.covers(hidden_reach, ring)}
  >
    if signal.covers(reach, ring) { {signal.letter} }
    // A copy that reaches no ring is marked past the end of its row.
    if ring == ring_count and hidden_reach == 0 and reach != 0 { <span class="no-ring"></span> }
  </span>
}

fn ring_label(ring: Ring) -> Text {
  match ring {
    1 => "rim"
    7 => "center"
    else => "{ring}"
  }
}
