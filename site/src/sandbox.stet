// A flower whose signals can be moved by hand, to learn how they work.
import ./blends { Edge, Hue }
import ./bloom { Bloom, Specimen }
import ./diagram { Diagram }
import ./facts { Facts }
import ./flower { Flower }
import ./forms { variety_of }
import ./signals { Organ, Reach, Signal }

var trial = Flower { a: 5, b: 4, c: 5 }
var hue = Hue.coral
var edge = Edge.round

pub view Sandbox() {
  <div class="sandbox">
    <figure>
      <Bloom flower={@trial} hue={@hue} edge={@edge}/>
      <figcaption>
        <h2>{variety_of(@trial, @hue)}</h2>
        <p><Facts flower={@trial}/></p>
      </figcaption>
    </figure>
    <section class="panel stack">
      <h2>"Three signals, seven rings"</h2>
      <p class="hint">
        "Move the signals by hand, and see what each ring becomes. Try pulling C back to nothing. Your bench isn't affected."
      </p>
      <Slider signal={:a} reach={edit @trial.a}/>
      <Slider signal={:b} reach={edit @trial.b}/>
      <Slider signal={:c} reach={edit @trial.c}/>
      <Diagram flower={@trial} hue={@hue} edge={@edge}/>
      <Recipes/>
      <div class="blends">
        <label>
          "Color"
          <select value={edit @hue}>
            for choice in Hue.all { <option value={choice.name}>{choice.name}</option> }
          </select>
        </label>
        <label>
          "Petal edge"
          <select value={edit @edge}>
            for choice in Edge.all { <option value={choice.name}>{choice.name}</option> }
          </select>
        </label>
      </div>
    </section>
  </div>
}

view Slider(signal: Signal, edit reach: Reach) {
  <div class="slider signal-{signal.name}">
    <span>
      <b class="letter">{signal.letter}</b>" {@reach.with_noun("ring", "rings")}, {signal.source}"
    </span>
    <input type="range" min="0" max="7" aria-label="Reach of {signal.letter}" value={edit @reach}/>
  </div>
}

table recipe(organ: Organ) -> Str {
  :petal  => "A and B, no C"
  :stamen => "B and C"
  :carpel => "C, no B"
  :sepal  => "Anything else"
}

view Recipes() {
  <ul class="recipes" aria-label="What each mix of signals makes">
    for organ in [Organ.petal, Organ.stamen, Organ.carpel, Organ.sepal] {
      <li><b>{recipe(organ)}</b><Specimen organ={organ} hue={@hue} edge={@edge}/>{organ.noun}</li>
    }
  </ul>
}
