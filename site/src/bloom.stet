// Pictures of flowers.
import ./blends { Edge, Hue }
import ./drawing { Part }
import ./flower { Flower }
import ./plant { Plant }
import ./signals { Organ, Reach, ring_count }

// Each outline starts at the flower's center, points up, and is 100 long. Its open lines are veins.
pub table outline(organ: Organ, edge: Edge) -> Literal {
  :sepal  | _        => "M0 0C-26-26-24-62 0-100C24-62 26-26 0 0ZM0-10V-88"
  :stamen | _        => "M-2 0L-1.4-84C-12-84-11-101 0-100C11-101 12-84 1.4-84L2 0Z"
  :carpel | _        => "M0 0C-16-30-31-52-30-72C-28-108 28-108 30-72C31-52 16-30 0 0Z"
  :petal  | :round   => "M0 0C-20-14-52-44-49-73C-46-98-18-105 0-96C18-105 46-98 49-73C52-44 20-14 0 0ZM0-14V-62M-5-22L-18-58M5-22L18-58"
  :petal  | :pointed => "M0 0C-22-14-46-38-42-62C-38-84-12-88 0-103C12-88 38-84 42-62C46-38 22-14 0 0ZM0-14V-74M-5-22L-16-56M5-22L16-56"
  :petal  | :fringed => "M0 0C-16-16-42-42-50-68L-41-67-45-81-35-78-36-92-26-86-23-99-14-90-8-102 0-92 8-102 14-90 23-99 26-86 36-92 35-78 45-81 41-67 50-68C42-42 16-16 0 0ZM0-14V-70M-5-22L-19-64M5-22L19-64"
}

// Draw this once on the page. Every flower takes its colors from it.
pub view Paints() {
  <svg class="paints" aria-hidden="true">
    for hue in Hue.all { <Paint name={hue.name}/> }
    for organ in [Organ.sepal, Organ.stamen, Organ.carpel] { <Paint name={organ.name}/> }
    <radialGradient id="paint-bud" cx="0.38" cy="0.32" r="0.75">
      <stop offset="0" stop-color="#cfe3a0"/>
      <stop offset="1" stop-color="#4c7a3c"/>
    </radialGradient>
  </svg>
}

view Paint(name: Literal) {
  <linearGradient id="paint-{name}" class="tint-{name}" x1="0" y1="1" x2="0" y2="0">
    <stop class="base" offset="0.2"/>
    <stop class="body" offset="0.7"/>
    <stop class="tip" offset="1"/>
  </linearGradient>
  <radialGradient id="shade-{name}" class="tint-{name}">
    <stop class="deep" offset="0.6" stop-opacity="0.6"/>
    <stop class="deep" offset="1" stop-opacity="0"/>
  </radialGradient>
}

pub view Portrait(plant: Plant, open_rings: Reach = ring_count) {
  <Bloom
    flower={plant.flower()}
    hue={plant.genome.hue()}
    edge={plant.genome.edge()}
    quirk={plant.id}
    open_rings={open_rings}
  />
}

// The rings that aren't open yet are folded inside a bud.
pub view Bloom(
  flower: Flower,
  hue: Hue,
  edge: Edge,
  quirk: Int = 0,
  open_rings: Reach = ring_count,
) {
  live layers = drawing.layers(flower, quirk)

  <svg class="bloom tint-{hue.name}" viewBox="-104 -104 208 208" aria-hidden="true">
    for layer in @layers[..open_rings] key layer.ring {
      <g class="layer ring-{layer.ring}">
        if layer.ring > 2 and layer.parts.first() is some(part) and part.organ != :stamen {
          <circle class="shade" r={part.length * 1.1}/>
        }
        for at, part in layer.parts key at { <Shape part={part} edge={edge}/> }
      </g>
    }
    if open_rings < ring_count {
      <g class="bud" style.scale={1.0 - 0.1 * F64(open_rings)}>
        <circle r="40" fill="url(#paint-bud)"/>
        for fold in 0..5 { <path d="M0 0Q24-12 12-38" transform="rotate({fold * 72})"/> }
      </g>
    }
  </svg>
}

view Shape(part: Part, edge: Edge) {
  <path
    class="organ {part.organ.name}"
    d={outline(part.organ, edge)}
    transform="rotate({part.angle.round_to(1)}) scale({(part.width / 100.0).round_to(3)} {(part.length / 100.0).round_to(3)})"
  />
}

// One organ by itself, as on a botanist's plate.
pub view Specimen(organ: Organ, hue: Hue, edge: Edge) {
  <svg class="specimen tint-{hue.name}" viewBox="-55 -106 110 110" aria-hidden="true">
    <Shape
      part={Part {
        organ,
        angle: 0.0,
        length: 100.0,
        width: if organ == :stamen { 170.0 } else { 90.0 },
      }}
      edge={edge}
    />
  </svg>
}
