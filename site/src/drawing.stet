// Where each organ goes in a picture of a flower, which is seen from above and has a radius of 100.
import ./flower { Flower, Whorl, count_of }
import ./signals { Organ, Ring }

// One organ, which points away from the center. Its angle is in degrees.
pub data Part { organ: Organ, angle: F64, length: F64, width: F64 }

pub data Layer { ring: Ring, parts: List<Part> }

// There are only so many quirks, since a huge one would drown the angles that it's added to.
const quirk_count = 360

type Quirk = Int where 0 <= it < quirk_count
type Wobble = F64 where -1.0 <= it <= 1.0

// Turning each ring by this much from the last keeps its organs over the gaps, as plants do.
const golden_angle = 137.5

// Lays out a flower from the rim inward, which is the order to paint it in. `quirk` makes one plant
// a little unlike the next.
pub fn layers(bloom: Flower, quirk: Int) -> List<Layer> {
  // The picture has exactly the organs that the diagram lists.
  claim result.size == bloom.diagram().size
  claim every at, whorl in bloom.diagram() {
    result[at].ring == whorl.ring
      and result[at].parts.size == whorl.count
      and every part in result[at].parts { part.organ == whorl.organ }
  }

  // Every organ is large enough to see, and fits in the picture.
  claim every layer in result {
    every part in layer.parts { 5.0 <= part.length <= 100.0 and 5.0 <= part.width <= 100.0 }
  }

  bloom.diagram().map(whorl => Layer {
    ring: whorl.ring,
    parts: List.filled_by(whorl.count, at => place(whorl, at, quirk.floor_mod(quirk_count))),
  })
}

fn place(whorl: Whorl, at: Int, quirk: Quirk) -> Part {
  proved require 0 <= at < whorl.count
  proved require whorl.count == count_of(whorl.organ, whorl.ring)
  claim result.organ == whorl.organ
  claim 5.0 <= result.length <= 100.0
  claim 5.0 <= result.width <= 100.0

  (count, position) = (F64(whorl.count), F64(at))
  wobble = noise(F64(quirk) * 7.31 + F64(whorl.ring) * 3.17 + position)
  full_length = length_of(whorl.organ, whorl.ring)

  // Crowded petals wind inward in a spiral, so that every one of them can be seen.
  is_spiral = whorl.organ == :petal and whorl.count > 8
  step = if is_spiral { golden_angle } else { 360.0 / count }
  sinking = if is_spiral { spiral_depth(whorl.ring) * position / count } else { 0.0 }
  length =
    (full_length - sinking) * (1.0 + wobble * (if whorl.organ == :stamen { 0.09 } else { 0.03 }))
  Part {
    organ: whorl.organ,
    angle: F64(quirk) * 23.0 + ring_turn(whorl.ring) + step * position + wobble * 3.0,
    length,
    width: width_of(whorl, length),
  }
}

// The two outer rings have five organs each, so they alternate exactly.
fn ring_turn(ring: Ring) -> F64 {
  if ring <= 2 { 36.0 * F64(ring) } else { golden_angle * F64(ring) }
}

fn spiral_depth(ring: Ring) -> F64 {
  if ring == 7 { 25.0 } else { 12.0 }
}

fn length_of(organ: Organ, ring: Ring) -> F64 {
  lengths = match organ {
    :sepal => [97.0, 89.0, 68.0, 57.0, 45.0, 30.0, 18.0]
    :petal => [97.0, 88.0, 77.0, 68.0, 56.0, 43.0, 31.0]
    :stamen => [70.0, 59.0, 48.0, 40.0, 32.0, 24.0, 13.0]
    :carpel => [74.0, 58.0, 44.0, 33.0, 25.0, 17.0, 10.5]
  }

  lengths[ring - 1]
}

fn width_of(whorl: Whorl, length: F64) -> F64 {
  match whorl.organ {
    :sepal => length * (if whorl.ring <= 2 { 0.9 } else { 1.15 })
    :petal => length * [0.86, 0.9, 0.74, 0.66, 0.64, 0.68, 0.85][whorl.ring - 1]
    :stamen => 34.0
    :carpel => length * 8.0 / F64(whorl.count)
  }
}

// Gives a number from -1 to 1 that looks random, but is the same each time.
fn noise(x: F64) -> Wobble {
  ((x * 12.9898).sin_full_range() * 43758.5453).floor_mod(1.0) * 2.0 - 1.0
}
