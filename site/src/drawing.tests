import ./helpers { all_flowers, uniform_flowers }

// Lists the angles between a ring's neighbors, all the way around.
fn gaps(layer: Layer) -> List<F64> {
  angles = layer.parts.map(part => part.angle.floor_mod(360.0)).sorted()
  around = angles + [angles[0] + 360.0]
  List.filled_by(angles.size, at => around[at + 1] - around[at])
}

// Whether no two organs lie on top of each other, and no side of the ring is bare.
fn is_spread(layer: Layer) -> Bool {
  share = 360.0 / F64(layer.parts.size)
  gaps(layer).all(gap => 0.1 * share <= gap <= 2.5 * share)
}

fn mean_length(layer: Layer) -> F64 { layer.parts.sum(part => part.length) / F64(layer.parts.size) }

test "every kind of ring spreads its organs all the way around, whatever the quirk" {
  bloom = each(uniform_flowers)
  for quirk in 0..quirk_count { expect layers(bloom, quirk).all(is_spread) }
}

test "an edited save's huge id doesn't gather a ring's organs at one angle" {
  quirk = each(Int.max_value(), Int.min_value(), 1 << 53)
  expect layers(Flower { a: 3, b: 4, c: 5 }, quirk).all(is_spread)
}

test "in every flower, each ring reaches beyond the next one, which is painted over it" {
  for quirk, bloom in all_flowers() {
    drawn = layers(bloom, quirk)
    expect drawn.all(is_spread)
    for at in 1..drawn.size { expect mean_length(drawn[at - 1]) > mean_length(drawn[at]) }
  }
}
