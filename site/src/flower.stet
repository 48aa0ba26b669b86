// What a flower is made of, and what it can do.
import ./signals { Mix, Organ, Reach, Ring, Signal, ring_count }

pub const rings: List<Ring> = [1, 2, 3, 4, 5, 6, 7]

// How far each signal reaches, which decides every organ.
pub data Flower { a: Reach, b: Reach, c: Reach }

pub type Count = Int where 1 <= it <= 30

// One line of a flower's diagram.
pub data Whorl { key ring: Ring, organ: Organ, count: Count }

// Petals are packed tighter toward the center, so the rings that cost a plant its fertility are
// also the ones that are worth the most.
pub fn count_of(organ: Organ, ring: Ring) -> Count {
  counts = match organ {
    :sepal => [5, 5, 8, 8, 8, 8, 5]
    :petal => [5, 5, 8, 13, 18, 21, 30]
    :stamen => [24, 22, 20, 16, 14, 12, 10]
    :carpel => [16, 14, 13, 12, 10, 8, 5]
  }

  counts[ring - 1]
}

pub fn Flower.reach(self, signal: Signal) -> Reach {
  match signal {
    :a => @a
    :b => @b
    :c => @c
  }
}

pub fn Flower.mix_in(self, ring: Ring) -> Mix {
  Mix { a: Signal.a.covers(@a, ring), b: Signal.b.covers(@b, ring), c: Signal.c.covers(@c, ring) }
}

pub fn Flower.organ_in(self, ring: Ring) -> Organ { @mix_in(ring).organ() }

pub fn Flower.whorl(self, ring: Ring) -> Whorl {
  organ = @organ_in(ring)
  Whorl { ring, organ, count: count_of(organ, ring) }
}

// Lists the rings from the rim to the center.
pub fn Flower.diagram(self) -> List<Whorl> {
  claim result.size == ring_count
  claim every at in 0..ring_count { result[at].ring == at + 1 }
  claim every whorl in result { whorl.organ == @mix_in(whorl.ring).organ() }

  rings.map(ring => @whorl(ring))
}

// Counts the petals in the outer `open_rings` rings.
pub fn Flower.petals(self, open_rings: Reach = ring_count) -> Int {
  rings.sum(ring => if ring <= open_rings { @petals_in(ring) } else { 0 })
}

fn Flower.petals_in(self, ring: Ring) -> Int {
  whorl = @whorl(ring)
  if whorl.organ == :petal { whorl.count } else { 0 }
}

pub fn Flower.can_father(self) -> Bool {
  claim result == any whorl in @diagram() { whorl.organ == :stamen }

  rings.any(ring => @organ_in(ring) == :stamen)
}

pub fn Flower.can_bear(self) -> Bool {
  claim result == (@diagram()[ring_count - 1].organ == :carpel)

  @organ_in(ring_count) == :carpel
}

pub fn Flower.is_sterile(self) -> Bool { not @can_father() and not @can_bear() }

// Neither the plant nor the ring's position has any say in what a mix of signals makes.
pub proof fn same_signals_make_same_organ(
  one: Flower,
  ring: Ring,
  other: Flower,
  other_ring: Ring,
) {
  claim if one.mix_in(ring) == other.mix_in(other_ring) {
    one.diagram()[ring - 1].organ == other.diagram()[other_ring - 1].organ
  }
}

pub proof fn showiest_flowers_are_sterile(flower: Flower) {
  claim flower.petals()
    == flower.diagram().sum(whorl => if whorl.organ == :petal { Int(whorl.count) } else { 0 })
  claim 0 <= flower.petals() <= 100
  claim if flower.petals() > 70 { flower.is_sterile() }
  claim if flower.petals() > 70 { not flower.can_father() and not flower.can_bear() }
}
