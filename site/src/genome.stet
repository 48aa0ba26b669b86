// A plant has two copies of every gene. Of a signal's two, the plainer one shows, and the bolder
// one is carried out of sight.
import ./blends { Cut, Edge, Hue, Pigment }
import ./flower { Flower }
import ./signals { Reach, Signal }

// In each pair, the first copy came from the mother and the second from the father.
pub data Genome {
  a: (Reach, Reach),
  b: (Reach, Reach),
  c: (Reach, Reach),
  pigment: (Pigment, Pigment) = (:white, :white),
  cut: (Cut, Cut) = (:smooth, :smooth),
}

// A and B make petals by reaching further, and C does by giving way.
pub fn plainer(signal: Signal, copies: (Reach, Reach)) -> Reach {
  if signal == :c { max(copies.0, copies.1) } else { min(copies.0, copies.1) }
}

pub fn bolder(signal: Signal, copies: (Reach, Reach)) -> Reach {
  if signal == :c { min(copies.0, copies.1) } else { max(copies.0, copies.1) }
}

pub fn Genome.copies(self, signal: Signal) -> (Reach, Reach) {
  match signal {
    :a => @a
    :b => @b
    :c => @c
  }
}

pub fn Genome.shown(self, signal: Signal) -> Reach { plainer(signal, @copies(signal)) }

pub fn Genome.carried(self, signal: Signal) -> Reach { bolder(signal, @copies(signal)) }

pub fn Genome.flower(self) -> Flower {
  claim result.a == min(@a.0, @a.1) and result.b == min(@b.0, @b.1) and result.c == max(@c.0, @c.1)

  Flower { a: @shown(:a), b: @shown(:b), c: @shown(:c) }
}

// The flower that the carried copies would make, if they all showed.
pub fn Genome.carried_flower(self) -> Flower {
  claim result.a == max(@a.0, @a.1) and result.b == max(@b.0, @b.1) and result.c == min(@c.0, @c.1)

  Flower { a: @carried(:a), b: @carried(:b), c: @carried(:c) }
}

pub fn Genome.hue(self) -> Hue { blends.blend(@pigment.0, @pigment.1) }

pub fn Genome.edge(self) -> Edge { blends.edge_of(@cut.0, @cut.1) }

// What a plant hides is never a loss: those copies would keep every ring of petals that it has.
pub proof fn carried_copies_are_no_plainer(genome: Genome, ring: signals.Ring) {
  claim if genome.flower().organ_in(ring) == :petal {
    genome.carried_flower().organ_in(ring) == :petal
  }
}
