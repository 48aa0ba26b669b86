// The plants that don't come from the gardener's own seed.
import ./genome { Genome }
import ./shows { Year }

// The first two both hide a copy of C that reaches no ring, so crossing them makes the point of
// the game in its first year.
pub const heirlooms = [
  Genome { a: (5, 5), b: (4, 5), c: (5, 0), pigment: (:red, :white) },
  Genome { a: (5, 7), b: (5, 5), c: (4, 0), pigment: (:red, :yellow), cut: (:smooth, :toothed) },
  Genome { a: (3, 7), b: (4, 6), c: (3, 2), pigment: (:yellow, :white) },
]

pub data Gift { giver: Text, genome: Genome }

// The early gifts bring new copies, and the later ones bring back those that are easily lost.
const gifts = [
  Gift {
    giver: "the vicar",
    genome: Genome { a: (6, 7), b: (4, 6), c: (5, 3), pigment: (:blue, :white) },
  },
  Gift {
    giver: "Mrs. Okafor",
    genome: Genome {
      a: (4, 7),
      b: (5, 6),
      c: (4, 3),
      pigment: (:blue, :blue),
      cut: (:smooth, :toothed),
    },
  },
  Gift {
    giver: "the postman",
    genome: Genome {
      a: (7, 7),
      b: (6, 6),
      c: (5, 2),
      pigment: (:red, :white),
      cut: (:toothed, :toothed),
    },
  },
  Gift {
    giver: "Aunt Beatrix",
    genome: Genome { a: (5, 7), b: (4, 7), c: (4, 0), pigment: (:red, :red) },
  },
  Gift {
    giver: "the beekeeper",
    genome: Genome {
      a: (7, 7),
      b: (7, 7),
      c: (5, 2),
      pigment: (:yellow, :yellow),
      cut: (:smooth, :toothed),
    },
  },
  Gift {
    giver: "Dr. Lindqvist",
    genome: Genome { a: (6, 7), b: (5, 7), c: (4, 1), cut: (:toothed, :toothed) },
  },
  Gift {
    giver: "the twins next door",
    genome: Genome { a: (7, 7), b: (4, 7), c: (5, 0), pigment: (:blue, :yellow) },
  },
  Gift {
    giver: "an old rival",
    genome: Genome {
      a: (7, 7),
      b: (7, 7),
      c: (4, 0),
      pigment: (:red, :blue),
      cut: (:smooth, :toothed),
    },
  },
]

pub fn gift_in(year: Year) -> Gift? { gifts.get(year - 1) }
