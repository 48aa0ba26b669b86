// What a garden is stocked with: the plants that don't come from the gardener's own seed, and the
// judges' wishes.
import ./genome { Genome }
import ./shows { Wish, Year, last_year }

pub const heirloom_count = 3

pub data Gift { giver: Text, genome: Genome }

// All that's the same in every game of one garden.
pub data Stock { heirlooms: [Genome; heirloom_count], gifts: List<Gift>, wishes: [Wish; last_year] }

pub fn Stock.gift_in(self, year: Year) -> Gift? { @gifts.get(year - 1) }

pub fn Stock.wish_of(self, year: Year) -> Wish { @wishes[year - 1] }

pub const classic = Stock { heirlooms, gifts, wishes }

// The first two both hide a copy of C that reaches no ring, so crossing them makes the point of
// the game in its first year.
pub const heirlooms = [
  Genome { a: (5, 5), b: (4, 5), c: (5, 0), pigment: (:red, :white) },
  Genome { a: (5, 7), b: (5, 5), c: (4, 0), pigment: (:red, :yellow), cut: (:smooth, :toothed) },
  Genome { a: (3, 7), b: (4, 6), c: (3, 2), pigment: (:yellow, :white) },
]

// The early gifts bring new copies, and the later ones bring back those that are easily lost.
const gifts = [
  Gift {
    giver: "the vicar",
    genome: Genome { a: (6, 7), b: (4, 6), c: (5, 3), pigment: (:blue, :white) },
  },
  Gift {
    giver: "Mrs. Okafor",
    genome: Genome {
      a: (4, 7),
      b: (5, 6),
      c: (4, 3),
      pigment: (:blue, :blue),
      cut: (:smooth, :toothed),
    },
  },
  Gift {
    giver: "the postman",
    genome: Genome {
      a: (7, 7),
      b: (6, 6),
      c: (5, 2),
      pigment: (:red, :white),
      cut: (:toothed, :toothed),
    },
  },
  Gift {
    giver: "Aunt Beatrix",
    genome: Genome { a: (5, 7), b: (4, 7), c: (4, 0), pigment: (:red, :red) },
  },
  Gift {
    giver: "the beekeeper",
    genome: Genome {
      a: (7, 7),
      b: (7, 7),
      c: (5, 2),
      pigment: (:yellow, :yellow),
      cut: (:smooth, :toothed),
    },
  },
  Gift {
    giver: "Dr. Lindqvist",
    genome: Genome { a: (6, 7), b: (5, 7), c: (4, 1), cut: (:toothed, :toothed) },
  },
  Gift {
    giver: "the twins next door",
    genome: Genome { a: (7, 7), b: (4, 7), c: (5, 0), pigment: (:blue, :yellow) },
  },
  Gift {
    giver: "an old rival",
    genome: Genome {
      a: (7, 7),
      b: (7, 7),
      c: (4, 0),
      pigment: (:red, :blue),
      cut: (:smooth, :toothed),
    },
  },
]

const wishes: [Wish; last_year] = [
  :petals(40),
  :hue(:crimson, 0),
  :form(:double),
  :petals(60),
  :hue(:plum, 20),
  :form(:peony),
  :edge(:fringed, 40),
  :form(:golden_heart),
  :hue(:dusk, 40),
  :form(:centifolia),
]
