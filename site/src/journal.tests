import ./genome { Genome }

test "the album keeps the fullest plant of a form, and leaves out gifts" {
  small = Plant {
    id: 3,
    genome: Genome { a: (5, 5), b: (4, 4), c: (0, 0) },
    origin: :seed("Ivy", "Ivy"),
  }

  full = Plant { ..small, genome: Genome { a: (7, 7), b: (5, 5), c: (0, 0) } }
  gift = Plant {
    id: 4,
    genome: Genome { a: (7, 7), b: (7, 7), c: (0, 0) },
    origin: :gift("the vicar"),
  }

  var journal = Journal {}
  for plant in [small, full, small, gift] { journal.press(plant) }
  expect journal.album.values() == [full]
}
