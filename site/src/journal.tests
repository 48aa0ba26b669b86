import ./genome { Genome }

test "the album keeps the fullest plant of a form, and leaves out gifts" {
  small = Plant {
    id: 3,
    genome: Genome { a: (5, 5), b: (4, 4), c: (0, 0) },
    origin: :seed("Ivy", "Ivy"),
  }

  full = Plant { ..small, genome: Genome { a: (7, 7), b: (5, 5), c: (0, 0) } }
  gift = Plant {
    id: 4,
    genome: Genome { a: (7, 7), b: (7, 7), c: (0, 0) },
    origin: :gift("the vicar"),
  }

  var journal = Journal {}
  for plant in [small, full, small, gift] { journal.press(plant) }
  expect journal.album.values() == [full]
}

test "a game's score counts in its own garden, whichever comes next" {
  var journal = Journal { record: 5, garden: Garden(plot: :numbered(27)) }
  expect journal.sow(0, 1, 7) is not none
  journal.garden.hold_show()
  score = journal.garden.score()
  expect score > 5

  next = each(Plot.classic, :numbered(27), :numbered(28))
  journal.start_over(next)
  expect journal.garden.plot == next and journal.garden.score() == 0
  expect [Plot.classic, :numbered(27), :numbered(28)].map(plot => journal.record_in(plot))
    == [5, score, 0]
}
