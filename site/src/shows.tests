import ./genome { Genome }

const plum_single = Plant {
  id: 0,
  genome: Genome {
    a: (5, 5),
    b: (4, 4),
    c: (5, 0),
    pigment: (:blue, :red),
    cut: (:toothed, :toothed),
  },
}

const plum_double = Plant { id: 1, genome: Genome { ..plum_single.genome, c: (3, 0) } }
const ivory_eye = Plant { id: 2, genome: Genome { a: (5, 5), b: (4, 4), c: (0, 0) } }

test "a show pays for every petal, and once for the rosette" {
  show = Show { year: 1, plants: [plum_single, ivory_eye, Plant { ..ivory_eye, id: 3 }] }
  expect show.petals() == 5 + 44 + 44
  expect show.points() == 243
}

test "one plant has to meet the whole of a wish" {
  expect Show { year: each(5, 7), plants: [plum_single, ivory_eye] }.points() == 49
}

test "the rosette's winner is the best in show, even beside a fuller bloom" {
  expect Show { year: 5, plants: [ivory_eye, plum_double] }.best() == plum_double
  expect Show { year: 10, plants: [plum_double, ivory_eye] }.best() == ivory_eye
}

test "an empty bench earns nothing" {
  show = Show { year: 1, plants: [] }
  expect show.points() == 0 and show.best() is none
}
