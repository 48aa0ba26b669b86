import ./flower { Flower }
import ./genome { Genome }
import ./helpers { true_breeding }
import ./stock { heirlooms }

fn ids_in(order: Order, tray: [Plant], this_year: Cross? = none) -> List<Int> {
  order.arrange(tray, this_year).map(plant => plant.id)
}

test "sterile plants stay as sown, after even a plant that promises no petals" {
  green_eye = true_breeding(Flower { a: 5, b: 4, c: 0 })
  centifolia = true_breeding(Flower { a: 7, b: 7, c: 0 })
  bare = true_breeding(Flower { a: 0, b: 4, c: 7 })
  tray = [
    Plant { id: 9, genome: green_eye },
    Plant { id: 2, genome: centifolia },
    Plant { id: 7, genome: bare },
    Plant { id: 4, genome: heirlooms[0] },
  ]

  expect ids_in(:as_sown, tray) == [9, 2, 7, 4]
  expect ids_in(:most_petals, tray) == [2, 9, 4, 7]
  expect ids_in(:best_carriers, tray) == [4, 7, 9, 2]
  expect ids_in(each(Order.all), []) == []
}

test "a seedling is placed by the least that it could promise, until it's known" {
  // Both look like Mabel, and the second hides all that she does.
  plain = Plant { id: 3, genome: Genome { a: (5, 5), b: (4, 4), c: (5, 5) }, is_known: false }
  carrier = Plant { ..plain, id: 4, genome: heirlooms[0] }
  modest = Plant { id: 5, genome: true_breeding(Flower { a: 5, b: 4, c: 4 }) }
  selfed = Cross.between(heirlooms[0], heirlooms[0])
  expect ids_in(:best_carriers, [plain, carrier, modest], selfed) == [5, 3, 4]
  expect ids_in(:best_carriers, [plain, Plant { ..carrier, is_known: true }, modest], selfed)
    == [4, 5, 3]
}

test "each order deals out known plants by their figures, from 100 down" (
  genomes: [Genome; 14],
  order: Order,
) {
  tray = List.filled_by(14, at => Plant { id: 14 - at, genome: genomes[at] })
  var expected = List<Plant>()
  for figure in reverse 0..=100 {
    expected += tray.filter(it => match order {
      :as_sown => figure == 0
      :most_petals => it.petals() == figure
      :best_carriers =>
        not it.flower().is_sterile() and it.genome.carried_flower().petals() == figure
    })
  }

  if order == :best_carriers { expected += tray.filter(it => it.flower().is_sterile()) }
  expect order.arrange(tray, none) == expected
}
