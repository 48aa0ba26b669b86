import ./planner

// Crosses two of the classic's heirlooms until a pod has a winner, and keeps just that.
fn first_year(mother_id: Int, father_id: Int) -> Step? {
  for luck in 0..100 {
    var trial = Garden()
    expect trial.sow(mother_id, father_id, luck)
    winner = trial.tray.first_where(plant => plant.petals() >= 40) else continue
    var garden = Garden()
    return play_year(edit garden, Move { mother_id, father_id, luck, kept: [winner.id] })
  }

  panic("the cross gives a winner now and then")
}

test "a winner's cross needs a chance of 1 in 8" {
  (mabel, albert, ivy) = (0, 1, 2)
  expect first_year(mabel, albert)?.percent == 25.0
  expect first_year(mabel, ivy)?.percent == 12.5
  expect first_year(ivy, ivy) is none
}

test "a plan's total is what a garden scores for its moves" {
  plot = each(Plot.classic, :numbered(1), :numbered(27), :numbered(999))
  moves = planner.moves_for(plot)
  var garden = Garden(plot: plot)
  for move in moves { expect play_year(edit garden, move) is not none }
  expect garden.season() == :over and rehearse(plot, moves)?.total == garden.score()
}

test "moves that break a rule, miss a rosette or score too little make no plan" {
  moves = planner.moves_for(:classic)
  expect rehearse(:classic, moves) is not none
  expect rehearse(:classic, moves[..9]) is none
  expect rehearse(:classic, moves + moves[9..]) is none
  expect rehearse(:numbered(1), moves) is none

  // Ids 84 to 91 are the last year's seedlings, and Mabel is long gone.
  last = moves[9]
  spoiled = each(
    Move { ..last, mother_id: 0 },
    Move { ..last, kept: last.kept[..4] + [0] },
    Move { ..last, kept: [84, 85, 86, 87, 88, 89, 90, 91] },
    Move { ..last, kept: [last.mother_id] },
  )
  expect rehearse(:classic, moves[..9] + [spoiled]) is none

  // These keep only each year's winner and the plants that will be parents.
  parents = moves.flat_map(move => [move.mother_id, move.father_id].list())
  sparse = moves.map(move => Move {
    ..move,
    kept: move.kept.filter(id => id == move.kept[0] or parents.has(id)),
  })

  var garden = Garden()
  for move in sparse { expect play_year(edit garden, move) is not none }
  expect garden.score() < 3400 and rehearse(:classic, sparse) is none
}
