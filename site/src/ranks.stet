// What a final score is called.

pub table Rank | title: Str                 | least: Int {
  potterer     | "Weekend potterer"         | 0
  grower       | "Keen grower"              | 1200
  exhibitor    | "County exhibitor"         | 2000
  breeder      | "Master breeder"           | 2900
  legend       | "Legend of the glasshouse" | 3400
}

pub fn rank_of(score: Int) -> Rank {
  Rank.all.last_where(rank => rank.least <= score) else :potterer
}

pub fn next_rank(score: Int) -> Rank? { Rank.all.first_where(rank => rank.least > score) }
