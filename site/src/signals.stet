// The three gene signals, the rings that they reach, and the organ that each mix of them makes.

pub const ring_count = 7

// Ring 1 is the rim of a flower, and ring 7 is its center.
pub type Ring = Int where 1 <= it <= ring_count

// The number of rings that a signal covers.
pub type Reach = Int where 0 <= it <= ring_count

pub table Signal | letter: Str | source: Str {
  a              | "A"         | "in from the rim"
  b              | "B"         | "both ways from the middle"
  c              | "C"         | "out from the center"
}

pub table Organ | noun: Str {
  sepal         | "sepals"
  petal         | "petals"
  stamen        | "pollen stalks"
  carpel        | "seed cases"
}

// The signals that are present in one ring.
pub data Mix { a: Bool, b: Bool, c: Bool }

// The reach that B needs to cover each ring. It starts in ring 3, and gets to the center last.
const b_needs = [6, 3, 1, 2, 4, 5, 7]

pub fn Signal.covers(self, reach: Reach, ring: Ring) -> Bool {
  match self {
    :a => ring <= reach
    :b => b_needs[ring - 1] <= reach
    :c => ring > ring_count - reach
  }
}

// C overrules A wherever the two meet, and a ring with no better instructions stays green.
table organ_for(a: Bool, b: Bool, c: Bool) -> Organ {
  _    | true  | true  => :stamen
  _    | false | true  => :carpel
  true | true  | false => :petal
  _    | _     | false => :sepal
}

pub fn Mix.organ(self) -> Organ {
  claim (result == :petal) == (@a and @b and not @c)
  claim (result == :stamen) == (@b and @c)
  claim (result == :carpel) == (@c and not @b)

  organ_for(@a, @b, @c)
}
