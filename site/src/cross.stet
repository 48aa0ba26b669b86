// Seeds come only from a Cross, and there's no Cross unless both parents have the organs for it.
import json { Json }
import random { Rng }
import ./genome { Genome }

pub type Cross { pub readonly mother: Genome, pub readonly father: Genome }
  claim @mother.flower().can_bear()
  claim @father.flower().can_father()

pub Cross is Json

pub fn Cross.between(mother: Genome, father: Genome) -> Cross? {
  claim (result is not none) == (mother.flower().can_bear() and father.flower().can_father())
  claim if result is some(cross) { cross.mother == mother and cross.father == father }

  if not mother.flower().can_bear() or not father.flower().can_father() { return none }
  Cross { mother, father }
}

pub spec fn is_child(child: Genome, mother: Genome, father: Genome) -> Bool {
  is_inherited(child.a, mother.a, father.a)
    and is_inherited(child.b, mother.b, father.b)
    and is_inherited(child.c, mother.c, father.c)
    and is_inherited(child.pigment, mother.pigment, father.pigment)
    and is_inherited(child.cut, mother.cut, father.cut)
}

spec fn is_inherited<T: Equal>(child: (T, T), mother: (T, T), father: (T, T)) -> Bool {
  (child.0 == mother.0 or child.0 == mother.1) and (child.1 == father.0 or child.1 == father.1)
}

pub fn Cross.seed(self, edit rng: Rng) -> Genome {
  claim is_child(result, @mother, @father)

  Genome {
    a: (either(@mother.a, edit rng), either(@father.a, edit rng)),
    b: (either(@mother.b, edit rng), either(@father.b, edit rng)),
    c: (either(@mother.c, edit rng), either(@father.c, edit rng)),
    pigment: (either(@mother.pigment, edit rng), either(@father.pigment, edit rng)),
    cut: (either(@mother.cut, edit rng), either(@father.cut, edit rng)),
  }
}

fn either<T: Copy>(copies: (T, T), edit rng: Rng) -> T {
  if rng.below(2) == 0 { copies.0 } else { copies.1 }
}
