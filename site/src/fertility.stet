import ./flower { Flower }

table words(can_bear: Bool, can_father: Bool) -> Str {
  true  | true  => "fertile"
  true  | false => "mother only"
  false | true  => "father only"
  false | false => "sterile"
}

// Says which parts a flower can play in a cross.
pub view Fertility(flower: Flower) {
  <span
    class="fertility"
    class.sterile={flower.is_sterile()}
    class.halved={flower.can_bear() != flower.can_father()}
  >
    {words(flower.can_bear(), flower.can_father())}
  </span>
}
