// The line that goes with a flower, such as "13 petals · fertile".
import ./flower { Flower }

pub view Facts(flower: Flower) {
  "{flower.petals()} petals · " <Fertility flower={flower}/>
}

table words(can_bear: Bool, can_father: Bool) -> Str {
  true  | true  => "fertile"
  true  | false => "mother only"
  false | true  => "father only"
  false | false => "sterile"
}

// Says which parts a flower can play in a cross.
view Fertility(flower: Flower) {
  <span
    class="fertility"
    class.sterile={flower.is_sterile()}
    class.halved={flower.can_bear() != flower.can_father()}
  >
    {words(flower.can_bear(), flower.can_father())}
  </span>
}
