import ./flower { Flower }
import ./forms { Form, form_of, variety_of }
import ./genome { Genome }

// A plant flowers at this many shows, and then dies.
pub const lifespan = 3

pub type ShowsLeft = Int where 1 <= it <= lifespan
pub type Origin = heirloom | gift(giver: Text) | seed(mother: Text, father: Text)

pub fn Origin.label(self) -> Text {
  match self {
    :heirloom => "Came with the glasshouse"
    :gift(giver) => "A gift from {giver}"
    :seed(mother, father) => "Raised from {mother} × {father}"
  }
}

pub data Plant {
  key id: Int,
  genome: Genome,
  origin: Origin = :heirloom,
  shows_left: ShowsLeft = lifespan,
  // Whether the gardener knows which copies it carries.
  is_known: Bool = true,
}

pub fn Plant.name(self) -> Text { names[@id.floor_mod(names.size)] }

pub fn Plant.flower(self) -> Flower { @genome.flower() }

pub fn Plant.petals(self) -> Int { @flower().petals() }

pub fn Plant.form(self) -> Form? { form_of(@flower()) }

pub fn Plant.variety(self) -> Text { variety_of(@flower(), @genome.hue()) }

const names: List<Text> = """
  Mabel Albert Ivy Alder Basil Cora Dot Edie Finch Gus
  Pippin Thimble Wren Juniper Bramble Dulcie Fable Hazel Tansy Otto
  Clover Damson Ember Fern Garnet Hattie Isolde Jasper Kit Linnet
  Maud Nettle Opal Piper Quince Robin Sorrel Tuppence Una Vesper
  Willa Yarrow Zelda Acorn Bonnet Cricket Dimity Elsie Flint Gossip
  Harriet Inkwell Jubilee Kestrel Lark Minnow Nutmeg Olive Pearl Quill
  Rowan Sixpence Teasel Umber Velvet Waffle Yvette Zephyr Agnes Biscuit
  Comet Duchess Echo Fiddle Gingham Honey Iris Jingle Kipper Lottie
  Muffin Nell Orla Pebble Queenie Ribbon Sonnet Toffee Ursula Vera
  Whimsy Arden Bobbin Calico Delia Encore Flora Gala Halcyon Idyll
  """.split_text("\n")
  .flat_map(line => line.split(' ').map(name => Text(name)))

expect Set.of(names).size == 100
