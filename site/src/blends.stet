// A flower's color and the edge of its petals. Both copies of these genes show, as a blend.

pub type Pigment = white | red | yellow | blue

pub table Hue | label: Str {
  ivory       | "Ivory"
  blush       | "Blush"
  crimson     | "Crimson"
  primrose    | "Primrose"
  gold        | "Gold"
  coral       | "Coral"
  sky         | "Sky"
  indigo      | "Indigo"
  plum        | "Plum"
  dusk        | "Dusk"
}

pub table blend(one: Pigment, other: Pigment) -> Hue {
  :white            | :white            => :ivory
  :red              | :red              => :crimson
  :yellow           | :yellow           => :gold
  :blue             | :blue             => :indigo
  :white or :red    | :white or :red    => :blush
  :white or :yellow | :white or :yellow => :primrose
  :white or :blue   | :white or :blue   => :sky
  :red or :yellow   | :red or :yellow   => :coral
  :red or :blue     | :red or :blue     => :plum
  _                 | _                 => :dusk
}

claim every one: Pigment {
  every other: Pigment { blend(one, other) == blend(other, one) }
}

// Names the pigments that make a hue, as in "red + blue".
pub fn Hue.recipe(self) -> Text {
  for one in Pigment.all {
    for other in Pigment.all {
      if blend(one, other) == self { return "{one.name} + {other.name}" }
    }
  }

  panic("every hue is a blend")
}

expect Hue.all.all(hue => hue.recipe().contains(" + "))
expect Hue.all.all(hue => hue.label.lower_ascii() == hue.name)

pub type Cut = smooth | toothed
pub type Edge = round | pointed | fringed

pub table edge_of(one: Cut, other: Cut) -> Edge {
  :smooth  | :smooth  => :round
  :toothed | :toothed => :fringed
  _        | _        => :pointed
}

pub fn Edge.recipe(self) -> Str {
  match self {
    :round => "smooth + smooth"
    :pointed => "smooth + toothed"
    :fringed => "toothed + toothed"
  }
}
