// Which garden a game is played in.
import unicode

pub const last_number = 999

pub type Number = Int where 1 <= it <= last_number
pub type Plot = classic | numbered(Number)

// Gives the name as it's used in a sentence.
pub fn Plot.name(self) -> Text {
  match self {
    :classic => "the classic garden"
    :numbered(number) => "garden {number}"
  }
}

pub fn Plot.title(self) -> Text {
  match self {
    :classic => "Classic garden"
    :numbered(number) => "Garden {number}"
  }
}

// Reads a typed number, which may have spaces around it and zeros before it.
pub fn from_typed(text: Str) -> Plot? {
  :numbered(try Number.of(try unicode.trim(text).bytes.parse_digits(10)))
}

// How many gardens a surprise could be.
pub fn Plot.surprise_count(self) -> Int {
  if self is :classic { last_number } else { last_number - 1 }
}

// Each roll gives a different numbered garden, and none gives this one.
pub fn Plot.surprise(self, roll: Int) -> Plot {
  require 0 <= roll < @surprise_count()
  claim result != self and result != :classic

  :numbered(if self is :numbered(number) and roll + 1 >= number { roll + 2 } else { roll + 1 })
}
