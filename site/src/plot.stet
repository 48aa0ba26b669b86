// Which garden a game is played in.

pub const last_number = 999

pub type Number = Int where 1 <= it <= last_number
pub type Plot = classic | numbered(Number)

// Gives the name as it's used in a sentence.
pub fn Plot.name(self) -> Text {
  match self {
    :classic => "the classic garden"
    :numbered(number) => "garden {number}"
  }
}
