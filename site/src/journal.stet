// All that's saved: the game in hand, and what outlasts it.
import json { Json }
import ./garden { Garden }

pub data Journal {
  garden: Garden = Garden(),
  // The best score of the games before this one.
  record: Int = 0,
}

pub Journal is Json

pub fn Journal.start_over(edit self) {
  claim @record == max(old @record, old @garden.score())

  @record = max(@record, @garden.score())
  @garden = Garden()
}
