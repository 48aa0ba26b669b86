// The game that's being played, and what the gardener is doing in it.
import ./garden { Garden }
import ./plant { Plant }
import ./shows

pub var garden = Garden()
var selected_id: Int? = none

pub live season = @garden.season()
pub live wish = shows.wish_of(@garden.year())
pub live selected = find(@selected_id) else @garden.bench.first()

fn find(id: Int?) -> Plant? { @garden.find(try id) }

pub fn select(id: Int) { @selected_id = id }
