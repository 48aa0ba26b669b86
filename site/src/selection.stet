// Which plant is in the close-up, and whether that's open in a sheet.
import ./plant { Plant }
import ./save

var selected_id: Int? = none
pub var is_sheet_open = false

// The first plant on the bench stands in until one is chosen, and once the chosen one has gone.
pub live plant = find(@selected_id) else save.current.garden.bench.first()

fn find(id: Int?) -> Plant? { save.current.garden.find(try id) }

pub fn select(id: Int?) { @selected_id = id }

// A narrow screen has no room for the close-up beside the bench, so there it opens in a sheet.
pub fn look_at(id: Int) {
  select(id)
  @is_sheet_open = Window.matches_media("(max-width: 68rem)")
}

pub fn close_sheet() { @is_sheet_open = false }
