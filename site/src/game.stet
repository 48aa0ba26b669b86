// The game that's being played, and the gardener's moves in it.
import ./buds
import ./cross { Cross }
import ./dialogs
import ./garden { bench_size }
import ./plant { Plant }
import ./plot { Plot }
import ./save { play }
import ./selection
import ./shows { Wish, Year }

var mother_id: Int? = none
var father_id: Int? = none

pub live garden = save.current.garden
pub live record = save.current.record_in(@garden.plot)
pub live season = @garden.season()

// Views use this year, which stops at the last show once a game is over. `Garden.year` is for the
// rules, and after an early end it's the year that was never played.
pub live year = if @season == :over { @garden.shows.size } else { @garden.year() }

live stock = @garden.stock()
pub live wish = wish_of(@garden.year())
pub live free_pots = bench_size - @garden.bench.size
pub live arranged_tray = buds.order.arrange(@garden.tray, @garden.cross)
pub live mother = find(@mother_id)
pub live father = find(@father_id)
pub live planned_cross = cross_of(@mother, @father)

pub fn toggle_mother(id: Int) {
  @mother_id = if @mother_id == id { none } else { id }
  selection.select(id)
}

pub fn toggle_father(id: Int) {
  @father_id = if @father_id == id { none } else { id }
  selection.select(id)
}

pub fn sow() {
  (some(bearer), some(sire)) = (@mother_id, @father_id) else return
  luck = Random.below(1_000_000_000)
  album_before = buds.album
  new_forms = play(it => it.sow(bearer, sire, luck)) else return
  (@mother_id, @father_id) = (none, none)
  selection.select(@garden.tray.first()?.id)
  buds.open(album_before, new_forms)
}

pub fn keep(id: Int) {
  if play(it => it.garden.keep(id)) { selection.select(id) }
}

pub fn set_aside(id: Int) { play(it => it.garden.set_aside(id)) }

pub fn examine(id: Int) {
  play(it => it.garden.examine(id))
  selection.select(id)
}

pub action go_to_show() {
  skip if running

  if @garden.would_die_out() and not await dialogs.confirm_ending() { return }
  play(it => it.garden.hold_show())
  dialogs.give_verdict(@garden.shows.last())
}

pub fn start_over(plot: Plot) {
  play(it => it.start_over(plot))
  selection.select(none)
  forget_unfinished()
}

pub fn start_surprise() {
  start_over(@garden.plot.surprise(Random.below(@garden.plot.surprise_count())))
}

// Forgets whatever was half done, since the garden that it was meant for has changed.
pub fn forget_unfinished() {
  (@mother_id, @father_id) = (none, none)
  selection.close_sheet()
  dialogs.withdraw_all()
  buds.open_now()

  // Stopping an action withdraws the question that it's asking.
  go_to_show.stop()
}

pub fn wish_of(year: Year) -> Wish { @stock.wish_of(year) }

fn find(id: Int?) -> Plant? { @garden.find(try id) }

fn cross_of(one: Plant?, other: Plant?) -> Cross? {
  Cross.between((try one).genome, (try other).genome)
}
