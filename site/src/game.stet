// The game that's being played, and what the gardener is doing in it.
import widgets/dialog
import widgets/toasts
import ./cross { Cross }
import ./forms { Form }
import ./garden { bench_size }
import ./orders { Order }
import ./plant { Plant }
import ./plot { Plot }
import ./save { play }
import ./shows { Show, Wish, Year }
import ./signals { Reach, ring_count }

const time_for_a_ring = 650ms

var selected_id: Int? = none
pub var is_sheet_open = false
var mother_id: Int? = none
var father_id: Int? = none

// How far the buds in the tray have opened.
pub var open_rings: Reach = ring_count

// The album as it was before the sowing, which is shown until the buds have opened.
var earlier_album = Map<Form, Plant>()

// The forms in the tray that are new to the album, which are announced once the buds have opened.
var discoveries: List<Form> = []

// The show that has just been held, until the gardener has read its result.
pub var verdict: Show? = none

// Whether the gardener is being asked which garden to start over in.
pub var is_offering_gardens = false

pub live garden = save.current.garden
pub live album = if @is_opening { @earlier_album } else { save.current.album }
pub live record = save.current.record_in(@garden.plot)
pub live season = @garden.season()
pub live year = if @season == :over { @garden.shows.size } else { @garden.year() }
live stock = @garden.stock()
pub live wish = wish_of(@garden.year())
pub live free_pots = bench_size - @garden.bench.size
pub live is_opening = @open_rings < ring_count

// Any other order would give away what's in the buds.
pub live order_in_effect = if @is_opening { Order.as_sown } else { save.chosen_order }
pub live arranged_tray = @order_in_effect.arrange(@garden.tray, @garden.cross)
pub live selected = find(@selected_id) else @garden.bench.first()
pub live mother = find(@mother_id)
pub live father = find(@father_id)
pub live planned_cross = cross_of(@mother, @father)

pub fn wish_of(year: Year) -> Wish { @stock.wish_of(year) }

fn find(id: Int?) -> Plant? { @garden.find(try id) }

fn cross_of(one: Plant?, other: Plant?) -> Cross? {
  Cross.between((try one).genome, (try other).genome)
}

pub fn open_rings_of(plant: Plant) -> Reach {
  if @garden.on_bench(plant.id) is none { @open_rings } else { ring_count }
}

fn select(id: Int) { @selected_id = id }

// A narrow screen has no room for the close-up beside the bench, so there it opens in a sheet.
pub fn look_at(id: Int) {
  select(id)
  @is_sheet_open = Window.matches_media("(max-width: 68rem)")
}

pub fn close_sheet() { @is_sheet_open = false }

pub fn toggle_mother(id: Int) {
  @mother_id = if @mother_id == id { none } else { id }
  @selected_id = id
}

pub fn toggle_father(id: Int) {
  @father_id = if @father_id == id { none } else { id }
  @selected_id = id
}

pub fn sow() {
  (some(bearer), some(sire)) = (@mother_id, @father_id) else return
  luck = Random.below(1_000_000_000)
  @earlier_album = @album
  @discoveries = play(it => it.sow(bearer, sire, luck)) else return
  (@mother_id, @father_id) = (none, none)
  @selected_id = @garden.tray.first()?.id
  open_buds()
}

action open_buds() {
  restart if running

  @open_rings = 0
  await next_draw()
  Window.scroll_into_view("tray")
  for ring in 1..=ring_count {
    await sleep(time_for_a_ring)
    @open_rings = ring
  }

  announce_discoveries()
}

pub fn skip_opening() {
  open_buds.stop()
  @open_rings = ring_count
  announce_discoveries()
}

fn announce_discoveries() {
  if @discoveries.is_empty() { return }
  toasts.show(
    "New in your album: {@discoveries.map(form => form.label).join(", ")}",
    kind: :success,
  )
  @discoveries = []
}

pub fn keep(id: Int) {
  if play(it => it.garden.keep(id)) { select(id) }
}

pub fn set_aside(id: Int) { play(it => it.garden.set_aside(id)) }

pub fn examine(id: Int) {
  play(it => it.garden.examine(id))
  select(id)
}

pub action go_to_show() {
  skip if running

  if @garden.would_die_out() and not await confirm_ending() { return }
  play(it => it.garden.hold_show())
  @verdict = @garden.shows.last()
}

fn confirm_ending() -> Bool {
  await dialog.confirm(
    "End the line here?",
    detail: "After this show you won't have both a mother and a father, so the game will be over.",
    accept: "Show them anyway",
    decline: "Back to the bench",
    is_destructive: true,
  )
}

pub fn close_verdict() {
  @verdict = none
  Window.scroll_into_view("top")
}

pub fn offer_gardens() { @is_offering_gardens = true }

pub fn withdraw_gardens() { @is_offering_gardens = false }

pub fn start_over(plot: Plot) {
  play(it => it.start_over(plot))
  @selected_id = none
  forget_unfinished()
}

pub fn start_surprise() {
  start_over(@garden.plot.surprise(Random.below(@garden.plot.surprise_count())))
}

// Forgets whatever was half done, since the garden that it was meant for has changed.
pub fn forget_unfinished() {
  (@mother_id, @father_id, @verdict) = (none, none, none)
  close_sheet()
  withdraw_gardens()
  skip_opening()

  // Stopping an action withdraws the question that it's asking.
  go_to_show.stop()
}
