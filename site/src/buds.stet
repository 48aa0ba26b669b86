// The opening of the buds after a sowing, and all that's held back until the last ring has opened.
//
// A view of a plant that could be in the tray draws its `open_rings_of`, and tells no more of it
// unless it `is_open`. Nothing can be moved while the buds `are_opening`.
import widgets/toasts
import ./chips { is_in_doubt }
import ./forms { Form }
import ./orders { Order }
import ./plant { Plant }
import ./save
import ./signals { Reach, ring_count }

const time_for_a_ring = 650ms

// How far the buds in the tray have opened.
pub var open_rings: Reach = ring_count

// The album as it was before the sowing, since the seedlings are pressed and saved at once.
var earlier_album = Map<Form, Plant>()

// The forms in the tray that are new to the album, until they've been announced.
var discoveries: List<Form> = []

pub live are_opening = @open_rings < ring_count
pub live album = if @are_opening { @earlier_album } else { save.current.album }

// Any other order would give away what's in the buds.
pub live order = if @are_opening { Order.as_sown } else { save.chosen_order }

pub fn open_rings_of(plant: Plant) -> Reach {
  if @are_opening and not save.current.garden.bench.has(plant) { @open_rings } else { ring_count }
}

pub fn is_open(plant: Plant) -> Bool { open_rings_of(plant) == ring_count }

// Whether a seedling is in doubt depends on its flower, so every bud is offered the lens.
pub fn is_lens_offered(plant: Plant) -> Bool {
  if @are_opening { not plant.is_known } else { is_in_doubt(plant, save.current.garden.cross) }
}

pub action open(album_before: Map<Form, Plant>, new_forms: List<Form>) {
  restart if running

  (@open_rings, @earlier_album, @discoveries) = (0, album_before, new_forms)
  await next_draw()
  Window.scroll_into_view("tray")
  for ring in 1..=ring_count {
    await sleep(time_for_a_ring)
    @open_rings = ring
  }

  announce_discoveries()
}

pub fn open_now() {
  open.stop()
  @open_rings = ring_count
  announce_discoveries()
}

fn announce_discoveries() {
  if @discoveries.is_empty() { return }
  toasts.show(
    "New in your album: {@discoveries.map(form => form.label).join(", ")}",
    kind: :success,
  )
  @discoveries = []
}
