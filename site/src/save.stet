// What's kept in the browser, and the notice about a save that couldn't all be read.
import json
import storage
import widgets/toasts
import ./game
import ./journal { Journal, Loss, name_losses, read_save }
import ./orders { Order }

const save_key = "journal"

live saved = storage.slot(
  save_key,
  Journal {},
  from_text: journal.from_save,
  on.outside_change: game.forget_unfinished(),
)

// This is saved by itself, since choosing an order isn't a move, here or to another tab.
live saved_order = storage.slot("tray_order", Order.as_sown)

// What couldn't be read of the save, until a move has replaced it.
var losses = stored_losses()
live other_tabs = storage.watch(save_key, on.outside_change: @losses = stored_losses())

pub live current = @saved.value
pub live chosen_order = @saved_order.value

pub fn choose_order(order: Order) { @saved_order.set(order) }

// Makes a move and saves it. Every move goes through here, so that the notice stays true.
pub fn play<R: Owned>(move: pure fn(edit Journal) -> R) -> R {
  found = stored_losses()
  outcome = @saved.change(move)
  if found != @losses {
    // This tab missed another's write, so the gardener hasn't been told of this damage yet.
    @losses = found
  } else if not found.is_empty() and not @saved.has_failed {
    replace_damaged_save()
    @losses = stored_losses()
  }

  outcome
}

// The slot writes nothing for a move that changes nothing, such as starting a new game over. This
// keeps a copy of the damaged text, as the slot would.
fn replace_damaged_save() {
  if stored_losses().is_empty() { return }
  if Storage.set(:local, "{save_key}.unread", Storage.get(:local, save_key)) {
    _ = Storage.set(:local, save_key, json.encode(@saved.value))
  }
}

fn stored_losses() -> List<Loss> {
  text = Storage.get(:local, save_key) else return []
  read_save(text).losses
}

// Stopping this takes the notice away, if it hasn't been dismissed.
task tell_of_losses {
  run while not @losses.is_empty()
  restart on @losses

  // A screen reader only announces what's added to a list of toasts that's already on the page.
  await next_draw()
  _ = await toasts.show_with_button(
    "Your save was damaged. You've lost what couldn't be read: {name_losses(@losses)}.",
    "OK",
    kind: :warning,
    duration: 0s,
  )
}
