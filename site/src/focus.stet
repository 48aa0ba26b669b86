// Keeps the keyboard's place after a move, which takes away the button that made it.
import ./plant { Plant }

pub fn card_of(plant: Plant) -> HtmlName { "card-{plant.id}" }

pub fn stay_on(plant: Plant, press: PointerEvent) { move_to(card_of(plant), press) }

// Call this before the plant leaves `cards`, which the element `list` shows.
pub fn pass_on(leaving: Plant, cards: [Plant], list: Str, press: PointerEvent) {
  at = cards.find_where(plant => plant.id == leaving.id) else return
  heir = cards.get(at + 1) else cards[..at].last()
  move_to(if heir is some(plant) { card_of(plant) } else { list }, press)
}

// The page scrolls to show the focus, so it isn't moved for a touch or a mouse, which count clicks.
fn move_to(id: Str, press: PointerEvent) {
  if press.click_count == 0 { Window.focus(id) }
}
