// What the gardener is being told or asked, over the rest of the page.
import widgets/dialog
import ./shows { Show }

// The show that has just been held, until the gardener has read its result.
pub var verdict: Show? = none

// Whether the gardener is being asked which garden to start over in.
pub var is_offering_gardens = false

pub fn give_verdict(show: Show?) { @verdict = show }

pub fn close_verdict() {
  @verdict = none
  Window.scroll_into_view("top")
}

pub fn offer_gardens() { @is_offering_gardens = true }

pub fn withdraw_gardens() { @is_offering_gardens = false }

pub fn withdraw_all() { (@verdict, @is_offering_gardens) = (none, false) }

pub fn confirm_ending() -> Bool {
  await dialog.confirm(
    "End the line here?",
    detail: "After this show you won't have both a mother and a father, so the game will be over.",
    accept: "Show them anyway",
    decline: "Back to the bench",
    is_destructive: true,
  )
}
