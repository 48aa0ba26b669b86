// Asks which garden to start over in. It's the only way to give up a game in hand.
import widgets/dialog
import ./dialogs
import ./game
import ./plot { from_typed, last_number }

pub view Restart() {
  var typed = ""
  var is_refused = false
  live is_over = game.season == :over
  live question = if @is_over { "Start a new line?" } else { "Start over?" }

  fn start_typed() {
    if from_typed(@typed) is some(plot) { game.start_over(plot) } else { @is_refused = true }
  }

  <dialog.Dialog class="restart" aria-label={@question} on.close={dialogs.withdraw_gardens()}>
    <h2>{@question}</h2>
    <p class="hint">
      "You're in {game.garden.plot.name()}. "
      if @is_over {
        "Each garden has its own plants, wishes and best score."
      } else {
        "You'll lose these plants, and go back to year 1 of the garden that you choose."
      }
    </p>
    <div class="choices">
      <button on.click={game.start_over(game.garden.plot)}>"This garden again"</button>
      <button on.click={game.start_over(:classic)}>"The classic"</button>
      <button on.click={game.start_surprise()}>"A surprise"</button>
    </div>
    <form on.submit={start_typed()}>
      <input
        aria-label="Garden number"
        aria-invalid={@is_refused}
        placeholder="1 to {last_number}"
        inputmode="numeric"
        autocomplete="off"
        value={@typed}
        on.input={(@typed, @is_refused) = (value, false)}
      />
      <button>"Start that garden"</button>
    </form>
    <p class="refusal" role="alert">
      if @is_refused {
        "A garden's number is a whole number from 1 to {last_number}."
      }
    </p>
    <button class="primary" autofocus on.click={dialogs.withdraw_gardens()}>
      if @is_over { "Not yet" } else { "Keep playing" }
    </button>
  </dialog.Dialog>
}
