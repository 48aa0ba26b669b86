// The end of a game, with the best bloom of each year.
import icons { Icon }
import ./bloom { Portrait }
import ./dialogs
import ./game
import ./plan_book { PlanBook }
import ./ranks { next_rank, rank_of }
import ./shows { last_year }

pub view Ending() {
  var is_plan_open = false
  live score = game.garden.score()
  live rosettes = game.garden.shows.count(show => show.has_rosette(game.wish_of(show.year)))

  action toggle_plan() {
    restart if running

    @is_plan_open = not @is_plan_open
    await next_draw()
    if @is_plan_open { Window.scroll_into_view("plan") }
  }

  <section class="ending">
    <p class="hint">
      if game.year == last_year {
        "You carried the line through all {last_year} years."
      } else {
        "With no pair left to cross, your line ended after {game.year.with_noun("year", "years")}."
      }
    </p>
    <h2>{rank_of(@score).title}</h2>
    <p class="result">
      "{@score.with_commas()} points and {@rosettes.with_noun("rosette", "rosettes")}"
    </p>
    <Parade/>
    <p class="hint">
      if next_rank(@score) is some(rank) { "“{rank.title}” starts at {rank.least.with_commas()}. " }
      if game.record > 0 { "Your best before this was {game.record.with_commas()}." }
    </p>
    <div class="next">
      <button aria-expanded={@is_plan_open} on.click={toggle_plan()}>
        "The head gardener's plan"
      </button>
      <button class="primary" on.click={dialogs.offer_gardens()}>"Start a new line"</button>
    </div>
  </section>
  if @is_plan_open { <PlanBook plot={game.garden.plot}/> }
}

view Parade() {
  <ol class="parade" aria-label="Your best in each show">
    for show in game.garden.shows {
      wish = game.wish_of(show.year)
      best = show.best(wish) else continue
      <li>
        <Portrait plant={best}/>
        <h3>{best.name()}</h3>
        <p class="hint" class.won={show.has_rosette(wish)}>
          if show.has_rosette(wish) { <Icon name={icons.award}/> }
          "Year {show.year} · {best.petals()} petals"
        </p>
      </li>
    }
  </ol>
}
