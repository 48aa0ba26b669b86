// The end of a game, with the best bloom of each year.
import icons { Icon }
import ./bloom { Portrait }
import ./game
import ./ranks { next_rank, rank_of }
import ./shows { last_year }

pub view Ending() {
  live score = game.garden.score()
  live rosettes = game.garden.shows.count(show => show.has_rosette(game.wish_of(show.year)))

  <section class="ending">
    <p class="hint">
      if game.year == last_year {
        "You carried the line through all {last_year} years."
      } else {
        "With no pair left to cross, your line ended after {game.year.with_noun("year", "years")}."
      }
    </p>
    <h2>{rank_of(@score).title}</h2>
    <p class="result">
      "{@score.with_commas()} points and {@rosettes.with_noun("rosette", "rosettes")}"
    </p>
    <Parade/>
    <p class="hint">
      if next_rank(@score) is some(rank) { "“{rank.title}” starts at {rank.least.with_commas()}. " }
      if game.record > 0 { "Your best before this was {game.record.with_commas()}." }
    </p>
    <button class="primary" on.click={game.offer_gardens()}>"Start a new line"</button>
  </section>
}

view Parade() {
  <ol class="parade" aria-label="Your best in each show">
    for show in game.garden.shows {
      wish = game.wish_of(show.year)
      best = show.best(wish) else continue
      <li>
        <Portrait plant={best}/>
        <h3>{best.name()}</h3>
        <p class="hint" class.won={show.has_rosette(wish)}>
          if show.has_rosette(wish) { <Icon name={icons.award}/> }
          "Year {show.year} · {best.petals()} petals"
        </p>
      </li>
    }
  </ol>
}
