// What the judges are looking for, and what they made of the bench.
import icons { Icon }
import widgets/dialog
import ./bloom { Portrait }
import ./dialogs
import ./game
import ./shows { Show, last_year, rosette_points }

// A wish can take two generations to breed for, so the judges give that much notice.
pub view Wishes() {
  <ol class="wishes" aria-label="The judges' wishes">
    <li class="current">
      <Icon name={icons.award}/>
      <div>
        <small>"This year's rosette, worth {rosette_points}"</small>
        <span>{game.wish.label()}</span>
        <small>{game.wish.tip()}</small>
      </div>
    </li>
    for year in game.year + 1..=min(game.year + 2, last_year) {
      <li>
        <div>
          <small>"Year {year}"</small>
          <span>{game.wish_of(year).label()}</span>
          <small>{game.wish_of(year).tip()}</small>
        </div>
      </li>
    }
  </ol>
}

pub view Verdict(show: Show) {
  live wish = game.wish_of(show.year)
  live fading = show.plants.filter(plant => plant.shows_left == 1).map(plant => plant.name())

  <dialog.Dialog
    class="verdict"
    aria-label="The judges' verdict"
    on.close={dialogs.close_verdict()}
  >
    <h2>"The show of year {show.year}"</h2>
    if show.best(@wish) is some(best) {
      <figure>
        <Portrait plant={best}/>
        if show.has_rosette(@wish) { <Rosette/> }
        <figcaption><i>"‘{best.name()}’"</i>" · {best.variety()}"</figcaption>
      </figure>
    }
    <dl>
      <div><dt>"Petals on your bench"</dt><dd>"{show.petals()}"</dd></div>
      <div>
        <dt>{@wish.label()}</dt>
        <dd>
          if show.has_rosette(@wish) { "{rosette_points}" } else { "missed" }
        </dd>
      </div>
      <div class="total"><dt>"Points this year"</dt><dd>"{show.points(@wish)}"</dd></div>
    </dl>
    if not @fading.is_empty() {
      <p class="hint">"That was the last show for {@fading.join(", ")}."</p>
    }
    <button class="primary" autofocus on.click={dialogs.close_verdict()}>
      if game.season == :over { "See how you did" } else { "On to year {show.year + 1}" }
    </button>
  </dialog.Dialog>
}

view Rosette() {
  <svg class="rosette" viewBox="-34 -34 68 104" role="img" aria-label="Rosette">
    <path
      d="M-4 10L-26 62-13 58-7 69 8 14ZM4 10L26 62 13 58 7 69-8 14Z"
      fill="#2f57b8"
      stroke="#1b3578"
    />
    for pleat in 0..6 {
      <rect
        x="-22"
        y="-22"
        width="44"
        height="44"
        rx="3"
        fill="#4471dc"
        stroke="#1b3578"
        transform="rotate({pleat * 15})"
      />
    }
    <circle r="18" stroke="#fff1c2" stroke-width="2"/>
    <text y="5.5" text-anchor="middle">"1st"</text>
  </svg>
}
