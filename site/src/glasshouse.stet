// The screen that the game is played on.
import ./bench { Bench }
import ./close_up { CloseUp }
import ./crossing { Crossing }
import ./game
import ./judging { Wishes }
import ./tray { Tray }

pub view Glasshouse() {
  <div class="glasshouse">
    <div class="work">
      <Wishes/>
      <Bench/>
      if game.season == :choosing { <Tray/> } else { <Crossing/> }
    </div>
    <aside class="panel" aria-label="Close-up">
      if game.selected is some(plant) {
        <CloseUp plant={plant} open_rings={game.open_rings_of(plant)}/>
      }
    </aside>
  </div>
}
