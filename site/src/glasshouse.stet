// The screen that the game is played on.
import ./bench { Bench }
import ./close_up { CloseUp }
import ./game

pub view Glasshouse() {
  <div class="glasshouse">
    <div class="work">
      <Bench/>
    </div>
    <aside class="panel" aria-label="Close-up">
      if game.selected is some(plant) { <CloseUp plant={plant}/> }
    </aside>
  </div>
}
