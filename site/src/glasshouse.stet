// The screen that the game is played on.
import ./bench { Bench }
import ./close_up { CloseUp }
import ./crossing { Crossing }
import ./game
import ./judging { Wishes }
import ./tray { Tray }

pub view Glasshouse() {
  <div class="glasshouse">
    <div class="work">
      <Wishes/>
      <Bench/>
      match game.season {
        :crossing => <Crossing/>
        :choosing => <Tray/>
        :over => {}
      }
    </div>
    <aside class="panel" aria-label="Close-up">
      if game.selected is some(plant) {
        <CloseUp plant={plant} open_rings={game.open_rings_of(plant)}/>
      }
    </aside>
  </div>
}
