// The screen that the game is played on.
import widgets/dialog
import ./bench { Bench }
import ./close_up { CloseUp }
import ./crossing { Crossing }
import ./game
import ./judging { Wishes }
import ./tray { Tray }

pub view Glasshouse() {
  <div class="glasshouse">
    <div class="work">
      <Wishes/>
      <Bench/>
      if game.season == :choosing { <Tray/> } else { <Crossing/> }
    </div>
    <aside class="panel" aria-label="Close-up">
      if game.selected is some(plant) {
        <CloseUp plant={plant} open_rings={game.open_rings_of(plant)}/>
      }
    </aside>
    if game.is_sheet_open and game.selected is some(plant) {
      <dialog.Sheet side={:bottom} aria-label="Close-up" on.close={game.close_sheet()}>
        <CloseUp plant={plant} open_rings={game.open_rings_of(plant)}/>
        <button class="done" on.click={game.close_sheet()}>"Close"</button>
      </dialog.Sheet>
    }
  </div>
}
