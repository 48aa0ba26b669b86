// The screen that the game is played on.
import icons { Icon }
import widgets/dialog
import ./bench { Bench }
import ./close_up { CloseUp }
import ./crossing { Crossing }
import ./game
import ./judging { Wishes }
import ./tray { Tray }

pub view Glasshouse() {
  <div class="glasshouse">
    <div class="work">
      <Wishes/>
      <Bench/>
      if game.season == :choosing { <Tray/> } else { <Crossing/> }
    </div>
    <aside class="panel" aria-label="Close-up">
      if game.selected is some(plant) {
        <CloseUp plant={plant} open_rings={game.open_rings_of(plant)}/>
      }
    </aside>
    if game.is_sheet_open and game.selected is some(plant) {
      <dialog.Sheet side={:bottom} aria-label="Close-up" on.close={game.close_sheet()}>
        // This comes first, since the sheet opens scrolled to whatever has the focus.
        <button class="done icon" aria-label="Close" on.click={game.close_sheet()}>
          <Icon name={icons.x}/>
        </button>
        <CloseUp plant={plant} open_rings={game.open_rings_of(plant)}/>
      </dialog.Sheet>
    }
  </div>
}
