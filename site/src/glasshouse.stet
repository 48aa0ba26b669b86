// The screen that the game is played on.
import icons { Icon }
import widgets/dialog
import ./bench { Bench }
import ./close_up { CloseUp }
import ./crossing { Crossing }
import ./game
import ./judging { Wishes }
import ./selection
import ./tray { Tray }

pub view Glasshouse() {
  <div class="glasshouse">
    <div class="work">
      <Wishes/>
      <Bench/>
      if game.season == :choosing { <Tray/> } else { <Crossing/> }
    </div>
    <aside class="panel" aria-label="Close-up">
      if selection.plant is some(plant) {
        <CloseUp plant={plant}/>
      }
    </aside>
    if selection.is_sheet_open and selection.plant is some(plant) {
      <dialog.Sheet side={:bottom} aria-label="Close-up" on.close={selection.close_sheet()}>
        // This comes first, since the sheet opens scrolled to whatever has the focus.
        <button class="done icon" aria-label="Close" on.click={selection.close_sheet()}>
          <Icon name={icons.x}/>
        </button>
        <CloseUp plant={plant}/>
      </dialog.Sheet>
    }
  </div>
}
