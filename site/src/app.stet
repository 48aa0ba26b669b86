import icons { Icon }
import widgets/dialog
import widgets/tabs
import widgets/toasts
import widgets/tooltips
import ./album { Album }
import ./bloom { Paints }
import ./dialogs
import ./ending { Ending }
import ./game
import ./garden { Garden }
import ./glasshouse { Glasshouse }
import ./journal { Journal }
import ./judging { Verdict }
import ./plan
import ./restart { Restart }
import ./sandbox { Sandbox }
import ./shows { last_year }

// A sowing's luck is drawn for it, by the same press.
claim before Journal.sow(_, _, _, luck) { Random.below returned luck }

// The only other sowing is in the head gardener's own game, which never leaves `rehearse`.
claim never uses Garden.sow except [Journal.sow, plan.rehearse]

table Room   | label: Str {
  glasshouse | "Glasshouse"
  sandbox    | "Signals"
  album      | "Album"
}

view Page() {
  var room = Room.glasshouse

  <div class="dark page">
    <Paints/>
    <header id="top">
      <h1>"More Petals, " <em>"Fewer Seeds"</em></h1>
      <tabs.Tabs
        id="rooms"
        class="rooms"
        aria-label="Rooms"
        items={Room.all}
        selected={@room}
        on.select={@room = value}
      >
        view label(item) { {item.label} }
      </tabs.Tabs>
      <p class="plot">{game.garden.plot.title()}</p>
      <dl class="standing">
        <div><dt>"Year"</dt><dd>"{game.year} of {last_year}"</dd></div>
        <div><dt>"Points"</dt><dd>{game.garden.score().with_commas()}</dd></div>
      </dl>
      <button
        class="ghost icon"
        aria-label="Start over"
        data-tip="Start over"
        on.click={dialogs.offer_gardens()}
      >
        <Icon name={icons.rotate_ccw}/>
      </button>
    </header>
    <main>
      <tabs.Panel id="rooms">
        match @room {
          :glasshouse if game.season == :over => <Ending/>
          :glasshouse => <Glasshouse/>
          :sandbox => <Sandbox/>
          :album => <Album/>
        }
      </tabs.Panel>
    </main>
    if dialogs.verdict is some(show) { <Verdict show={show}/> }
    if dialogs.is_offering_gardens { <Restart/> }
    <dialog.ConfirmDialog/>
    <toasts.ToastList/>
    <tooltips.Tooltips/>
  </div>
}
