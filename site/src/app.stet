import widgets/tabs
import widgets/tooltips
import ./bloom { Paints }
import ./glasshouse { Glasshouse }
import ./sandbox { Sandbox }

table Room   | label: Str {
  glasshouse | "Glasshouse"
  sandbox    | "Signals"
}

view Page() {
  var room = Room.glasshouse

  <div class="dark page">
    <Paints/>
    <header>
      <h1>"More Petals, " <em>"Fewer Seeds"</em></h1>
      <tabs.Tabs
        id="rooms"
        class="rooms"
        aria-label="Rooms"
        items={Room.all}
        selected={@room}
        on.select={@room = value}
      >
        view label(item) { {item.label} }
      </tabs.Tabs>
    </header>
    <main>
      <tabs.Panel id="rooms">
        match @room {
          :glasshouse => <Glasshouse/>
          :sandbox => <Sandbox/>
        }
      </tabs.Panel>
    </main>
    <tooltips.Tooltips/>
  </div>
}
