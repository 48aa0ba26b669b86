import ./bloom { Paints }
import ./sandbox { Sandbox }

view Page() {
  <main class="dark">
    <Paints/>
    <Sandbox/>
  </main>
}
