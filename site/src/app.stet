import ./bloom { Bloom, Paints }
import ./forms { Form }
import ./looks { Edge, Hue }

view Page() {
  <main class="dark row">
    <Paints/>
    for at, form in Form.all key form {
      <figure style.width="16rem">
        <Bloom flower={form.example} hue={Hue.all[at % 10]} edge={Edge.all[at % 3]} quirk={at}/>
      </figure>
    }
  </main>
}
