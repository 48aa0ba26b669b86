// The forms that the gardener has raised from seed, in this game or an earlier one.
import ./bloom { Bloom, Portrait }
import ./buds
import ./forms { Form }

pub view Album() {
  <section>
    <h2>"{buds.album.size} of {Form.all.size} forms raised"</h2>
    <p class="hint">
      "Your fullest seedling of each form is pressed here, and stays from one game to the next."
    </p>
    <ul class="album">
      for form in Form.all { <Plate form={form}/> }
    </ul>
  </section>
}

view Plate(form: Form) {
  live pressed = buds.album.get(form)

  <li class="panel" class.missing={@pressed is none}>
    <div class="picture">
      if @pressed is some(plant) {
        <Portrait plant={plant}/>
      } else {
        <Bloom flower={form.example} hue={:ivory} edge={:round}/>
      }
    </div>
    <h3>{form.label}</h3>
    <p class="hint">{form.description}</p>
    <p class="caption">
      if @pressed is some(plant) {
        "‘{plant.name()}’, {plant.petals()} petals"
      } else {
        "Try for A{form.example.a} B{form.example.b} C{form.example.c}"
      }
    </p>
  </li>
}
