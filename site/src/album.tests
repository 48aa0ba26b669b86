import test_tabs { css, in_row, open_tab, wait }
import ./flower { Flower }
import ./genome { Genome }
import ./helpers {
  go_to_show, likeness_of, raise_seedlings, seen_in, start_cross, time_for_a_ring, time_to_open,
  true_breeding,
}
import ./journal { Journal }
import ./plant { Plant }
import ./save_helpers { save_of, saved_journal, spring_garden, store_save }

with test_tabs

test "new forms are announced once they've opened, and stay in the album after a restart" {
  tab = open_tab("/")
  tab.click("Album")
  expect tab.is_visible("0 of 12 forms raised") and tab.count(css(".missing")) == 12

  tab.click("Glasshouse")
  start_cross(tab, "Mabel", "Albert")
  expect tab.count(css(".toast")) == 0
  wait(time_to_open + 50ms)
  expect tab.has_text(css(".toast"), "New in your album: single, semi-double, green eye")

  tab.click("Start over")
  tab.click("This garden again")
  tab.click("Album")
  expect tab.is_visible("3 of 12 forms raised")
  expect tab.texts(css(".album li:not(.missing) h3")) == ["single", "semi-double", "green eye"]
  expect tab.count(css(".album li:not(.missing) .petal")) == 5 + 13 + 44
}

test "a plate draws its pressed plant, or else the example that it says to try for" {
  tab = open_tab("/")
  raise_seedlings(tab, "Albert", "Ivy")
  tab.click("Album")
  album = saved_journal(tab).album
  expect album.any((form, plant) => plant.flower() != form.example)
  for at, form in Form.all {
    plate = ".album li:nth-child({at + 1})"
    expect tab.texts(css("{plate} :is(h3, .hint)")) == [form.label, form.description]
    if album.get(form) is some(plant) {
      expect tab.texts(css("{plate} .caption")) == ["‘{plant.name()}’, {plant.petals()} petals"]
      expect seen_in(tab, plate) == likeness_of(plant.genome)
    } else {
      Flower { a, b, c } = form.example
      expect tab.texts(css("{plate} .caption")) == ["Try for A{a} B{b} C{c}"]
      expect seen_in(tab, plate) == likeness_of(true_breeding(form.example))
    }
  }
}

test "the album waits for the buds, however they come to open" {
  tab = open_tab("/")
  start_cross(tab, "Mabel", "Albert")
  tab.click("Album")
  wait(2s)
  expect tab.texts(css("main h2")) == ["0 of 12 forms raised"]
  expect saved_journal(tab).album.size == 3

  match each("wait", "skip", "reload") {
    "wait" => wait(time_to_open - 2s + 50ms)
    "skip" => for button in ["Glasshouse", "Open them now"] { tab.click(button) }
    else => tab.reload()
  }

  tab.click("Album")
  expect tab.texts(css("main h2")) == ["3 of 12 forms raised"]
  expect tab.texts(css(".album li:not(.missing) h3")) == ["single", "semi-double", "green eye"]
}

test "a plate keeps its plant until a fuller one has opened" {
  tab = open_tab("/")
  parent = Plant { id: 0, genome: Genome { a: (5, 5), b: (6, 6), c: (5, 0) } }
  pressed = Plant { id: 1, genome: true_breeding(Flower { a: 5, b: 5, c: 0 }) }
  album = Map.of([pressed], plant => (Form.green_eye, plant))
  store_save(tab, save_of(spring_garden([parent]), rest: Journal { album }))
  start_cross(tab, "Mabel", "Mabel")
  tab.click("Album")
  caption = in_row("green eye", css(".caption"))
  wait(time_to_open - 50ms)
  expect tab.texts(caption) == ["‘Albert’, 44 petals"]
  wait(100ms)
  expect tab.texts(caption)[0].ends_with(", 49 petals")
}

test "until the last ring opens, the whole album looks as it did before the sowing" {
  set_time_limit(2m)
  tab = open_tab("/")
  raise_seedlings(tab, "Mabel", "Mabel")
  go_to_show(tab)
  for button in ["On to year 2", "Album"] { tab.click(button) }
  earlier = (tab.texts(css("main")), tab.count(css("main .organ")), tab.count(css(".missing")))

  tab.click("Glasshouse")
  start_cross(tab, each("Albert", "Ivy"), each("Albert", "Ivy"))
  tab.click("Album")
  for ring in 0..=7 {
    now = (tab.texts(css("main")), tab.count(css("main .organ")), tab.count(css(".missing")))
    expect (now == earlier) == (ring < 7)
    wait(time_for_a_ring)
  }
}
