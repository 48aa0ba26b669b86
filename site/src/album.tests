import test_tabs { css, open_tab, wait }
import ./flower { Flower }
import ./helpers {
  likeness_of, raise_seedlings, saved_journal, seen_in, start_cross, true_breeding,
}

with test_tabs

test "new forms are announced once they've opened, and stay in the album after a restart" {
  tab = open_tab("/")
  tab.click("Album")
  expect tab.is_visible("0 of 12 forms raised") and tab.count(css(".missing")) == 12

  tab.click("Glasshouse")
  start_cross(tab, "Mabel", "Albert")
  expect tab.count(css(".toast")) == 0
  wait(5s)
  expect tab.has_text(css(".toast"), "New in your album: single, semi-double, green eye")

  tab.click("Start over")
  tab.click("Clear the bench")
  tab.click("Album")
  expect tab.is_visible("3 of 12 forms raised")
  expect tab.texts(css(".album li:not(.missing) h3")) == ["single", "semi-double", "green eye"]
  expect tab.count(css(".album li:not(.missing) .petal")) == 5 + 13 + 44
}

test "a plate draws its pressed plant, or else the example that it says to try for" {
  tab = open_tab("/")
  raise_seedlings(tab, "Albert", "Ivy")
  tab.click("Album")
  album = saved_journal(tab).album
  expect album.any((form, plant) => plant.flower() != form.example)
  for at, form in Form.all {
    plate = ".album li:nth-child({at + 1})"
    expect tab.texts(css("{plate} :is(h3, .hint)")) == [form.label, form.description]
    if album.get(form) is some(plant) {
      expect tab.texts(css("{plate} .caption")) == ["‘{plant.name()}’, {plant.petals()} petals"]
      expect seen_in(tab, plate) == likeness_of(plant.genome)
    } else {
      Flower { a, b, c } = form.example
      expect tab.texts(css("{plate} .caption")) == ["Try for A{a} B{b} C{c}"]
      expect seen_in(tab, plate) == likeness_of(true_breeding(form.example))
    }
  }
}
