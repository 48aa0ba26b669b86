import test_tabs { css, open_tab, wait }
import ./helpers {
  drawn_organs, likeness_of, names_in, open_window, raise_seedlings, seen_in, shapes_of,
}
import ./plant { Plant }
import ./save_helpers { heirloom, load_game, saved_journal, sown_garden }
import ./stock

with test_tabs

test "the bench starts with three labeled heirlooms and two empty pots" {
  tab = open_tab("/")
  expect names_in(tab, "bench") == ["Mabel", "Albert", "Ivy"]
  expect tab.texts(css(".bench .facts"))
    == ["5 petals · fertile", "13 petals · fertile", "13 petals · fertile"]
  expect tab.texts(css(".bench .secret")) == ["B5", "C0", "A7", "C0", "A7", "B6", "C2"]
  expect tab.count(css(".vacant")) == 2
  for at, hue in ["blush", "coral", "primrose"] {
    expect tab.count(css(".potted:nth-child({at + 1}) .bloom.tint-{hue}")) == 1
  }
}

test "the close-up, its diagram and the pot all show the same plant" {
  tab = open_tab("/")
  tab.click("Look at Albert")
  organs: List<Text> = [
    "5 sepals", "5 petals", "8 petals", "16 pollen stalks", "14 pollen stalks", "12 pollen stalks",
    "5 seed cases",
  ]
  expect tab.texts(css(".listed")) == organs
  expect drawn_organs(tab, ".close-up") == organs
  expect drawn_organs(tab, ".potted:nth-child(2)") == organs
  expect tab.texts(css(".variety")) == ["Coral semi-double · 13 petals · fertile"]
  expect tab.texts(css(".genes li")) == [
    "A reaches 5 rings, and hides a reach of 7",
    "B reaches 5 rings",
    "C reaches 4 rings, and hides a reach of 0",
    "Color: red + yellow. Edge: smooth + toothed.",
  ]
  expect tab.count(css(".carried")) == 7 and tab.count(css(".carried.signal-a")) == 7
}

test "each card and close-up draws the plant that it names, as plants move about" {
  set_time_limit(2m)
  tab = open_tab("/")
  raise_seedlings(tab, "Albert", "Ivy")
  for move in ["Keep Cora", "Set Mabel aside", "Keep Thimble"] { tab.click(move) }
  garden = saved_journal(tab).garden
  for (place, plants) in [("bench", garden.bench), ("tray", garden.tray)] {
    for at, plant in plants {
      (card, likeness) = (".{place} > li:nth-child({at + 1})", likeness_of(plant.genome))
      expect tab.texts(css("{card} h3")) == [plant.name()]
      expect seen_in(tab, card) == likeness

      tab.click("Look at {plant.name()}")
      expect tab.texts(css(".close-up h2")) == ["‘{plant.name()}’"]
      expect seen_in(tab, ".close-up") == likeness
      expect tab.texts(css(".listed")) == likeness.organs
      specimens = ".specimen.tint-{plant.genome.hue().name} {shapes_of(:petal, likeness.edges)}"
      expect tab.count(css(specimens)) == likeness.organs.count(it => it.ends_with("petals"))
    }
  }
}

test "on a phone everything fits, and a flower's close-up opens in a sheet" {
  set_time_limit(2m)
  tab = open_window(360, 740, is_touch: false)
  raise_seedlings(tab, "Mabel", "Albert")
  tab.click("Look at Ivy")
  expect tab.is_visible(css("dialog .variety", text: "Primrose green ruff · 13 petals · fertile"))
  expect seen_in(tab, "dialog") == likeness_of(stock.heirlooms[2])
  tab.click("Close")
  for room in ["Signals", "Album", "Glasshouse"] {
    tab.click(room)
    expect not tab.overflows_horizontally(css("html"))
  }
}

test "on a short phone, the close-up opens with the whole flower in view" {
  set_time_limit(2m)
  tab = open_window(375, 667, is_touch: false, is_still: true)
  tab.click("Look at Ivy")
  wait(1s)
  expect tab.bounding_box(css("dialog .bloom")).y >= tab.bounding_box(css("dialog")).y
}

test "on any phone, upright or on its side, each dialog opens at its top with a button in view" {
  set_time_limit(3m)
  (width, height) = each((320, 568), (375, 667), (390, 844), (568, 320), (740, 360))
  opener = each("Look at Ivy", "Start over", "Go to the show for 25 points")
  tab = open_window(width, height, is_touch: false, is_still: true)

  // Plants on their last show make the verdict longer.
  bench =
    List.filled_by(5, id => Plant { ..heirloom(0), id, shows_left: if id == 0 { 3 } else { 1 } })
  load_game(tab, sown_garden(bench))
  tab.click(opener)
  wait(1s)
  frame = tab.bounding_box(css("dialog"))
  expect tab.bounding_boxes(css("dialog :is(h2, .bloom)")).all(box => box.y >= frame.y)
  focused = tab.bounding_box(css("dialog button:focus"))
  expect frame.y <= focused.y and focused.y + focused.height <= frame.y + frame.height
}
