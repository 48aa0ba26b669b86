import test_tabs { BrowserTab, css, open_tab, wait }
import ./garden { garden_of }
import ./helpers {
  clear_bench, go_to_show, likeness_of, open_window, raise_seedlings, seen_in, start_garden,
}
import ./numbered
import ./save_helpers { load_game, save_of, store_save, stored_save }
import ./shows { Show }
import ./stock { classic }

with test_tabs

const offer = "The head gardener's plan"

fn end_in_first_year(tab: BrowserTab) {
  expect not tab.is_visible(offer)
  raise_seedlings(tab, "Mabel", "Albert")
  clear_bench(tab)
  go_to_show(tab)
  expect not tab.is_visible(offer)
  tab.click("Show them anyway")
  tab.click("See how you did")
}

fn number_in(text: Str) -> Int {
  text.replace(",", "").split(' ').list().filter_map(word => word.to_int())[0]
}

test "a game that ends at once is offered the plan, and reading it changes nothing" {
  set_time_limit(2m)
  tab = open_tab("/")
  end_in_first_year(tab)
  expect tab.is_visible("0 points and 0 rosettes") and tab.count(css(".plan")) == 0
  save = stored_save(tab)
  tab.click("Album")
  album = tab.texts(css("main"))
  tab.click("Glasshouse")

  tab.click(offer)
  expect tab.texts(css(".plan h3"))
    == List.filled_by(10, at => "Year {at + 1}: {classic.wishes[at].label()}")
  expect tab.texts(css(".mine")).count(it => it.starts_with("You missed this rosette")) == 10
  expect tab.texts(css("article:first-of-type .parents h5")) == ["Mabel", "Albert"]
  expect tab.texts(css(".chance"))[0] == "Chance that a seed suits the judges: 25%"
  total = number_in(tab.texts(css(".plan > :last-child"))[0])
  expect total >= 3400 and total == tab.texts(css(".shown .facts")).sum(it => number_in(it)) + 1500

  expect stored_save(tab) == save
  expect tab.texts(css(".standing dd")) == ["1 of 10", "0"]
  tab.click("Album")
  expect tab.texts(css("main")) == album
}

test "the plan goes when a new game starts, in this tab or another" {
  set_time_limit(2m)
  (one, other) = (open_tab("/"), open_tab("/"))
  end_in_first_year(one)
  one.click(offer)
  expect one.is_visible("The head gardener's plan for the classic garden")
  start_garden(each(one, other), "27")
  wait(1s)
  expect one.count(css(".plan")) == 0

  end_in_first_year(one)
  expect one.count(css(".plan")) == 0
  one.click(offer)
  expect one.is_visible("The head gardener's plan for garden 27")

  // It follows even if the tab never sees the game in between.
  store_save(one, save_of(garden_of([], plot: :numbered(28))))
  expect one.is_visible("The head gardener's plan for garden 28")
  expect one.texts(css(".plan h3"))[1]
    == "Year 2: {numbered.stock_of(:numbered(28)).wishes[1].label()}"
}

fn expect_card(tab: BrowserTab, card: Str, plant: Plant, first_years: Map<Text, Int>) {
  it = plant.genome
  year = first_years.get(plant.name()) else 0
  origin = match plant.origin {
    :heirloom => "Came with the glasshouse"
    :gift(giver) => "A gift from {giver} in year {year}"
    :seed(mother, father) => "Raised from {mother} × {father} in year {year}"
  }

  expect tab.texts(css("{card} :is(h5, .copies, .blend, .origin)")) == [
    plant.name(),
    "A{it.a.0}+{it.a.1} B{it.b.0}+{it.b.1} C{it.c.0}+{it.c.1}",
    "{it.pigment.0.name} + {it.pigment.1.name}",
    "{it.cut.0.name} + {it.cut.1.name}",
    origin,
  ]
}

test "each year shows its parents, its bench, its winner and its points, and how I did" {
  set_time_limit(5m)
  plot = each(Plot.classic, :numbered(27))
  steps = plan_for(plot)?.steps else panic("every garden has a plan")

  // My game won years 1 and 3 with the plan's own benches, and ended after year 4.
  held = steps[..4].map(step => if step.show.year % 2 == 1 {
    step.show
  } else {
    Show { ..step.show, plants: [] }
  })

  tab = open_tab("/")
  load_game(tab, garden_of([], shows: held, plot: plot))
  tab.click(offer)
  (won, missed) = ("You won this rosette.", "You missed this rosette.")
  expect tab.texts(css(".mine"))[..4] == [won, missed, won, missed]
  expect tab.texts(css(".mine"))[4..]
    .all(it => it == "You missed this rosette, as your line had ended.")

  var first_years = Map<Text, Int>()
  for at, step in steps {
    year = ".plan article:nth-of-type({at + 1})"
    expect tab.texts(css("{year} .parents .role")) == ["Mother", "Father"]
    expect_card(tab, "{year} .parents li:nth-child(1)", step.mother, first_years)
    expect_card(tab, "{year} .parents li:nth-child(2)", step.father, first_years)

    expect tab.count(css("{year} .shown li")) == step.show.plants.size
    for place, plant in step.show.plants {
      _ = first_years.get_or_insert(plant.name(), at + 1)
      card = "{year} .shown li:nth-child({place + 1})"
      expect_card(tab, card, plant, first_years)
      if place == at % 5 { expect seen_in(tab, card) == likeness_of(plant.genome) }
    }

    petals = step.show.plants.sum(plant => plant.petals())
    expect tab.texts(css("{year} li:has(.winner) h5")) == [step.winner()?.name() else ""]
    expect tab.texts(css("{year} :is(.chance, .points)")) == [
      "Chance that a seed suits the judges: {step.percent.round_to(1)}%",
      "{petals} petals + 150 for the rosette = {petals + 150} points",
    ]
  }
}

test "the plan opens in view, and can be read on a phone without scrolling sideways" {
  set_time_limit(3m)
  (width, height) = each((390, 844), (320, 568), (1280, 800))
  tab = open_window(width, height, is_touch: false, is_still: true)
  load_game(tab, garden_of([], shows: plan_for(:classic)?.steps.map(it => it.show) else []))
  tab.click(offer)
  wait(1s)
  heading = tab.bounding_box(css(".plan h2"))
  expect heading.y >= -1.0 and heading.y + heading.height <= F64(height)
  expect not tab.overflows_horizontally(css("html"))
  expect tab.bounding_boxes(css(".plan :is(p, span, h3)"))
    .all(box => box.x >= 0.0 and box.x + box.width <= F64(width))
}
