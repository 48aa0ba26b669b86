// The tray's three orders, and the figures that "Best carriers" gives.
import test_tabs { BrowserTab, css, open_blank_tab, open_tab, wait }
import ./cross { Cross }
import ./flower { Flower }
import ./garden { garden_of }
import ./genome { Genome }
import ./helpers {
  all_flowers, clear_bench, go_to_show, names_in, open_window, raise_seedlings, start_cross,
  start_garden, time_for_a_ring, time_to_open, true_breeding,
}
import ./plant { Plant }
import ./save_helpers {
  heirloom, load_game, open_save, save_of, saved_journal, sown_garden, spring_garden, store_save,
  stored_save,
}
import ./shows { Year }

with test_tabs

// Reads each card's name, with its figure if it has one.
fn promises_in_tray(tab: BrowserTab) -> List<Text> {
  tab.texts(css(".tray :is(h3, .promise)"))
    .join(",")
    .replace(",promises", " promises")
    .split(',')
    .map(it => Text(it))
}

fn chosen(tab: BrowserTab) -> List<Text> { tab.texts(css(".orders [aria-pressed=true]")) }

test "the gift and the plants that were set aside are sorted with the seedlings" {
  (mother, father) = each(("Mabel", "Albert"), ("Albert", "Ivy"), ("Ivy", "Ivy"))
  tab = open_tab("/")
  raise_seedlings(tab, mother, father)
  clear_bench(tab)
  sown: List<Text> = [
    "Alder", "Basil", "Cora", "Dot", "Edie", "Finch", "Gus", "Pippin", "Thimble", "Mabel", "Albert",
    "Ivy",
  ]
  seedlings = sown[..8]
  expect chosen(tab) == ["As sown"] and promises_in_tray(tab) == sown

  tab.click("Most petals")
  expect promises_in_tray(tab).filter(it => not seedlings.has(it))
    == ["Albert", "Ivy", "Thimble", "Mabel"]

  tab.click("Best carriers")
  expect promises_in_tray(tab).filter(it => not seedlings.any(name => it.starts_with(name)))
    == ["Albert promises 65", "Ivy promises 49", "Mabel promises 44", "Thimble promises 31"]

  tab.click("As sown")
  expect promises_in_tray(tab) == sown
}

// Every seedling of these two has 5 petals, and is sure to hide A7, B7 and C2.
const sure_parents: List<Plant> = [
  Plant { id: 0, genome: true_breeding(Flower { a: 5, b: 4, c: 5 }) },
  Plant { id: 1, genome: true_breeding(Flower { a: 7, b: 7, c: 2 }) },
]

fn open_sure_pod(year: Year, others: List<Plant> = []) -> BrowserTab {
  tab = open_tab("/")
  load_game(tab, spring_garden(sure_parents + others, year: year))
  raise_seedlings(tab, "Mabel", "Albert")
  tab
}

test "Aunt Beatrix's gift is the best carrier, and the seedlings that tie follow as sown" {
  tab = open_sure_pod(4)
  seedlings = names_in(tab, "tray")[..8].map(name => "{name} promises 49")
  expect tab.texts(css(".tray .secrets"))[..8].all(chips => chips == "hides A7 B7 C2")
  tab.click("Best carriers")
  expect promises_in_tray(tab) == [Text("Una promises 100")] + seedlings
  expect tab.attribute(css(".tray li:first-child .tag"), "data-tip") == "From Aunt Beatrix"
}

test "the beekeeper's gift is the fullest, but only ties as a carrier" {
  tab = open_sure_pod(5)
  sown = names_in(tab, "tray")
  tab.click("Most petals")
  expect names_in(tab, "tray") == sown[8..] + sown[..8]
  expect tab.texts(css(".tray .facts"))[0] == "10 petals · father only"
  tab.click("Best carriers")
  expect promises_in_tray(tab) == sown.map(name => "{name} promises 49")
}

test "sterile plants lead by their petals, and come last as carriers, with no figure" {
  green_eye = Plant { id: 2, genome: Genome { a: (5, 7), b: (4, 5), c: (0, 0) } }
  centifolia = Plant { id: 3, genome: true_breeding(Flower { a: 7, b: 7, c: 0 }) }
  tab = open_sure_pod(5, others: [green_eye, centifolia])
  arrivals = names_in(tab, "tray")
  for name in ["Ivy", "Alder", "Albert"] { tab.click("Set {name} aside") }

  tab.click("Most petals")
  expect names_in(tab, "tray")[..4] == ["Alder", "Albert", "Ivy", "Elsie"]
  expect tab.texts(css(".tray .facts"))[..4].map(it => Text(it.cut(' ').0))
    == ["100", "49", "44", "10"]

  tab.click("Best carriers")
  expect promises_in_tray(tab)[..9] == arrivals.map(name => "{name} promises 49")
  expect promises_in_tray(tab)[9..] == ["Albert promises 49", "Ivy", "Alder"]
}

test "the first card's button keeps the best carrier, and the bench isn't sorted" {
  tab = open_sure_pod(4)
  tab.click("Best carriers")
  tab.click(css(".tray li:first-child button", text: "Keep"))
  expect names_in(tab, "bench") == ["Mabel", "Albert", "Una"]
  expect tab.count(css(".bench .promise")) == 0
  tab.click("Set Una aside")
  expect names_in(tab, "tray")[0] == "Una" and tab.is_visible("3 looks left")
}

test "the order lasts through a reload, a show and a new game, and other tabs share it" {
  tab = open_tab("/")
  raise_seedlings(tab, "Mabel", "Albert")
  tab.click("Most petals")
  fullest_first = names_in(tab, "tray")
  tab.reload()
  expect chosen(tab) == ["Most petals"] and names_in(tab, "tray") == fullest_first

  go_to_show(tab)
  tab.click("On to year 2")
  raise_seedlings(tab, "Mabel", "Albert")
  expect chosen(tab) == ["Most petals"]

  start_garden(tab, "27")
  raise_seedlings(tab, "Mabel", "Albert")
  expect chosen(tab) == ["Most petals"] and chosen(open_tab("/")) == ["Most petals"]
}

const before_orders: Str = embed "before_orders.json"

test "a save from before there were orders opens as sown with no notice, as does a spoiled order" {
  tab = open_blank_tab()
  store_save(tab, before_orders)
  if each(false, true) { tab.store(:local, "tray_order", `"tallest"`) }
  tab.visit("/")
  expect chosen(tab) == ["As sown"] and tab.count(css(".toast")) == 0
  expect promises_in_tray(tab)
    == ["Alder", "Basil", "Cora", "Dot", "Edie", "Finch", "Gus", "Pippin", "Thimble"]
}

test "next year's buds stay as sown until the last ring opens, whatever order was chosen" {
  order = each("Most petals", "Best carriers")
  tab = open_sure_pod(4)
  tab.click(order)
  load_game(tab, spring_garden([heirloom(0), heirloom(1)]))
  start_cross(tab, "Mabel", "Albert")
  sown = saved_journal(tab).garden.tray.map(plant => plant.name())
  wait(time_to_open - time_for_a_ring / 2)
  expect tab.is_visible("6 of 7 rings") and chosen(tab) == [order]
  expect promises_in_tray(tab) == sown
  wait(1s)
  expect names_in(tab, "tray") != sown
  expect (tab.count(css(".promise")) > 0) == (order == "Best carriers")
}

// Alder and Basil look like their parent, Mabel, and just one of them hides what she does.
fn open_look_alikes(carrier_id: Int) -> BrowserTab {
  parent = heirloom(0)
  tray = List.filled_by(2, at => Plant {
    id: 3 + at,
    genome: if 3 + at == carrier_id {
      parent.genome
    } else {
      Genome { ..parent.genome, b: (4, 4), c: (5, 5) }
    },
    origin: :seed("Mabel", "Mabel"),
    is_known: false,
  })

  open_save(save_of(sown_garden([parent], tray: tray)), browser: "{carrier_id}")
}

test "neither a figure nor a place in the tray tells what a seedling hides, until the lens does" {
  (one, other) = (open_look_alikes(3), open_look_alikes(4))
  for order in ["Most petals", "Best carriers"] {
    for tab in [one, other] { tab.click(order) }
    expect one.screen() == other.screen()
  }

  expect promises_in_tray(one) == ["Alder promises 5 or more", "Basil promises 5 or more"]
  for tab in [one, other] { tab.click("Use the lens on Basil") }
  expect promises_in_tray(one) == ["Alder promises 5 or more", "Basil promises 5"]
  expect promises_in_tray(other) == ["Basil promises 44", "Alder promises 5 or more"]
}

// For each number of petals that hidden copies can add, a fertile flower and one that it could
// hide.
fn flowers_by_gain() -> Map<Int, (Flower, Flower)> {
  var found = Map<Int, (Flower, Flower)>()
  flowers = all_flowers()
  for shown in flowers.filter(it => it.can_bear() and it.can_father()) {
    for hidden in flowers {
      if hidden != shown and hidden.a >= shown.a and hidden.b >= shown.b and hidden.c <= shown.c {
        found[hidden.petals() - shown.petals()] = (shown, hidden)
      }
    }
  }

  found
}

test "a seedling with question marks says \"or more\" just when it could be more, by however little" {
  set_time_limit(3m)
  tab = open_tab("/")
  tab.store(:local, "tray_order", `"best_carriers"`)
  cases = flowers_by_gain()
  expect cases.has(0) and cases.keys().any(gain => 0 < gain <= 5)
  for gain, (shown, hidden) in cases {
    mother = true_breeding(shown)
    father = Genome { a: (shown.a, hidden.a), b: (shown.b, hidden.b), c: (shown.c, hidden.c) }
    seedling = Plant { id: 3, genome: mother, is_known: false }
    load_game(tab, garden_of([], tray: [seedling], cross: Cross.between(mother, father)))
    expect tab.count(css(".tray .unsure")) > 0
    expect tab.texts(css(".promise"))
      == ["promises {shown.petals()}{if gain > 0 { " or more" } else { "" }}"]
  }
}

test "in every order, each card's buttons act on its own plant, and the game comes out the same" {
  set_time_limit(2m)
  (plain, tab) = (open_tab("/", browser: "plain"), open_tab("/"))
  for it in [plain, tab] {
    store_save(it, before_orders)
    it.click("Set Ivy aside")
  }

  tab.click(each("As sown", "Most petals", "Best carriers"))
  for at in 0..10 {
    expect names_in(tab, "tray").sorted() == names_in(plain, "tray").sorted()
    (card, name) = (".tray > li:nth-child({at + 1})", names_in(tab, "tray")[at])
    tab.click(css("{card} .head"))
    expect tab.texts(css(".close-up h2")) == ["‘{name}’"]

    tab.click(css("{card} .actions button:first-child"))
    expect names_in(tab, "bench") == ["Mabel", "Albert", name]
    plain.click("Keep {name}")
    for it in [plain, tab] { it.click("Set {name} aside") }
    expect stored_save(tab) == stored_save(plain)
  }

  for _ in 0..3 {
    name = tab.texts(css(".tray > li:has(.icon) h3"))[0]
    at = names_in(tab, "tray").find(name) else panic("it's in the tray")
    tab.click(css(".tray > li:nth-child({at + 1}) .actions .icon"))
    plain.click("Use the lens on {name}")
    expect stored_save(tab) == stored_save(plain)
  }

  expect tab.is_visible("0 looks left")
}

test "choosing an order is no move, so another tab's buds and questions are left alone" {
  (one, other) = (open_tab("/"), open_tab("/"))
  start_cross(one, "Mabel", "Albert")
  one.click("Start over")
  saved = stored_save(one)
  other.click("Best carriers")
  wait(1s)
  expect one.is_visible("This garden again") and stored_save(one) == saved
  one.click("Keep playing")
  expect one.is_visible("1 of 7 rings") and chosen(one) == ["Best carriers"]
}

test "the keyboard can choose each order, and keeps its place" {
  tab = open_sure_pod(4)
  tab.focus(css("#go-to-show"))
  for order in ["As sown", "Most petals", "Best carriers"] {
    tab.press("tab")
    tab.press(each("enter", "space"))
    expect chosen(tab) == [order] and tab.is_focused(order)
  }
}

test "on a phone, each order can be chosen and read without scrolling sideways" {
  set_time_limit(2m)
  width = each(390, 320)
  tab = open_window(width, 800)
  raise_seedlings(tab, "Mabel", "Albert")
  for order in ["Most petals", "As sown", "Best carriers"] {
    tab.tap(order)
    expect chosen(tab) == [order] and not tab.overflows_horizontally(css("html"))
    expect not tab.overflows_horizontally(css(".orders"))
    expect tab.bounding_boxes(css(".orders button, .promise"))
      .all(box => box.x >= 0.0 and box.x + box.width <= F64(width))
  }

  expect tab.is_visible("promises 31")
}
