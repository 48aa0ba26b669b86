import random
import test_tabs { BrowserTab, css, in_row, open_tab, wait }
import ./cross { Cross }
import ./flower { rings }
import ./garden { garden_of }
import ./genome { Genome }
import ./helpers {
  go_to_show, names_in, raise_seedlings, start_cross, time_for_a_ring, time_to_open,
}
import ./save_helpers { load_game }
import ./signals { Reach }
import ./stock { heirlooms }

with test_tabs

// These look alike, and a cross of the carrier with itself can give either.
const carrier = Genome { a: (5, 7), b: (4, 6), c: (5, 2) }
const plain = Genome { a: (5, 5), b: (4, 4), c: (5, 5) }

// Loads a game whose one seedling, Alder, hasn't been under the lens.
fn load_seedling(tab: BrowserTab, genome: Genome, mother: Genome, father: Genome) {
  bench: List<Plant> = [Plant { id: 0, genome: mother }]
  seedling = Plant { id: 3, genome, origin: :seed("Mabel", "Mabel"), is_known: false }
  load_game(tab, garden_of(bench, tray: [seedling], cross: Cross.between(mother, father)))
  tab.click("Look at Alder")
}

fn open_seedling(genome: Genome, browser: Str) -> BrowserTab {
  tab = open_tab("/", browser: browser)
  load_seedling(tab, genome, carrier, carrier)
  tab
}

// For each signal, lists the rings that the diagram marks as reached by a hidden copy.
fn marked_rings(tab: BrowserTab) -> List<List<Int>> {
  Signal.all.map(
    signal => rings
      .filter(
        ring => tab.count(css(".diagram li:nth-child({ring}) .carried.signal-{signal.name}")) > 0
      )
      .map(ring => Int(ring))
  )
}

// The signals that the diagram marks as hiding a copy that reaches no ring.
fn marked_no_ring(tab: BrowserTab) -> List<Signal> {
  Signal.all.filter(signal => tab.is_visible(css(".diagram .signal-{signal.name} .no-ring")))
}

fn all_that_shows(tab: BrowserTab) -> Text {
  counts =
    ["*", ".petal", ".stamen", ".lit", ".carried", ".unsure"].map(it => "{tab.count(css(it))}")
  "{tab.screen()} {counts.join(" ")}"
}

test "nothing gives away a seedling's hidden copies, in the tray or on the bench" {
  (one, other) = (open_seedling(carrier, "one"), open_seedling(plain, "other"))
  expect one.count(css(".carried")) == 0
  expect all_that_shows(one) == all_that_shows(other)

  for tab in [one, other] { tab.click("Keep Alder") }
  expect one.count(css(".carried")) == 0
  expect all_that_shows(one) == all_that_shows(other)

  for tab in [one, other] { tab.click("Use the lens on Alder") }
  expect all_that_shows(one) != all_that_shows(other)
}

test "the lens turns the chances into answers, and marks each hidden copy's rings" {
  tab = open_seedling(carrier, "one")
  expect tab.texts(css(".tray .secret")) == ["A7?", "B6?", "C2?"]
  expect tab.texts(css(".genes em"))
    == [", may hide 7 (67%)", ", may hide 6 (67%)", ", may hide 2 (67%)"]
  chip = css(".tray .secret.signal-c")
  expect tab.attribute(chip, "data-tip") == "May carry a copy of C with a reach of 2"

  tab.click("Use the lens on Alder")
  expect tab.texts(css(".tray .secret")) == ["A7", "B6", "C2"]
  expect tab.attribute(chip, "data-tip") == "Carries a copy of C with a reach of 2"
  expect marked_rings(tab) == [[1, 2, 3, 4, 5, 6, 7], [1, 2, 3, 4, 5, 6], [6, 7]]
}

test "the lens can find that a seedling hides nothing" {
  tab = open_seedling(plain, "one")
  tab.click("Use the lens on Alder")
  expect tab.texts(css(".tray .secrets")) == ["hides nothing"]
  expect tab.count(css(".carried")) == 0
}

test "a diagram marks the hidden copies that follow from the parents, as it will in spring" {
  tab = open_tab("/")
  load_seedling(tab, Genome { a: (5, 7), b: (5, 6), c: (0, 3) }, heirlooms[0], heirlooms[2])
  expect tab.texts(css(".tray .secret")) == ["A7", "B6", "C0"]
  dots: List<List<Int>> = [[1, 2, 3, 4, 5, 6, 7], [1, 2, 3, 4, 5, 6], []]
  expect marked_rings(tab) == dots and marked_no_ring(tab) == [:c]

  tab.click("Keep Alder")
  go_to_show(tab)
  tab.click("On to year 2")
  tab.click("Look at Alder")
  expect marked_rings(tab) == dots and marked_no_ring(tab) == [:c]
}

test "a hidden copy that reaches no ring has a mark of its own, which the key explains" {
  tab = open_tab("/")
  tab.click("Look at Mabel")
  expect marked_rings(tab) == [[], [2, 3, 4, 5, 6], []] and marked_no_ring(tab) == [:c]
  expect tab.texts(css(".key li")) == ["Hidden copy reaches here", "Hidden copy reaches no ring"]
}

test "each signal is marked by itself, and a chance gets no mark until the lens settles it" {
  tab = open_tab("/")
  load_seedling(tab, Genome { a: (5, 3), b: (4, 6), c: (5, 2) }, heirlooms[0], heirlooms[2])
  expect tab.texts(css(".tray .secret")) == ["A5", "B5/6?", "C2/3?"]
  expect marked_rings(tab) == [[1, 2, 3, 4, 5], [], []] and marked_no_ring(tab) == []
  tab.click("Use the lens on Alder")
  expect marked_rings(tab) == [[1, 2, 3, 4, 5], [1, 2, 3, 4, 5, 6], [6, 7]]
  expect marked_no_ring(tab) == []
}

test "a seedling that only may hide A7 and C0 has no marks, though it does hide them" {
  tab = open_tab("/")
  load_seedling(tab, Genome { a: (5, 7), b: (5, 5), c: (5, 0) }, heirlooms[0], heirlooms[1])
  expect tab.texts(css(".tray .secret")) == ["A7?", "C0/4?"]
  expect tab.count(css(".carried, .no-ring, .key")) == 0
}

// Works out from the chips on a card what its diagram has to mark.
fn expect_marks_to_follow_the_chips(tab: BrowserTab, card: Str) {
  (dots, no_ring) = (marked_rings(tab), marked_no_ring(tab))
  for at, signal in Signal.all {
    sure = tab.texts(css("{card} .secret.signal-{signal.name}"))
      .filter(chip => not chip.ends_with("?"))
      .map(chip => Reach(chip[1..].to_int() else panic("a sure chip has one reach")))
    expect dots[at]
      == rings.filter(ring => sure.any(reach => signal.covers(reach, ring))).map(ring => Int(ring))
    expect no_ring.has(signal) == sure.has(0)
  }
}

fn draw_genome(edit rng: random.Rng) -> Genome {
  Genome {
    a: (Reach(rng.below(8)), Reach(rng.below(8))),
    b: (Reach(rng.below(8)), Reach(rng.below(8))),
    c: (Reach(rng.below(8)), Reach(rng.below(8))),
  }
}

fn draw_cross(edit rng: random.Rng) -> Cross {
  loop {
    if Cross.between(draw_genome(edit rng), draw_genome(edit rng)) is some(found) { return found }
  }
}

test "a diagram marks just the copies whose chips have no question mark" {
  set_time_limit(2m)
  var rng = random.new(each(0..24))
  pairing = draw_cross(edit rng)
  tab = open_tab("/")
  load_seedling(tab, pairing.seed(edit rng), pairing.mother, pairing.father)
  expect_marks_to_follow_the_chips(tab, ".tray")
  if tab.is_visible("Use the lens on Alder") {
    tab.click("Use the lens on Alder")
    expect_marks_to_follow_the_chips(tab, ".tray")
  }

  tab.click("Look at Mabel")
  expect_marks_to_follow_the_chips(tab, ".bench")
}

test "nothing is marked until the bud has opened, not even on the gift" {
  tab = open_tab("/")
  start_cross(tab, "Mabel", "Ivy")
  wait(time_to_open - time_for_a_ring / 2)
  expect tab.is_visible("6 of 7 rings")
  names = names_in(tab, "tray")
  for name in names {
    tab.click("Look at {name}")
    expect tab.count(css(".carried, .no-ring, .key")) == 0
  }

  tab.click("Look at Mabel")
  expect marked_no_ring(tab) == [:c]

  wait(1s)
  for name in names {
    tab.click("Look at {name}")
    expect tab.count(css(".carried")) > 0
  }
}

test "the keyboard can find out what a flower's badge means" {
  tab = open_tab("/")
  raise_seedlings(tab, "Mabel", "Albert")
  meaning = tab.attribute(in_row("Basil", css(".contender")), "data-tip") else panic("it has a tip")
  tab.press_in("Look at Basil", "enter")
  expect tab.has_text(css(".close-up"), meaning)
  tab.press_in("Look at Alder", "enter")
  expect not tab.has_text(css(".close-up"), meaning)
}

test "the close-up says nothing of the rosette until the bud has opened" {
  tab = open_tab("/")
  start_cross(tab, "Mabel", "Albert")
  tab.click("Look at Basil")
  expect not tab.has_text(css(".close-up"), "rosette")
  tab.click("Open them now")
  expect tab.has_text(css(".close-up"), "Can win this year's rosette if it's on the bench")
}

// Whether the close-up says what a tooltip does. It has its own words for a gift and a hidden copy.
fn close_up_tells(tab: BrowserTab, tip: Str) -> Bool {
  if tip.strip_prefix("From ") is some(giver) { return tab.is_visible("A gift from {giver}") }
  (chip, reaches) = tip.cut_text(" with a reach of ")
  hidden = reaches else return tab.has_text(css(".close-up"), tip)
  said = tab.texts(css(".genes .signal-{chip[chip.size - 1..].lower_ascii()} em"))[0]
  if chip.starts_with("Carries") { return said == ", and hides a reach of {hidden}" }
  hidden.split_text(" or ").all(reach => said.contains(" {reach} ("))
}

test "a tooltip is on a button, or else the keyboard has another way to what it says" {
  set_time_limit(2m)
  tab = open_tab("/")
  raise_seedlings(tab, "Mabel", "Albert")
  tab.click("Keep Basil")
  var explained = 0
  for place in ["bench", "tray"] {
    for at, name in names_in(tab, place) {
      tab.press_in("Look at {name}", "enter")
      for mark in [".tag", ".contender", ".signal-a", ".signal-b", ".signal-c"] {
        target = css(".{place} > li:nth-child({at + 1}) {mark}")
        if tab.count(target) == 0 { continue }
        expect close_up_tells(tab, tab.attribute(target, "data-tip") else panic("it has a tip"))
        explained += 1
      }
    }
  }

  // The count of looks has a tooltip about the lens, whose own button explains it too.
  expect tab.attribute("Use the lens on Alder", "data-tip")
    == "Spend a look to find out what it hides"
  expect tab.count(css("[data-tip]:not(button, .looks)")) == explained
}
