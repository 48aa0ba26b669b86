import test_tabs { BrowserTab, css, in_row, open_tab }
import ./cross { Cross }
import ./flower { rings }
import ./genome { Genome }
import ./helpers { SavedGarden, load_save, raise_seedlings, start_cross }

with test_tabs

// These look alike, and a cross of the carrier with itself can give either.
const carrier = Genome { a: (5, 7), b: (4, 6), c: (5, 2) }
const plain = Genome { a: (5, 5), b: (4, 4), c: (5, 5) }

// Opens a game whose one seedling, Alder, hasn't been under the lens.
fn open_seedling(genome: Genome, browser: Str) -> BrowserTab {
  tab = open_tab("/", browser: browser)
  load_save(tab, SavedGarden {
    bench: [Plant { id: 0, genome: carrier }],
    tray: [Plant { id: 3, genome, origin: :seed("Mabel", "Mabel"), is_known: false }],
    cross: Cross.between(carrier, carrier),
  })

  tab.click("Look at Alder")
  tab
}

// For each signal, lists the rings that the diagram marks as reached by a hidden copy.
fn marked_rings(tab: BrowserTab) -> List<List<Int>> {
  Signal.all.map(
    signal => rings
      .filter(
        ring => tab.count(css(".diagram li:nth-child({ring}) .carried.signal-{signal.name}")) > 0
      )
      .map(ring => Int(ring))
  )
}

fn all_that_shows(tab: BrowserTab) -> Text {
  counts =
    ["*", ".petal", ".stamen", ".lit", ".carried", ".unsure"].map(it => "{tab.count(css(it))}")
  "{tab.screen()} {counts.join(" ")}"
}

test "nothing gives away a seedling's hidden copies, in the tray or on the bench" {
  (one, other) = (open_seedling(carrier, "one"), open_seedling(plain, "other"))
  expect one.count(css(".carried")) == 0
  expect all_that_shows(one) == all_that_shows(other)

  for tab in [one, other] { tab.click("Keep Alder") }
  expect one.count(css(".carried")) == 0
  expect all_that_shows(one) == all_that_shows(other)

  for tab in [one, other] { tab.click("Use the lens on Alder") }
  expect all_that_shows(one) != all_that_shows(other)
}

test "the lens turns the chances into answers, and marks each hidden copy's rings" {
  tab = open_seedling(carrier, "one")
  expect tab.texts(css(".tray .secret")) == ["A7?", "B6?", "C2?"]
  expect tab.texts(css(".genes em"))
    == [", may hide 7 (67%)", ", may hide 6 (67%)", ", may hide 2 (67%)"]
  chip = css(".tray .secret.signal-c")
  expect tab.attribute(chip, "data-tip") == "May carry a copy of C with a reach of 2"

  tab.click("Use the lens on Alder")
  expect tab.texts(css(".tray .secret")) == ["A7", "B6", "C2"]
  expect tab.attribute(chip, "data-tip") == "Carries a copy of C with a reach of 2"
  expect marked_rings(tab) == [[1, 2, 3, 4, 5, 6, 7], [1, 2, 3, 4, 5, 6], [6, 7]]
}

test "the lens can find that a seedling hides nothing" {
  tab = open_seedling(plain, "one")
  tab.click("Use the lens on Alder")
  expect tab.texts(css(".tray .secrets")) == ["hides nothing"]
  expect tab.count(css(".carried")) == 0
}

test "the keyboard can find out what a flower's badge means" {
  tab = open_tab("/")
  raise_seedlings(tab, "Mabel", "Albert")
  meaning = tab.attribute(in_row("Basil", css(".contender")), "data-tip") else panic("it has a tip")
  tab.press_in("Look at Basil", "enter")
  expect tab.has_text(css(".close-up"), meaning)
  tab.press_in("Look at Alder", "enter")
  expect not tab.has_text(css(".close-up"), meaning)
}

test "the close-up says nothing of the rosette until the bud has opened" {
  tab = open_tab("/")
  start_cross(tab, "Mabel", "Albert")
  tab.click("Look at Basil")
  expect not tab.has_text(css(".close-up"), "rosette")
  tab.click("Open them now")
  expect tab.has_text(css(".close-up"), "Can win this year's rosette if it's on the bench")
}

// Whether the close-up says what a tooltip does. It has its own words for a gift and a hidden copy.
fn close_up_tells(tab: BrowserTab, tip: Str) -> Bool {
  if tip.strip_prefix("From ") is some(giver) { return tab.is_visible("A gift from {giver}") }
  (chip, reaches) = tip.cut_text(" with a reach of ")
  hidden = reaches else return tab.has_text(css(".close-up"), tip)
  said = tab.texts(css(".genes .signal-{chip[chip.size - 1..].lower_ascii()} em"))[0]
  if chip.starts_with("Carries") { return said == ", and hides a reach of {hidden}" }
  hidden.split_text(" or ").all(reach => said.contains(" {reach} ("))
}

test "a tooltip is on a button, or else the keyboard has another way to what it says" {
  set_time_limit(2m)
  tab = open_tab("/")
  raise_seedlings(tab, "Mabel", "Albert")
  tab.click("Keep Basil")
  var explained = 0
  for place in ["bench", "tray"] {
    for at, name in tab.texts(css(".{place} h3")) {
      tab.press_in("Look at {name}", "enter")
      for mark in [".tag", ".contender", ".signal-a", ".signal-b", ".signal-c"] {
        target = css(".{place} > li:nth-child({at + 1}) {mark}")
        if tab.count(target) == 0 { continue }
        expect close_up_tells(tab, tab.attribute(target, "data-tip") else panic("it has a tip"))
        explained += 1
      }
    }
  }

  // The count of looks has a tooltip about the lens, whose own button explains it too.
  expect tab.attribute("Use the lens on Alder", "data-tip")
    == "Spend a look to find out what it hides"
  expect tab.count(css("[data-tip]:not(button, .looks)")) == explained
}
