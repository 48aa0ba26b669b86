import test_tabs { BrowserTab, css, open_tab }
import ./helpers { drawn_organs }

with test_tabs

fn open_sandbox() -> BrowserTab {
  tab = open_tab("/")
  tab.click("Signals")
  tab
}

fn slide(tab: BrowserTab, flower: Flower) {
  for signal in Signal.all {
    tab.type("Reach of {signal.letter}", "{flower.reach(signal)}")
  }
}

test "the diagram shows each ring's signals and organs" {
  tab = open_sandbox()
  slide(tab, Flower { a: 3, b: 5, c: 3 })
  expect tab.texts(css(".listed")) == [
    "5 sepals", "5 petals", "8 petals", "8 sepals", "14 pollen stalks", "12 pollen stalks",
    "5 seed cases",
  ]
  signals = List.filled_by(7, at => tab.texts(css(".diagram li:nth-child({at + 1}) .lit")).join(""))
  expect signals == ["A", "AB", "AB", "B", "BC", "BC", "C"]
  expect tab.texts(css("figcaption > *")) == ["Coral green ruff", "13 petals · fertile"]
}

test "the caption follows the sliders from fertile to sterile" {
  tab = open_sandbox()
  tab.type("Color", "plum")
  slide(tab, Flower { a: 5, b: 4, c: 2 })
  expect tab.texts(css("figcaption > *")) == ["Plum button", "44 petals · mother only"]
  slide(tab, Flower { a: 0, b: 7, c: 2 })
  expect tab.texts(css("figcaption > *")) == ["Plum oddity", "0 petals · father only"]
  slide(tab, Flower { a: 7, b: 7, c: 0 })
  expect tab.texts(css("figcaption > *")) == ["Plum centifolia", "100 petals · sterile"]
}

test "every flower's picture has exactly the organs that its diagram lists" {
  set_time_limit(5m)
  tab = open_sandbox()
  for a in 0..=7 {
    tab.type("Reach of A", "{a}")
    for b in 0..=7 {
      tab.type("Reach of B", "{b}")
      for c in 0..=7 {
        tab.type("Reach of C", "{c}")
        expect drawn_organs(tab, "figure") == tab.texts(css(".listed"))
      }
    }
  }
}
