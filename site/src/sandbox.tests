import test_tabs { BrowserTab, css }
import ./helpers { drawn_organs, open_sandbox, shapes_of, slide }

with test_tabs

test "the diagram shows each ring's signals and organs" {
  tab = open_sandbox()
  slide(tab, Flower { a: 3, b: 5, c: 3 })
  expect tab.texts(css(".listed")) == [
    "5 sepals", "5 petals", "8 petals", "8 sepals", "14 pollen stalks", "12 pollen stalks",
    "5 seed cases",
  ]
  signals = List.filled_by(7, at => tab.texts(css(".diagram li:nth-child({at + 1}) .lit")).join(""))
  expect signals == ["A", "AB", "AB", "B", "BC", "BC", "C"]
  expect tab.texts(css("figcaption > *")) == ["Coral green ruff", "13 petals · fertile"]
}

test "the key says what each mix of signals makes, beside a specimen of it" {
  tab = open_sandbox()
  expect tab.texts(css(".recipes li")) == [
    "A and B, no C petals",
    "B and C pollen stalks",
    "C, no B seed cases",
    "Anything else sepals",
  ]
  for at, organ in [Organ.petal, :stamen, :carpel, :sepal] {
    expect tab.count(css(".recipes li:nth-child({at + 1}) {shapes_of(organ, [:round])}")) == 1
  }
}

test "the caption follows the sliders from fertile to sterile" {
  tab = open_sandbox()
  tab.type("Color", "plum")
  slide(tab, Flower { a: 5, b: 4, c: 2 })
  expect tab.texts(css("figcaption > *")) == ["Plum button", "44 petals · mother only"]
  slide(tab, Flower { a: 0, b: 7, c: 2 })
  expect tab.texts(css("figcaption > *")) == ["Plum oddity", "0 petals · father only"]
  slide(tab, Flower { a: 7, b: 7, c: 0 })
  expect tab.texts(css("figcaption > *")) == ["Plum centifolia", "100 petals · sterile"]
}

// README.md's table, which goes by the letters that are lit in a ring.
table made_by(letters: Str) -> Str {
  "AB"          => "petals"
  "BC" or "ABC" => "pollen stalks"
  "C" or "AC"   => "seed cases"
  else          => "sepals"
}

// Checks the diagram's columns, such as "3 A B 8 petals", and the caption against one another.
fn expect_page_to_follow_the_rules(tab: BrowserTab) {
  columns = tab.texts(css(".diagram li"))
  expect columns.size == 7
  for column in columns {
    letters = ["A", "B", "C"].filter(letter => column.contains(letter)).join("")
    expect column.ends_with(" {made_by(letters)}")
  }

  has_pollen = columns.any(column => column.ends_with("pollen stalks"))
  expect tab.texts(css("figcaption .fertility"))[0]
    == match (columns[6].ends_with("seed cases"), has_pollen) {
      (true, true) => "fertile"
      (true, false) => "mother only"
      (false, true) => "father only"
      (false, false) => "sterile"
    }
}

test "every flower's picture, signals and fertility agree with the organs that its diagram lists" {
  set_time_limit(8m)
  tab = open_sandbox()
  for a in 0..=7 {
    tab.type("Reach of A", "{a}")
    for b in 0..=7 {
      tab.type("Reach of B", "{b}")
      for c in 0..=7 {
        tab.type("Reach of C", "{c}")
        expect drawn_organs(tab, "figure") == tab.texts(css(".listed"))
        expect_page_to_follow_the_rules(tab)
      }
    }
  }
}
