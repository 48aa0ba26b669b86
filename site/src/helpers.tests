// Helpers that the page tests share, apart from those for saves. There are no tests here.
import test_tabs { BoundingBox, BrowserTab, css, open_blank_tab, open_tab }
import ./blends { Edge, Hue }
import ./bloom { outline }
import ./flower { Flower, rings }
import ./genome { Genome }
import ./signals { Organ, Signal }

pub fn all_flowers() -> List<Flower> {
  List.filled_by(512, at => Flower { a: at / 64, b: at / 8 % 8, c: at % 8 })
}

// Each of these has one organ in all seven rings, so between them they have every kind of ring.
pub const uniform_flowers = [
  Flower { a: 0, b: 0, c: 0 },
  Flower { a: 7, b: 7, c: 0 },
  Flower { a: 0, b: 7, c: 7 },
  Flower { a: 0, b: 0, c: 7 },
]

// A genome that shows this flower, and hides nothing.
pub fn true_breeding(flower: Flower) -> Genome {
  Genome { a: (flower.a, flower.a), b: (flower.b, flower.b), c: (flower.c, flower.c) }
}

// Matches the shapes that have both an organ's paint and its outline.
pub fn shapes_of(organ: Organ, edges: [Edge]) -> Text {
  outlines = edges.map(edge => "[d='{outline(organ, edge)}']")
  ".{organ.name}:is({outlines.join(", ")})"
}

// Counts the shapes in each ring of a picture, and words them as a diagram would.
pub fn drawn_organs(tab: BrowserTab, picture: Str) -> List<Text> {
  var found = List<Text>()
  for ring in rings {
    for organ in Organ.all {
      count = tab.count(css("{picture} .bloom .ring-{ring} .{organ.name}"))
      if count > 0 { found.push("{count} {organ.noun}") }
    }
  }

  // A shape only counts as what it's labeled if it looks the part, and there are no others.
  known = Organ.all.map(organ => shapes_of(organ, Edge.all)).join(", ")
  expect tab.count(css("{picture} .layer > :not(.shade, {known})")) == 0

  found
}

// What can be told from a picture of a flower.
pub data Likeness { organs: List<Text>, hues: List<Hue>, edges: List<Edge> }

pub fn seen_in(tab: BrowserTab, picture: Str) -> Likeness {
  Likeness {
    organs: drawn_organs(tab, picture),
    hues: Hue.all.filter(hue => tab.count(css("{picture} .bloom.tint-{hue.name}")) > 0),
    edges: Edge.all.filter(
      edge => tab.count(css("{picture} .bloom {shapes_of(:petal, [edge])}")) > 0
    ),
  }
}

pub fn likeness_of(genome: Genome) -> Likeness {
  Likeness {
    organs: genome.flower().diagram().map(whorl => "{whorl.count} {whorl.organ.noun}"),
    hues: [genome.hue()],
    edges: [genome.edge()],
  }
}

// The names on the cards of the "bench" or the "tray", in order.
pub fn names_in(tab: BrowserTab, list: Str) -> List<Text> { tab.texts(css(".{list} h3")) }

// Reads the labels of the buttons that can be pressed from the screen, so a new one is tried too.
pub fn buttons_of(tab: BrowserTab) -> List<Text> {
  controls = tab.screen().split('[').list()[1..].map(it => Text(it.cut(']').0))
  controls.filter(it => not it.ends_with(", disabled")).map(it => Text(it.cut(',').0.cut(':').0))
}

// This isn't taken from the page's own constant, so that a change of pace is noticed.
pub const time_for_a_ring = 650ms

// From a sowing until the last ring opens.
pub const time_to_open = time_for_a_ring * 7

pub fn start_garden(tab: BrowserTab, number: Str) {
  tab.click("Start over")
  tab.type("Garden number", number)
  tab.click("Start that garden")
}

pub fn start_cross(tab: BrowserTab, mother: Str, father: Str) {
  tab.click("{mother} as mother")
  tab.click("{father} as father")
  tab.click("Sow 8 seeds")
}

pub fn raise_seedlings(tab: BrowserTab, mother: Str, father: Str) {
  start_cross(tab, mother, father)
  tab.click("Open them now")
}

pub fn clear_bench(tab: BrowserTab) {
  for name in names_in(tab, "bench") { tab.click("Set {name} aside") }
}

pub fn go_to_show(tab: BrowserTab) { tab.click(css("#go-to-show")) }

pub fn open_sandbox() -> BrowserTab {
  tab = open_tab("/")
  tab.click("Signals")
  tab
}

pub fn slide(tab: BrowserTab, flower: Flower) {
  for signal in Signal.all {
    tab.type("Reach of {signal.letter}", "{flower.reach(signal)}")
  }
}

// A still window asks for reduced motion, so that nothing is measured while it's moving.
pub fn open_window(
  width: Int,
  height: Int,
  is_touch: Bool = true,
  is_still: Bool = false,
) -> BrowserTab {
  tab = open_blank_tab()
  if is_touch { tab.add_touch_screen() }
  if is_still { tab.set_reduced_motion(true) }
  tab.resize(width, height)
  tab.set_frame_rate(4)
  tab.visit("/")
  tab
}

// Presses the point that's this share of the way across and down a part of the window.
pub fn press_at(
  tab: BrowserTab,
  spot: BoundingBox,
  across: F64 = 0.5,
  down: F64 = 0.5,
  is_touch: Bool = true,
) {
  page = tab.bounding_box(css("html"))
  (x, y) = (spot.x + across * spot.width - page.x, spot.y + down * spot.height - page.y)
  if is_touch {
    tab.finger_down(css("html"), x, y)
    tab.finger_up()
  } else {
    tab.point_at(css("html"), x, y)
    tab.pointer_down()
    tab.pointer_up()
  }
}
