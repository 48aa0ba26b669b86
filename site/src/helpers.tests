import test_tabs { BrowserTab, css }
import ./flower { Flower, rings }
import ./signals { Organ }

pub fn all_flowers() -> List<Flower> {
  List.filled_by(512, at => Flower { a: at / 64, b: at / 8 % 8, c: at % 8 })
}

// Counts the shapes in each ring of a picture, and words them as a diagram would.
pub fn drawn_organs(tab: BrowserTab, picture: Str) -> List<Text> {
  var found = List<Text>()
  for ring in rings {
    for organ in Organ.all {
      count = tab.count(css("{picture} .bloom .ring-{ring} .{organ.name}"))
      if count > 0 { found.push("{count} {organ.noun}") }
    }
  }

  found
}

pub fn start_cross(tab: BrowserTab, mother: Str, father: Str) {
  tab.click("{mother} as mother")
  tab.click("{father} as father")
  tab.click("Sow 8 seeds")
}

pub fn raise_seedlings(tab: BrowserTab, mother: Str, father: Str) {
  start_cross(tab, mother, father)
  tab.click("Open them now")
}

pub fn go_to_show(tab: BrowserTab) { tab.click(css("#go-to-show")) }
