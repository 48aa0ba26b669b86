// Helpers that put a game in a browser's storage, and read it back. There are no tests here.
import json
import test_tabs { BrowserTab, open_blank_tab }
import ./cross { Cross }
import ./garden { Garden, garden_of }
import ./journal { Journal }
import ./plant { Plant }
import ./plot { Plot }
import ./shows { Show, Year }
import ./stock

// The classic garden's Mabel is 0, Albert is 1 and Ivy is 2.
pub fn heirloom(id: Int) -> Plant { Plant { id, genome: stock.heirlooms[id] } }

// A garden in the spring of `year`, whose earlier shows all had an empty bench.
pub fn spring_garden(bench: List<Plant>, year: Year = 1, plot: Plot = :classic) -> Garden {
  shows = List.filled_by(year - 1, at => Show { year: at + 1, plants: [] })
  garden_of(bench, shows: shows, plot: plot)
}

// A garden in its first year, in which Mabel has been crossed with herself.
pub fn sown_garden(bench: List<Plant>, tray: List<Plant> = []) -> Garden {
  mabel = heirloom(0).genome
  garden_of(bench, tray: tray, cross: Cross.between(mabel, mabel))
}

// The text of a save that has this game in hand, and the best scores and the album of `rest`.
pub fn save_of(garden: Garden, rest: Journal = Journal {}) -> Text {
  json.encode(Journal { ..rest, garden })
}

// An open page hears this as another tab's move.
pub fn store_save(tab: BrowserTab, save: Str, is_heard: Bool = true) {
  tab.store(:local, "journal", save, is_heard: is_heard)
}

pub fn load_save(tab: BrowserTab, save: Str) {
  store_save(tab, save)
  tab.reload()
}

pub fn open_save(save: Str, browser: Str = "tab") -> BrowserTab {
  tab = open_blank_tab(browser: browser)
  store_save(tab, save)
  tab.visit("/")
  tab
}

pub fn load_game(tab: BrowserTab, garden: Garden) { load_save(tab, save_of(garden)) }

pub fn stored_save(tab: BrowserTab) -> Text? { tab.stored(:local, "journal") }

pub fn saved_journal(tab: BrowserTab) -> Journal {
  text = stored_save(tab) else panic("the game is saved")
  json.try_decode<Journal>(text) else panic("the save can be read")
}
