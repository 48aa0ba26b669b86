// Reading a save that's old or damaged, and the notice that says what was lost.
import test_tabs { BrowserTab, css, open_tab, wait }
import ./genome { Genome }
import ./helpers { buttons_of, go_to_show, names_in, open_window, raise_seedlings, start_cross }
import ./plant { Plant }
import ./save_helpers {
  heirloom, load_save, open_save, save_of, saved_journal, sown_garden, spring_garden, store_save,
  stored_save,
}

with test_tabs

test "a saved game whose cross has a sterile parent is refused" {
  tab = open_tab("/")
  raise_seedlings(tab, "Mabel", "Albert")
  text = stored_save(tab) else panic("the game is saved")
  load_save(tab, text.replace(`"c":[5,0]`, `"c":[0,0]`))
  expect tab.is_visible("Choose a mother and a father")
}

test "a saved game that's refused doesn't take the album and the best score with it" {
  tab = open_tab("/")
  raise_seedlings(tab, "Mabel", "Albert")
  go_to_show(tab)
  tab.click("On to year 2")
  tab.click("Start over")
  tab.click("This garden again")
  text = stored_save(tab) else panic("the game is saved")
  damaged = text.replace(`"looks_left":3`, `"looks_left":4`)
  expect damaged != text
  load_save(tab, damaged)
  tab.click("Album")
  expect tab.texts(css("main h2")) == ["3 of 12 forms raised"]

  // The next save keeps them too, and leaves a copy of what couldn't be read.
  tab.click("Glasshouse")
  raise_seedlings(tab, "Mabel", "Mabel")
  expect saved_journal(tab).record == 31 and saved_journal(tab).album.has(:semi_double)
  expect tab.stored_keys(:local).any(key => tab.stored(:local, key) == damaged)
}

// In year 2, with 31 points, best scores in three gardens and several forms in the album.
fn played_journal() -> Journal {
  var played = Journal { record: 900 }
  played.records[27] = 700
  played.records[999] = 2100
  expect played.sow(0, 1, 7) is not none
  played.garden.hold_show()
  expect played.album.has(:single) and played.album.size > 1
  played
}

// What the notice about a damaged save says was lost, or none if there's no notice.
fn told_lost(tab: BrowserTab) -> Text? {
  notices = tab.texts(css(".toast", showing: "Your save was damaged"))
  expect notices.size <= 1
  Text((try (try notices.first()).cut_text("couldn't be read: ").1).cut('.').0)
}

const unreadable_bench = `{"garden":{"bench":"x"},"record":1200}`
const everything = "the game in hand, every best score and the album"

test "the player is told of a game that couldn't be read, until a move has been saved" {
  tab = open_save(unreadable_bench)
  expect tab.texts(css(".standing dd")) == ["1 of 10", "0"]
  expect told_lost(tab) == "the game in hand"
  wait(10m)
  expect told_lost(tab) == "the game in hand"
  tab.reload()
  expect told_lost(tab) == "the game in hand"

  start_cross(tab, "Mabel", "Albert")
  expect told_lost(tab) is none and saved_journal(tab).record == 1200
  tab.reload()
  expect told_lost(tab) is none
}

test "the player is told of one spoiled plant in the album, and the game goes on" {
  var played = Journal {}
  for luck in [7, 8] {
    expect played.sow(0, 1, luck) is not none
    played.garden.hold_show()
  }

  expect played.album.size == 3
  tab = open_save(json.encode(played).replace(`"green_eye"`, `"green_ear"`))
  expect tab.texts(css(".standing dd"))[0] == "3 of 10"
  expect told_lost(tab) == "1 pressed plant"
  tab.click("Album")
  expect tab.is_visible("2 of 12 forms raised")
}

test "a save that isn't a journal at all is said to have lost everything" {
  expect told_lost(open_save(each("not json", "", "null", "[]"))) == everything
}

test "a first visit and a save that reads whole get no notice" {
  expect open_tab("/").count(css(".toast")) == 0
  expect open_save(each(json.encode(played_journal()), `{"record":5}`)).count(css(".toast")) == 0
}

test "a save may leave out whatever has a default" {
  tab = open_save(`{"garden":{"bench":[{"id":0,"genome":{"a":[5,5],"b":[4,4],"c":[2,2]}}]}}`)
  expect tab.count(css(".toast")) == 0
  plant = Plant { id: 0, genome: Genome { a: (5, 5), b: (4, 4), c: (2, 2) } }
  expect saved_journal(tab) == Journal { garden: spring_garden([plant]) }
}

const before_gardens: Str = embed "before_gardens.json"

test "a save from before there were numbered gardens goes on in the classic, with no notice" {
  tab = open_save(before_gardens)
  expect tab.count(css(".toast")) == 0
  expect tab.texts(css(".standing dd")) == ["4 of 10", "535"]
  expect names_in(tab, "bench") == ["Linnet"]
  expect tab.texts(css(".wishes .current span")) == ["Any bloom with 60+ petals"]
  found = saved_journal(tab)
  expect found.garden.plot == :classic and found.album.size == 3
  expect found.record_in(:classic) == 1200 and found.records.is_empty()
}

// In year 5 of garden 27, with the best scores and the album of `played_journal`.
fn numbered_save() -> Text {
  save_of(spring_garden([heirloom(0)], year: 5, plot: :numbered(27)), rest: played_journal())
}

test "a save whose garden can't be read loses the game in hand, and nothing else" {
  spoiled = each(`{"numbered":1000}`, `{"numbered":0}`, `{"numbered":2.5}`, "27", "null")
  tab = open_save(numbered_save().replace(`{"numbered":27}`, spoiled))
  expect told_lost(tab) == "the game in hand"
  expect tab.texts(css(".standing dd")) == ["1 of 10", "0"]

  start_cross(tab, "Mabel", "Albert")
  (found, whole) = (saved_journal(tab), played_journal())
  expect found.garden.plot == :classic
  expect found.record == 900 and found.records == whole.records
  expect whole.album.keys().all(form => found.album.has(form))
}

test "a spoiled best score loses only that garden's, and the game goes on" {
  (spoiled, told) = each(
    (`[27,"x"]`, "garden 27's best score"),
    ("[27,null]", "garden 27's best score"),
    ("[27]", "garden 27's best score"),
    ("[1000,700]", "1 numbered garden's best score"),
    ("[999,2100],7", "2 numbered gardens' best scores"),
  )
  tab = open_save(numbered_save().replace("[27,700]", spoiled))
  expect told_lost(tab) == told
  expect tab.texts(css(".standing dd"))[0] == "5 of 10"

  start_cross(tab, "Mabel", "Mabel")
  found = saved_journal(tab)
  expect found.garden.plot == :numbered(27) and found.record == 900
  expect found.records.keys() == [999] and found.records.values() == [2100]
}

// A save in which just the value at `path` has been replaced by nonsense.
data Damage { path: List<Text>, save: json.Tree }

// Spoils this value, and then each value in it in turn, down to `depth`.
fn damages(tree: json.Tree, depth: Int) -> List<Damage> {
  var found: List<Damage> = [Damage { path: [], save: :text("?") }]
  if depth == 0 { return found }
  if tree is :list(items) {
    for at, item in items {
      for inner in damages(item, depth - 1) {
        var spoiled = items
        spoiled[at] = inner.save
        found.push(Damage { path: ["{at}"] + inner.path, save: :list(spoiled) })
      }
    }
  }

  if tree.root().value() is :object(members) {
    for member in members {
      for inner in damages(member.value.tree(), depth - 1) {
        var spoiled = tree
        expect spoiled.put(member.name, inner.save)
        found.push(Damage { path: [Text(member.name)] + inner.path, save: spoiled })
      }
    }
  }

  found
}

test "damage to a save costs only the part that it's in, and the player is told which" {
  set_time_limit(12m)
  whole = played_journal()
  tab = open_tab("/")
  for Damage { path, save } in damages(json.parse(json.encode(whole)).tree(), 4)[1..] {
    load_save(tab, save.json())
    expect tab.texts(css(".standing dd"))
      == if path[0] == "garden" { ["1 of 10", "0"] } else { ["2 of 10", "31"] }

    expect told_lost(tab) == match path[0] {
      "garden" => "the game in hand"
      "record" => "the classic garden's best score"
      "records" => match path[1..] {
        [] => "the numbered gardens' best scores"
        ["0", "1"] => "garden 27's best score"
        ["1", "1"] => "garden 999's best score"
        else => "1 numbered garden's best score"
      }
      else => if path.size == 1 { "the album" } else { "1 pressed plant" }
    }

    var kept = whole.album.values()
    if path == ["album"] { kept.clear() }
    if path[0] == "album" and path.size > 1 {
      _ = kept.remove(path[1].to_int() else panic("the album is saved as a list"))
    }

    tab.click("Album")
    expect tab.texts(css("main h2")) == ["{kept.size} of 12 forms raised"]
    expect tab.texts(css(".album li:not(.missing) .caption")).sorted()
      == kept.map(plant => "‘{plant.name()}’, {plant.petals()} petals").sorted()

    // The best scores are read back from the next game's first save.
    for button in ["Start over", "This garden again", "Glasshouse"] { tab.click(button) }
    start_cross(tab, "Mabel", "Albert")
    expect saved_journal(tab).record == (if path[0] == "record" { 31 } else { 900 })
    for at, (plot, score) in [(27, 700), (999, 2100)] {
      is_lost = path == ["records"] or (path[0] == "records" and path[1] == "{at}")
      expect saved_journal(tab).record_in(:numbered(plot)) == (if is_lost { 0 } else { score })
    }
  }
}

test "the notice names every part that was lost, and none that was read or was never there" {
  set_time_limit(2m)
  (game_part, game_lost) = each(("", ""), (`"garden":{"bench":[]},`, ""), (`"garden":7,`, "game"))
  (score_part, score_lost) = each(("", ""), (`"record":5,`, ""), (`"record":null,`, "best score"))
  plate = json.parse(json.encode(played_journal())).at("album").item(0).json()
  (album_part, plants_lost) = each(
    (`"album":[]`, ""),
    (`"album":[1,` + plate + ",2]", "2 pressed plants"),
    (`"album":{}`, "album"),
  )

  told = told_lost(open_save("\{{game_part}{score_part}{album_part}}")) else ""
  expect ["game", "best score", "2 pressed plants", "album"].filter(part => told.contains(part))
    == [game_lost, score_lost, plants_lost].filter(part => not part.is_empty())
}

test "a notice of several losses stays while a mother is chosen, and goes at the sowing" {
  tab = open_save(`{"garden":7,"record":"x","records":[[27,"x"],[5,800]],"album":[1,2]}`)
  notice = "Your save was damaged. You've lost what couldn't be read: the game in hand, the classic garden's best score, garden 27's best score and 2 pressed plants."
  expect tab.is_visible(notice)
  tab.click("Mabel as mother")
  expect tab.is_visible(notice)
  for button in ["Albert as father", "Sow 8 seeds"] { tab.click(button) }
  expect told_lost(tab) is none and saved_journal(tab).record_in(:numbered(5)) == 800
}

test "whatever is pressed, the notice goes just when the damaged save has been replaced" {
  set_time_limit(3m)
  sown = sown_garden([heirloom(0)], tray: [Plant { ..heirloom(0), id: 3, is_known: false }])
  damaged = each("not json", `{"record":"x","garden":` + json.encode(sown) + "}")
  is_full = each(false, true)
  tab = open_save(damaged)
  var saves = 0
  for button in buttons_of(tab).filter(it => it != "OK" and it != "Dismiss") {
    tab.set_storage_full(false)
    load_save(tab, damaged)
    tab.set_storage_full(is_full)
    tab.click(button)
    if button == "Start over" { tab.click("This garden again") }
    is_saved = stored_save(tab) != damaged
    expect (told_lost(tab) is none) == is_saved
    if is_saved { saves += 1 }
  }

  expect saves == (if is_full { 0 } else if damaged == "not json" { 1 } else { 5 })
}

test "the notice follows what another tab does to the save" {
  one = open_save(unreadable_bench)
  other = open_tab("/")
  for button in ["Start over", "This garden again"] { other.click(button) }
  expect told_lost(one) is none
  store_save(one, "not json")
  expect told_lost(one) == everything
  store_save(one, unreadable_bench)
  expect told_lost(one) == "the game in hand"
}

test "a move that runs into damage that its tab hadn't heard of tells of it" {
  tab = open_tab("/")
  store_save(tab, unreadable_bench, is_heard: false)
  raise_seedlings(tab, "Mabel", "Albert")
  expect told_lost(tab) == "the game in hand"
  tab.click("Keep Alder")
  expect told_lost(tab) is none
}

test "starting over ends the notice for good, and keeps a copy of the damaged save" {
  damaged = each("not json", unreadable_bench)
  tab = open_save(damaged)
  for button in ["Start over", "This garden again"] { tab.click(button) }
  tab.reload()
  expect told_lost(tab) is none and tab.stored(:local, "journal.unread") == damaged
  expect saved_journal(tab).record == (if damaged == unreadable_bench { 1200 } else { 0 })
}

test "a dismissed notice stays away, and leaves the save as it was" {
  tab = open_save(unreadable_bench)
  tab.click(each("OK", "Dismiss"))
  tab.click("Album")
  wait(1s)
  expect told_lost(tab) is none and stored_save(tab) == unreadable_bench
}

test "the notice is in sight without scrolling, and is read out" {
  set_time_limit(2m)
  (width, height) = each((1280, 800), (320, 568), (568, 320))
  tab = open_window(width, height, is_touch: false)
  load_save(tab, "not json")
  wait(1s)
  box = tab.bounding_box(css(".toast"))
  expect box.x >= 0.0 and box.x + box.width <= F64(width)
  expect box.y >= 0.0 and box.y + box.height <= F64(height)
  expect tab.has_text(css("[aria-live], [role=alert]"), everything)
}
