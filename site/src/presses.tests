// Presses at a point on the screen, which go to whatever is on top there.
import random
import test_tabs { BoundingBox, BrowserTab, css, wait }
import ./helpers { names_in, open_window, press_at, raise_seedlings, start_cross, time_to_open }
import ./orders { Order }
import ./plant { Plant }
import ./save_helpers {
  heirloom, load_game, save_of, sown_garden, spring_garden, store_save, stored_save,
}

with test_tabs

// `tab.tap` won't do, since it looks for a part of the button that isn't covered.
fn touch_button(tab: BrowserTab, button: Str, across: F64 = 0.5) {
  // This scrolls it into view.
  tab.focus(button)
  wait(1s)
  press_at(tab, tab.bounding_box(button), across: across)
}

test "on a phone, the first cross can be made by touching the middle of each button" {
  set_time_limit(2m)
  tab = open_window(each(390, 320, 360, 412, 430, 520), 844)
  touch_button(tab, "Mabel as mother")
  touch_button(tab, "Albert as father")
  expect tab.texts(css(".toolbar h2")) == ["Mabel × Albert"]
  touch_button(tab, "Sow 8 seeds")
  expect tab.count(css(".tray li")) == 9
}

test "on a phone, a seedling in the second pot can be examined and set aside" {
  set_time_limit(2m)
  tab = open_window(390, 844)
  raise_seedlings(tab, "Mabel", "Albert")
  for move in ["Set Albert aside", "Set Ivy aside", "Keep Alder", "Keep Basil"] { tab.click(move) }
  touch_button(tab, "Use the lens on Alder")
  expect tab.is_visible("2 looks left")
  touch_button(tab, "Set Alder aside")
  expect names_in(tab, "bench") == ["Mabel", "Basil"]
  expect names_in(tab, "tray").last() == "Alder"
}

test "on a phone, each button on the bench takes a touch near either end, whatever the bench holds" {
  set_time_limit(3m)
  (count, is_sown) = (each(1..=5), each(false, true))
  bench = List.filled_by(count, id => Plant { ..heirloom(0), id, is_known: not is_sown })
  save = save_of(if is_sown { sown_garden(bench) } else { spring_garden(bench) })
  tab = open_window(390, 844)
  for name in bench.map(plant => plant.name()) {
    for across in [0.08, 0.92] {
      store_save(tab, save)
      if is_sown {
        touch_button(tab, "Use the lens on {name}", across: across)
        expect tab.is_visible("2 looks left") and not tab.is_visible("Use the lens on {name}")
        touch_button(tab, "Set {name} aside", across: across)
        expect names_in(tab, "tray") == [name]
      } else {
        for button in ["{name} as mother", "{name} as father"] {
          was_pressed = tab.attribute(button, "aria-pressed")
          touch_button(tab, button, across: across)
          expect tab.attribute(button, "aria-pressed") != was_pressed
        }
      }
    }
  }
}

fn expect_first_tray_untouched(tab: BrowserTab) {
  expect tab.texts(css(".standing dd")) == ["1 of 10", "0"] and tab.is_visible("3 looks left")
  expect tab.count(css(".tray li")) == 9 and tab.count(css(".potted")) == 3
  expect tab.count(css(".bud, dialog")) == 0
}

test "a touch just too late for \"Open them now\" leaves the tray as it is" {
  set_time_limit(2m)
  (width, height, across, down) = each(
    (412, 915, 0.5, 0.5),
    (430, 932, 0.5, 0.5),
    (667, 375, 0.5, 0.5),
    (720, 360, 0.5, 0.5),
    (390, 844, 0.03, 0.1),
    (390, 844, 0.97, 0.1),
    (390, 844, 0.03, 0.9),
    (390, 844, 0.97, 0.9),
  )
  tab = open_window(width, height)
  start_cross(tab, "Mabel", "Albert")
  wait(time_to_open - 100ms)
  spot = tab.bounding_box("Open them now")
  wait(300ms)
  expect not tab.is_visible("Open them now")
  press_at(tab, spot, across: across, down: down)
  expect_first_tray_untouched(tab)
  tab.reload()
  expect_first_tray_untouched(tab)
}

test "a second touch on \"Open them now\" leaves the tray, and one on the show's button holds it" {
  set_time_limit(2m)
  tab = open_window(412, 915)
  start_cross(tab, "Mabel", "Albert")
  wait(1s)
  spot = tab.bounding_box("Open them now")
  press_at(tab, spot)
  wait(each(500ms, 800ms))
  press_at(tab, spot)
  expect_first_tray_untouched(tab)

  wait(2s)
  press_at(tab, tab.bounding_box("Go to the show for 31 points"))
  expect tab.texts(css("dialog h2")) == ["The show of year 1"]
}

test "for a second after the buds open, no press on the spot where their button was makes a move" {
  set_time_limit(3m)

  // Each case takes seconds, so there are fewer than a test with parameters would have.
  var rng = random.new(each(0..40))
  (is_touch, is_skipped) = (rng.below(2) == 0, rng.below(2) == 0)

  // The layout changes most among narrow windows, so most of these are narrow.
  width = 320 + rng.below(if rng.below(4) == 0 { 1600 } else { 440 })
  tab = open_window(width, 320 + rng.below(800), is_touch: is_touch)
  shows_left = 1 + rng.below(3)
  bench = List.filled_by(2 + rng.below(4), id => Plant { ..heirloom(id % 3), id, shows_left })
  load_game(tab, spring_garden(bench, year: 1 + rng.below(10)))
  start_cross(tab, "Mabel", "Albert")
  tab.click(Order.all[rng.below(3)].label)
  tab.scroll_by(css(".orders"), 0.0, F64(rng.below(190) - 150))
  wait(1s)
  (button, sown) = (tab.bounding_box("Open them now"), stored_save(tab))

  // Its top may have been scrolled out of the window.
  spot = BoundingBox { ..button, y: max(button.y, 0.0), height: button.height + min(button.y, 0.0) }
  if is_skipped { press_at(tab, spot, is_touch: is_touch) } else { wait(time_to_open - 1s) }
  wait(Duration.from_ms(rng.below(1000)))
  for (across, down) in [(0.5, 0.5), (0.01, 0.03), (0.99, 0.03), (0.01, 0.97), (0.99, 0.97)] {
    press_at(tab, spot, across: across, down: down, is_touch: is_touch)
    expect tab.count(css(".bud, dialog")) == 0
  }

  expect stored_save(tab) == sown
}
