import test_tabs { BrowserTab, css, open_tab, wait }

import ../helpers { press_slider, stage, text_of }

with test_tabs

fn percent_filled(tab: BrowserTab, gauge: Str) -> F64 {
  (
    100.0 * tab.bounding_box(css("{gauge} .bar div")).width
      / tab.bounding_box(css("{gauge} .bar")).width
  ).round()
}

test "an arrow key draws the bow at 25 cm/s until it runs out" {
  set_time_limit(2m)
  tab = open_tab("/")
  expect text_of(tab, ".gauge b") == "60%|6.0 cm|0 cm/s|30 cm"
  tab.key_down("right")
  wait(860ms)
  expect text_of(tab, ".gauge b, .headline") == "60%|6.0 cm|25 cm/s|10 cm|Clean"
  expect percent_filled(tab, ".speed") == 31.0 and percent_filled(tab, ".hair") == 17.0
  wait(1s)
  expect text_of(tab, ".gauge b, .headline") == "60%|6.0 cm|0 cm/s|0 cm|Out of bow"

  // The next key comes down before the last one is up.
  tab.key_down("left")
  tab.key_up("right")
  wait(860ms)
  expect text_of(tab, ".gauge b, .headline") == "60%|6.0 cm|25 cm/s|40 cm|Clean"
}

test "the keys, the slider and the wheel all set the pressure, within its limits" {
  tab = open_tab("/")
  tab.press("up")
  expect tab.value("Pressure") == "65"
  tab.type("Pressure", "7")
  tab.press("down")
  expect text_of(tab, ".pressure b") == "5%"
  tab.scroll_by(stage(), 0.0, -100.0)
  expect text_of(tab, ".pressure b") == "10%"
}

test "the wheel saves up small turns" {
  tab = open_tab("/")
  for pressure in ["60%", "60%", "60%", "61%"] {
    tab.scroll_by(stage(), 0.0, -5.0)
    expect text_of(tab, ".pressure b") == pressure
  }

  tab.scroll_by(stage(), 0.0, 200.0)
  expect text_of(tab, ".pressure b") == "51%"
}

test "up and down set the pressure after a click or a touch on the distance slider" {
  set_time_limit(2m)
  tab = open_tab("/")
  press_slider(tab, "distance", 35.0 / 69.0, is_touch: each(false, true))
  for key in ["up", "up", "ctrl+up", "up"] { tab.press(key) }
  expect text_of(tab, ".pressure b, .distance b") == "75%|6.0 cm"
  for y in [380.0, 200.0, 5.0] { tab.point_at(stage(), 330.0, y) }
  tab.hover("Make it crunch")
  expect text_of(tab, ".pressure b, .distance b") == "75%|6.0 cm"
}

test "up and down move the distance slider once Tab has reached it" {
  set_time_limit(2m)
  tab = open_tab("/")
  for _ in 0..20 {
    if not tab.is_focused("Distance from the bridge") { tab.press("tab") }
  }

  for _ in 0..3 { tab.press("up") }
  expect text_of(tab, ".pressure b, .distance b") == "60%|6.3 cm"
}

test "Tab gives the distance slider up and down even after a click, but never left and right" {
  set_time_limit(2m)
  tab = open_tab("/")
  press_slider(tab, "distance", 35.0 / 69.0)
  for key in ["shift+tab", "tab", "up"] { tab.press(key) }
  expect text_of(tab, ".pressure b, .distance b") == "60%|6.1 cm"
  tab.key_down("right")
  wait(600ms)
  expect text_of(tab, ".distance b, .speed b") == "6.1 cm|25 cm/s"
}

test "doing as the page advises makes the string sing" {
  set_time_limit(2m)
  (pressure, advice, key) = each(("10", "Press more.", "up"), ("100", "Press less.", "down"))
  tab = open_tab("/")
  tab.type("Pressure", pressure)
  tab.key_down("right")
  wait(500ms)
  expect text_of(tab, ".advice strong") == advice
  for _ in 0..9 { tab.press(key) }
  wait(500ms)
  expect text_of(tab, ".headline") == "Clean"
}

test "leaving the tab lifts the bow" {
  tab = open_tab("/")
  tab.key_down("right")
  wait(600ms)
  tab.hide()
  tab.show()
  wait(50ms)
  expect text_of(tab, ".headline") == "Bow lifted"
}
