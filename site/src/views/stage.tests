import test_tabs { css, open_tab, wait }

import ../helpers { drag, set_down, stage, text_of }

with test_tabs

test "a steady drag sings, and lifting the bow ends that" {
  set_time_limit(2m)
  tab = open_tab("/")
  set_down(tab, 300.0)
  drag(tab, 300.0, 500.0, 800ms)
  expect text_of(tab, ".verdict header") == "Clean 1.0 slips per vibration"
  tab.pointer_up()
  wait(50ms)
  expect text_of(tab, ".verdict header") == "Bow lifted – slips per vibration"
}

test "the same drag whistles beside the bridge, and a slow one crunches" {
  set_time_limit(2m)
  tab = open_tab("/")
  set_down(tab, 300.0, y: 265.0)
  drag(tab, 300.0, 500.0, 800ms, y: 265.0)
  expect text_of(tab, ".cue, .headline, .advice strong") == "press more|Whistle|Press more."
  drag(tab, 500.0, 570.0, 800ms, y: 140.0)
  expect text_of(tab, ".cue, .headline, .advice strong") == "press less|Crunch|Press less."
}

test "a hovering bow follows the pointer in silence" {
  tab = open_tab("/")
  drag(tab, 300.0, 400.0, 400ms)
  expect text_of(tab, ".headline") == "Bow lifted"
  expect tab.attribute(css(".contact"), "transform") == "translate(468 181)"

  // The pointer is 5 cm left of the center, so the string is 25 cm along the 60 from the frog.
  (hair, contact) =
    (tab.bounding_box(css(".bow .hair:nth-child(2)")), tab.bounding_box(css(".bowed circle")))
  from_frog = hair.x + hair.width - (contact.x + contact.width / 2.0)
  expect (60.0 * from_frog / hair.width).is_near(25.0, 0.3)
  tab.pointer_down()
  wait(300ms)
  expect text_of(tab, ".headline") == "Bow at rest"
}

test "the bow runs out though the pointer goes on, and sings again on the way back" {
  set_time_limit(2m)
  tab = open_tab("/")
  set_down(tab, 680.0)
  drag(tab, 680.0, 880.0, 800ms)
  expect text_of(tab, ".cue, .headline, .advice strong") == "turn back|Out of bow|Turn back."
  drag(tab, 880.0, 680.0, 800ms)
  expect text_of(tab, ".headline") == "Clean"
}

test "a second finger can't take the bow, and an interrupted touch lifts it" {
  tab = open_tab("/")
  tab.finger_down(stage(), 400.0, 181.0)
  tab.finger_down(stage(), 600.0, 260.0, finger: 2)
  tab.finger_up(finger: 2)
  expect text_of(tab, ".headline") == "Bow at rest"
  expect tab.attribute(css(".contact"), "transform") == "translate(468 181)"
  tab.cancel_touch()
  expect text_of(tab, ".headline") == "Bow lifted"
}
