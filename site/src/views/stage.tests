import sim { always }
import test_tabs { BrowserTab, becomes_true, css, open_tab, wait }

import ../helpers { drag, open_with_whole_bow, set_down, six_cm, stage, stroke, text_of }

with test_tabs

// Both are beyond the ends of the hair.
const left_edge = 20.0
const right_edge = 880.0

const on_d_at_six_cm = "translate(468 {six_cm})"

const fresh = "60 cm|Bow at rest|Draw it steadily."
const run_out = "turn back|Bow left|0 cm|Out of bow|Turn back."

// All that the page says about running out. "Bow left" is only there if it has its warning color.
fn reading(tab: BrowserTab) -> Text {
  text_of(tab, ".cue, .hair.low span, .hair b, .headline, .advice strong")
}

test "a steady drag sings, and lifting the bow ends that" {
  set_time_limit(2m)
  tab = open_tab("/")
  set_down(tab, 300.0)
  drag(tab, 300.0, 500.0, 800ms)
  expect text_of(tab, ".verdict header") == "Clean 1.0 slips per vibration"
  tab.pointer_up()
  wait(50ms)
  expect text_of(tab, ".verdict header") == "Bow lifted – slips per vibration"
}

test "the same drag whistles beside the bridge, and a slow one crunches" {
  set_time_limit(2m)
  tab = open_tab("/")
  set_down(tab, 300.0, y: 265.0)
  drag(tab, 300.0, 500.0, 800ms, y: 265.0)
  expect text_of(tab, ".cue, .headline, .advice strong") == "press more|Whistle|Press more."
  drag(tab, 500.0, 570.0, 800ms, y: 140.0)
  expect text_of(tab, ".cue, .headline, .advice strong") == "press less|Crunch|Press less."
}

test "a hovering bow follows the pointer in silence" {
  tab = open_tab("/")
  drag(tab, 300.0, 400.0, 400ms)
  expect text_of(tab, ".headline") == "Bow lifted"
  expect tab.attribute(css(".contact"), "transform") == on_d_at_six_cm

  // The pointer is 5 cm left of the center, so the string is 25 cm along the 60 from the frog.
  (hair, contact) =
    (tab.bounding_box(css(".bow .hair:nth-child(2)")), tab.bounding_box(css(".bowed circle")))
  from_frog = hair.x + hair.width - (contact.x + contact.width / 2.0)
  expect (60.0 * from_frog / hair.width).is_near(25.0, 0.3)
  tab.pointer_down()
  wait(300ms)
  expect text_of(tab, ".headline") == "Bow at rest"
}

test "the bow runs out though the pointer goes on, and sings again on the way back" {
  set_time_limit(2m)
  tab = open_tab("/")
  set_down(tab, 680.0)
  drag(tab, 680.0, 880.0, 800ms)
  expect text_of(tab, ".cue, .headline, .advice strong") == "turn back|Out of bow|Turn back."
  drag(tab, 880.0, 680.0, 800ms)
  expect text_of(tab, ".headline") == "Clean"
}

test "a second finger can't take the bow, and an interrupted touch lifts it" {
  tab = open_tab("/")
  tab.finger_down(stage(), 400.0, six_cm)
  tab.finger_down(stage(), 600.0, 260.0, finger: 2)
  tab.finger_up(finger: 2)
  expect text_of(tab, ".headline") == "Bow at rest"
  expect tab.attribute(css(".contact"), "transform") == on_d_at_six_cm
  tab.cancel_touch()
  expect text_of(tab, ".headline") == "Bow lifted"
}

test "a bow that's set down at either end is at rest, with all its hair ahead" {
  set_time_limit(2m)
  x = each(left_edge, right_edge)
  tab = open_tab("/")
  tab.point_at(stage(), x, six_cm)
  expect text_of(tab, ".hair b") == "60 cm"
  tab.pointer_down()
  expect reading(tab) == fresh
  always(() => reading(tab) == fresh, () => wait(1s))
}

test "a touch at either end leaves the bow at rest, until it pulls outward" {
  set_time_limit(2m)
  (x, outward) = each((60.0, 10.0), (840.0, 890.0))
  tab = open_tab("/")
  tab.finger_down(stage(), x, six_cm)
  expect reading(tab) == fresh
  always(() => reading(tab) == fresh, () => wait(1s))
  tab.finger_move(stage(), outward, six_cm)
  expect reading(tab) == run_out
}

test "neither a tremble nor a move toward the bridge runs the bow out" {
  set_time_limit(2m)
  path = each(
    [(-3.0, six_cm), (-3.0, 205.0)],
    [(3.0, six_cm), (0.0, six_cm)],
    [(4.0, six_cm), (-4.0, six_cm)],
  )
  tab = open_tab("/")
  set_down(tab, left_edge)
  for (offset, y) in path {
    always(
      () => text_of(tab, ".hair b") == "60 cm",
      () => {
        tab.point_at(stage(), left_edge + offset, y)
        wait(300ms)
      },
    )

    expect reading(tab) == fresh
  }
}

test "a tremble ends at 5 mm of the bow, on a small screen or a large one" {
  set_time_limit(2m)

  // Any narrower, and the page crops away all that's beyond the ends of the hair.
  (width, x, outward) = each((640, left_edge, -1.0), (1600, right_edge, 1.0))
  tab = open_tab("/")
  tab.resize(width, 900)
  set_down(tab, x)
  tab.point_at(stage(), x + 4.8 * outward, six_cm)
  expect reading(tab) == fresh
  tab.point_at(stage(), x + 5.2 * outward, six_cm)
  expect reading(tab) == run_out
}

test "a bow that's pulled outward at an end runs out in silence" {
  set_time_limit(2m)
  tab = open_tab("/")
  set_down(tab, 60.0)
  always(
    () => text_of(tab, ".speed b, .rate strong") == "0 cm/s|–",
    () => drag(tab, 60.0, 10.0, 300ms),
  )
  wait(300ms)
  expect reading(tab) == run_out
  tab.point_at(stage(), 10.0, 205.0)
  expect reading(tab) == run_out
}

test "a whole bow sings until its 60 cm are used up, and is fresh when it's set down again" {
  set_time_limit(3m)
  tab = open_tab("/")
  set_down(tab, left_edge)
  always(() => text_of(tab, ".headline") != "Out of bow", () => drag(tab, left_edge, 620.0, 2400ms))
  expect text_of(tab, ".pressure b, .distance b, .headline") == "60%|6.0 cm|Clean"
  drag(tab, 620.0, 770.0, 600ms)
  expect reading(tab) == run_out
  always(() => reading(tab) == run_out, () => wait(1s))
  tab.pointer_up()
  set_down(tab, right_edge)
  expect reading(tab) == fresh
}

test "at an end, the outward arrow runs the bow out again, and the inward one never does" {
  set_time_limit(2m)
  tab = open_tab("/")
  tab.key_down("right")
  expect becomes_true(2s, () => reading(tab) == run_out)
  tab.key_up("right")
  tab.key_down("right")
  wait(20ms)
  expect reading(tab) == run_out
  tab.key_up("right")
  always(
    () => text_of(tab, ".headline") != "Out of bow",
    () => {
      tab.key_down("left")
      wait(1s)
    },
  )

  expect text_of(tab, ".headline") == "Clean"
}

test "an arrow key starts a stroke from the very end of the hair" {
  set_time_limit(2m)
  tab = open_tab("/")
  tab.point_at(stage(), left_edge, six_cm)
  tab.key_down("right")
  expect reading(tab) == fresh
  expect becomes_true(1s, () => text_of(tab, ".headline") == "Clean")
}

test "pressing again in the middle of a stroke doesn't change the bow that's left" {
  set_time_limit(2m)
  tab = open_tab("/")
  set_down(tab, left_edge)
  tab.point_at(stage(), left_edge + 200.0, six_cm)
  wait(600ms)
  tab.pointer_up()
  expect text_of(tab, ".hair b, .headline") == "40 cm|Bow lifted"
  tab.pointer_down()
  expect text_of(tab, ".hair b, .headline") == "40 cm|Bow at rest"
}

test "a pointer that has waited for the teacher to finish doesn't change the bow that's left" {
  set_time_limit(2m)
  tab = open_tab("/")
  tab.click("Show me")
  tab.point_at(stage(), 400.0, six_cm)
  wait(2200ms)
  expect text_of(tab, ".hair b, .headline") == "56 cm|Bow lifted"
  tab.pointer_down()
  expect text_of(tab, ".hair b, .headline") == "56 cm|Bow at rest"
}

test "a still pointer sets the bow down where it hovers, however it got there" {
  set_time_limit(3m)
  x = each(left_edge, 400.0, right_edge)
  (travel, arrow) =
    each((0.0, none), (300.0, none), (-650.0, none), (0.0, some("left")), (0.0, some("right")))
  tab = open_tab("/")
  tab.set_frame_rate(10)
  set_down(tab, x)
  tab.point_at(stage(), (x + travel).clamp(1.0, stage_width - 1.0), six_cm)
  wait(300ms)
  tab.pointer_up()
  if arrow is some(key) { stroke(tab, key, 300ms) }
  wait(200ms)  // The last stroke's verdict stands until the next frame.

  (hair, place) = (text_of(tab, ".hair b"), tab.attribute(css(".bow"), "transform"))
  tab.pointer_down()
  expect reading(tab) == "{hair}|Bow at rest|Draw it steadily."
  expect tab.attribute(css(".bow"), "transform") == place
}

test "wherever the pointer went while the bow was busy, only a later sideways move carries it" {
  set_time_limit(3m)
  (driver, x) = (each("teacher", "left", "right"), each(left_edge, 700.0))
  tab = open_tab("/")
  tab.set_frame_rate(10)
  if driver == "teacher" { tab.press_in("Show me", "enter") } else { tab.key_down(driver) }
  tab.point_at(stage(), x, six_cm)
  wait(300ms)
  if driver == "teacher" { tab.press_in("Stop", "enter") } else { tab.key_up(driver) }

  place = tab.attribute(css(".bow"), "transform")
  tab.point_at(stage(), x, 205.0)
  tab.pointer_down()
  tab.pointer_up()
  expect tab.attribute(css(".bow"), "transform") == place
  tab.point_at(stage(), right_edge, 205.0)
  expect tab.attribute(css(".bow"), "transform") == "translate(600 0)"
}

test "the right button doesn't bow, finger or pick" {
  set_time_limit(2m)
  tab = open_with_whole_bow()
  stroke(tab, "right", 1s)
  tab.point_at(stage(), 300.0, 229.0)
  always(
    () => text_of(tab, ".distance b, .headline") == "6.0 cm|Bow lifted",
    () => tab.right_click(stage()),
  )
  tab.right_click("E3 on the D string")
  tab.right_click(css(".strip"))
  expect text_of(tab, ".note, .picked") == "D3 147 Hz"
}

test "even the right button stops the teacher, and brings the bow to the pointer" {
  tab = open_tab("/")
  tab.click("Show me")
  tab.point_at(stage(), right_edge, 229.0)
  tab.right_click(stage())
  expect tab.is_visible("Show me") and text_of(tab, ".distance b, .headline") == "6.5 cm|Bow lifted"
  expect tab.attribute(css(".bow"), "transform") == "translate(600 0)"
}

test "a press that takes the bow from the teacher brings it to the pointer" {
  tab = open_tab("/")
  tab.click("Show me")
  set_down(tab, right_edge)
  expect tab.attribute(css(".bow"), "transform") == "translate(600 0)"
}

test "a drag carries on after a brush of an arrow key, without the travel that it missed" {
  set_time_limit(2m)
  tab = open_tab("/")
  set_down(tab, 200.0)
  tab.key_down("left")
  tab.point_at(stage(), 600.0, six_cm)
  tab.key_up("left")
  drag(tab, 600.0, 800.0, 800ms)
  expect text_of(tab, ".hair b, .headline") == "36 cm|Clean"
}

test "an arrow that's still held has the bow again when the other comes up" {
  set_time_limit(2m)
  tab = open_tab("/")
  tab.key_down("right")
  stroke(tab, "left", 200ms)
  wait(600ms)
  expect text_of(tab, ".speed b, .hair b") == "25 cm/s|20 cm"
}

type Control = pointer | left | right

// There are six orders.
fn in_order(number: Int) -> List<Control> {
  List.filled_by(3, i => Control.all[(number + i * (1 + number / 3)) % 3])
}

test "the bow is on the string for just as long as anything holds it" {
  set_time_limit(3m)
  presses = in_order(each(0..6))
  tab = open_tab("/")
  tab.point_at(stage(), 400.0, six_cm)
  for number in 0..6 {
    for control in presses {
      if control == :pointer { tab.pointer_down() } else { tab.key_down(control.name) }
    }

    for control in in_order(number) {
      expect tab.count(css(".lifted")) == 0
      if control == :pointer { tab.pointer_up() } else { tab.key_up(control.name) }
    }

    expect tab.count(css(".lifted")) == 1
  }
}

test "the teacher's distance outlasts a trip across the cello, until a press sets another" {
  set_time_limit(2m)
  tab = open_tab("/")
  tab.set_frame_rate(20)
  tab.click("Show me")
  wait(2200ms)
  for y in [5.0, 100.0, 200.0, 300.0, 380.0] { tab.point_at(stage(), 230.0, y) }
  tab.click("E3 on the D string")
  expect text_of(tab, ".pressure b, .distance b") == "60%|6.5 cm"
  for y in [5.0, 380.0, six_cm] {
    tab.point_at(stage(), left_edge, y)
    expect text_of(tab, ".distance b, .hair b") == "6.5 cm|60 cm"
  }

  stroke(tab, "right", 1s)
  expect text_of(tab, ".summary") == "1 of 1 note sang. There’s nothing to correct."
  tab.point_at(stage(), 300.0, 229.0)
  expect text_of(tab, ".distance b, .hair b") == "6.5 cm|45 cm"
  tab.pointer_down()
  expect text_of(tab, ".distance b, .hair b") == "4.0 cm|45 cm"
}
