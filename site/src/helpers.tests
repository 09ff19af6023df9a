import test_tabs { BrowserTab, css, open_tab, wait }

// The height on the stage that's 6 cm from the bridge, where the bow starts.
pub const six_cm = 181.0

pub fn stage() -> Text { css(".stage") }

pub fn text_of(tab: BrowserTab, selector: Str) -> Text { tab.texts(css(selector)).join("|") }

pub fn number_of(tab: BrowserTab, selector: Str, attribute: Str) -> F64 {
  tab.attribute(css(selector), attribute)?.to_float() else panic("that attribute isn't a number")
}

// Sets the bow down at a point of the stage.
pub fn set_down(tab: BrowserTab, x: F64, y: F64 = six_cm) {
  tab.point_at(stage(), x, y)
  tab.pointer_down()
}

// Drags the pointer along the stage, whose units are millimeters of the bow.
pub fn drag(tab: BrowserTab, from: F64, to: F64, time: Duration, y: F64 = six_cm) {
  steps = time.ms() / 48
  for step in 1..=steps {
    tab.point_at(stage(), from + (to - from) * F64(step) / F64(steps), y)
    wait(48ms)
  }
}

// Clicks or touches a gauge's slider, so far along its thumb's travel. This aims at the gauge,
// since a test can't aim at a control that's disabled, as a player can.
pub fn press_slider(tab: BrowserTab, name: Str, along: F64, is_touch: Bool = false) {
  gauge = css(".gauge.{name}")
  box = tab.bounding_box(gauge)
  (x, y) = (8.0 + (box.width - 16.0) * along, 0.75 * box.height)
  if is_touch {
    tab.finger_down(gauge, x, y)
    tab.finger_up()
  } else {
    tab.point_at(gauge, x, y)
    tab.pointer_down()
    tab.pointer_up()
  }
}

// Draws the bow with an arrow key, and then lifts it.
pub fn stroke(tab: BrowserTab, arrow: Str, time: Duration) {
  tab.key_down(arrow)
  wait(time)
  tab.key_up(arrow)
  wait(50ms)
}

// Each frame is 50 ms here, so the times in a take come out round.
pub fn open_with_whole_bow() -> BrowserTab {
  tab = open_tab("/")
  tab.set_frame_rate(20)
  tab.point_at(stage(), 20.0, six_cm)
  wait(100ms)
  tab
}

// Clicks a time on a strip that spans so many seconds.
pub fn pick(tab: BrowserTab, seconds: F64, span: F64 = 6.0) {
  strip = css(".strip")
  tab.point_at(strip, tab.bounding_box(strip).width * seconds / span, 20.0)
  tab.pointer_down()
  tab.pointer_up()
}

// A second of clean D3, one of whistling A3 and two of crunching G2, with a rest between each.
pub fn play_three_tones(rest: Duration = 1s) -> BrowserTab {
  tab = open_with_whole_bow()
  stroke(tab, "right", 1s)
  for (pressure, key, arrow, time) in [("15", "1", "left", 1s), ("95", "a", "right", 2s)] {
    wait(rest - 50ms)  // A stroke ends with a frame of rest.
    tab.type("Pressure", pressure)
    tab.press(key)
    stroke(tab, arrow, time)
  }

  tab
}

// Twenty strokes of two seconds each. The first so many are on F♯3, and the others on the open D.
pub fn bow_for_forty_seconds(fingered_strokes: Int) -> BrowserTab {
  tab = open_with_whole_bow()
  tab.set_frame_rate(10)
  tab.key_down("t")
  for turn in 0..20 {
    if turn == fingered_strokes { tab.key_up("t") }
    arrow = if turn % 2 == 0 { "right" } else { "left" }
    tab.key_down(arrow)
    wait(2s)
    tab.key_up(arrow)
  }

  tab
}
