import test_tabs { BrowserTab, css, wait }

pub fn stage() -> Text { css(".stage") }

pub fn text_of(tab: BrowserTab, selector: Str) -> Text { tab.texts(css(selector)).join("|") }

pub fn number_of(tab: BrowserTab, selector: Str, attribute: Str) -> F64 {
  tab.attribute(css(selector), attribute)?.to_float() else panic("that attribute isn't a number")
}

// Sets the bow down at a point of the stage. The height 181 is 60 mm from the bridge.
pub fn set_down(tab: BrowserTab, x: F64, y: F64 = 181.0) {
  tab.point_at(stage(), x, y)
  tab.pointer_down()
}

// Drags the pointer along the stage, whose units are millimeters of the bow.
pub fn drag(tab: BrowserTab, from: F64, to: F64, time: Duration, y: F64 = 181.0) {
  steps = time.ms() / 48
  for step in 1..=steps {
    tab.point_at(stage(), from + (to - from) * F64(step) / F64(steps), y)
    wait(48ms)
  }
}

// Draws the bow with an arrow key, and then lifts it.
pub fn stroke(tab: BrowserTab, arrow: Str, time: Duration) {
  tab.key_down(arrow)
  wait(time)
  tab.key_up(arrow)
  wait(50ms)
}
