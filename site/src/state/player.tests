// Uses the page at random, beside a plain account of who may set the pressure and the distance.
import random { Rng }
import test_tabs { BrowserTab, css, wait }

import ../helpers { open_with_whole_bow, press_slider, stage, text_of }

with test_tabs

type Act =
  | move_mouse
  | mouse_button
  | arrow
  | finger
  | up_or_down
  | wheel
  | pressure_slider
  | distance_slider
  | tab_to_distance
  | show_me

data Account {
  pressure: Int = 60,
  distance: Int = 60,
  // How far from the bridge the mouse is.
  mouse: Int = 60,
  is_pressed: Bool = false,
  has_arrow: Bool = false,
  has_tabbed_to_distance: Bool = false,
  is_watching: Bool = false,
}

fn Account.gauges(self) -> Text { "{@pressure}%|{@distance / 10}.{@distance % 10} cm" }

// A held arrow has the bow, and the mouse can't move it then.
fn Account.follow_mouse(edit self) {
  if @is_pressed and not @has_arrow { @distance = @mouse.clamp(25, 94) }
}

fn Account.set_pressure(edit self, pressure: Int) {
  if not @is_watching { @pressure = pressure.clamp(5, 100) }
}

fn Account.set_distance(edit self, distance: Int) {
  if not @is_watching { @distance = distance.clamp(25, 94) }
}

fn Account.perform(edit self, act: Act, tab: BrowserTab, edit rng: Rng) {
  sign = if rng.chance(0.5) { 1 } else { -1 }
  @is_watching = tab.is_visible("Stop")
  match act {
    :move_mouse => {
      @mouse = rng.between(0, 110)
      tab.point_at(stage(), F64(rng.between(10, 890)), 325.0 - 2.4 * F64(@mouse))
      @follow_mouse()
    }
    :mouse_button => {
      if @is_pressed { tab.pointer_up() } else { tab.pointer_down() }
      @is_pressed = not @is_pressed
      if @is_pressed { @has_tabbed_to_distance = false }
      @follow_mouse()
    }
    :arrow => {
      if @has_arrow { tab.key_up("right") } else { tab.key_down("right") }
      @has_arrow = not @has_arrow
    }
    :finger => tab.press("e")
    :up_or_down => {
      tab.press(if sign > 0 { "up" } else { "down" })
      if @has_tabbed_to_distance {
        @set_distance(@distance + sign)
      } else {
        @set_pressure(@pressure + 5 * sign)
      }
    }
    :wheel => if not @is_pressed {
      tab.scroll_by(stage(), 0.0, F64(-60 * sign))
      @set_pressure(@pressure + 3 * sign)
      @perform(:move_mouse, tab, edit rng)
    }
    :pressure_slider => if tab.is_enabled("Pressure") {
      pressure = rng.between(5, 100)
      tab.type("Pressure", "{pressure}")
      @set_pressure(pressure)
      @has_tabbed_to_distance = false
    }
    :distance_slider => if not @is_pressed {
      press_slider(tab, "distance", rng.float(), is_touch: sign > 0)
      @set_distance(tab.value("Distance from the bridge").to_int() else panic("it has a number"))
      @has_tabbed_to_distance = false
      @perform(:move_mouse, tab, edit rng)
    }
    :tab_to_distance => if tab.is_enabled("Pressure") {
      tab.press_in("Pressure", "tab")
      @has_tabbed_to_distance = true
    }
    :show_me => if not (@is_pressed or @has_arrow or @is_watching) {
      tab.press_in("Show me", "enter")
      (@pressure, @distance, @has_tabbed_to_distance) = (60, 65, false)
    }
  }
}

test "the pressure and the distance change only when they're set" {
  set_time_limit(3m)
  var rng = random.new(each(1..=3)), account = Account {}
  tab = open_with_whole_bow()
  for _ in 0..120 {
    act = rng.choice(Act.all) else panic("there are acts")
    account.perform(act, tab, edit rng)
    wait(50ms)
    expect (act, text_of(tab, ".pressure b, .distance b")) == (act, account.gauges())
  }
}
