import test_tabs { css, open_tab }

import ./helpers { stage, text_of }

with test_tabs

test "the first screen says what to do, until it has been done" {
  tab = open_tab("/")
  expect tab.is_visible(css(".invitation"))
  tab.click(stage())
  expect not tab.is_visible(css(".invitation"))
}

test "opening the help lets go of the cello, and keys play nothing until it's closed" {
  tab = open_tab("/")
  tab.key_down("right")
  tab.click("Help")
  tab.key_down("e")
  tab.click("Back to the cello")
  expect text_of(tab, ".note, .headline") == "D3 147 Hz|Bow lifted"
}

test "the longest tune fits a phone, a tablet and a laptop, where nothing needs scrolling to" {
  tab = open_tab("/")
  tab.click("Ode to Joy")
  for size in [(360, 740), (768, 1024), (1000, 700), (1366, 660), (1280, 800)] {
    (width, height) = size
    tab.resize(width, height)
    expect not tab.overflows_horizontally(css("html, .panel, .gauges"))
    expect width < 1000 or tab.bounding_box(css(".studio")).height <= F64(height)
  }
}

test "random use breaks nothing" {
  set_time_limit(3m)
  tab = open_tab("/")
  tab.set_frame_rate(10)
  tab.run_random_steps(40)
}
