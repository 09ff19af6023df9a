import test_tabs { css, open_tab, wait }

import ./helpers { open_with_whole_bow, stage, stroke, text_of }

with test_tabs

test "the first screen says what to do, until it has been done" {
  tab = open_tab("/")
  expect tab.is_visible(css(".invitation"))
  tab.click(stage())
  expect not tab.is_visible(css(".invitation"))
}

test "a first note goes as the README says" {
  set_time_limit(2m)
  tab = open_with_whole_bow()
  expect text_of(tab, ".gauge b, .note") == "60%|6.0 cm|0 cm/s|60 cm|D3 147 Hz"
  tab.key_down("right")
  wait(2s)
  expect text_of(tab, ".verdict header") == "Clean 1.0 slips per vibration"
  tab.key_up("right")
  expect text_of(tab, ".task p, .found, .summary")
    == "You did it.|1 combination|1 of 1 note sang. There’s nothing to correct."
  for _ in 0..9 { tab.press("down") }
  wait(1s)
  tab.key_down("left")
  wait(1s)
  expect text_of(tab, ".pressure b, .headline, .advice strong") == "15%|Whistle|Press more."
  tab.key_up("left")
  tab.click("Hear it again")
  expect tab.is_visible(css(".playback-sign"))
}

test "opening the help lets go of the cello, and keys play nothing until it's closed" {
  tab = open_tab("/")
  tab.key_down("right")
  tab.click("Help")
  expect text_of(tab, "dialog h2") == "How to play|Why a string sings|Your take"
  expect tab.has_text(css("dialog"), "The slow motion follows the take")
  expect tab.has_text(css("dialog"), "only when you reach it by Tab")
  expect tab.has_text(css("dialog"), "by their places on a US keyboard")
  tab.key_down("e")
  tab.click("Back to the cello")
  expect text_of(tab, ".note, .headline") == "D3 147 Hz|Bow lifted"
}

test "the help fits a laptop" {
  tab = open_tab("/")
  tab.resize(1366, 768)
  tab.click("Help")
  expect tab.bounding_box("Back to the cello").y < 700.0
}

test "the longest tune fits a phone, a tablet and a laptop, where nothing needs scrolling to" {
  tab = open_tab("/")
  tab.click("Ode to Joy")
  for size in [(360, 740), (768, 1024), (1000, 700), (1366, 660), (1280, 800)] {
    (width, height) = size
    tab.resize(width, height)
    expect not tab.overflows_horizontally(css("html, .panel, .gauges"))
    expect width < 1000 or tab.bounding_box(css(".studio")).height <= F64(height)
  }
}

test "a take neither moves the cello nor makes a laptop scroll" {
  set_time_limit(2m)
  tab = open_with_whole_bow()
  tab.resize(1366, 768)
  before = tab.bounding_box(stage())
  tab.type("Pressure", "15")
  stroke(tab, "right", 1s)
  expect tab.is_visible(css(".summary")) and tab.bounding_box(stage()) == before
  expect tab.bounding_box(css(".studio")).height <= 768.0
  expect not tab.overflows_horizontally(css("html, .panel"))
}

test "a phone shows the verdict and its advice with the cello and the fingerboard" {
  set_time_limit(2m)
  tab = open_with_whole_bow()
  tab.resize(390, 844)
  tab.click("Ode to Joy")
  tab.type("Pressure", "15")
  tab.key_down("right")
  for advice in ["Press more.", "Turn back."] {
    wait(1500ms)
    expect text_of(tab, ".advice strong") == advice
    for box in tab.bounding_boxes(css(".masthead, .stage, .board, .verdict")) {
      expect box.y >= 0.0 and box.y + box.height <= 844.0
    }
  }

  expect not tab.overflows_horizontally(css("html, .panel"))
}

test "random use breaks nothing" {
  set_time_limit(3m)
  tab = open_tab("/")
  tab.set_frame_rate(10)
  tab.run_random_steps(40)
}
