import test_tabs { BrowserTab, css, open_tab, wait }

import ../helpers { number_of, open_with_whole_bow, stroke, text_of }

with test_tabs

test "the example sticks and slips before anything is played" {
  tab = open_tab("/")
  expect text_of(tab, ".subject, .hold") == "An example, until you play|slipping"
  before = tab.attribute(css(".slow-motion .wire"), "points")
  wait(1s)
  expect text_of(tab, ".hold") == "stuck to the bow"
  expect tab.attribute(css(".slow-motion .wire"), "points") != before

  // The bow's arrow points up, and it carries the stuck string with it.
  height = number_of(tab, ".hold circle", "cy")
  wait(600ms)
  expect number_of(tab, ".hold circle", "cy") < height - 3.0
  wait(500ms)
  expect text_of(tab, ".hold") == "slipping"
}

test "the player's note is drawn with its finger and bow in place, and stays after the stroke" {
  tab = open_tab("/")
  tab.click("Vibrato")
  tab.type("Pressure", "90")
  tab.type("Distance from the bridge", "69")
  tab.key_down("i")
  tab.key_down("right")
  wait(800ms)
  tab.key_up("right")
  tab.key_up("i")
  wait(1s)
  expect text_of(tab, ".subject") == "Your A3, 440 times slower"
  expect tab.attribute(css(".slow-motion"), "data-tone") == "crunch"

  // The string is 324 wide. The finger is a third of the way along, and the bow a tenth from the
  // end.
  expect tab.attribute(css(".finger"), "cx") == "121.8"
  expect tab.attribute(css(".hold circle"), "cx") == "305.6"
}

test "the film is named for whoever played last, as the bow changes hands on one note" {
  set_time_limit(2m)
  owners = each(["Your", "Teacher’s", "Your"], ["Teacher’s", "Your", "Teacher’s"])
  lesson = each("Make it sing", "Make it whistle", "Make it crunch")
  tab = open_tab("/")
  tab.set_frame_rate(20)
  tab.click(lesson)
  for owner in owners {
    if owner == "Your" { tab.key_down("right") } else { tab.click("Show me") }
    wait(900ms)
    expect text_of(tab, ".subject") == "{owner} D3, 294 times slower"
    if owner == "Your" { tab.key_up("right") }
  }
}

test "a long label, with or without a verdict, moves nothing on a laptop or a phone" {
  set_time_limit(3m)
  tab = open_with_whole_bow()
  tab.set_frame_rate(10)
  tab.key_down("7")
  for arrow in ["right", "left", "right", "left", "right", "left"] { stroke(tab, arrow, 2s) }
  for (width, height) in [(1366, 768), (390, 844), (360, 740), (320, 640)] {
    tab.resize(width, height)
    before = places_in(tab)
    for (key, label) in [("home", "0.0"), ("end", "12.2")] {
      tab.press_in(css(".strip"), key)
      wait(100ms)
      expect text_of(tab, ".subject") == "Your E♭4 at {label} s, 622 times slower"
      expect places_in(tab) == before
      expect not tab.overflows_horizontally(css("html, .panel"))
    }

    tab.press("escape")
    wait(100ms)
  }
}

// The panel's height, and how far down it each part is. A phone scrolls to the strip for a pick.
fn places_in(tab: BrowserTab) -> List<F64> {
  panel = tab.bounding_box(css(".slow-motion"))
  parts = tab.bounding_boxes(css(".slow-motion :is(h2, svg, .caption)"))
  parts.map(part => part.y - panel.y) + [panel.width, panel.height]
}
