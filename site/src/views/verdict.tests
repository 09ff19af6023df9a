import sim { always }
import test_tabs { css, open_tab, wait }

import ../helpers { number_of, text_of }

with test_tabs

test "the strip has a mark for each slip that the figure counts" {
  (pressure, verdict, marks) = each(("60", "Clean|1.0", 8), ("15", "Whistle|2.0", 16))
  tab = open_tab("/")
  expect tab.count(css(".slip")) == 0
  tab.type("Pressure", pressure)
  tab.key_down("right")
  wait(1s)
  expect text_of(tab, ".headline, .rate strong") == verdict
  expect tab.count(css(".slip")) == marks

  // The marks follow the eight boxes, and the pattern repeats in each box, which is 44 wide.
  first = number_of(tab, ".slip:nth-of-type(10)", "x")
  expect (number_of(tab, ".slip:nth-of-type({10 + marks / 8})", "x") - first).is_near(44.0, 1.0)
}

test "a bow that's too light isn't told to press less as its stroke begins" {
  set_time_limit(2m)
  tab = open_tab("/")
  tab.type("Distance from the bridge", "25")
  tab.key_down("right")
  always(() => text_of(tab, ".advice strong") != "Press less.", () => wait(500ms))
  expect text_of(tab, ".headline, .advice strong") == "Whistle|Press more."
}
