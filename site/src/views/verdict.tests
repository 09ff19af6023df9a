import test_tabs { css, open_tab, wait }

import ../helpers { text_of }

with test_tabs

test "the strip has a mark for each slip that the figure counts" {
  (pressure, verdict, marks) = each(("60", "Clean|1.0", 8), ("15", "Whistle|2.0", 16))
  tab = open_tab("/")
  expect tab.count(css(".slip")) == 0
  tab.type("Pressure", pressure)
  tab.key_down("right")
  wait(1s)
  expect text_of(tab, ".headline, .rate strong") == verdict
  expect tab.count(css(".slip")) == marks
}
