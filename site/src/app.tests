import test_tabs { css, open_tab }

import ./helpers { stage, text_of }

with test_tabs

test "the first screen says what to do, until it has been done" {
  tab = open_tab("/")
  expect tab.is_visible(css(".invitation"))
  tab.click(stage())
  expect not tab.is_visible(css(".invitation"))
}

test "opening the help lets go of the cello, and keys play nothing until it's closed" {
  tab = open_tab("/")
  tab.key_down("right")
  tab.click("Help")
  tab.key_down("e")
  tab.click("Back to the cello")
  expect text_of(tab, ".note, .headline") == "D3 147 Hz|Bow lifted"
}
