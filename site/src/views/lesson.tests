import test_tabs { css, open_tab }

import ../helpers { stroke, text_of }

with test_tabs

test "a second of singing passes the first lesson, and a later visit starts at the second" {
  tab = open_tab("/")
  stroke(tab, "left", 1s)
  expect not tab.is_visible("You did it.")
  stroke(tab, "right", 2s)
  expect tab.is_visible("You did it.")
  tab.click("Next: Make it whistle")
  stroke(tab, "left", 2s)
  expect not tab.is_visible("You did it.")
  tab.reload()
  expect text_of(tab, ".lesson h2, .step") == "Make it whistle|✓|2|3|4|5|6|7|8|9"
}

test "a tune shows its keys, moves on as each note sings, and can be played again" {
  tab = open_tab("/")
  tab.click("Cross the strings")
  expect text_of(tab, ".tune li") == "C Z|G A|D Q|A 1"
  for played, key in ["Z", "A", "Q", "1"] {
    expect tab.count(css(".played")) == played
    expect text_of(tab, ".next small, .wanted small") == "{key}|{key}"
    tab.press(key.lower_ascii())
    stroke(tab, if played % 2 == 0 { "right" } else { "left" }, 1s)
  }

  expect tab.is_visible("You did it.")
  tab.click("Again")
  expect text_of(tab, ".next") == "C Z"
}
