import test_tabs { BrowserTab, css, open_tab, wait }

import ../helpers { stroke, text_of }

with test_tabs

fn place_of(tab: BrowserTab, pace: Str, tone: Str) -> Text? {
  tab.attribute(css("[data-pace={pace}] .mark[data-tone={tone}]"), "transform")
}

test "each tone is marked where it was played, and only singing is counted" {
  set_time_limit(2m)
  tab = open_tab("/")
  expect text_of(tab, ".found") == "0 combinations" and tab.is_disabled("Clear")
  stroke(tab, "right", 1s)
  tab.type("Pressure", "100")
  stroke(tab, "left", 700ms)
  tab.type("Pressure", "20")
  tab.type("Distance from the bridge", "30")
  stroke(tab, "left", 700ms)

  expect place_of(tab, "medium", "clean") == "translate(42 64)"
  expect place_of(tab, "medium", "crunch") == "translate(42 0)"
  expect place_of(tab, "medium", "whistle") == "translate(0 128)"
  expect tab.attribute(css("[data-pace=fast] .cursor"), "transform") == "translate(0 128)"
  expect text_of(tab, ".found") == "1 combination"
}

test "Shift draws a slow bow, which has a chart of its own" {
  tab = open_tab("/")
  tab.type("Pressure", "45")
  tab.key_down("shift")
  stroke(tab, "right", 1s)
  expect place_of(tab, "slow", "clean") == "translate(42 80)"
  expect tab.count(css(".mark")) == 1
}

test "a cell that the bow only passes through isn't marked" {
  tab = open_tab("/")
  tab.key_down("right")
  wait(800ms)
  tab.type("Pressure", "50")
  wait(100ms)
  expect text_of(tab, ".headline, .found") == "Clean|1 combination"
}

test "the map outlasts a reload, and is only cleared after a yes" {
  tab = open_tab("/")
  stroke(tab, "right", 1s)
  tab.reload()
  tab.click("Clear")
  tab.click("Cancel")
  expect text_of(tab, ".found") == "1 combination"
  tab.click("Clear")
  tab.click("Clear the map")
  expect tab.count(css(".mark")) == 0
}

test "two tabs add to one map" {
  set_time_limit(2m)
  (first, second) = (open_tab("/"), open_tab("/"))
  second.type("Distance from the bridge", "70")
  first.key_down("right")
  stroke(second, "right", 1s)
  expect text_of(first, ".found") == "2 combinations"
  expect text_of(second, ".found") == "2 combinations"
}

test "a key that comes up behind the question isn't left down" {
  tab = open_tab("/")
  stroke(tab, "right", 1s)
  tab.key_down("e")
  tab.click("Clear")
  tab.key_up("e")
  tab.click("Cancel")
  expect text_of(tab, ".note") == "D3 147 Hz"
}
