import test_tabs { css, open_tab, wait }

import ../helpers { open_with_whole_bow, play_three_tones, stroke, text_of }

with test_tabs

const one_note = "2.0 s|1 of 1 note sang. There’s nothing to correct."

test "a take outlasts a minute, a nudge and the teacher, but not a reload" {
  set_time_limit(3m)
  tab = open_with_whole_bow()
  expect tab.is_visible(css(".promise"))
  stroke(tab, "right", 2s)
  expect text_of(tab, ".promise, .duration, .summary") == one_note
  tab.set_frame_rate(1)
  wait(1m)
  tab.set_frame_rate(20)
  wait(1s)
  stroke(tab, "left", 50ms)
  expect text_of(tab, ".duration, .summary") == one_note
  for button in ["Make it crunch", "Show me"] { tab.click(button) }
  wait(2500ms)
  expect text_of(tab, ".duration, .summary") == one_note
  tab.reload()
  expect tab.is_visible(css(".promise")) and not tab.is_visible(css(".summary"))
}

test "three strokes are one take, which is replaced after a longer wait" {
  set_time_limit(3m)
  tab = play_three_tones()
  expect text_of(tab, ".duration, .summary")
    == "6.0 s|1 of 3 notes sang. The main fault was crunch, most on G2: press less."
  wait(4s)
  tab.type("Pressure", "60")
  tab.press("q")
  stroke(tab, "left", 1s)
  expect text_of(tab, ".bowed-note") == "D3 ← up-bow"
  expect text_of(tab, ".duration, .summary")
    == "1.0 s|1 of 1 note sang. There’s nothing to correct."
}

test "the teacher ends a take at once, and so do three seconds in another tab" {
  set_time_limit(2m)
  is_taught = each(true, false)
  tab = open_with_whole_bow()
  stroke(tab, "right", 2200ms)
  if is_taught {
    tab.click("Show me")
  } else {
    tab.hide()
    wait(3s)
    tab.show()
  }

  stroke(tab, if is_taught { "right" } else { "left" }, 1s)
  expect text_of(tab, ".summary strong") == "1 of 1 note sang."
}
