import sim { always }
import test_tabs { becomes_true, css, open_tab, wait }

import ../helpers { open_with_whole_bow, press_slider, six_cm, stage, stroke, text_of }

with test_tabs

test "a second of singing passes the first lesson, and a later visit starts at the second" {
  set_time_limit(2m)
  tab = open_tab("/")
  stroke(tab, "left", 1s)
  expect not tab.is_visible("You did it.")
  stroke(tab, "right", 2s)
  expect tab.is_visible("You did it.")
  tab.click("Next: Make it whistle")
  stroke(tab, "left", 2s)
  expect not tab.is_visible("You did it.")
  tab.reload()
  expect text_of(tab, ".lesson h2, .step") == "Make it whistle|✓|2|3|4|5|6|7|8|9"
}

test "a tune shows its keys, moves on as each note sings, and can be played again" {
  set_time_limit(2m)
  tab = open_tab("/")
  tab.click("Cross the strings")
  expect text_of(tab, ".tune li") == "C Z|G A|D Q|A 1"
  for played, key in ["Z", "A", "Q", "1"] {
    expect tab.count(css(".played")) == played
    expect text_of(tab, ".next small, .wanted small") == "{key}|{key}"
    tab.press(key.lower_ascii())
    stroke(tab, if played % 2 == 0 { "right" } else { "left" }, 1s)
  }

  expect tab.is_visible("You did it.")
  tab.click("Again")
  expect text_of(tab, ".next") == "C Z"
}

test "a note that turns rough and recovers hasn't been played twice, until the bow turns" {
  set_time_limit(2m)
  tab = open_tab("/")
  tab.click("Twinkle, Twinkle")
  tab.point_at(stage(), 20.0, six_cm)
  tab.key_down("right")
  for (pressure, tone) in [("60", "Clean"), ("90", "Crunch"), ("60", "Clean")] {
    tab.type("Pressure", pressure)
    wait(700ms)
    expect text_of(tab, ".played b, .headline") == "D|{tone}"
  }

  tab.key_down("left")
  wait(700ms)
  expect text_of(tab, ".played b, .headline") == "D|D|Clean"
}

test "the teacher plays the lesson, and earns the player nothing" {
  set_time_limit(2m)
  tab = open_tab("/")
  tab.click("Show me")
  wait(1800ms)
  expect text_of(tab, ".headline") == "Clean"
  wait(400ms)
  expect text_of(tab, ".headline, .found") == "Bow lifted|0 combinations"
  expect tab.is_visible("Show me") and not tab.is_visible("You did it.")
}

test "the keys, the wheel and the sliders can't spoil the teacher's playing" {
  set_time_limit(2m)
  tab = open_tab("/")
  tab.set_frame_rate(20)
  tab.click("Show me")
  wait(500ms)
  always(
    () => text_of(tab, ".pressure b, .distance b, .headline") == "60%|6.5 cm|Clean",
    () => {
      for _ in 0..7 { tab.press("up") }
      tab.scroll_by(stage(), 0.0, -200.0)
      for gauge in ["pressure", "distance"] { press_slider(tab, gauge, 0.1) }
      wait(1300ms)
    },
  )

  wait(400ms)
  expect text_of(tab, ".pressure b, .distance b, .headline") == "60%|6.5 cm|Bow lifted"
  tab.press("up")
  expect text_of(tab, ".pressure b, .distance b") == "65%|6.5 cm"
}

test "the teacher stops for the button, a finger, the pointer or another lesson" {
  tab = open_tab("/")
  tab.click("Ode to Joy")
  tab.click("Show me")
  expect text_of(tab, ".note") == "F♯3 185 Hz"
  tab.click(each("Stop", "D3 on the D string", stage(), "Climb a scale"))
  wait(800ms)
  expect text_of(tab, ".note, .headline") == "D3 147 Hz|Bow lifted"
}

test "taking the bow from the teacher starts the count again, even in the same direction" {
  set_time_limit(2m)
  (lesson, tone) =
    each(("Climb a scale", "Clean"), ("Make it whistle", "Whistle"), ("Make it crunch", "Crunch"))
  tab = open_tab("/")
  tab.set_frame_rate(20)
  tab.click(lesson)
  tab.click("Show me")
  wait(650ms)
  expect text_of(tab, ".headline") == tone
  tab.key_down("right")
  wait(120ms)
  earned = css(".mark, .played, progress:not([value='0'])")
  expect tab.count(earned) == 0
  expect text_of(tab, ".headline") == "Listening…"
  expect becomes_true(1s, () => tab.count(earned) > 0)
}

test "each lesson leaves the teacher's pressure and distance, and the player's vibrato" {
  set_time_limit(3m)
  tab = open_tab("/")
  tab.set_frame_rate(20)
  for (lesson, settings) in [
    ("Make it whistle", "20%|3.5 cm"),
    ("Make it crunch", "90%|7.0 cm"),
    ("Save your bow", "45%|6.0 cm"),
    ("Sing by the bridge", "70%|3.5 cm"),
  ] {
    for button in [lesson, "Show me"] { tab.click(button) }
    wait(500ms)
    if lesson == "Make it whistle" { tab.click("Vibrato") }
    expect tab.is_visible("Stop") and becomes_true(5s, () => tab.is_visible("Show me"))
    expect text_of(tab, ".pressure b, .distance b") == settings and not tab.is_checked("Vibrato")
  }

  expect tab.is_visible(css(".promise")) and text_of(tab, ".found") == "0 combinations"
}

const all_but_the_first = `{"passed":["whistle","crunch","long_bow","near_bridge","open_strings","scale","twinkle","ode_to_joy"]}`

test "a visit opens the first lesson that's left, and passing the last earns a bravo" {
  set_time_limit(2m)
  tab = open_with_whole_bow()
  tab.store(:local, "lessons", all_but_the_first)
  tab.reload()
  expect text_of(tab, ".lesson h2, .step") == "Make it sing|1|✓|✓|✓|✓|✓|✓|✓|✓"
  tab.point_at(stage(), 20.0, six_cm)
  stroke(tab, "right", 2s)
  expect text_of(tab, ".task p") == "Bravo! That’s all nine. The cello is yours now."
  tab.reload()
  expect text_of(tab, ".lesson h2, .step") == "Make it sing|✓|✓|✓|✓|✓|✓|✓|✓|✓"
}
