import test_tabs { BrowserTab, css, wait }

import ../helpers {
  open_with_whole_bow, pick, play_three_tones, press_slider, six_cm, stage, stroke, text_of,
}

with test_tabs

fn is_playback(tab: BrowserTab) -> Bool { tab.is_visible(css(".playback-sign")) }

test "playback starts at the picked note, and the hands, gauges, verdict and marker follow" {
  set_time_limit(3m)
  tab = play_three_tones()
  shown = ".stage .bowed, .gauge b, .note, .verdict .headline, .advice strong"
  before = text_of(tab, shown)
  pick(tab, 2.5)
  tab.click("Hear it again")
  wait(500ms)
  expect text_of(tab, shown) == "A|15%|6.0 cm|25 cm/s|11 cm|A3 220 Hz|Whistle|Press more."
  (strip, marker) = (tab.bounding_box(css(".strip")), tab.bounding_box(css(".playhead")))
  expect is_playback(tab) and (6.0 * (marker.x - strip.x) / strip.width).is_near(2.5, 0.02)
  wait(2s)
  expect text_of(tab, shown) == "G|95%|6.0 cm|25 cm/s|47 cm|G2 98 Hz|Crunch|Press less."
  wait(1500ms)
  expect not is_playback(tab) and text_of(tab, shown) == before

  tab.click("Hear it again")
  wait(500ms)
  tab.click("Stop")
  expect text_of(tab, ".stage .bowed, .pressure b") == "G|95%" and text_of(tab, shown) == before
}

test "the same light bowing sings and then whistles, every time that it's heard" {
  set_time_limit(3m)
  tab = open_with_whole_bow()
  tab.key_down("right")
  wait(500ms)
  for _ in 0..9 {
    tab.press("down")
    wait(50ms)
  }

  wait(1050ms)
  tab.key_up("right")
  wait(2s)
  stroke(tab, "left", 1500ms)
  for _ in 0..2 {
    tab.click("Hear it again")
    for (time, verdict) in [(1950ms, "Clean|1.0"), (1s, "Bow lifted|–"), (2500ms, "Whistle|2.0")] {
      wait(time)
      expect text_of(tab, ".pressure b, .headline, .rate strong") == "15%|{verdict}"
    }

    wait(100ms)
  }
}

test "hearing a take changes no mark, lesson, strip or setting" {
  set_time_limit(3m)
  tab = open_with_whole_bow()
  stroke(tab, "right", 2s)
  for button in ["Clear", "Clear the map", "Again", "F♯3 on the D string", "Vibrato"] {
    tab.click(button)
  }

  tab.type("Pressure", "30")
  strip = tab.bounding_boxes(css(".band, .bowed-note"))
  shown = ".pressure b, .distance b, .note, .key[aria-pressed=true] b, .headline"
  tab.click("Hear it again")
  tab.press("up")
  press_slider(tab, "distance", 0.1)
  tab.point_at(stage(), 300.0, six_cm)  // A hover isn't bowing, so playback goes on.
  wait(1900ms)
  expect text_of(tab, shown) == "60%|6.0 cm|D3 147 Hz|Clean" and tab.is_checked("Vibrato")
  wait(500ms)
  expect text_of(tab, shown) == "30%|6.0 cm|F♯3 185 Hz|F♯|Bow lifted"
    and not tab.is_checked("Vibrato")
  expect tab.count(css(".mark")) == 0 and tab.attribute(css("progress"), "value") == "0"
  expect tab.bounding_boxes(css(".band, .bowed-note")) == strip
}

test "whatever ends playback does so at once, with the player's own settings back first" {
  set_time_limit(3m)
  (ending, after) = each(
    ("arrow", "30%|B3 247 Hz|Bow at rest"),
    ("pointer", "30%|B3 247 Hz|Bow at rest"),
    ("finger", "30%|B3 247 Hz|Bow lifted"),
    ("other tab", "30%|B3 247 Hz|Bow lifted"),
    ("C4 on the A string", "30%|C4 262 Hz|Bow lifted"),
    ("Show me", "60%|D3 147 Hz|Bow at rest"),
  )
  tab = open_with_whole_bow()
  stroke(tab, "right", 600ms)
  tab.click("B3 on the A string")
  tab.type("Pressure", "30")
  tab.click("Hear it again")
  wait(300ms)
  match ending {
    "arrow" => tab.key_down("right")
    "pointer" => tab.finger_down(stage(), 400.0, six_cm)
    "finger" => tab.key_down("2")
    "other tab" => {
      tab.hide()
      tab.show()
    }
    else => tab.click(ending)
  }

  expect not is_playback(tab) and text_of(tab, ".pressure b, .note, .headline") == after
}

test "Help, Clear and the Command key end playback, and leave the take and the map alone" {
  set_time_limit(3m)
  ending = each("Help", "Clear", "Command")
  tab = open_with_whole_bow()
  stroke(tab, "right", 2s)
  tab.type("Pressure", "30")
  kept = ".found, .duration, .summary, .bowed-note"
  before = text_of(tab, kept)
  tab.click("Hear it again")
  expect text_of(tab, ".pressure b") == "60%"
  wait(500ms)
  if ending == "Command" { tab.key_down("meta") } else { tab.click(ending) }
  if ending != "Command" {
    tab.click(if ending == "Help" { "Back to the cello" } else { "Cancel" })
  }

  expect not is_playback(tab) and text_of(tab, ".pressure b, .found") == "30%|1 combination"
  expect text_of(tab, kept) == before
}

test "playback takes the bow from a key or the teacher, and ends the take" {
  set_time_limit(3m)
  is_taught = each(false, true)
  tab = open_with_whole_bow()
  tab.key_down("right")
  wait(600ms)
  if is_taught { tab.click("Show me") }
  tab.click("Hear it again")
  wait(700ms)
  expect text_of(tab, ".headline, .duration") == "Bow lifted|0.6 s"
  tab.key_up("right")
  stroke(tab, "right", 500ms)
  expect text_of(tab, ".duration") == "0.5 s"
}
