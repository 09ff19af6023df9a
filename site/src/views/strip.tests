import sim { always }
import test_tabs { BrowserTab, css, wait }

import ../helpers {
  bow_for_forty_seconds, open_with_whole_bow, pick, play_three_tones, stroke, text_of,
}

with test_tabs

// When each of these begins and ends, on a strip that spans so many seconds.
fn times_of(tab: BrowserTab, selector: Str, seconds: F64 = 6.0) -> Text {
  strip = tab.bounding_box(css(".strip"))
  times = tab.bounding_boxes(css(selector)).map(box => {
    (from, to) = (box.x - strip.x, box.x + box.width - strip.x)
    "{(seconds * from / strip.width).to_fixed(2)}-{(seconds * to / strip.width).to_fixed(2)}"
  })

  times.join(" ").replace("-0.00-", "0.00-")
}

test "a note has no verdict at first, and is drawn as it's played" {
  set_time_limit(2m)
  tab = open_with_whole_bow()
  tab.key_down("right")
  for clean in ["0.15-1.00", "0.15-2.00"] {
    wait(1s)
    expect text_of(tab, ".bowed-note") == "D3 → down-bow"
    expect times_of(tab, ".band[data-tone=none]") == "0.00-0.15"
    expect times_of(tab, ".band:not([data-tone=none])") == clean
    expect times_of(tab, ".band[data-tone=clean]") == clean
  }
}

test "each verdict lies under the note that earned it" {
  set_time_limit(3m)
  tab = play_three_tones()
  expect text_of(tab, ".bowed-note") == "D3 → down-bow|A3 ← up-bow|G2 → down-bow"
  expect times_of(tab, ".bowed-note") == "0.00-1.00 2.00-3.00 4.00-6.00"
  expect times_of(tab, ".band[data-tone=clean]") == "0.15-1.00"
  expect times_of(tab, ".band[data-tone=whistle]") == "2.10-3.00"
  expect times_of(tab, ".band[data-tone=crunch]") == "4.10-6.00"
  expect tab.count(css(".run-out")) == 0

  // A phone has no room for the words.
  tab.resize(390, 844)
  expect text_of(tab, ".bowed-note") == "D3 →|A3 ←|G2 → down-bow"
}

test "a finger behind the highest begins no note, and the bow runs out at the end of the last" {
  set_time_limit(2m)
  tab = open_with_whole_bow()
  for (key, time) in [("right", 700ms), ("t", 500ms), ("e", 400ms)] {
    tab.key_down(key)
    wait(time)
  }

  tab.key_up("t")
  wait(1400ms)
  expect text_of(tab, ".bowed-note") == "D3 →|F♯3 → down-bow|E3 → down-bow"
  expect times_of(tab, ".bowed-note") == "0.00-0.70 0.70-1.60 1.60-2.55"
  expect times_of(tab, ".run-out").cut('-').1 == "2.55"
  expect text_of(tab, ".summary") == "3 of 3 notes sang. There’s nothing to correct."
}

test "up goes to the middle of the next note, and stays put in the last" {
  set_time_limit(3m)
  tab = play_three_tones(rest: 500ms)
  pick(tab, 0.3)
  tab.press_in("Hear it again", "tab")
  for (key, picked) in [
    ("up", "A3 up-bow at 2.0 s"),
    ("up", "G2 down-bow at 4.0 s"),
    ("up", "G2 down-bow at 4.0 s"),
    ("left", "G2 down-bow at 3.9 s"),
    ("left", "G2 down-bow at 3.8 s"),
    ("left", "G2 down-bow at 3.7 s"),
    ("up", "G2 down-bow at 3.7 s"),
  ] {
    tab.press(key)
    expect text_of(tab, ".picked p").cut_text(". ").0 == picked
  }
}

test "Page Up and Page Down go by notes, and a picked rest is heard from the note after it" {
  set_time_limit(3m)
  tab = open_with_whole_bow()
  stroke(tab, "right", 1s)
  wait(450ms)
  tab.press("1")
  stroke(tab, "left", 1s)
  tab.press_in("Hear it again", "tab")
  for (key, picked) in [
    ("pageup", "D3 down-bow at 0.5 s"),
    ("pageup", "A3 up-bow at 2.0 s"),
    ("pagedown", "D3 down-bow at 0.5 s"),
  ] {
    tab.press(key)
    expect text_of(tab, ".picked p").cut_text(". ").0 == picked
  }

  pick(tab, 1.2)
  expect text_of(tab, ".picked p").cut_text(". ").0 == "A rest at 1.2 s"
  always(
    () => text_of(tab, ".note") == "A3 220 Hz",
    () => {
      tab.click("Hear it again")
      wait(500ms)
      expect text_of(tab, ".playback-sign, .speed b") == "Playback of your take|25 cm/s"
      wait(700ms)
    },
  )

  expect tab.is_visible("Hear it again")
}

test "forty seconds of bowing leave the last thirty" {
  set_time_limit(5m)
  tab = bow_for_forty_seconds(fingered_strokes: 4)
  expect text_of(tab, ".duration, .summary strong") == "30.0 s|15 of 15 notes sang."
  expect tab.texts(css(".bowed-note b")) == List.filled(15, "D3")
  expect times_of(tab, ".bowed-note", seconds: 30.0)
    == List.filled_by(15, i => "{2 * i}.00-{2 * i + 2}.00").join(" ")
}
