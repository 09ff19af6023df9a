import test_tabs { css, wait }

import ../helpers { open_with_whole_bow, pick, play_three_tones, six_cm, stage, stroke, text_of }

with test_tabs

const one_note = "2.0 s|1 of 1 note sang. There’s nothing to correct."

test "a take outlasts a minute, a nudge and the teacher, but not a reload" {
  set_time_limit(3m)
  tab = open_with_whole_bow()
  expect tab.is_visible(css(".promise"))
  stroke(tab, "right", 2s)
  expect text_of(tab, ".promise, .duration, .summary") == one_note
  tab.set_frame_rate(1)
  wait(1m)
  tab.set_frame_rate(20)
  wait(1s)
  stroke(tab, "left", 50ms)
  expect text_of(tab, ".duration, .summary") == one_note
  for button in ["Make it crunch", "Show me"] { tab.click(button) }
  wait(2500ms)
  expect text_of(tab, ".duration, .summary") == one_note
  tab.reload()
  expect tab.is_visible(css(".promise")) and not tab.is_visible(css(".summary"))
}

test "three strokes are one take, which is replaced after a longer wait" {
  set_time_limit(3m)
  tab = play_three_tones()
  expect text_of(tab, ".duration, .summary")
    == "6.0 s|1 of 3 notes sang. The main fault was crunch, most on G2: press less."
  wait(4s)
  tab.type("Pressure", "60")
  tab.press("q")
  stroke(tab, "left", 1s)
  expect text_of(tab, ".bowed-note") == "D3 ← up-bow"
  expect text_of(tab, ".duration, .summary")
    == "1.0 s|1 of 1 note sang. There’s nothing to correct."
}

test "the teacher ends a take at once, and so do three seconds in another tab" {
  set_time_limit(2m)
  is_taught = each(true, false)
  tab = open_with_whole_bow()
  stroke(tab, "right", 2200ms)
  if is_taught {
    tab.click("Show me")
  } else {
    tab.hide()
    wait(3s)
    tab.show()
  }

  stroke(tab, if is_taught { "right" } else { "left" }, 1s)
  expect text_of(tab, ".summary strong") == "1 of 1 note sang."
}

test "a take whose only verdict has been dropped asks for longer strokes" {
  set_time_limit(5m)
  tab = open_with_whole_bow()
  tab.key_down("right")
  wait(1s)

  // The newest arrow moves the bow, so one key is enough to turn it each time.
  for turn in 0..310 {
    if turn % 2 == 0 { tab.key_down("left") } else { tab.key_up("left") }
    wait(100ms)
  }

  tab.key_up("right")
  expect text_of(tab, ".summary") == "No note had a verdict. Try longer strokes."
  wait(4s)
  tab.point_at(stage(), 30.0, six_cm)
  stroke(tab, "right", 1s)
  expect text_of(tab, ".summary") == "1 of 1 note sang. There’s nothing to correct."
}

const whistling_a =
  "A3 up-bow at 2.5 s. Whistle: press more|25 cm/s, 15% pressure, 6.0 cm from the bridge"

test "a click, a touch or the keys pick a moment, and change no setting and no mark" {
  set_time_limit(3m)
  tab = play_three_tones()
  (strip, settings) = (css(".strip"), ".gauge b, .note, .headline, .summary")
  before = (text_of(tab, settings), tab.stored(:local, "map"))
  expect text_of(tab, ".pressure b") == "95%" and before.1 is not none
  for way in ["click", "keys", "touch"] {
    match way {
      "click" => pick(tab, 2.5)
      "keys" => for key in ["up", "up", "right", "right", "left", "left"] {
        tab.press_in(strip, key)
      }
      else => {
        tab.finger_down(strip, tab.bounding_box(strip).width * 2.5 / 6.0, 20.0)
        tab.finger_up()
      }
    }

    wait(100ms)
    expect text_of(tab, ".picked p") == whistling_a
    expect tab.count(css(".sight")) == 1
    expect tab.attribute(css("[data-pace=medium] .sight"), "transform") == "translate(42 128)"
    expect (text_of(tab, settings), tab.stored(:local, "map")) == before
    tab.click("Drop the pick")
    expect tab.count(css(".picked, .sight")) == 0
  }

  pick(tab, 1.5)
  expect text_of(tab, ".picked p")
    == "A rest at 1.5 s. No verdict|0 cm/s, 60% pressure, 6.0 cm from the bridge"
  expect tab.count(css(".sight")) == 0
}

test "the arrows bow unless the keyboard has gone to the strip, and more playing drops the pick" {
  set_time_limit(2m)
  tab = open_with_whole_bow()
  stroke(tab, "right", 500ms)
  pick(tab, 5.0)
  expect text_of(tab, ".picked p:first-child") == "D3 down-bow at 0.5 s. Clean: it sang"
  stroke(tab, "right", 450ms)
  expect text_of(tab, ".duration, .picked") == "1.0 s"

  tab.focus(css(".strip"))
  stroke(tab, "right", 200ms)
  expect text_of(tab, ".duration, .picked p:first-child")
    == "1.0 s|D3 down-bow at 0.1 s. No verdict"
  expect tab.is_visible(css(".strip-keys"))
  tab.press("escape")
  stroke(tab, "right", 200ms)
  expect text_of(tab, ".duration, .picked, .strip-keys") == "1.5 s"
}
