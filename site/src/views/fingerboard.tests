import test_tabs { css, open_tab, wait }

import ../helpers { six_cm, stage, stroke, text_of }

with test_tabs

test "each row of keys is a string, from its open note up" {
  (key, note) = each(
    ("z", "C2 65 Hz"),
    (",", "G2 98 Hz"),
    ("d", "A2 110 Hz"),
    ("t", "F♯3 185 Hz"),
    ("8", "E4 330 Hz"),
  )
  tab = open_tab("/")
  tab.key_down(key)
  expect text_of(tab, ".note") == note
  expect text_of(tab, ".sounding small") == key.upper_ascii()
}

test "on every string, each key is heard over those behind it, and under those above" {
  set_time_limit(2m)
  (keys, names) = each(
    ("zxcvbnm,", ["C2", "C♯2", "D2", "E♭2", "E2", "F2", "F♯2", "G2"]),
    ("asdfghjk", ["G2", "A♭2", "A2", "B♭2", "B2", "C3", "C♯3", "D3"]),
    ("qwertyui", ["D3", "E♭3", "E3", "F3", "F♯3", "G3", "A♭3", "A3"]),
    ("12345678", ["A3", "B♭3", "B3", "C4", "C♯4", "D4", "E♭4", "E4"]),
  )
  tab = open_tab("/")
  var held = List<Int>()
  for stop in [1, 0, 5, 2, 7, 4, 6, 3, 7, 6, 5, 4, 1, 3, 0, 2] {
    key = "{Char(keys[stop])}"
    if held.has(stop) {
      tab.key_up(key)
      held.retain(other => other != stop)
    } else {
      tab.key_down(key)
      held.push(stop)
    }

    expect text_of(tab, ".note").cut(' ').0 == names[held.max() else 0]
  }
}

test "only the highest held finger sounds, and the others take over as it lifts" {
  tab = open_tab("/")
  tab.key_down("y")
  tab.key_down("e")
  expect text_of(tab, ".key[aria-pressed=true] b") == "E|G"
  expect text_of(tab, ".note, .sounding b") == "G3 196 Hz|G"
  tab.key_up("y")
  expect text_of(tab, ".note") == "E3 165 Hz"
  tab.key_up("e")
  expect text_of(tab, ".note") == "D3 147 Hz"
}

test "a lower finger leaves a clean note alone, and a higher one is judged afresh" {
  set_time_limit(2m)
  tab = open_tab("/")
  tab.key_down("t")
  tab.key_down("right")
  wait(600ms)
  tab.key_down("e")
  wait(50ms)
  expect text_of(tab, ".headline") == "Clean"
  tab.key_down("y")
  wait(50ms)
  expect text_of(tab, ".headline") == "Listening…"
  wait(300ms)
  expect text_of(tab, ".headline") == "Clean"
}

test "a click pins a finger, and moves or lifts the one that's pinned" {
  tab = open_tab("/")
  tab.click("D4 on the A string")
  expect text_of(tab, ".note") == "D4 294 Hz"
  expect text_of(tab, ".stage .bowed") == "A"
  tab.click("B3 on the A string")
  expect text_of(tab, ".note") == "B3 247 Hz"
  tab.click("B3 on the A string")
  expect text_of(tab, ".note") == "A3 220 Hz"
}

test "one thumb holds a note while the other has the bow" {
  tab = open_tab("/")
  tab.finger_down("E3 on the D string", 20.0, 10.0)
  tab.finger_down(stage(), 400.0, six_cm, finger: 2)
  expect text_of(tab, ".note, .headline") == "E3 165 Hz|Bow at rest"
  tab.finger_up()
  expect text_of(tab, ".note, .headline") == "D3 147 Hz|Bow at rest"
  tab.finger_up(finger: 2)
  tab.tap("A2 on the G string")
  expect text_of(tab, ".note") == "G2 98 Hz"
}

test "no finger is left down by a shortcut, or by leaving the tab" {
  tab = open_tab("/")
  tab.press("ctrl+c")
  expect text_of(tab, ".note") == "D3 147 Hz"
  tab.key_down("e")
  tab.hide()
  tab.show()
  expect tab.count(css(".key[aria-pressed=true]")) == 0
}

test "a pinned finger is still there after reading the help" {
  tab = open_tab("/")
  tab.click("E3 on the D string")
  tab.click("Help")
  tab.click("Back to the cello")
  expect text_of(tab, ".note") == "E3 165 Hz"
}

type Interruption = help | question | other_tab | command_key

test "an interruption lets go of the keys and the bow, and leaves the pin" {
  set_time_limit(2m)
  interruption = Interruption.all[each(0..Interruption.all.size)]
  tab = open_tab("/")
  if interruption == :question { stroke(tab, "left", 700ms) }
  tab.click("E3 on the D string")
  tab.key_down("y")
  tab.key_down("right")
  match interruption {
    :help => for button in ["Help", "Back to the cello"] { tab.click(button) }
    :question => for button in ["Clear", "Cancel"] { tab.click(button) }
    :other_tab => {
      tab.hide()
      tab.show()
    }
    :command_key => tab.press("meta+c")
  }

  expect text_of(tab, ".note, .key[aria-pressed=true] b") == "E3 165 Hz|E"
  expect tab.count(css(".lifted")) == 1
}

test "an interrupted teacher leaves no finger down" {
  tab = open_tab("/")
  tab.click("E3 on the D string")
  for button in ["Ode to Joy", "Show me", "Help", "Back to the cello"] { tab.click(button) }
  expect text_of(tab, ".note, .key[aria-pressed=true] b") == "D3 147 Hz"
}

test "a key chooses its string even after a click on another" {
  tab = open_tab("/")
  tab.click(each("B3 on the A string", css(".letter", text: "A")))
  expect text_of(tab, ".stage .bowed") == "A"
  tab.press("z")
  expect text_of(tab, ".note") == "C2 65 Hz"
}

test "a held key stays down while the mouse goes from a slider to the cello" {
  tab = open_tab("/")
  tab.focus("Pressure")
  tab.key_down("e")
  tab.click(stage())
  expect text_of(tab, ".note") == "E3 165 Hz"
  tab.key_up("e")
  expect text_of(tab, ".note") == "D3 147 Hz"
}
