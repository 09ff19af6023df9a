import test_tabs { BrowserTab, css, wait }

import ../helpers {
  bow_for_forty_seconds, number_of, open_with_whole_bow, pick, play_three_tones, stroke, text_of,
}

with test_tabs

const live_g = "Your G2, 196 times slower|crunch|down"
const picked_d = "Your D3 at 0.8 s, 294 times slower|clean|down"
const picked_a = "Your A3 at 2.5 s, 440 times slower|whistle|up"

// The label, the color and the bow's direction. A down-bow's arrow is at the top of the hair.
fn film_of(tab: BrowserTab) -> Text {
  tone = tab.attribute(css(".slow-motion"), "data-tone") else "none"
  arrow = tab.attribute(css(".slow-motion .arrow"), "d") else panic("the bow has an arrow")
  "{text_of(tab, ".subject")}|{tone}|{if arrow.contains(" 4 l") { "down" } else { "up" }}"
}

// What's showing in the very next frame.
fn film_at(tab: BrowserTab, seconds: F64) -> Text {
  pick(tab, seconds)
  wait(50ms)
  film_of(tab)
}

// How many times the string is seen to let go in four seconds, which is two vibrations.
fn count_slips(tab: BrowserTab) -> Int {
  var slips = 0, was_slipping = text_of(tab, ".hold") == "slipping"
  for _ in 0..80 {
    wait(50ms)
    is_slipping = text_of(tab, ".hold") == "slipping"
    if is_slipping and not was_slipping { slips += 1 }
    was_slipping = is_slipping
  }

  slips
}

test "a picked moment shows at once, loops with its own slips, and changes nothing" {
  set_time_limit(3m)
  tab = play_three_tones()
  others = ".gauge b, .note, .duration, .summary, .bowed-note, .lesson, .map header"
  before = (text_of(tab, others), tab.stored(:local, "map"))
  expect film_of(tab) == live_g
  expect film_at(tab, 2.5) == picked_a
  expect text_of(tab, ".slow-motion .caption").starts_with("The hair can’t hold on")
  wait(10s)
  expect count_slips(tab) == 4 and film_of(tab) == picked_a
  expect film_at(tab, 0.8) == picked_d and count_slips(tab) == 2
  expect text_of(tab, ".pressure b") == "95%"
  expect (text_of(tab, others), tab.stored(:local, "map")) == before
}

test "the live film comes back for a rest, or when the pick is dropped" {
  set_time_limit(3m)
  tab = play_three_tones()
  expect film_at(tab, 0.8) == picked_d
  expect film_at(tab, 1.5) == live_g
  expect film_at(tab, 2.5) == picked_a
  tab.click("Drop the pick")
  wait(50ms)
  expect film_of(tab) == live_g

  // Playing on drops it too.
  expect film_at(tab, 0.8) == picked_d
  stroke(tab, "left", 100ms)
  expect film_of(tab) == live_g
}

test "the keys and a moving touch show each moment's own finger, distance and verdict" {
  set_time_limit(3m)
  tab = open_with_whole_bow()
  tab.click("Vibrato")
  tab.type("Distance from the bridge", "69")
  tab.key_down("i")
  stroke(tab, "right", 1s)
  tab.key_up("i")
  tab.type("Distance from the bridge", "46")
  stroke(tab, "left", 1s)

  strip = css(".strip")
  tab.press_in(strip, "home")
  wait(50ms)
  expect film_of(tab) == "Your A3 at 0.0 s, 440 times slower|none|down"
  expect text_of(tab, ".slow-motion .caption").starts_with("There’s no verdict here.")

  // The string is 324 wide, and the bridge is at 338.
  width = tab.bounding_box(strip).width
  tab.finger_down(strip, width * 0.7 / 6.0, 20.0)
  wait(50ms)
  expect film_of(tab) == "Your A3 at 0.7 s, 440 times slower|clean|down"
  expect number_of(tab, ".finger", "cx") == 121.8 and number_of(tab, ".hold circle", "cx") == 305.6
  tab.finger_move(strip, width * 1.8 / 6.0, 20.0)
  wait(50ms)
  expect film_of(tab) == "Your D3 at 1.8 s, 294 times slower|clean|up"
  expect tab.count(css(".finger")) == 0 and number_of(tab, ".hold circle", "cx") == 316.4
}

test "a pick in a full take goes by the thirty seconds that are kept" {
  set_time_limit(5m)
  tab = bow_for_forty_seconds(fingered_strokes: 7)
  wait(100ms)
  pick(tab, 1.0, span: 30.0)
  wait(100ms)
  expect film_of(tab) == "Your F♯3 at 1.0 s, 370 times slower|clean|up"
  expect tab.count(css(".finger")) == 1
}

// Each film that shows in so long, in turn.
fn films_for(tab: BrowserTab, time: Duration) -> List<Text> {
  var films: List<Text> = [film_of(tab)]
  for _ in 0..time.ms() / 100 {
    wait(100ms)
    film = film_of(tab)
    if films.last() != film { films.push(film) }
  }

  films
}

test "playback shows each note in turn, and then the pick again, or else the live film" {
  set_time_limit(4m)
  tab = play_three_tones()
  expect film_at(tab, 0.8) == picked_d
  tab.click("Hear it again")

  // The verdicts begin at 0.15, 2.1 and 4.1 seconds, so the last two cuts fall between tenths.
  expect films_for(tab, 6300ms) == [
    picked_d,
    "Your D3 at 0.4 s, 294 times slower|clean|down",
    "Your A3 at 2.4 s, 440 times slower|whistle|up",
    "Your G2 at 4.3 s, 196 times slower|crunch|down",
    picked_d,
  ]

  // A pick that's made meanwhile waits its turn.
  tab.click("Hear it again")
  wait(600ms)
  expect film_at(tab, 2.5) == "Your D3 at 0.4 s, 294 times slower|clean|down"
  tab.click("Stop")
  expect film_of(tab) == picked_a
  tab.click("Hear it again")
  wait(600ms)
  tab.click("Drop the pick")
  expect films_for(tab, 100ms) == ["Your A3 at 2.4 s, 440 times slower|whistle|up"]
  tab.click("Stop")
  expect film_of(tab) == live_g
}

test "in playback a repeated note cuts in, and one that's too short doesn't" {
  set_time_limit(3m)
  tab = open_with_whole_bow()
  for (arrow, time) in [("right", 950ms), ("right", 950ms), ("left", 300ms)] {
    stroke(tab, arrow, time)
  }

  tab.click("Hear it again")
  expect films_for(tab, 2500ms)
    == ["", " at 0.4 s", " at 1.4 s", ""].map(time => "Your D3{time}, 294 times slower|clean|down")
}

test "the teacher takes over from a pick, which then comes back" {
  set_time_limit(4m)
  tab = play_three_tones()
  teachers = "Teacher’s D3, 294 times slower|clean|down"
  expect film_at(tab, 2.5) == picked_a
  tab.click("Show me")
  expect films_for(tab, 2500ms) == [picked_a, teachers, picked_a]
  tab.click("Show me")
  wait(1s)
  tab.click("Hear it again")
  expect films_for(tab, 600ms) == [teachers, "Your A3 at 2.4 s, 440 times slower|whistle|up"]

  // The teacher's is now the latest live film.
  tab.click("Stop")
  expect film_at(tab, 1.5) == teachers
}
