// What each key does.
import ../rules/hand { Finger }
import ../rules/notes { CelloString, Note, highest_stop }
import ./player { Driver }

const pressure_step = 5

// A pointer gives a slider the focus too, but only Tab asks for it to have the keys.
var is_slider_pressed = false

table arrow_for(code: Str) -> Driver? {
  "ArrowRight" => :arrow(1)
  "ArrowLeft"  => :arrow(-1)
  else         => none
}

// Each string has a row, which is named as on a US keyboard. The keys go by their places, so the
// rows stay straight on any other.
table row_of(string: CelloString) -> Str {
  :a => "12345678"
  :d => "QWERTYUI"
  :g => "ASDFGHJK"
  :c => "ZXCVBNM,"
}

pub fn cap_of(note: Note) -> Text { "{Char(row_of(note.string)[note.stop])}" }

fn code_of(note: Note) -> Text {
  cap = cap_of(note)
  if cap == "," { "Comma" } else if note.string == :a { "Digit{cap}" } else { "Key{cap}" }
}

fn finger_for(code: Str) -> Finger? {
  for string in CelloString.all {
    for stop in 0..=highest_stop {
      note = Note { string, stop }
      if code_of(note) == code { return Finger { note, holder: :keyboard } }
    }
  }

  none
}

pub fn press(event: KeyEvent) {
  // A Mac doesn't report the keys that come up while Command is down.
  if event.meta { player.interrupt() }
  if event.ctrl or event.alt or event.meta { return }
  if event.key == "Tab" { @is_slider_pressed = false }
  player.set_slow(event.shift)
  if finger_for(event.code) is some(finger) {
    if not event.repeat { player.press(finger) }
  } else if arrow_for(event.code) is some(arrow) {
    if not event.repeat { player.take_bow(arrow) }
  } else if event.code == "ArrowUp" {
    player.change_pressure(pressure_step)
  } else if event.code == "ArrowDown" {
    player.change_pressure(-pressure_step)
  } else {
    return
  }

  event.prevent_default()
}

pub fn release(event: KeyEvent) {
  player.set_slow(event.shift)
  if finger_for(event.code) is some(finger) { player.lift(finger) }
  if arrow_for(event.code) is some(arrow) { player.release_bow(arrow) }
}

pub fn notice_slider_press() { @is_slider_pressed = true }

// Lets a key go either to the slider that has the focus or on to `press`, and never to both.
pub fn press_in_slider(event: KeyEvent) {
  if @is_slider_pressed { event.prevent_default() } else { event.stop_propagation() }
}
