// The left hand: which fingers are down, and which note they make.
import ./notes { CelloString, Note, Stop }

// What keeps a finger down. A mouse can't hold a note and bow at once, so its click pins one.
pub type Holder = keyboard | touch(id: Int) | pin | teacher

pub data Finger { note: Note, holder: Holder }

pub type Hand {
  // These are in the order that they came down.
  pub readonly fingers: List<Finger>,
  pub readonly bowed_string: CelloString,
}
  // The bow is on the string of the newest finger.
  claim if @fingers.last() is some(newest) { @bowed_string == newest.note.string }

pub fn Hand.new() -> Hand { Hand { fingers: [], bowed_string: :d } }

// Where a string is stopped.
pub fn Hand.stop_on(self, string: CelloString) -> Stop {
  // No finger on this string is higher, and unless the string is open, one is just there.
  claim every finger in @fingers { finger.note.string != string or finger.note.stop <= result }
  claim result == 0 or any finger in @fingers { finger.note == Note { string, stop: result } }

  var highest: Stop = 0
  for finger in @fingers {
    if finger.note.string == string and finger.note.stop > highest { highest = finger.note.stop }
  }

  highest
}

// The note that the bow plays.
pub fn Hand.note(self) -> Note {
  claim result.string == @bowed_string and result.stop == @stop_on(@bowed_string)

  Note { string: @bowed_string, stop: @stop_on(@bowed_string) }
}

pub fn Hand.is_holding(self, note: Note) -> Bool { @fingers.any(finger => finger.note == note) }

pub fn Hand.press(edit self, finger: Finger) {
  claim @fingers == (if old @fingers.has(finger) { old @fingers } else { old @fingers + [finger] })

  if @fingers.has(finger) { return }
  @fingers.push(finger)
  @bowed_string = finger.note.string
}

// When the last finger lifts, the bow stays where it is, and plays the open string.
pub fn Hand.lift(edit self, finger: Finger) {
  claim @fingers == (old @fingers).filter(other => other != finger)
  claim if @fingers.is_empty() { @bowed_string == old @bowed_string }

  @fingers.retain(other => other != finger)
  if @fingers.last() is some(newest) { @bowed_string = newest.note.string }
}

pub fn Hand.lift_all(edit self) {
  claim @fingers.is_empty() and @bowed_string == old @bowed_string

  @fingers.clear()
}

pub fn Hand.lift_unpinned(edit self) {
  claim @fingers == (old @fingers).filter(finger => finger.holder == :pin)

  @fingers.retain(finger => finger.holder == :pin)
  if @fingers.last() is some(newest) { @bowed_string = newest.note.string }
}

// A finger that lands behind the highest, or on another string, never changes a string's note.
pub proof fn other_fingers_are_not_heard(hand: Hand, finger: Finger, string: CelloString) {
  require finger.note.string != string or finger.note.stop <= hand.stop_on(string)
  claim after_pressing(hand, finger).stop_on(string) == hand.stop_on(string)
}

fn after_pressing(take hand: Hand, finger: Finger) -> Hand {
  hand.press(finger)
  hand
}
