// The cello's four strings, and the notes that lie along them.

// A pitch counts semitones as MIDI does, so that middle C is 60.
pub table CelloString | letter: Str | open_pitch: Int {
  c                   | "C"         | 36
  g                   | "G"         | 43
  d                   | "D"         | 50
  a                   | "A"         | 57
}

pub const highest_stop = 7

// How many semitones a finger raises its string. Stop 0 is the open string.
pub type Stop = Int where 0 <= it <= highest_stop

pub data Note { string: CelloString, stop: Stop = 0 }

const letters: List<Text> = ["C", "C♯", "D", "E♭", "E", "F", "F♯", "G", "A♭", "A", "B♭", "B"]

pub fn Note.pitch(self) -> Int { @string.open_pitch + @stop }

pub fn Note.letter(self) -> Text { letters[@pitch() % 12] }

// The letter and the octave, as in "F♯3".
pub fn Note.name(self) -> Text { "{@letter()}{@pitch() / 12 - 1}" }

pub fn Note.hertz(self) -> F64 { 440.0 * (F64(@pitch() - 69) / 12.0).exp2() }
