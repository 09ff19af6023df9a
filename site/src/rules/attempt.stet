// How far the player has come in one lesson.
import ./bow { Distance, FrameTime }
import ./lessons { Goal }
import ./notes { Note }
import ./streak { Streak }
import ./tone { Tone }

// A tune's note counts once it has been clean for this many microseconds.
const note_time = 50_000

pub data Playing { note: Note, tone: Tone, distance: Distance }

pub type Attempt {
  pub readonly goal: Goal,
  // This counts microseconds for a tone that's to be held, and notes for a tune.
  pub readonly progress: Int = 0,
  pitch: Streak<Int> = Streak(),
}

pub fn Attempt.new(take goal: Goal) -> Attempt { Attempt { goal } }

fn Attempt.needed(self) -> Int {
  match @goal {
    :hold(_, seconds, _) => seconds * 1_000_000
    :tune(notes) => notes.size
  }
}

pub fn Attempt.is_done(self) -> Bool { @progress >= @needed() }

pub fn Attempt.percent(self) -> Int {
  if @is_done() { 100 } else { 100 * @progress / @needed() }
}

pub fn Attempt.next_note(self) -> Note? {
  :tune(notes) = @goal else return none
  notes.get(@progress)
}

pub fn Attempt.observe(edit self, playing: Playing?, elapsed: FrameTime) {
  if @is_done() { return }
  match @goal {
    :hold(tone, _, within) => {
      fits = playing is some(now) and now.tone == tone and now.distance <= within
      @progress = if fits { @progress + elapsed } else { 0 }
    }
    :tune(notes) => {
      // One long note only counts once, so a repeated note has to be bowed again.
      age_before = @pitch.age
      @pitch.observe(clean_pitch(playing), elapsed)
      is_new = age_before < note_time <= @pitch.age
      if is_new and @pitch.value == notes[@progress].pitch() { @progress += 1 }
    }
  }
}

fn clean_pitch(playing: Playing?) -> Int? {
  now = try playing
  if now.tone == :clean { now.note.pitch() } else { none }
}
