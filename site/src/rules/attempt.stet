// How far the player has come in one lesson.
import ./bow { Distance, FrameTime }
import ./lessons { Goal }
import ./notes { Note }
import ./streak { Streak }
import ./tone { Tone }

// A tune's note counts once it has been clean for this many microseconds.
const note_time = 50_000

// The count of slips gets a new number each time that a note is begun, by the bow or by a finger.
pub data Playing { note: Note, tone: Tone, distance: Distance, count_number: Int }

pub type Attempt {
  pub readonly goal: Goal,
  // This counts microseconds for a tone that's to be held, and notes for a tune.
  pub readonly progress: Int = 0,
  pitch: Streak<Int> = Streak(),
  // The number of the count that last moved a tune on.
  credited_count: Int? = none,
}
  claim @progress >= 0

pub fn Attempt.new(take goal: Goal) -> Attempt { Attempt { goal } }

fn Attempt.needed(self) -> Int {
  match @goal {
    :hold(_, seconds, _) => seconds * 1_000_000
    :tune(notes) => notes.size
  }
}

pub fn Attempt.is_done(self) -> Bool { @progress >= @needed() }

pub fn Attempt.percent(self) -> Int {
  if @is_done() { 100 } else { 100 * @progress / @needed() }
}

pub fn Attempt.next_note(self) -> Note? {
  :tune(notes) = @goal else return none
  notes.get(@progress)
}

pub fn Attempt.observe(edit self, playing: Playing?, elapsed: FrameTime) {
  // With no tone of the player's, a lesson comes no nearer to being passed. A pass is never undone.
  claim if playing is none { @progress <= old @progress and @is_done() == old @is_done() }
  claim @goal == old @goal and (@is_done() or not old @is_done())

  // A tone has to be held without a break, and near enough to the bridge.
  claim if not old @is_done() and @goal is :hold(tone, seconds, within) {
    is_held = playing is some(now) and now.tone == tone and now.distance <= within
    @progress == (if is_held { old @progress + elapsed } else { 0 })
      and @is_done() == (@progress >= seconds * 1_000_000)
  }

  // A tune only moves on by one note, when that note is clean.
  claim if @goal is :tune(notes) and @progress != old @progress {
    @progress == old @progress + 1
      and playing is some(now)
      and now.tone == :clean
      and notes.get(old @progress)?.pitch() == now.note.pitch()
  }

  // One long note only counts once, even if it turns rough and recovers.
  claim if @goal is :tune(_) and @progress != old @progress {
    @credited_count == playing?.count_number and @credited_count != old @credited_count
  } else {
    @credited_count == old @credited_count
  }

  if @is_done() { return }
  match @goal {
    :hold(tone, _, within) => {
      fits = playing is some(now) and now.tone == tone and now.distance <= within
      @progress = if fits { @progress + elapsed } else { 0 }
    }
    :tune(notes) => {
      @pitch.observe(clean_pitch(playing), elapsed)
      has_sung = @pitch.age >= note_time and @pitch.value == notes[@progress].pitch()
      if has_sung and playing?.count_number != @credited_count {
        @progress += 1
        @credited_count = playing?.count_number
      }
    }
  }
}

fn clean_pitch(playing: Playing?) -> Int? {
  now = try playing
  if now.tone == :clean { now.note.pitch() } else { none }
}
