// Finds places in a take, by their time from its start.
import ./moment { Moment, length_of }
import ./runs { notes_of }
import ./slips { sample_rate }

const stride = sample_rate / 10

// Which moment was sounding at this time.
pub fn index_at(moments: [Moment], time: Size) -> Int? {
  claim match result {
    some(i) =>
      0 <= i < moments.size and length_of(moments[..i]) <= time < length_of(moments[..i + 1])
    none => time >= length_of(moments)
  }

  var end = 0
  for i, current in moments {
    end += current.length()
    if time < end { return i }
  }

  none
}

// When the note at this time began. For a rest, that's the next note.
pub fn start_of_note(moments: [Moment], time: Size) -> Size? {
  notes_of(moments)
    .first_where(run => run.value is not none and time < run.start + run.length)?.start
}

// A fine step goes to the very next moment, so that the keyboard can reach every one.
pub type Step =
  | back(is_fine: Bool)
  | ahead(is_fine: Bool)
  | previous_note
  | next_note
  | first
  | last

// With nothing picked, steps go from the take's start, and the next note is its first.
pub fn step_from(moments: [Moment], picked: Size?, step: Step) -> Size {
  require (picked else 0) < length_of(moments)
  claim result < length_of(moments)

  time = picked else 0
  at = index_at(moments, time) else panic("the time is within the take")
  notes = notes_of(moments).filter(run => run.value is not none)
  last = length_of(moments) - 1
  goal = match step {
    :back(is_fine) => if is_fine { length_of(moments[..at]) - 1 } else { time - stride }
    :ahead(is_fine) => if is_fine { length_of(moments[..at + 1]) } else { time + stride }
    :previous_note => notes.last_where(run => run.end <= at)?.middle() else time
    :next_note => notes.first_where(run => picked is none or run.first > at)?.middle() else time
    :first => 0
    :last => last
  }

  goal.clamp(0, last)
}
