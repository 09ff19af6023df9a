// Films the string, and says what each film is of.
import ../rules/bow { FrameTime }
import ../rules/moment { Moment }
import ../rules/notes { Note }
import ../rules/streak { Streak }
import ../rules/tone { Tone, judge }
import ./cello { Performer }
import ./film { Film }
import ./waveguide { Waveguide }

// A new tone has to last this many microseconds to cut in. That way the picture doesn't flicker,
// and the scrape at the end of a stroke doesn't replace the stroke.
const steady_time = 250_000

// In playback, the time that a note began tells it from the same note played again.
pub data Subject { performer: Performer, note: Note, tone: Tone?, start: Size? = none }

// The example has no subject, and only a shot from a take has a time.
pub data Shot { film: Film, subject: Subject? = none, time: Size? = none }

// Returns true if the film came to its end, and has started over.
pub fn Shot.advance(edit self, elapsed: FrameTime) -> ignorable Bool {
  @film.advance(F64(elapsed) / 1e6)
}

pub fn subject_of(filmed: Moment) -> Subject? {
  // Any moment of a note can be shown, with just the verdict that its own slips gave.
  claim (result is none) == (filmed.pose.bow.stroke() is none)
  claim if result is some(subject) {
    subject.performer == :player
      and subject.note == filmed.pose.hand.note()
      and subject.tone == judge(filmed.stretch)
  }

  bowing = try filmed.bowing
  Subject { performer: :player, note: bowing.note, tone: filmed.tone }
}

// Follows playing as it goes by.
pub type Camera { pub readonly shot: Shot, streak: Streak<Subject> }

pub fn Camera.new(take shot: Shot) -> Camera { Camera { shot, streak: Streak() } }

// The last film goes on looping after the bow is lifted, when there's time to look at it.
pub fn Camera.follow(
  edit self,
  sounding: Subject?,
  string: Waveguide,
  time: Size?,
  elapsed: FrameTime,
) {
  // A verdict cuts in exactly when it has lasted a quarter of a second.
  spec is_unbroken = sounding?.tone is not none and sounding == old @streak.value
  claim @streak.age == (if is_unbroken { old @streak.age + elapsed } else { 0 })
  claim if sounding?.tone is none { @streak.value is none } else { @streak.value == sounding }
  claim @shot.subject == (if @streak.age >= 250_000 { sounding } else { old @shot.subject })

  // A label never pairs one note's name with another's time.
  claim (@shot.subject == old @shot.subject and @shot.time == old @shot.time)
    or (@shot.subject == sounding and @shot.time == time)

  @streak.observe(if sounding?.tone is none { none } else { sounding }, elapsed)
  has_ended = @shot.advance(elapsed)
  if @streak.age < steady_time { return }
  if has_ended or sounding != @shot.subject {
    @shot = Shot { film: Film(string), subject: sounding, time }
  }
}
