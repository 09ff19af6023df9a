// Chooses what's shown in slow motion.
import ../physics/cello { Cello, Gesture, Performer, Report }
import ../physics/film { Film }
import ../rules/bow { FrameTime, Stroke }
import ../rules/notes { Note }
import ../rules/slips { sample_rate }
import ../rules/streak { Streak }
import ../rules/tone { Tone, judge }

// A new tone has to last this many microseconds to cut in. That way the picture doesn't flicker,
// and the scrape at the end of a stroke doesn't replace the stroke.
const steady_time = 250_000

pub data Subject { performer: Performer, note: Note, tone: Tone }

pub var film = example_film()

// This is none while the example is showing.
pub var subject: Subject? = none

var streak = Streak<Subject>()

fn example_film() -> Film {
  var cello = Cello(), block = List.filled(sample_rate / 2, F32(0.0))
  cello.play(Gesture { stroke: Stroke { velocity: 250, pressure: 50, distance: 80 } })
  cello.fill(edit block)
  Film(cello.report().string)
}

// The last film goes on looping after the bow is lifted, when there's time to look at it.
pub fn advance(report: Report, elapsed: FrameTime) {
  sounding = judge(report.stretch)
    .map(tone => Subject { performer: report.performer, note: report.note, tone })
  @streak.observe(sounding, elapsed)

  has_ended = @film.advance(F64(elapsed) / 1e6)
  if sounding is none or @streak.age < steady_time { return }
  if has_ended or sounding != @subject {
    @film = Film(report.string)
    @subject = sounding
  }
}
