// Chooses what's shown in slow motion.
import ../physics/camera { Shot, Subject, subject_of }
import ../physics/cello { Cello, Gesture, Report }
import ../physics/film { Film }
import ../rules/bow { FrameTime, Stroke }
import ../rules/slips { sample_rate }
import ../rules/streak { Streak }
import ../rules/tone { judge }
import ./recording

// A new tone has to last this many microseconds to cut in. That way the picture doesn't flicker,
// and the scrape at the end of a stroke doesn't replace the stroke.
const steady_time = 250_000

var latest = Shot { film: example_film() }
var streak = Streak<Subject>()
var picked: Shot? = none

pub live shot = @picked else @latest

fn example_film() -> Film {
  var cello = Cello(), block = List.filled(sample_rate / 2, F32(0.0))
  cello.play(Gesture { stroke: Stroke { velocity: 250, pressure: 50, distance: 80 } })
  cello.fill(edit block)
  Film(cello.report().string)
}

pub fn advance(report: Report, elapsed: FrameTime) {
  follow_playing(report, elapsed)
  follow_pick(elapsed)
}

// The last film goes on looping after the bow is lifted, when there's time to look at it.
fn follow_playing(report: Report, elapsed: FrameTime) {
  sounding = judge(report.stretch)
    .map(tone => Subject { performer: report.performer, note: report.note, tone })
  @streak.observe(sounding, elapsed)

  has_ended = @latest.film.advance(F64(elapsed) / 1e6)
  if sounding is none or @streak.age < steady_time { return }
  if has_ended or sounding != @latest.subject {
    @latest = Shot { film: Film(report.string), subject: sounding }
  }
}

// A drag can pick several times in a frame, and only the last is worth filming.
fn follow_pick(elapsed: FrameTime) {
  if @picked?.time != recording.picked_time { @picked = film_pick() }
  if edit @picked is some(picked) { _ = picked.film.advance(F64(elapsed) / 1e6) }
}

fn film_pick() -> Shot? {
  filmed = try recording.picked
  subject = try subject_of(filmed)
  Shot { film: Film(filmed.string), subject, time: recording.picked_time }
}
