// Chooses what's shown in slow motion.
import ../physics/camera { Camera, Shot, Subject, subject_of }
import ../physics/cello { Cello, Gesture, Report }
import ../physics/film { Film }
import ../rules/bow { FrameTime, Stroke }
import ../rules/slips { sample_rate }
import ../rules/tone { judge }
import ./recording

var latest = Camera(Shot { film: example_film() })
var picked: Shot? = none

pub live shot = @picked else @latest.shot

fn example_film() -> Film {
  var cello = Cello(), block = List.filled(sample_rate / 2, F32(0.0))
  cello.play(Gesture { stroke: Stroke { velocity: 250, pressure: 50, distance: 80 } })
  cello.fill(edit block)
  Film(cello.report().string)
}

pub fn advance(report: Report, elapsed: FrameTime) {
  sounding = Subject { performer: report.performer, note: report.note, tone: judge(report.stretch) }
  @latest.follow(sounding, report.string, none, elapsed)
  follow_pick(elapsed)
}

// A drag can pick several times in a frame, and only the last is worth filming.
fn follow_pick(elapsed: FrameTime) {
  if @picked?.time != recording.picked_time { @picked = film_pick() }
  if edit @picked is some(picked) { picked.advance(elapsed) }
}

fn film_pick() -> Shot? {
  filmed = try recording.picked
  subject = try subject_of(filmed)
  Shot { film: Film(filmed.string), subject, time: recording.picked_time }
}
