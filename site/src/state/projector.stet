// Chooses what's shown in slow motion.
import ../physics/camera { Camera, Shot, Subject, subject_of }
import ../physics/cello { Cello, Gesture, Report }
import ../physics/film { Film }
import ../rules/bow { FrameTime, Stroke }
import ../rules/picking { start_of_note }
import ../rules/slips { sample_rate }
import ../rules/tone { judge }
import ./playback
import ./player
import ./practice
import ./recital
import ./recording
import ./survey

// This is only ever shown live playing, so its film is still there after a pick or playback.
var live_camera = Camera(Shot { film: example_film() })
var picked_shot: Shot? = none

// This follows a recital, for as long as it plays.
var recital_camera: Camera? = none

pub live shot = @recital_camera?.shot else @picked_shot else @live_camera.shot

// It begins with the picture that's showing, so no older film flashes up before its first cut.
task follow_recital {
  restart on recital.source

  @recital_camera = if recital.is_playing { Camera(@shot) } else { none }
}

fn example_film() -> Film {
  var cello = Cello(), block = List.filled(sample_rate / 2, F32(0.0))
  cello.play(Gesture { stroke: Stroke { velocity: 250, pressure: 50, distance: 80 } })
  cello.fill(edit block)
  Film(cello.report().string)
}

pub fn advance(report: Report, elapsed: FrameTime) {
  // Watching changes no take, setting, mark or lesson.
  claim identical(recording.recorder, old recording.recorder)
  claim player.bow == old player.bow and player.hand == old player.hand
  claim player.has_vibrato == old player.has_vibrato and practice.attempt == old practice.attempt
  claim survey.observe never called and survey.clear never called

  sounding = Subject { performer: report.performer, note: report.note, tone: judge(report.stretch) }
  @live_camera.follow(sounding, report.string, none, elapsed)
  if playback.position is some(time) {
    follow_take(time, elapsed)
  } else if edit @recital_camera is some(camera) {
    camera.follow(sounding, report.string, none, elapsed)
  }

  follow_pick(elapsed)
}

fn follow_take(time: Size, elapsed: FrameTime) {
  heard = playback.heard else return
  start = start_of_note(recording.recorder.kept.moments, time)
  sounding = subject_of(heard).map(subject => Subject { ..subject, start })
  if edit @recital_camera is some(camera) { camera.follow(sounding, heard.string, time, elapsed) }
}

// A drag can pick several times in a frame, and only the last is worth filming.
fn follow_pick(elapsed: FrameTime) {
  if @picked_shot?.time != recording.picked_time { @picked_shot = film_pick() }
  if edit @picked_shot is some(shot) { shot.advance(elapsed) }
}

fn film_pick() -> Shot? {
  pick = try recording.picked
  subject = try subject_of(pick.moment)
  Shot { film: Film(pick.moment.string), subject, time: pick.time }
}
