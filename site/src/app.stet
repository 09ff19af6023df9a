import icons { Icon }
import widgets/dialog

import ./physics/booth { Booth }
import ./physics/cello { Report }
import ./rules/attempt { Attempt }
import ./rules/moment { Moment }
import ./rules/stay { Finding, Stay }
import ./rules/takes { Recorder }
import ./rules/tone_map { ToneMap }
import ./state/engine
import ./state/keyboard
import ./state/recording
import ./state/speaker
import ./state/survey
import ./views/fingerboard { Fingerboard }
import ./views/gauges { Gauges }
import ./views/help { Help }
import ./views/lesson { LessonBar }
import ./views/map { ToneCharts }
import ./views/review { Review }
import ./views/slow_motion { SlowMotion }
import ./views/stage { Stage }
import ./views/verdict { Verdict }

// The map and the lessons never hear of a tone that wasn't judged from the player's own slips.
claim before Stay.observe(_, _, tone, _) {
  tone is none or any Report.own_tone returned own { own == tone }
}

claim before Attempt.observe(_, playing, _) {
  if playing is some(now) {
    any Report.own_tone returned own { own == now.tone }
  }
}

// Each mark was earned by a stay in its cell, and the map is only cleared after a yes.
claim before ToneMap.mark(_, cell, tone) {
  any Stay.observe returned earned { earned == Finding { cell, tone } }
}

claim never uses ToneMap.mark except [survey.observe]
claim before survey.clear() { dialog.confirm returned true }

// Every moment of a take was collected from a cello, and there's one way into the take.
claim never uses Moment.new except [Booth.collect]
claim never uses Recorder.add except [recording.observe]

fn press_key(event: KeyEvent) {
  speaker.wake()
  keyboard.press(event)
}

view Page() {
  <main
    class="studio dark"
    on.pointerdown={if not event.touch { speaker.wake() }}
    on.pointerup={speaker.wake()}
    on.keydown={press_key(event)}
    on.keyup={keyboard.release(event)}
  >
    <header class="masthead">
      <h1>"First Cello Bow"</h1>
      <p>"A string can sing, whistle or crunch. Find where the good tone lies."</p>
      <Help/>
      <SoundButton/>
    </header>
    <div class="instrument">
      <LessonBar/>
      <section class="bowing" aria-label="Bow"><Stage/><Gauges/></section>
      <Fingerboard/>
    </div>
    <div class="findings">
      <Verdict/>
      <SlowMotion/>
      <ToneCharts/>
    </div>
    <Review/>
    <dialog.ConfirmDialog/>
  </main>
}

view SoundButton() {
  if engine.has_no_sound {
    <span class="badge warning">"No sound here"</span>
  } else {
    <button class="ghost small" on.click={speaker.toggle_mute()}>
      <Icon name={if speaker.is_muted { icons.volume_x } else { icons.volume_2 }}/>
      if speaker.is_muted { "Unmute" } else { "Mute" }
    </button>
  }
}
