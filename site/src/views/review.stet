// The take, and what it says about the playing.
import icons { Icon }

import ../rules/summary { Fault }
import ../rules/tone { Tone, advice_for }
import ../state/playback
import ../state/recording { Pick }
import ./strip { Legend, Strip }
import ./words { centimeters_a_second, distance_of, name_of, seconds_of, words_for }

fn remark_on(tone: Tone) -> Text {
  advice = advice_for(tone) else return "it sang"
  words_for(advice)
}

fn drop_pick() {
  recording.drop_pick()
  Window.focus("take")
}

pub view Review() {
  live reading = recording.picked.map(it => "{note_of(it)}. {verdict_of(it)}. {bow_of(it)}")

  <section id="take" class="panel review" aria-label="Your take" tabindex="-1">
    <header>
      <h2>"Your take"</h2>
      if recording.has_take {
        <p class="duration">{seconds_of(recording.length)}</p>
        <Summary/>
        <PlayButton/>
      }
    </header>
    if recording.has_take {
      <Strip reading={@reading else "Nothing picked"} on.leave={drop_pick()}/>
    } else {
      <p class="promise">
        "What you play will appear here, note by note, to look at and hear again."
      </p>
    }
    <div class="closer"><Picked/><Legend/></div>
  </section>
}

view PlayButton() {
  <button
    class="small"
    class.primary={playback.is_playing}
    on.click={if playback.is_playing { playback.stop() } else { playback.start() }}
  >
    <Icon name={if playback.is_playing { icons.square } else { icons.play }}/>
    if playback.is_playing { "Stop" } else { "Hear it again" }
  </button>
}

fn correction_for(fault: Fault) -> Text {
  "The main fault was {fault.tone.name}, most on {fault.note.name()}: {remark_on(fault.tone)}."
}

view Summary() {
  <p class="summary" data-tone={recording.summary?.fault?.tone.name}>
    if recording.summary is some(summary) {
      <strong>"{summary.sung} of {summary.counted.with_noun("note", "notes")} sang."</strong>
      " {summary.fault.map(fault => correction_for(fault)) else "There’s nothing to correct."}"
    } else {
      <strong>"No note had a verdict."</strong>" Try longer strokes."
    }
  </p>
}

fn note_of(pick: Pick) -> Text {
  name = pick.moment.bowing.map(it => "{it.note.name()} {it.direction.name}-bow") else "A rest"
  "{name} at {seconds_of(pick.time)}"
}

fn verdict_of(pick: Pick) -> Text {
  tone = pick.moment.tone else return "No verdict"
  "{name_of(tone)}: {remark_on(tone)}"
}

fn bow_of(pick: Pick) -> Text {
  held = pick.moment.pose.bow
  "{centimeters_a_second(held)} cm/s, {held.pressure}% pressure, {distance_of(held)} from the bridge"
}

view Picked() {
  if recording.picked is some(pick) {
    <div class="picked" data-tone={pick.moment.tone?.name}>
      <p>"{note_of(pick)}. " <strong>{verdict_of(pick)}</strong></p>
      <p>{bow_of(pick)}</p>
      <button class="ghost icon small" aria-label="Drop the pick" on.click={drop_pick()}>
        <Icon name={icons.x}/>
      </button>
    </div>
  } else if recording.has_take {
    <p>"Pick a moment on the strip to look closer."</p>
  }
  <p class="strip-keys">
    <kbd>"←"</kbd><kbd>"→"</kbd>" step, " <kbd>"↓"</kbd><kbd>"↑"</kbd>" by note, "
    <kbd>"Esc"</kbd>" back to the bow"
  </p>
}
