// The take, and what it says about the playing.
import ../rules/slips { sample_rate }
import ../rules/summary { Fault }
import ../rules/tone { Advice, advice_for }
import ../state/recording
import ./strip { Legend, Strip }

table words_for(advice: Advice?) -> Str {
  some(:press_more) => "press more"
  some(:press_less) => "press less"
  none              => "no advice"
}

pub fn seconds_of(samples: Int) -> Text { "{(F64(samples) / F64(sample_rate)).to_fixed(1)} s" }

pub view Review() {
  <section class="panel review" aria-label="Your take">
    <header>
      <h2>"Your take"</h2>
      if recording.has_take {
        <p class="duration">{seconds_of(recording.length)}</p>
        <Summary/>
      }
    </header>
    if recording.has_take {
      <Strip/>
    } else {
      <p class="promise">
        "What you play will appear here, note by note, to look at and hear again."
      </p>
    }
    <div class="closer"><Legend/></div>
  </section>
}

fn correction_for(fault: Fault) -> Text {
  advice = words_for(advice_for(fault.tone))
  "The main fault was {fault.tone.name}, most on {fault.note.name()}: {advice}."
}

view Summary() {
  live findings = recording.findings

  <p class="summary" data-tone={@findings.fault?.tone.name}>
    <strong>"{@findings.sung} of {@findings.counted.with_noun("note", "notes")} sang."</strong>
    " {@findings.fault.map(fault => correction_for(fault)) else "There’s nothing to correct."}"
  </p>
}
