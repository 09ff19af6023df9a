// What the slips say about the tone, and what to do about it.
import ../state/engine
import ../state/playback
import ./words { name_of, sentence_for }

const vibrations_shown = 8
const box_width = 44

fn headline() -> Text {
  if engine.tone is some(tone) { return name_of(tone) }
  if playback.pose.bow.has_run_out() { return "Out of bow" }
  if not playback.pose.bow.is_on_string { return "Bow lifted" }
  if playback.pose.bow.stroke() is none { "Bow at rest" } else { "Listening…" }
}

// What to do, and then some more about it.
fn guidance() -> (Text, Text) {
  match engine.advice {
    some(:press_more) => (sentence_for(:press_more), "Or slow down, or back off the bridge.")
    some(:press_less) => (sentence_for(:press_less), "Or speed up, or go nearer the bridge.")
    none if playback.is_playing => ("This is playback.", "Bow or finger a note to take over.")
    none if engine.tone == :clean => ("It’s singing.", "Keep the bow just like this.")
    none if playback.pose.bow.has_run_out() =>
      ("Turn back.", "There’s no more hair in that direction.")
    none if not playback.pose.bow.is_on_string => ("Drag sideways.", "Press on the cello to start.")
    none => ("Draw it steadily.", "The string needs a moment to settle.")
  }
}

pub view Verdict() {
  live words = guidance()
  live rate = if engine.stretch.is_full() {
    engine.stretch.slips_per_vibration().to_fixed(1)
  } else {
    "–"
  }

  <section class="panel verdict" aria-label="Tone" data-tone={engine.tone?.name}>
    <header>
      <h2 class="headline">{headline()}</h2>
      <p class="rate"><strong>{@rate}</strong>" "<span>"slips per vibration"</span></p>
    </header>
    <SlipStrip/>
    <p class="advice"><strong>{@words.0}</strong>" {@words.1}"</p>
  </section>
}

// There's a box for each vibration, and a mark for each slip.
view SlipStrip() {
  live period = engine.stretch.period
  live slips = engine.stretch.latest_slips(vibrations_shown * @period)
  live scale = F64(box_width) / F64(@period)

  <svg
    viewBox="0 0 {vibrations_shown * box_width} 26"
    role="img"
    aria-label="{@slips.size.with_noun("slip", "slips")} in {vibrations_shown} vibrations"
  >
    for box in 0..vibrations_shown {
      <rect class="vibration" x={box * box_width + 1} width={box_width - 2} height="26" rx="4"/>
    }
    for i, slip in @slips key i {
      <rect
        class="slip"
        x={F64(slip.0) * @scale}
        y="4"
        width={max(1.0, F64(slip.1 - slip.0) * @scale)}
        height="18"
        rx="1"
      />
    }
    if not playback.pose.bow.is_on_string {
      <text x="50%" y="17">"Each box is a vibration. Each slip will leave a mark."</text>
    }
  </svg>
}
