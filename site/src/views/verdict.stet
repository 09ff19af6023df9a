// What the slips say about the tone, and what to do about it.
import ../rules/tone { Tone }
import ../state/engine
import ../state/player

table name_of(tone: Tone) -> Str {
  :clean   => "Clean"
  :whistle => "Whistle"
  :crunch  => "Crunch"
}

fn headline() -> Text {
  if engine.tone is some(tone) { return name_of(tone) }
  if player.bow.has_run_out() { return "Out of bow" }
  if not player.bow.is_on_string { return "Bow lifted" }
  if player.bow.stroke() is none { "Bow at rest" } else { "Listening…" }
}

// What to do, and then some more about it.
fn guidance() -> (Text, Text) {
  match engine.advice {
    some(:press_more) => ("Press more.", "Or slow down, or move away from the bridge.")
    some(:press_less) => ("Press less.", "Or speed up, or move toward the bridge.")
    none if engine.tone == :clean => ("It’s singing.", "Keep the bow just like this.")
    none if player.bow.has_run_out() => ("Turn back.", "There’s no more hair in that direction.")
    none if not player.bow.is_on_string =>
      ("Drag sideways.", "Press on the cello to set the bow down.")
    none => ("Draw it steadily.", "The string needs a moment to settle.")
  }
}

pub view Verdict() {
  live words = guidance()
  live rate = if engine.report.stretch.is_full() {
    engine.report.stretch.slips_per_vibration().to_fixed(1)
  } else {
    "–"
  }

  <section class="panel verdict" aria-label="Tone" data-tone={engine.tone?.name}>
    <header>
      <h2 class="headline">{headline()}</h2>
      <p class="rate"><strong>{@rate}</strong>" "<span>"slips per vibration"</span></p>
    </header>
    <p class="advice"><strong>{@words.0}</strong>" {@words.1}"</p>
  </section>
}
