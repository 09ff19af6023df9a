// Fills in the map as the player explores, and keeps it between visits.
import storage

import ../rules/bow { FrameTime, Stroke }
import ../rules/slips { sample_rate, stretch_length }
import ../rules/streak { Streak }
import ../rules/tone { Tone }
import ../rules/tone_map { Cell, ToneMap }

// The bow has to stay in a cell for the whole stretch that was judged. Otherwise a cell that it
// only swept through would get the credit for another's tone.
const least_stay = stretch_length * 1_000_000 / sample_rate

data Finding { cell: Cell, tone: Tone }

live saved = storage.slot("map", ToneMap {})
pub live map = @saved.value

var stay = Streak<Finding>()

fn finding_of(stroke: Stroke?, tone: Tone?) -> Finding? {
  Finding { cell: Cell.of(try stroke), tone: try tone }
}

pub fn observe(stroke: Stroke?, tone: Tone?, elapsed: FrameTime) {
  @stay.observe(finding_of(stroke, tone), elapsed)
  finding = @stay.value else return
  if @stay.age >= least_stay and @map.is_news(finding.cell, finding.tone) {
    @saved.change(it => it.mark(finding.cell, finding.tone))
  }
}

pub fn clear() { @saved.set(ToneMap {}) }
