// Fills in the map as the player explores, and keeps it between visits.
import storage

import ../rules/bow { FrameTime, Stroke }
import ../rules/stay { Stay }
import ../rules/tone { Tone }
import ../rules/tone_map { ToneMap }
import ./engine
import ./player

live saved = storage.slot("map", ToneMap {})
pub live map = @saved.value

var stay = Stay()

pub fn observe(stroke: Stroke?, tone: Tone?, elapsed: FrameTime) {
  // A mark goes by the bow as it is now, and the latest count.
  proved require stroke == player.bow.stroke() and tone == engine.own_tone()

  finding = @stay.observe(stroke, tone, elapsed) else return
  if @map.is_news(finding.cell, finding.tone) {
    @saved.change(it => it.mark(finding.cell, finding.tone))
  }
}

pub fn clear() { @saved.set(ToneMap {}) }
