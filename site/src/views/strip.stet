// The take from left to right, with each note's name over its verdicts.
import ../rules/moment { Bowing }
import ../rules/picking { Step }
import ../rules/runs { notes_of, run_outs_of, runs_of }
import ../rules/slips { sample_rate }
import ../state/playback
import ../state/recording

// The strip's span grows in steps, so that its notes needn't all be laid out again in each frame.
const span_step = 3 * sample_rate

live span = span_step * max(2, recording.length.ceil_div(span_step))

fn percent_of(time: Int) -> F64 { (100.0 * F64(time) / F64(@span)).round_to(2) }

fn pick_under(event: PointerEvent) {
  recording.pick((event.x / event.width * F64(@span)).to_int_clamped())
}

fn step_for(event: KeyEvent) -> Step? {
  if event.ctrl or event.alt or event.meta { return none }
  match event.key {
    "ArrowLeft" => :back(event.shift)
    "ArrowRight" => :ahead(event.shift)
    "ArrowDown" | "PageDown" => :previous_note
    "ArrowUp" | "PageUp" => :next_note
    "Home" => :first
    "End" => :last
    else => none
  }
}

fn press_key(event: KeyEvent) {
  step = step_for(event) else return
  recording.move_pick(step)
  event.prevent_default()
  event.stop_propagation()
}

// A press doesn't give this the focus, since that would take the arrow keys from the bow.
pub view Strip(reading: Str, on.leave) {
  var is_held = false

  <div
    class="strip"
    role="slider"
    tabindex="0"
    aria-label="Moment in your take"
    aria-valuemin="0"
    aria-valuemax={recording.length}
    aria-valuenow={recording.picked_time else 0}
    aria-valuetext={reading}
    on.mousedown={event.prevent_default()}
    on.pointerdown={
      @is_held = event.button == 0
      if @is_held { pick_under(event) }
    }
    on.pointermove={if @is_held { pick_under(event) }}
    on.pointerup={@is_held = false}
    on.pointercancel={@is_held = false}
    on.keydown={if event.key == "Escape" { on.leave() } else { press_key(event) }}
  >
    <div class="window"><Ribbon/></div>
    if recording.picked_time is some(time) {
      <div class="picker" style.left="{percent_of(time)}%"></div>
    }
    if playback.position is some(time) {
      <div class="playhead" style.left="{percent_of(time)}%"></div>
    }
  </div>
}

// A full take slides along as one piece, on which each note keeps its place.
view Ribbon() {
  live notes = notes_of(recording.recorder.kept.moments)
  live bands = runs_of(recording.recorder.kept.moments, it => (it.bowing, it.tone))
  live run_outs = run_outs_of(recording.recorder.kept)
  live dropped = recording.recorder.kept.dropped

  <div class="ribbon" style.translate="{-percent_of(@dropped)}%">
    for band in @bands key @dropped + band.start {
      if band.value is (some(_), tone) {
        <div
          class="band"
          data-tone={tone?.name else "none"}
          style.left="{percent_of(@dropped + band.start)}%"
          style.width="{percent_of(band.length)}%"
        ></div>
      }
    }
    for note in @notes key @dropped + note.start {
      if note.value is some(bowing) {
        <div
          class="bowed-note"
          style.left="{percent_of(@dropped + note.start)}%"
          style.width="{percent_of(note.length)}%"
        >
          <Label bowing={bowing}/>
        </div>
      }
    }
    for i, time in @run_outs key i {
      <div
        class="run-out"
        title="The bow ran out"
        style.left="{percent_of(@dropped + time)}%"
      ></div>
    }
  </div>
}

// The style sheet shows as much of this as there's room for.
view Label(bowing: Bowing) {
  <b>{bowing.note.name()}</b>
  <span class="way">
    if bowing.direction == :down { "→" } else { "←" }
  </span>
  <small>"{bowing.direction.name}-bow"</small>
}

pub view Legend() {
  <ul class="swatches">
    <li><i class="swatch" data-tone="clean"></i>"clean"</li>
    <li><i class="swatch" data-tone="whistle"></i>"whistle"</li>
    <li><i class="swatch" data-tone="crunch"></i>"crunch"</li>
    <li><i class="swatch" data-tone="none"></i>"none"</li>
    <li><i class="swatch flag"></i>"bow ran out"</li>
  </ul>
}
