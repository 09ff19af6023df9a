// The cello from the end of the fingerboard to the bridge, where the pointer draws the bow.
import ../rules/geometry { bridge_y, center_x, stage_height, stage_width, units_per_millimeter }
import ../rules/notes { CelloString, Note }
import ../state/engine
import ../state/playback
import ../state/player
import ../state/pointer
import ../state/speaker
import ./woodwork
import ./words { words_for }

fn string_x(string: CelloString) -> F64 { center_x + 36.0 * (F64(Int(string)) - 1.5) }

pub view Stage() {
  live bow_y = bridge_y - F64(playback.pose.bow.distance) * units_per_millimeter

  <svg
    class="stage"
    data-tone={engine.tone?.name}
    viewBox="0 0 {stage_width} {stage_height}"
    role="img"
    aria-label="The cello and its bow"
    on.pointerdown={pointer.press(event)}
    on.pointermove={pointer.move(event)}
    on.pointerup={pointer.release(event)}
    on.pointercancel={pointer.release(event)}
    on.wheel={pointer.turn_wheel(event)}
    on.contextmenu={event.prevent_default()}
  >
    <woodwork.Body/>
    for string in CelloString.all { <StringOnCello string={string}/> }
    <g
      class="contact"
      class.lifted={not playback.pose.bow.is_on_string}
      transform="translate({string_x(playback.pose.hand.bowed_string)} {@bow_y})"
    >
      <circle class="glow" r="17"/>
      <g class="bow" transform="translate({F64(playback.pose.bow.place) / 1000.0} 0)">
        <woodwork.BowStick/>
      </g>
      if cue() is some(words) { <Cue words={words}/> }
    </g>
    if not speaker.has_woken and not playback.pose.bow.is_on_string { <Invitation/> }
    if playback.is_playing { <PlaybackSign/> }
  </svg>
}

fn cue() -> Text? {
  if playback.pose.bow.has_run_out() { return "turn back" }
  if engine.tone == :clean { return "singing" }
  words_for(try engine.advice)
}

// The player's eyes are on the bow, so the advice is repeated there.
view Cue(words: Str) {
  <g class="cue">
    <rect x="-62" y="26" width="124" height="30" rx="15"/>
    <text y="47">{words}</text>
  </g>
}

view Invitation() {
  <g class="invitation" transform="translate({center_x} 226)">
    <rect x="-200" y="-19" width="400" height="38" rx="19"/>
    <text class="for-mouse" y="6">"← Press on the cello and drag →"</text>
    <text class="for-touch" y="6">"Tap once for sound, then drag sideways"</text>
  </g>
}

view PlaybackSign() {
  <g class="playback-sign" transform="translate({center_x} 362)">
    <rect x="-125" y="-17" width="250" height="34" rx="17"/>
    <text y="6">"Playback of your take"</text>
  </g>
}

view StringOnCello(string: CelloString) {
  live is_bowed = string == playback.pose.hand.bowed_string

  // A string swings wider under a faster bow, and under one that's nearer the bridge.
  live swing = if @is_bowed {
    min(16.0, 2.0 * F64(playback.pose.bow.velocity.abs()) / F64(playback.pose.bow.distance))
  } else {
    0.0
  }

  <g class="string" class.bowed={@is_bowed} transform="translate({string_x(string)} 0)">
    <path class="blur" d="M {-@swing} 0 Q {-@swing} 120 0 {bridge_y} Q {@swing} 120 {@swing} 0 Z"/>
    <path
      class="wire"
      d="M 0 0 V {bridge_y} L {(center_x - string_x(string)) * 0.2} {stage_height}"
      stroke-width={4.2 - 0.75 * F64(Int(string))}
    />
    <g
      class="letter"
      on.pointerdown={
        event.stop_propagation()
        player.toggle_pin(Note { string })
      }
    >
      <circle cy="30" r="15"/>
      <text y="35">{string.letter}</text>
    </g>
  </g>
}
