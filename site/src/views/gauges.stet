// The three things that make the tone, and how much bow there is to make it with.
import ../rules/bow { farthest, heaviest, lightest, nearest }
import ../state/keyboard
import ../state/playback
import ../state/player
import ../state/recital
import ./words { centimeters_a_second, distance_of }

pub view Gauges() {
  live speed = centimeters_a_second(playback.pose.bow)
  live hair = (playback.pose.bow.hair_left() + 5_000) / 10_000

  <div class="gauges">
    <div class="gauge pressure">
      <span>"Pressure " <kbd>"↑"</kbd><kbd>"↓"</kbd><small>"or scroll"</small></span>
      <b>"{playback.pose.bow.pressure}%"</b>
      <input
        type="range"
        aria-label="Pressure"
        min={lightest}
        max={heaviest}
        value={playback.pose.bow.pressure}
        disabled={recital.is_playing}
        on.input={player.set_pressure(value)}
      />
    </div>
    <div class="gauge distance">
      <span>"From the bridge"</span>
      <b>{distance_of(playback.pose.bow)}</b>
      <input
        type="range"
        aria-label="Distance from the bridge"
        min={nearest}
        max={farthest}
        value={playback.pose.bow.distance}
        disabled={recital.is_playing}
        on.input={player.set_distance(value)}
        on.pointerdown={keyboard.notice_slider_press()}
        on.keydown.up={keyboard.press_in_slider(event)}
        on.keydown.down={keyboard.press_in_slider(event)}
      />
    </div>
    <div class="gauge speed">
      <span>"Speed " <kbd>"←"</kbd><kbd>"→"</kbd></span>
      <b>"{@speed} cm/s"</b>
      <Bar amount={@speed} full={80}/>
    </div>
    <div class="gauge hair" class.low={playback.pose.bow.is_on_string and @hair < 10}>
      <span>"Bow left"</span>
      <b>"{@hair} cm"</b>
      <Bar amount={playback.pose.bow.hair_left()} full={bow.hair_length}/>
    </div>
  </div>
}

view Bar(amount: Int, full: Int) {
  live percent = min(100.0, 100.0 * F64(amount) / F64(full))

  <div class="bar"><div style.width="{@percent}%"></div></div>
}
