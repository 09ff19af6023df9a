// The left hand's notes, laid out as their keys are.
import ../rules/hand { Finger }
import ../rules/notes { CelloString, Note, highest_stop }
import ../state/keyboard
import ../state/playback
import ../state/player
import ../state/practice

pub view Fingerboard() {
  live note = playback.pose.hand.note()

  <section class="panel" aria-label="Fingerboard">
    <header>
      <h2 class="note">"{@note.name()} " <small>"{@note.hertz().to_fixed(0)} Hz"</small></h2>
      <p class="hint">
        "Hold a key, or click to pin a finger. The highest on a string sets its note."
      </p>
      <label>
        <input
          type="checkbox"
          role="switch"
          checked={playback.pose.has_vibrato}
          disabled={playback.is_playing}
          on.change={player.set_vibrato(checked)}
        />
        "Vibrato"
      </label>
    </header>
    <div class="board">
      for string in CelloString.all.reversed() {
        <div class="course" data-string={string.name} class.bowed={string == @note.string}>
          for stop in 0..=highest_stop { <Key note={Note { string, stop }}/> }
        </div>
      }
    </div>
  </section>
}

fn touch_on(note: Note, event: PointerEvent) -> Finger { Finger { note, holder: :touch(event.id) } }

fn press(note: Note, event: PointerEvent) {
  if event.touch {
    player.press(touch_on(note, event))
  } else if event.button == 0 {
    player.toggle_pin(note)
  }
}

// Tab skips these, since each has a key of its own. A screen reader's click has a count of 0.
view Key(note: Note) {
  <button
    class="plain key"
    class.sounding={note == playback.pose.hand.note()}
    class.wanted={note == practice.attempt.next_note()}
    tabindex="-1"
    aria-label="{note.name()} on the {note.string.letter} string"
    aria-pressed={playback.pose.hand.is_holding(note)}
    on.pointerdown={press(note, event)}
    on.pointerup={player.lift(touch_on(note, event))}
    on.pointercancel={player.lift(touch_on(note, event))}
    on.click={if event.click_count == 0 { player.toggle_pin(note) }}
    on.contextmenu={event.prevent_default()}
  >
    <span><b>{note.letter()}</b>" "<small>{keyboard.cap_of(note)}</small></span>
  </button>
}
