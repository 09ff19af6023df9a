import widgets/dialog

import ../state/player

pub view Help() {
  var is_open = false

  fn open() {
    // The page doesn't hear the keys while a dialog is open.
    player.interrupt()
    @is_open = true
  }

  <button class="ghost small" on.click={open()}>"Help"</button>
  if @is_open {
    <dialog.Dialog class="help" aria-label="Help" on.close={@is_open = false}>
      <div class="stack">
        <Controls/>
        <Explanation/>
        <Takes/>
        <button class="primary" on.click={@is_open = false}>"Back to the cello"</button>
      </div>
    </dialog.Dialog>
  }
}

view Controls() {
  <h2 tabindex="-1" autofocus>"How to play"</h2>
  <dl>
    <dt>"Bow"</dt>
    <dd>"Drag sideways on the cello. Or hold ← or →, with Shift for a slow bow."</dd>
    <dt>"Distance"</dt>
    <dd>
      "Press or drag lower on the cello to come nearer the bridge, or use the slider. ↑ and ↓ move "
      "that slider only when you reach it by Tab. After a click or a touch, they set the pressure."
    </dd>
    <dt>"Pressure"</dt>
    <dd>"Use ↑ and ↓, the slider, or the wheel over the cello."</dd>
    <dt>"Notes"</dt>
    <dd>
      "Z, A, Q and 1 choose a string. Hold the keys to their right to put fingers on it. These go "
      "by their places on a US keyboard, whatever is printed on yours."
    </dd>
  </dl>
}

view Explanation() {
  <h2>"Why a string sings"</h2>
  <p>
    "Sticky hair drags the string aside until it slips back, and then catches it again. The page "
    "counts those slips over the last 0.15 seconds."
  </p>
  <dl>
    <dt data-tone="clean">"Clean"</dt>
    <dd>"There’s just one slip in every vibration."</dd>
    <dt data-tone="whistle">"Whistle"</dt>
    <dd>"The hair loses its grip too soon, so it needs more pressure."</dd>
    <dt data-tone="crunch">"Crunch"</dt>
    <dd>"The hair holds on too long, so it needs less."</dd>
  </dl>
}

view Takes() {
  <h2>"Your take"</h2>
  <p>
    "A take is what you just played, up to its last 30 seconds. It ends after three seconds "
    "without a stroke, and stays until your next one has a verdict, or you reload."
  </p>
  <dl>
    <dt>"Read"</dt>
    <dd>
      "The strip has each note, with → for a down-bow or ← for an up-bow, over its verdicts. "
      "A note sang if it was clean for longer than it had either fault."
    </dd>
    <dt>"Pick"</dt>
    <dd>
      "Click or touch the strip to look closer. Or Tab to it, and use ← and →, with Shift for "
      "fine steps, or ↓ and ↑ to go by notes. Esc gives the arrows back to the bow."
    </dd>
    <dt>"Hear"</dt>
    <dd>
      "“Hear it again” plays from the note that you picked, or else from the start. It earns no "
      "marks, and your own settings come back when it ends."
    </dd>
    <dt>"Watch"</dt>
    <dd>
      "The slow motion follows the take: it shows the moment that you pick, or what you hear."
    </dd>
  </dl>
}
