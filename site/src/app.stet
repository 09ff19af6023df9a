import ./state/keyboard
import ./views/fingerboard { Fingerboard }
import ./views/gauges { Gauges }
import ./views/stage { Stage }
import ./views/verdict { Verdict }

view Page() {
  <main class="studio dark" on.keydown={keyboard.press(event)} on.keyup={keyboard.release(event)}>
    <header class="masthead">
      <h1>"First Cello Bow"</h1>
      <p>"A string can sing, whistle or crunch. Find where the good tone lies."</p>
    </header>
    <div class="instrument">
      <section class="bowing" aria-label="Bow"><Stage/><Gauges/></section>
      <Fingerboard/>
    </div>
    <div class="findings">
      <Verdict/>
    </div>
  </main>
}
