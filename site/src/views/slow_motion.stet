// The whole string, with the nut on the left as it is on the fingerboard.
import ../physics/camera { Subject }
import ../physics/cello { Performer }
import ../physics/film { seconds_per_vibration }
import ../physics/waveguide { Point }
import ../rules/tone { Tone }
import ../state/projector
import ./words { seconds_of }

const nut_x = 14.0
const bridge_x = 338.0
const middle_y = 66.0
const swing_height = 42.0

table possessive_of(performer: Performer) -> Str {
  :player  => "Your"
  :teacher => "Teacher’s"
}

table caption_for(tone: Tone?) -> Str {
  some(:clean)   => "One kink runs round the string, and knocks it free of the hair once on each lap."
  some(:whistle) => "The hair can’t hold on for a whole lap, so the string slips early and the kink splits up."
  some(:crunch)  => "The hair holds on when the kink comes back, and drags the string until it tears free."
  none           => "There’s no verdict here. The slips have to keep a pattern for a moment to be judged."
}

fn label_of(subject: Subject, time: Size?) -> Text {
  when = time.map(samples => " at {seconds_of(samples)}") else ""
  slowing = (subject.note.hertz() * seconds_per_vibration).to_fixed(0)
  "{possessive_of(subject.performer)} {subject.note.name()}{when}, {slowing} times slower"
}

fn x_of(along: F64) -> F64 { (bridge_x - along * (bridge_x - nut_x)).round_to(1) }

fn y_of(point: Point, swing: F64) -> F64 {
  (middle_y - swing_height * point.aside / max(swing, 1.0)).round_to(1)
}

fn points_of(shape: [Point], swing: F64) -> Text {
  shape.map(point => "{x_of(point.along)},{y_of(point, swing)}").join(" ")
}

pub view SlowMotion() {
  live subject = projector.shot.subject
  live time = projector.shot.time
  live tone: Tone? = if @subject is some(subject) { subject.tone } else { :clean }

  <section class="panel slow-motion" data-tone={@tone?.name}>
    <header>
      <h2>"In slow motion"</h2>
      <p class="subject">
        if @subject is some(subject) {
          {label_of(subject, @time)}
        } else {
          "An example, until you play"
        }
      </p>
    </header>
    <svg viewBox="0 0 352 132" role="img" aria-label="The string in slow motion">
      <Outlines/>
      <MovingString/>
    </svg>
    <p class="caption">{caption_for(@tone)}</p>
  </section>
}

view Outlines() {
  live outlines = projector.shot.film.outlines
  live swing = projector.shot.film.widest_swing
  live lines = @outlines.map(shape => points_of(shape, @swing))

  for i, line in @lines key i { <polyline class="outline" points={line}/> }
}

view MovingString() {
  live string = projector.shot.film.string
  live swing = projector.shot.film.widest_swing
  live finger_x = x_of(@string.sounding_length())
  live bow = @string.point_under_bow()
  live bow_x = x_of(@bow.along)

  <path class="end" d="M {nut_x} {middle_y - 9.0} v 18 M {bridge_x} {middle_y - 14.0} v 28"/>
  <text x={nut_x - 7.0} y="125">"nut"</text>
  <text x={bridge_x + 8.0} y="125" text-anchor="end">"bridge"</text>
  <path class="hair" d="M {@bow_x} 8 V 112"/>
  if @string.contact.velocity > 0.0 {
    <path class="arrow" d="M {@bow_x} 4 l 6 9 h -12 Z"/>
  } else {
    <path class="arrow" d="M {@bow_x} 116 l 6 -9 h -12 Z"/>
  }
  <polyline class="wire" points={points_of(@string.shape(), @swing)}/>
  if @finger_x > nut_x + 5.0 {
    <path class="still" d="M {nut_x} {middle_y} H {@finger_x}"/>
    <circle class="finger" cx={@finger_x} cy={middle_y} r="6"/>
  }
  <g class="hold" class.slipping={@string.is_slipping()}>
    <circle cx={@bow_x} cy={y_of(@bow, @swing)} r="4.5"/>
    <text x={@bow_x - 11.0} y="16" text-anchor="end">
      if @string.is_slipping() { "slipping" } else { "stuck to the bow" }
    </text>
  </g>
}
