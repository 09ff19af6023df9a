// One bowed string, a sample at a time. Nothing here knows what a good tone is: singing, whistling
// and crunching all come from the waves meeting the friction.
import ./friction
import ./span { Span }

// What's being done to the string.
pub data Contact {
  // The bow's velocity, in meters a second.
  velocity: F64 = 0.0,
  grip: F64 = 0.0,
  // How far the bow is from the bridge, as a share of the open string.
  place: F64 = 0.08,
  // How many samples a vibration takes, which is set by the finger.
  period: F64,
  // The left hand damps a string that the bow has left, so that a tune's notes don't pile up.
  is_muted: Bool = false,
}

// These were chosen by a search for a string that starts readily and sings over a wide range.
// The two times are shares of the open string's vibration.
const rounding_time = 0.006
const hair_settling_time = 0.2
const hair_firmness = 0.7

// How much of a wave comes back from the finger.
const ringing_reflection = 0.985
const muted_reflection = 0.85

// Rosin is uneven, which puts some breath in the tone and some grit in a crunch.
const rosin_grain = 0.06

// The contact changes over about 12 ms, since a jump would click.
const glide = 1.0 / 600.0

pub type Waveguide {
  pub target: Contact,
  pub readonly contact: Contact,
  open_period: F64,
  bridge_side: Span,
  finger_side: Span,
  hair_stretch: F64 = 0.0,
  sliding_speed: F64 = 0.0,
  grain_seed: Int = 1,
}

pub fn Waveguide.new(open_period: F64) -> Waveguide {
  contact = Contact { period: open_period }
  side = Span(open_period * rounding_time)
  Waveguide { target: contact, contact, open_period, bridge_side: side, finger_side: side }
}

pub fn Waveguide.is_slipping(self) -> Bool { @sliding_speed != 0.0 }

// Whether the finger or the bow is visibly short of where it's going. Vibrato never lags this far.
pub fn Waveguide.is_gliding(self) -> Bool {
  (@target.period - @contact.period).abs() > 0.005 * @open_period
    or (@target.place - @contact.place).abs() > 0.002
    or @target.velocity * @contact.velocity < 0.0
}

pub fn Waveguide.force_on_bridge(self) -> F64 { @bridge_side.at_end }

pub fn Waveguide.step(edit self) {
  @contact.approach(@target)
  reflection = if @target.is_muted { muted_reflection } else { ringing_reflection }
  from_bridge = @bridge_side.receive(@bridge_trip())
  from_finger = @finger_side.receive(@finger_trip()) * reflection
  push = @rub(from_bridge + from_finger)
  @bridge_side.send(from_finger + push)
  @finger_side.send(from_bridge + push)
}

// Returns the speed that the hair adds to the string. The hair gives a little, like a damped
// spring, which soaks up the ripples that would otherwise set off extra slips.
fn Waveguide.rub(edit self, string_velocity: F64) -> F64 {
  mismatch = @contact.velocity + @hair_stretch - string_velocity
  grip = @contact.grip * (1.0 + rosin_grain * @next_grain())
  @sliding_speed = friction.sliding_speed(mismatch, grip, @sliding_speed)
  push = (mismatch - @sliding_speed) * hair_firmness
  give = push / hair_firmness - push
  @hair_stretch += (give - @hair_stretch) / (1.0 + hair_settling_time * @open_period)
  push
}

// Noise from -1 to 1, by Park and Miller's generator, which is cheap enough for every sample.
fn Waveguide.next_grain(edit self) -> F64 {
  @grain_seed = @grain_seed * 16_807 % 2_147_483_647
  F64(@grain_seed) / 1_073_741_824.0 - 1.0
}

fn Contact.approach(edit self, target: Contact) {
  @velocity += (target.velocity - @velocity) * glide
  @grip += (target.grip - @grip) * glide
  @place += (target.place - @place) * glide
  @period += (target.period - @period) * glide
}

fn Waveguide.bridge_trip(self) -> F64 { @contact.place * @open_period }

fn Waveguide.finger_trip(self) -> F64 { @contact.period - @bridge_trip() }

// `along` is the distance from the bridge, as a share of the open string.
pub data Point { along: F64, aside: F64 }

pub fn Waveguide.point_under_bow(self) -> Point {
  Point { along: @contact.place, aside: @bridge_side.displacement(@bridge_trip(), 0.0) }
}

// How much of the open string is free to vibrate.
pub fn Waveguide.sounding_length(self) -> F64 { @contact.period / @open_period }

// The string's outline, from the bridge to the finger.
pub fn Waveguide.shape(self) -> List<Point> {
  bow = @point_under_bow()
  near = @bridge_side.displacements(@bridge_trip(), 6)
  to_bow = List.filled_by(6, i => Point { along: bow.along * F64(i) / 6.0, aside: near[6 - i] })

  // The finger's side loses its steady sideways pull along with its waves, so that's put back.
  far = @finger_side.displacements(@finger_trip(), 60)
  lost = bow.aside - far[0]
  to_finger = List.filled_by(61, i => {
    share = F64(i) / 60.0
    Point {
      along: bow.along + (@sounding_length() - bow.along) * share,
      aside: far[i] + lost * (1.0 - share),
    }
  })

  to_bow + to_finger
}
