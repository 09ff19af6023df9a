// The bow, which follows the player's hand until the hair runs out.

// Places on the hair are in micrometers from the frog, so that a slow stroke moves in every frame.
pub const hair_length = 600_000
pub type HairPlace = Int where 0 <= it <= hair_length

pub const lightest = 5
pub const heaviest = 100
pub type Pressure = Int where lightest <= it <= heaviest

// A pen's force goes from 0 to 1. One that's only hovering leaves the pressure alone.
pub fn pressure_of_pen(force: F64) -> Pressure? {
  claim (result is not none) == (force > 0.0)
  claim if result is some(percent) and force <= 1.0 {
    (F64(percent) - max(100.0 * force, 5.0)).abs() <= 0.501
  }

  if force > 0.0 {
    (force * F64(heaviest)).round().to_int_clamped(lightest, heaviest)
  } else {
    none
  }
}

// Distances are in millimeters from the bridge.
pub const nearest = 25
pub const farthest = 94
pub type Distance = Int where nearest <= it <= farthest

// The time since the last frame, in microseconds. A longer pause counts as this long.
pub const longest_frame = 100_000
pub type FrameTime = Int where 1 <= it <= longest_frame

// The bow trails the hand by about this many microseconds, which smooths out a mouse's jerks.
const lag = 60_000

// Under this many millimeters a second, the bow counts as standing still.
const slowest_stroke = 25

// With that lag, a bow that has slowed to a stop is within this many micrometers of the hand.
const resting_gap = 2_000

// The pointer is only trembling until it has been this many micrometers from where it landed.
const shortest_drag = 5_000
type Tremble = Int where -shortest_drag < it < shortest_drag

// What the hand has done since it set the bow down. The offset is the pointer's, from that point.
type Motion = trembling(offset: Tremble) | drawn

// The same for proofs, which go on following the pointer, and keep the farthest that it has been.
spec data Trail { offset: Int = 0, farthest_offset: Int = 0, was_pulled: Bool = false }

// What the bow is doing to the string. The velocity is in millimeters a second, and is positive for
// a down-bow, which goes from the frog to the tip.
pub data Stroke { velocity: Int, pressure: Pressure, distance: Distance }

pub type Bow {
  // The part of the hair that's over the string.
  pub readonly place: HairPlace = hair_length / 2,
  // Where the hand is taking it.
  goal: HairPlace = hair_length / 2,
  pub readonly velocity: Int = 0,
  pub readonly is_on_string: Bool = false,
  pub pressure: Pressure = 60,
  pub distance: Distance = 60,
  motion: Motion = :trembling(0),
  // The hand's latest move since it set the bow down, or 0 if there's been none.
  last_move: ProofOnly<Int> = proof_only(0),
  trail: ProofOnly<Trail> = proof_only(Trail {}),
}
  claim -10_000 <= @velocity <= 10_000
  claim (@motion == :drawn) == @trail.is_deliberate()
  claim if @motion is :trembling(offset) { offset == @trail.offset }
  claim if @is_on_string and @motion == :drawn and @goal == 0 { @last_move < 0 }
  claim if @is_on_string and @motion == :drawn and @goal == hair_length { @last_move > 0 }

pub fn Bow.new() -> Bow { Bow {} }

// Moves the bow through the air, and lifts it first if it's on the string.
pub fn Bow.carry_to(edit self, place: Int) {
  @place = place.clamp(0, hair_length)
  @lift()
}

// A key can take over a bow that's already on the string, and that isn't a fresh start.
pub fn Bow.land(edit self) {
  claim @is_on_string and @hair_left() == old @hair_left()
  claim @has_run_out() == old @has_run_out()
  claim if not old @is_on_string { @hair_left() == max(@place, hair_length - @place) }
  claim @trail == (if old @is_on_string { old @trail } else { Trail {} })

  if @is_on_string { return }
  @is_on_string = true
  @motion = :trembling(0)
  @last_move = proof_only(0)
  @trail = proof_only(Trail {})
}

pub fn Bow.lift(edit self) {
  @is_on_string = false
  @goal = @place
  @velocity = 0
}

// Moves the hand for a key or the teacher, which never tremble.
pub fn Bow.pull(edit self, micrometers: Int) {
  claim follows_hand(old self, self, micrometers)
  claim @trail.is_deliberate() == (micrometers != 0 or old @trail.is_deliberate())

  if micrometers == 0 { return }
  @move_hand(micrometers)
  @motion = :drawn
  @trail = proof_only(Trail { ..@trail, was_pulled: true })
}

// Moves the hand for the pointer. The bow follows even a tremble, but can't run out by one.
pub fn Bow.drag(edit self, micrometers: Int) {
  claim follows_hand(old self, self, micrometers)
  claim @trail == (old @trail).dragged(micrometers)

  @move_hand(micrometers)
  @trail = proof_only(@trail.dragged(micrometers))
  :trembling(before) = @motion else return
  @motion = if Tremble.of(before + micrometers) is some(offset) {
    :trembling(offset)
  } else {
    :drawn
  }
}

// A move past the end of the hair is lost, so the bow answers at once when the hand turns back.
fn Bow.move_hand(edit self, micrometers: Int) {
  if micrometers == 0 { return }
  @goal = (@goal + micrometers).clamp(0, hair_length)
  @last_move = proof_only(micrometers)
}

pub fn Bow.advance(edit self, elapsed: FrameTime) {
  // The string is only driven by hair that really passes it, and there's none beyond either end.
  claim @velocity == (@place - old @place) * 1000 / elapsed
  claim if old @place == hair_length { @velocity <= 0 }
  claim if old @place == 0 { @velocity >= 0 }

  // A bow that's drawn to an end keeps sounding toward it until it has run out, and then stays so.
  claim if old @is_drawn_to_end() and elapsed >= 1_000 {
    @has_run_out() or (if @last_move > 0 { @velocity >= 25 } else { @velocity <= -25 })
  }

  claim @is_drawn_to_end() == old @is_drawn_to_end()
  claim if old @has_run_out() { @has_run_out() }

  // The guard that keeps it on its hair can never fail.
  claim never panics

  var travel = (@goal - @place) * elapsed / (elapsed + lag)
  if @has_run_out() {
    // It creeps the last of the way, too slowly to count as a new stroke.
    creep = (slowest_stroke - 1) * elapsed / 1000
    travel = travel.clamp(-creep, creep)
  }

  @place += travel
  @velocity = travel * 1000 / elapsed
}

// Returns none unless the bow is moving on the string.
pub fn Bow.stroke(self) -> Stroke? {
  claim if result is some(stroke) {
    @is_on_string and stroke.velocity == @velocity and @velocity != 0
  }

  claim (result is not none) == (@is_on_string and @velocity.abs() >= 25)
  claim if result is some(stroke) {
    stroke.pressure == @pressure and stroke.distance == @distance
  }

  if not @is_on_string or @velocity.abs() < slowest_stroke { return none }
  Stroke { velocity: @velocity, pressure: @pressure, distance: @distance }
}

pub fn Bow.has_run_out(self) -> Bool {
  // Nobody is told to turn back unless they've moved the bow, and have 0 cm of hair left that way.
  spec hair_ahead = if @last_move > 0 { hair_length - @place } else { @place }
  claim result == (@is_drawn_to_end() and hair_ahead <= 2_000 and @stroke() is none)

  has_stopped = @stroke() is none and (@goal - @place).abs() <= resting_gap
  @is_on_string and @motion == :drawn and has_stopped and (@goal == 0 or @goal == hair_length)
}

// The hair that's ahead of a moving bow. One that's still, or only trembling, could go either way,
// so it has the longer.
pub fn Bow.hair_left(self) -> Int {
  claim if @has_run_out() { result == 0 }
  claim if not @trail.is_deliberate() { result == max(@place, hair_length - @place) }

  if @has_run_out() { return 0 }
  if @stroke() is none or @motion != :drawn { return max(@place, hair_length - @place) }
  if @velocity > 0 { hair_length - @place } else { @place }
}

spec fn Trail.dragged(self, micrometers: Int) -> Trail {
  offset = @offset + micrometers
  Trail { ..self, offset, farthest_offset: max(@farthest_offset, offset.abs()) }
}

// A key has moved the bow, or the pointer has been 5 mm from where it landed.
spec fn Trail.is_deliberate(self) -> Bool { @was_pulled or @farthest_offset >= 5_000 }

// The hand's latest move took it to an end of the hair, or pulled outward at one.
spec fn Bow.is_drawn_to_end(self) -> Bool {
  is_at_end = (@last_move > 0 and @goal == hair_length) or (@last_move < 0 and @goal == 0)
  @is_on_string and @trail.is_deliberate() and is_at_end
}

// The hand goes as far as the hair allows. A bow that has run out stays so unless it's turned back.
spec fn follows_hand(before: Bow, after: Bow, micrometers: Int) -> Bool {
  turns_back = if before.last_move > 0 { micrometers < 0 } else { micrometers > 0 }
  after.goal == max(0, min(before.goal + micrometers, hair_length))
    and after.place == before.place
    and after.last_move == (if micrometers == 0 { before.last_move } else { micrometers })
    and (if before.has_run_out() { after.has_run_out() == not turns_back })
}
