// The bow, which follows the player's hand until the hair runs out.

// Places on the hair are in micrometers from the frog, so that a slow stroke moves in every frame.
pub const hair_length = 600_000
pub type HairPlace = Int where 0 <= it <= hair_length

pub const lightest = 5
pub const heaviest = 100
pub type Pressure = Int where lightest <= it <= heaviest

// Distances are in millimeters from the bridge.
pub const nearest = 25
pub const farthest = 94
pub type Distance = Int where nearest <= it <= farthest

// The time since the last frame, in microseconds. A longer pause counts as this long.
pub const longest_frame = 100_000
pub type FrameTime = Int where 1 <= it <= longest_frame

// The bow trails the hand by about this many microseconds, which smooths out a mouse's jerks.
const lag = 60_000

// Under this many millimeters a second, the bow counts as standing still.
const slowest_stroke = 25

// With that lag, a bow that has slowed to a stop is within this many micrometers of the hand.
const resting_gap = 2_000

// The pointer is only trembling until it has been this many micrometers from where it landed.
const shortest_drag = 5_000
type Tremble = Int where -shortest_drag < it < shortest_drag

// What the hand has done since it set the bow down. The offset is the pointer's, from that point.
type Motion = trembling(offset: Tremble) | drawn

// What the bow is doing to the string. The velocity is in millimeters a second, and is positive for
// a down-bow, which goes from the frog to the tip.
pub data Stroke { velocity: Int, pressure: Pressure, distance: Distance }

pub type Bow {
  // The part of the hair that's over the string.
  pub readonly place: HairPlace = hair_length / 2,
  // Where the hand is taking it.
  goal: HairPlace = hair_length / 2,
  pub readonly velocity: Int = 0,
  pub readonly is_on_string: Bool = false,
  pub pressure: Pressure = 60,
  pub distance: Distance = 60,
  motion: Motion = :trembling(0),
  // The hand's latest move since it set the bow down, or 0 if there's been none.
  last_move: ProofOnly<Int> = proof_only(0),
}
  claim if @is_on_string and @motion == :drawn and @goal == 0 { @last_move < 0 }
  claim if @is_on_string and @motion == :drawn and @goal == hair_length { @last_move > 0 }

pub fn Bow.new() -> Bow { Bow {} }

// Moves the bow through the air, and lifts it first if it's on the string.
pub fn Bow.carry_to(edit self, place: Int) {
  @place = place.clamp(0, hair_length)
  @lift()
}

// A key can take over a bow that's already on the string, and that isn't a fresh start.
pub fn Bow.land(edit self) {
  claim @is_on_string and @hair_left() == old @hair_left()
  claim @has_run_out() == old @has_run_out()
  claim if not old @is_on_string { @hair_left() == max(@place, hair_length - @place) }

  if @is_on_string { return }
  @is_on_string = true
  @motion = :trembling(0)
  @last_move = proof_only(0)
}

pub fn Bow.lift(edit self) {
  @is_on_string = false
  @goal = @place
  @velocity = 0
}

// Moves the hand for a key or the teacher, which never tremble.
pub fn Bow.pull(edit self, micrometers: Int) {
  @move_hand(micrometers)
  if micrometers != 0 { @motion = :drawn }
}

// Moves the hand for the pointer. The bow follows even a tremble, but can't run out by one.
pub fn Bow.drag(edit self, micrometers: Int) {
  @move_hand(micrometers)
  :trembling(before) = @motion else return
  @motion = if Tremble.of(before + micrometers) is some(offset) {
    :trembling(offset)
  } else {
    :drawn
  }
}

// A move past the end of the hair is lost, so the bow answers at once when the hand turns back.
fn Bow.move_hand(edit self, micrometers: Int) {
  if micrometers == 0 { return }
  @goal = (@goal + micrometers).clamp(0, hair_length)
  @last_move = proof_only(micrometers)
}

pub fn Bow.advance(edit self, elapsed: FrameTime) {
  // The string is only driven by hair that really passes it, and there's none beyond either end.
  claim @velocity == (@place - old @place) * 1000 / elapsed
  claim if old @place == hair_length { @velocity <= 0 }
  claim if old @place == 0 { @velocity >= 0 }

  travel = (@goal - @place) * elapsed / (elapsed + lag)
  @place += travel
  @velocity = travel * 1000 / elapsed
}

// Returns none unless the bow is moving on the string.
pub fn Bow.stroke(self) -> Stroke? {
  claim if result is some(stroke) {
    @is_on_string and stroke.velocity == @velocity and @velocity != 0
  }

  if not @is_on_string or @velocity.abs() < slowest_stroke { return none }
  Stroke { velocity: @velocity, pressure: @pressure, distance: @distance }
}

pub fn Bow.has_run_out(self) -> Bool {
  // Nobody is told to turn back unless they've moved the bow, and have 0 cm of hair left that way.
  spec hair_ahead = if @last_move > 0 { hair_length - @place } else { @place }
  claim if result { @is_on_string and @last_move != 0 and hair_ahead < 5_000 }

  has_stopped = @stroke() is none and (@goal - @place).abs() <= resting_gap
  @is_on_string and @motion == :drawn and has_stopped and (@goal == 0 or @goal == hair_length)
}

// The hair that's ahead of a moving bow. One that's still, or only trembling, could go either way,
// so it has the longer.
pub fn Bow.hair_left(self) -> Int {
  if @has_run_out() { return 0 }
  if @stroke() is none or @motion != :drawn { return max(@place, hair_length - @place) }
  if @velocity > 0 { hair_length - @place } else { @place }
}
