// The part of a string on one side of the bow. A wave leaves the bow, runs to the end, and comes
// back upside down and a little rounder.

// This is more than the longest round trip, which is 734 samples on the open C string.
const capacity = 1024
type Slot = Int where 0 <= it < capacity

pub type Span {
  // The speeds of the waves that have left the bow, as a ring.
  sent: List<F64>,
  next: Slot = 0,
  // How many samples the far end smears a sharp corner over.
  rounding: F64,
  // The wave that's now pushing on the far end.
  pub readonly at_end: F64 = 0.0,
}

pub fn Span.new(rounding: F64) -> Span { Span { sent: List.filled(capacity, 0.0), rounding } }

pub fn Span.send(edit self, wave: F64) {
  @sent[@next] = wave
  @next = (@next + 1) % capacity
}

// The wave that comes back to the bow. Call this once for each sample, before `send`.
pub fn Span.receive(edit self, round_trip: F64) -> F64 {
  // Rounding delays a wave, which would put the string out of tune if it weren't taken off here.
  @at_end += (@sent_ago(round_trip - @rounding) - @at_end) / (1.0 + @rounding)
  -@at_end
}

fn Span.sent_ago(self, samples: F64) -> F64 {
  whole = samples.floor().to_int_clamped(1, capacity - 2)
  newer = @sent[(@next + capacity - whole) % capacity]
  older = @sent[(@next + capacity - whole - 1) % capacity]
  newer + (older - newer) * (samples - F64(whole))
}

// How far the string is pulled aside, at a point from 0 at the bow to 1 at the far end. That's the
// sum of the waves that have passed the point on their way out, and haven't yet come back to it.
pub fn Span.displacement(self, round_trip: F64, along: F64) -> F64 {
  outward = along * round_trip / 2.0
  @sent_between(outward, round_trip - outward)
}

// The same at even steps from the bow to the far end. Each point adds to the sum of the one beyond
// it, which is quick enough to make a new film in every frame of a drag along the strip.
pub fn Span.displacements(self, round_trip: F64, steps: Size) -> List<F64> {
  step = round_trip / 2.0 / F64(steps)
  var sums = List.filled(steps + 1, 0.0)
  for i in reverse 0..steps {
    outward = F64(i) * step
    homeward = round_trip - outward
    sums[i] = sums[i + 1]
      + @sent_between(outward, outward + step)
      + @sent_between(homeward - step, homeward)
  }

  sums
}

// The sum of the waves that were sent between these many samples ago.
fn Span.sent_between(self, newest: F64, oldest: F64) -> F64 {
  var total = 0.0
  for age in newest.floor().to_int_clamped(0, capacity)..oldest.ceil().to_int_clamped(0, capacity) {
    overlap = min(F64(age + 1), oldest) - max(F64(age), newest)
    total += @sent[(@next + capacity - age - 1) % capacity] * overlap
  }

  total
}

test "a whole span's displacements are those of its points, one by one" {
  (round_trip, steps) = (each(7.9, 26.0, 707.3), each(6, 60))
  var side = Span(1.0)
  for i in 0..1_500 { side.send(F64(i * i % 17) - 7.5) }
  sums = side.displacements(round_trip, steps)
  expect sums.size == steps + 1
  for i, sum in sums {
    expect sum.is_near(side.displacement(round_trip, F64(i) / F64(steps)), 1e-9)
  }
}
