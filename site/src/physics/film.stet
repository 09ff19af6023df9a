// Slow motion. A film takes a copy of the sounding string, and runs that on under the same bow, a
// few samples at a time. It goes from one slip to a later one, so that it loops without a jump.
import ./waveguide { Point, Waveguide }

pub const seconds_per_vibration = 2.0

pub type Film {
  first: Waveguide,
  pub readonly string: Waveguide,
  // The string's shape at even steps through the film.
  pub readonly outlines: List<List<Point>>,
  pub readonly widest_swing: F64,
  length: Int,
  position: Int = 0,
  samples_due: F64 = 0.0,
}

pub fn Film.new(take first: Waveguide) -> Film {
  // In a note's first moments, the string still has some of the last note's finger and bow.
  while first.is_gliding() { first.step() }
  period = first.contact.period.to_int() else panic("a note's period is finite")
  _ = run_to_slip(edit first, least: 0, most: 8 * period)
  var rehearsal = copy first
  length = run_to_slip(edit rehearsal, least: period * 15 / 16, most: 5 * period)
  outlines = outlines_of(first, length)
  widest_swing = outlines.flat_map(shape => shape.map(point => point.aside.abs())).max() else 0.0
  Film { first, string: first, outlines, widest_swing, length }
}

// Returns how many samples it took.
fn run_to_slip(edit string: Waveguide, least: Int, most: Int) -> Int {
  for samples in 1..=most {
    was_slipping = string.is_slipping()
    string.step()
    if samples >= least and string.is_slipping() and not was_slipping { return samples }
  }

  most
}

fn outlines_of(take string: Waveguide, length: Int) -> List<List<Point>> {
  count = 18
  var outlines = List<List<Point>>()
  for _ in 0..count {
    outlines.push(string.shape())
    for _ in 0..length / count { string.step() }
  }

  outlines
}

// Returns true if the film came to its end, and has started over.
pub fn Film.advance(edit self, seconds: F64) -> Bool {
  @samples_due += seconds / seconds_per_vibration * @first.contact.period
  while @samples_due >= 1.0 and @position < @length {
    @string.step()
    @samples_due -= 1.0
    @position += 1
  }

  if @position < @length { return false }
  @string = @first
  @position = 0
  true
}
