// How rosined hair holds a string. Speeds are in meters a second, and a `grip` is the bow's force,
// measured by how fast that force could drag the string.

const static_friction = 0.8
const sliding_friction = 0.2

// At this sliding speed, friction is halfway between those two.
const softening_speed = 0.3

// How fast the hair slides over the string, which is 0 while it sticks. `mismatch` is how fast it
// would slide with no friction, and `previous` is the last answer.
//
// The answer and the friction at that speed have to add up to the mismatch, which is a quadratic.
// Where the string could either stick or slip, it goes on as it was, as a real one does (McIntyre
// and Woodhouse, 1979).
pub fn sliding_speed(mismatch: F64, grip: F64, previous: F64) -> F64 {
  excess = mismatch.abs() - grip * static_friction
  sum_of_roots = mismatch.abs() - grip * sliding_friction - softening_speed
  discriminant = sum_of_roots * sum_of_roots + 4.0 * softening_speed * excess
  can_keep_sliding = previous * mismatch > 0.0 and discriminant >= 0.0 and sum_of_roots > 0.0
  if excess <= 0.0 and not can_keep_sliding { return 0.0 }

  speed = (sum_of_roots + discriminant.sqrt()) / 2.0
  if mismatch > 0.0 { speed } else { -speed }
}
