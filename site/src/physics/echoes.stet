// What the cello's wood and a small room do to a single click.
import random

import ../rules/slips { sample_rate }

// The wood rings briefly in a great many ways at once, which is what makes vibrato shimmer. Each
// ear gets its own seed.
pub fn impulse_response(seed: u64) -> List<F32> {
  var noise = random.new(seed), response: List<F32> = [1.0]
  for sample in 1..sample_rate {
    seconds = F64(sample) / F64(sample_rate)
    wood = 0.07 * (-seconds / 0.01).exp()
    room = 0.009 * (-seconds / 0.17).exp()
    response.push(F32((noise.float() * 2.0 - 1.0) * (wood + room)))
  }

  response
}

test "the echoes are quieter than the click, and have died away by the end" {
  response = impulse_response(each(1, 2))
  expect 0.3 < response[1..].sum(sample => sample * sample) < 0.8
  expect response[sample_rate - 100..].all(sample => sample.abs() < 0.0001)
}
