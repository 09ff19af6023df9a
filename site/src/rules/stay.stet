// Decides when a tone has lasted long enough in one cell to be marked there.
import ./bow { FrameTime, Stroke }
import ./slips { sample_rate, stretch_length }
import ./streak { Streak }
import ./tone { Tone }
import ./tone_map { Cell }

// The bow has to stay in a cell for the whole stretch that was judged. Otherwise a cell that it
// only swept through would get the credit for another's tone.
const least_stay = stretch_length * 1_000_000 / sample_rate

pub data Finding { cell: Cell, tone: Tone }

// What one frame found, and how long it came after the one before.
data Frame { finding: Finding?, elapsed: FrameTime }
spec data Position { index: Int }

pub type Stay {
  streak: Streak<Finding> = Streak(),
  // Every frame so far, and the position of the one that began the streak.
  frames: ProofOnly<List<Frame>> = proof_only([]),
  start: ProofOnly<Position> = proof_only(Position { index: 0 }),
}
  claim @streak.value == @frames.last()?.finding
  claim if @streak.value is not none {
    0 <= @start.index < @frames.size
      and is_unbroken(@frames, @start.index)
      and (@start.index == 0 or @frames[@start.index - 1].finding != @streak.value)
      and @streak.age == time_since(@frames, @start.index)
  }

pub fn Stay.new() -> Stay { Stay {} }

// Returns the mark that has been earned, if any.
pub fn Stay.observe(edit self, stroke: Stroke?, tone: Tone?, elapsed: FrameTime) -> Finding? {
  spec found = match (stroke, tone) {
    (some(moving), some(heard)) => some(Finding { cell: Cell.of(moving), tone: heard })
    else => none
  }

  claim @frames == old @frames + [Frame { finding: found, elapsed }]
  claim result == (if has_lasted(@frames) { found } else { none })

  finding = finding_of(stroke, tone)
  @start =
    proof_only(if finding == @streak.value { @start } else { Position { index: @frames.size } })
  @frames = proof_only(@frames + [Frame { finding, elapsed }])
  @streak.observe(finding, elapsed)
  proof age_tells(self)
  if @streak.age >= least_stay { finding } else { none }
}

fn finding_of(stroke: Stroke?, tone: Tone?) -> Finding? {
  Finding { cell: Cell.of(try stroke), tone: try tone }
}

// Every frame has found the same, since one that was at least 0.15 seconds ago.
spec fn has_lasted(frames: [Frame]) -> Bool {
  any start in 0..frames.size {
    is_unbroken(frames, start) and time_since(frames, start) >= 150_000
  }
}

spec fn is_unbroken(frames: [Frame], start: Int) -> Bool {
  require start >= 0

  every i in start..frames.size { frames[i].finding == frames[frames.size - 1].finding }
}

spec fn time_since(frames: [Frame], start: Int) -> Int {
  require 0 <= start < frames.size

  frames[start + 1..].sum(frame => frame.elapsed)
}

// No unbroken run of frames goes back further than the streak does.
proof fn age_tells(stay: Stay) {
  claim if stay.streak.value is not none { has_lasted(stay.frames) == (stay.streak.age >= 150_000) }
}
