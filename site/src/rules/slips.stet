// Counts the string's slips under the bow. All times here are in samples.

pub const sample_rate = 48_000

// The recent stretch is 0.15 seconds, which is ten vibrations of the lowest note.
pub const stretch_length = 7_200

// How long one vibration takes. Every note on the page is well inside these limits.
pub type Period = Int where 100 <= it <= 1_000

// One slip, and the time that the string then sticks to the hair before the next.
pub data Cycle { slipped: Size = 0, stuck: Size = 0 }

pub fn Cycle.length(self) -> Int { Int(@slipped) + @stuck }

// What the string has done lately, on one note and in one stroke of the bow.
pub type Stretch {
  pub readonly period: Period,
  // The oldest is first.
  pub readonly finished: List<Cycle> = [],
  pub readonly finished_length: Int = 0,
  pub readonly current: Cycle = Cycle {},
}
  claim @finished_length == @finished.sum(cycle => cycle.length())
  // No verdict rests on a cycle that ended over 0.15 seconds and a vibration ago.
  claim if @finished.first() is some(oldest) {
    @finished_length - oldest.length() + max(@current.length(), @period) < 7_200 + @period
  }

pub fn Stretch.new(period: Period) -> Stretch { Stretch { period } }

pub fn Stretch.is_full(self) -> Bool { @finished_length + @current.length() >= stretch_length }

// How many samples a verdict would rest on.
pub spec fn Stretch.sample_count(self) -> Int {
  @finished_length + @current.slipped + @current.stuck
}

pub spec fn Stretch.is_empty(self) -> Bool { @finished.is_empty() and @sample_count() == 0 }

// Adds one sample.
pub fn Stretch.record(edit self, is_slipping: Bool) {
  // A new cycle begins each time that a stuck string lets go, however briefly, and only then.
  spec lets_go = is_slipping and old @current.stuck > 0
  claim @current.length() == (if lets_go { 1 } else { old @current.length() + 1 })
  claim @current.stuck == (if is_slipping { 0 } else { old @current.stuck + 1 })
  claim if lets_go { @finished.last() == old @current }
  claim if not lets_go and @current.length() <= @period { @finished == old @finished }

  // Only the oldest cycles are forgotten, and none while it's part of the recent stretch.
  spec history = if lets_go { old @finished + [old @current] } else { old @finished }
  claim @finished.size <= history.size and @finished == history[history.size - @finished.size..]
  claim @finished == history or @finished_length + max(0, @current.length() - @period) >= 7_200

  if is_slipping and @current.stuck > 0 {
    @finished.push(@current)
    @finished_length += @current.length()
    @current = Cycle {}
  }

  if is_slipping { @current.slipped += 1 } else { @current.stuck += 1 }

  // Old cycles have to go even if the current one never ends.
  overdue = max(0, @current.length() - @period)
  while @finished.first() is some(oldest) {
    if @finished_length - oldest.length() + overdue < stretch_length { break }
    @finished_length -= oldest.length()
    @finished.remove(0)
  }
}

// The current cycle only counts for as long as its next slip is overdue.
pub fn Stretch.slips_per_vibration(self) -> F64 {
  slips = @finished.count(cycle => cycle.slipped > 0)
  if slips == 0 { return 0.0 }
  overdue = max(0, @current.length() - @period)
  F64(slips * @period) / F64(@finished_length + overdue)
}

// When each slip began and ended, in a recent window of this length. Like an oscilloscope's, the
// window is lined up on the latest slip, so that a steady tone makes a still picture.
pub fn Stretch.latest_slips(self, window: Int) -> List<(Int, Int)> {
  is_overdue = @current.length() > @period * 3 / 2
  var end = window + (if is_overdue { 0 } else { @current.length() + @period / 2 })
  var slips = List<(Int, Int)>()
  for cycle in reverse @finished + [@current] {
    start = end - cycle.length()
    (from, to) = (max(start, 0), min(start + cycle.slipped, window))
    if from < to { slips.push((from, to)) }
    end = start
  }

  slips.reversed()
}
