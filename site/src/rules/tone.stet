// Judges the tone, and gives advice. Both see only the slips, and know nothing of the bow.
import ./slips { Cycle, Period, Stretch }

pub type Tone = clean | whistle | crunch
pub type Advice = press_more | press_less

// A slip may be a 32nd of a vibration early or late, which is about half a semitone. That leaves
// room for vibrato, and for the way that a heavy bow flattens a note.
fn leeway(period: Period) -> Int { period / 32 }

fn is_late(cycle: Cycle, period: Period) -> Bool { cycle.length() > period + leeway(period) }

// The hair is sliding over the string, and hardly holds it at all.
fn is_skating(cycle: Cycle, period: Period) -> Bool { cycle.slipped > period / 2 }

// An extra slip cuts a vibration in two, so one of the parts is well under this.
fn is_cut_short(cycle: Cycle, period: Period) -> Bool { cycle.length() < period * 3 / 4 }

fn is_regular(cycle: Cycle, period: Period) -> Bool {
  is_on_time = (cycle.length() - period).abs() <= leeway(period)
  is_on_time and cycle.slipped > 0 and not is_skating(cycle, period)
}

// Whether these finished cycles were regular, and the current one still can be.
fn keeps_time(stretch: Stretch, cycles: [Cycle]) -> Bool {
  cycles.all(cycle => is_regular(cycle, stretch.period))
    and not is_late(stretch.current, stretch.period)
    and not is_skating(stretch.current, stretch.period)
}

// Most notes begin with a scrape. If that's already over, there's nothing to correct.
fn is_settling(stretch: Stretch) -> Bool {
  count = stretch.finished.size
  count >= 4 and keeps_time(stretch, stretch.finished[count - 4..])
}

fn any_cycle(stretch: Stretch, fits: fn(Cycle) -> Bool) -> Bool {
  fits(stretch.current) or stretch.finished.any(cycle => fits(cycle))
}

// Returns none while it's too early to say.
pub fn judge(stretch: Stretch) -> Tone? {
  claim (result == :clean) == has_one_slip_per_vibration(stretch)

  // Someone who simply counted a clean tone's slips would find as many as it had vibrations.
  spec expected_length = stretch.finished.size * stretch.period
  claim if result == :clean {
    31 * expected_length <= 32 * stretch.finished_length <= 33 * expected_length
  }

  period = stretch.period
  if not stretch.is_full() { return none }
  if keeps_time(stretch, stretch.finished) { return :clean }
  if is_settling(stretch) { return none }
  if any_cycle(stretch, cycle => cycle.stuck > period) { return :crunch }
  if any_cycle(stretch, cycle => is_skating(cycle, period)) { return :whistle }
  if stretch.finished.any(cycle => is_cut_short(cycle, period)) { return :whistle }
  if any_cycle(stretch, cycle => is_late(cycle, period)) { return :crunch }
  none
}

pub fn advise(stretch: Stretch) -> Advice? {
  spec period = stretch.period
  spec cycles = stretch.finished + [stretch.current]

  // There's a measured reason for each piece of advice.
  claim if result == :press_less {
    any cycle in cycles { cycle.slipped + cycle.stuck > period }
  }

  claim if result == :press_more {
    (any cycle in stretch.finished { 4 * (cycle.slipped + cycle.stuck) < 3 * period })
      or (any cycle in cycles { 2 * cycle.slipped > period })
  }

  // Nobody is told to change a clean tone, or to lean on a string that's already being choked.
  claim if has_one_slip_per_vibration(stretch) { result is none }
  claim if result == :press_more {
    every cycle in cycles { cycle.stuck <= period }
  }

  // A plain fault always gets its advice.
  claim if stretch.is_full() and stretch.finished.size > 0 {
    (if (every cycle in stretch.finished { cycle.stuck > 2 * period }) { result == :press_less })
      and (if (every cycle in cycles { 3 * cycle.length() <= 2 * period }) {
        result == :press_more
      })
  }

  match try judge(stretch) {
    :clean => none
    :whistle => :press_more
    :crunch => :press_less
  }
}

// For at least 0.15 seconds, each slip has come one vibration after the last, to within a 32nd, and
// has lasted no more than half of one. The next isn't overdue.
spec fn has_one_slip_per_vibration(stretch: Stretch) -> Bool {
  (period, current) = (stretch.period, stretch.current)
  stretch.finished.sum(cycle => cycle.length()) + current.slipped + current.stuck >= 7_200
    and 32 * (current.slipped + current.stuck) <= 33 * period
    and 2 * current.slipped <= period
    and every cycle in stretch.finished {
      31 * period <= 32 * (cycle.slipped + cycle.stuck) <= 33 * period
        and 0 < 2 * cycle.slipped <= period
    }
}
