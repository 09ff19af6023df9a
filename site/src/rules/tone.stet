// Judges the tone, and gives advice. Both see only the slips, and know nothing of the bow.
import ./slips { Cycle, Period, Stretch }

pub type Tone = clean | whistle | crunch
pub type Advice = press_more | press_less

// A slip may be a 32nd of a vibration early or late, which is about half a semitone. That leaves
// room for vibrato, and for the way that a heavy bow flattens a note.
fn leeway(period: Period) -> Int { period / 32 }

fn is_late(cycle: Cycle, period: Period) -> Bool { cycle.length() > period + leeway(period) }

// The hair is sliding over the string, and hardly holds it at all.
fn is_skating(cycle: Cycle, period: Period) -> Bool { cycle.slipped > period / 2 }

// An extra slip cuts a vibration in two, so one of the parts is well under this.
fn is_cut_short(cycle: Cycle, period: Period) -> Bool { 4 * cycle.length() < 3 * period }

// The oldest cycle is left out, since the count may have begun partway through it.
fn has_extra_slip(stretch: Stretch) -> Bool {
  count = stretch.finished.size
  count > 1 and stretch.finished[1..].any(cycle => is_cut_short(cycle, stretch.period))
}

fn is_regular(cycle: Cycle, period: Period) -> Bool {
  is_on_time = (cycle.length() - period).abs() <= leeway(period)
  is_on_time and cycle.slipped > 0 and not is_skating(cycle, period)
}

// Whether these finished cycles were regular, and the current one still can be.
fn keeps_time(stretch: Stretch, cycles: [Cycle]) -> Bool {
  cycles.all(cycle => is_regular(cycle, stretch.period))
    and not is_late(stretch.current, stretch.period)
    and not is_skating(stretch.current, stretch.period)
}

// Most notes begin with a scrape. If that's already over, there's nothing to correct.
fn is_settling(stretch: Stretch) -> Bool {
  count = stretch.finished.size
  count >= 4 and keeps_time(stretch, stretch.finished[count - 4..])
}

// Even a bow that's too light begins its stroke by dragging the string aside. So a single hold
// among extra slips could be either fault, and only the slips that follow will tell.
fn is_ambiguous(stretch: Stretch) -> Bool {
  holds = stretch.finished.count(cycle => cycle.stuck > stretch.period)
  holds == 1 and stretch.current.stuck <= stretch.period and has_extra_slip(stretch)
}

fn any_cycle(stretch: Stretch, fits: fn(Cycle) -> Bool) -> Bool {
  fits(stretch.current) or stretch.finished.any(cycle => fits(cycle))
}

// Returns none while it's too early to say.
pub fn judge(stretch: Stretch) -> Tone? {
  claim (result == :clean) == has_one_slip_per_vibration(stretch)

  spec is_open_to_blame = has_lasted(stretch)
    and not has_just_settled(stretch)
    and not (broke_its_only_hold(stretch) and slipped_early(stretch))
  claim (result == :whistle)
    == (is_open_to_blame and lost_its_grip(stretch) and not was_held(stretch))
  claim (result == :crunch)
    == (is_open_to_blame
      and (was_held(stretch) or (slipped_late(stretch) and not lost_its_grip(stretch))))

  // Someone who simply counted a clean tone's slips would find as many as it had vibrations.
  spec expected_length = stretch.finished.size * stretch.period
  claim if result == :clean {
    31 * expected_length <= 32 * stretch.finished_length <= 33 * expected_length
  }

  period = stretch.period
  if not stretch.is_full() { return none }
  if keeps_time(stretch, stretch.finished) { return :clean }
  if is_settling(stretch) or is_ambiguous(stretch) { return none }
  if any_cycle(stretch, cycle => cycle.stuck > period) { return :crunch }
  if any_cycle(stretch, cycle => is_skating(cycle, period)) { return :whistle }
  if has_extra_slip(stretch) { return :whistle }
  if any_cycle(stretch, cycle => is_late(cycle, period)) { return :crunch }
  none
}

pub fn advise(stretch: Stretch) -> Advice? {
  spec period = stretch.period
  spec cycles = stretch.finished + [stretch.current]

  // The advice never contradicts the verdict, and no fault goes without it.
  claim (result == :press_more) == (judge(stretch) == :whistle)
  claim (result == :press_less) == (judge(stretch) == :crunch)

  // There's a measured reason for each piece of advice.
  claim if result == :press_less {
    any cycle in cycles { cycle.slipped + cycle.stuck > period }
  }

  claim if result == :press_more {
    (any cycle in stretch.finished { 4 * (cycle.slipped + cycle.stuck) < 3 * period })
      or (any cycle in cycles { 2 * cycle.slipped > period })
  }

  // Nobody is told to change a clean tone, or to lean on a string that's already being choked.
  claim if has_one_slip_per_vibration(stretch) { result is none }
  claim if result == :press_more {
    every cycle in cycles { cycle.stuck <= period }
  }

  // A plain fault always gets its advice.
  claim if stretch.is_full() and stretch.finished.size > 0 {
    (if (every cycle in stretch.finished { cycle.stuck > 2 * period }) { result == :press_less })
      and (if (every cycle in cycles { 3 * cycle.length() <= 2 * period }) {
        result == :press_more
      })
  }

  advice_for(try judge(stretch))
}

pub fn advice_for(tone: Tone) -> Advice? {
  match tone {
    :clean => none
    :whistle => :press_more
    :crunch => :press_less
  }
}

spec fn has_one_slip_per_vibration(stretch: Stretch) -> Bool {
  has_lasted(stretch) and has_kept_time(stretch, stretch.finished)
}

spec fn has_just_settled(stretch: Stretch) -> Bool {
  count = stretch.finished.size
  count >= 4 and has_kept_time(stretch, stretch.finished[count - 4..])
}

// The count has run for at least 0.15 seconds.
spec fn has_lasted(stretch: Stretch) -> Bool {
  current = stretch.current
  stretch.finished.sum(cycle => cycle.length()) + current.slipped + current.stuck >= 7_200
}

// Each of these slips was followed one vibration later, to within a 32nd, and lasted no more than
// half of one. The next isn't overdue.
spec fn has_kept_time(stretch: Stretch, cycles: [Cycle]) -> Bool {
  (period, current) = (stretch.period, stretch.current)
  32 * (current.slipped + current.stuck) <= 33 * period
    and 2 * current.slipped <= period
    and every cycle in cycles {
      31 * period <= 32 * (cycle.slipped + cycle.stuck) <= 33 * period
        and 0 < 2 * cycle.slipped <= period
    }
}

// A slip lasted over half a vibration, or came early.
spec fn lost_its_grip(stretch: Stretch) -> Bool {
  (period, finished) = (stretch.period, stretch.finished)
  2 * stretch.current.slipped > period
    or (any cycle in finished { 2 * cycle.slipped > period })
    or slipped_early(stretch)
}

// A slip came within three quarters of a vibration of the slip before.
spec fn slipped_early(stretch: Stretch) -> Bool {
  (period, finished) = (stretch.period, stretch.finished)
  any i in 1..finished.size { 4 * (finished[i].slipped + finished[i].stuck) < 3 * period }
}

// The string stuck to the hair for over a whole vibration.
spec fn was_held(stretch: Stretch) -> Bool {
  stretch.current.stuck > stretch.period
    or any cycle in stretch.finished { cycle.stuck > stretch.period }
}

// That happened just once, and it's over.
spec fn broke_its_only_hold(stretch: Stretch) -> Bool {
  stretch.current.stuck <= stretch.period
    and stretch.finished.count(cycle => cycle.stuck > stretch.period) == 1
}

// A slip was more than a 32nd of a vibration late, or the next one is.
spec fn slipped_late(stretch: Stretch) -> Bool {
  (period, current) = (stretch.period, stretch.current)
  32 * (current.slipped + current.stuck) > 33 * period
    or any cycle in stretch.finished { 32 * (cycle.slipped + cycle.stuck) > 33 * period }
}
