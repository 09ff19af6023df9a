// Decides which moments make up the take.
import ./moment { Moment, length_of, samples_in }
import ./slips { sample_rate }

const longest_take = 30 * sample_rate
pub const closing_seconds = 3

pub type Take {
  pub readonly moments: List<Moment> = [],
  // What has come since the last stroke. It only joins the take if there's another.
  pub readonly silence: List<Moment> = [],
  // How much time has been dropped from its start.
  pub readonly dropped: Int = 0,
}
  claim samples_in(@moments) <= 30 * 48_000
  claim if @moments.last() is some(last) { last.bowing is not none }
  claim every rest in @silence { rest.bowing is none }

pub fn Take.length(self) -> Int { length_of(@moments) }

// This goes on past the take's end, so that its last note rings as it did.
pub fn Take.sound(self) -> List<F32> {
  @moments.flat_map(it => it.sound) + @silence.flat_map(it => it.sound)
}

fn Take.is_over(self) -> Bool { length_of(@silence) >= closing_seconds * sample_rate }

fn Take.add(edit self, take latest: Moment) {
  claim if latest.bowing is none {
    identical(@moments, old @moments) and identical(@silence, old @silence + [latest])
  } else {
    @silence.is_empty() and is_end_of(@moments, old @moments + old @silence + [latest])
  }

  is_stroke = latest.bowing is not none
  @silence.push(latest)
  if not is_stroke { return }
  @moments.append(replace(edit @silence, []))
  @dropped += max(0, length_of(@moments) - longest_take)
  keep_end(edit @moments)
}

fn keep_end(edit moments: List<Moment>) {
  claim is_end_of(moments, old moments)

  var excess = length_of(moments) - longest_take, gone = 0
  if excess <= 0 { return }
  while moments[gone].length() <= excess {
    excess -= moments[gone].length()
    gone += 1
  }

  moments.remove_range(0, gone)
  moments[0].drop_start(excess)
}

// These are the last 30 seconds of what was played, or all of it, each moment as it was judged.
spec fn is_end_of(kept: [Moment], played: [Moment]) -> Bool {
  gone = played.size - kept.size
  gone >= 0
    and samples_in(kept) == min(samples_in(played), 30 * 48_000)
    and (if kept.size > 0 { kept[0].is_part_of(played[gone]) })
    and every i in 1..kept.size { identical(kept[i], played[gone + i]) }
}

// A new take is a draft until it has a verdict.
type Phase = ended | drafting(Take) | extending

pub type Recorder { pub readonly kept: Take = Take {}, phase: Phase = :ended }

pub fn Recorder.new() -> Recorder { Recorder {} }

pub fn Recorder.end(edit self) {
  claim @phase is :ended and identical(@kept, old @kept)

  @phase = :ended
}

// Returns true if the take that's kept has changed.
pub fn Recorder.add(edit self, take latest: Moment) -> ignorable Bool {
  // A rest changes nothing, and neither does a stray nudge after a take has ended.
  claim result
    == (if old @phase is :extending { latest.bowing is not none } else { latest.tone is not none })
  claim (@phase is :extending) == (result or (old @phase is :extending and @phase is not :ended))
  claim if not result { identical(@kept.moments, old @kept.moments) }
  claim if result { is_end_of(@kept.moments, (old self).so_far() + [latest]) }

  // A take begins with a stroke, and goes on until there have been three seconds without one.
  claim (@phase is :ended)
    == (latest.bowing is none
      and (old @phase is :ended or (old self).silence_so_far() + latest.length() >= 3 * 48_000))

  // Until then it loses nothing but what's over 30 seconds old, even as a draft.
  claim if latest.bowing is not none {
    is_end_of(@so_far(), (old self).so_far() + [latest]) and @silence_so_far() == 0
  } else if @phase is not :ended {
    identical(@so_far(), (old self).so_far() + [latest])
      and @silence_so_far() == (old self).silence_so_far() + latest.length()
  }

  is_stroke = latest.bowing is not none
  match replace(edit @phase, :ended) {
    :ended => if is_stroke { @add_to_draft(Take {}, latest) }
    :drafting(draft) => @add_to_draft(draft, latest)
    :extending => {
      @kept.add(latest)
      if not @kept.is_over() { @phase = :extending }
    }
  }

  is_stroke and @phase is :extending
}

fn Recorder.add_to_draft(edit self, take draft: Take, take latest: Moment) {
  has_verdict = latest.tone is not none
  draft.add(latest)
  if has_verdict {
    @kept = draft
    @phase = :extending
  } else if not draft.is_over() {
    @phase = :drafting(draft)
  }
}

// The take that's being played, with the silence since its last stroke.
spec fn Recorder.so_far(self) -> [Moment] {
  match @phase {
    :ended => []
    :drafting(draft) => draft.moments + draft.silence
    :extending => @kept.moments + @kept.silence
  }
}

spec fn Recorder.silence_so_far(self) -> Int {
  match @phase {
    :ended => 0
    :drafting(draft) => samples_in(draft.silence)
    :extending => samples_in(@kept.silence)
  }
}
