// Cuts a take into runs of moments that have something in common, such as their note.
import ./moment { Bowing, Moment, samples_in }
import ./takes { Take }

// The moments from `first` up to `end` all have this value. The other two are times.
pub data Run<T> { value: T, first: Int, end: Int, start: Int, length: Int }

pub fn Run.middle(self) -> Int { @start + @length / 2 }

pub fn runs_of<T: Equal + Copy + Owned>(
  moments: [Moment],
  value_of: fn(Moment) -> T,
) -> List<Run<T>> {
  var runs = List<Run<T>>(), start = 0
  for i, current in moments {
    value = value_of(current)
    if edit runs.last() is some(run) and run.value == value {
      run.end = i + 1
      run.length += current.length()
    } else {
      runs.push(Run { value, first: i, end: i + 1, start, length: current.length() })
    }

    start += current.length()
  }

  runs
}

// The notes, and the rests between them, which have no bowing.
pub fn notes_of(moments: [Moment]) -> List<Run<Bowing?>> {
  // Each moment is in just one, and a new one begins exactly where the bowing changes.
  claim (result.last()?.end else 0) == moments.size and (result.first()?.first else 0) == 0
  claim every run in result {
    0 <= run.first < run.end <= moments.size
      and every i in run.first..run.end { moments[i].bowing == run.value }
  }

  claim every i in 1..result.size {
    result[i].first == result[i - 1].end and result[i].value != result[i - 1].value
  }

  claim every run in result { is_placed(run, moments) }

  runs_of(moments, it => it.bowing)
}

// The times at which the bow ran out.
pub fn run_outs_of(kept: Take) -> List<Int> {
  times = runs_of(kept.moments, it => it.pose.bow.has_run_out())
    .filter(run => run.value)
    .map(run => run.start)

  // A bow has stopped by the time it runs out, so the last stroke does that in the closing silence.
  for after in kept.silence {
    if not after.pose.bow.is_on_string { break }
    if after.pose.bow.has_run_out() { return times + [kept.length()] }
  }

  times
}

// A run's times are those of its own moments.
spec fn is_placed<T>(run: Run<T>, moments: [Moment]) -> Bool {
  0 <= run.first < run.end <= moments.size
    and run.start == samples_in(moments[..run.first])
    and run.start + run.length == samples_in(moments[..run.end])
}
