// How many of a take's notes sang, and what most needs correcting.
import ./moment { Moment }
import ./notes { Note }
import ./runs { notes_of }
import ./slips { sample_rate }
import ./tone { Tone }

// Most strokes scrape for a moment as they start or stop, so less than this is let pass.
const least_fault = sample_rate * 3 / 10

// How long one note had each verdict.
pub data Tally { note: Note, clean: Size, whistle: Size, crunch: Size }

fn Tally.time_of(self, tone: Tone) -> Int {
  match tone {
    :clean => @clean
    :whistle => @whistle
    :crunch => @crunch
  }
}

fn Tally.has_verdict(self) -> Bool { @clean > 0 or @whistle > 0 or @crunch > 0 }

fn Tally.sang(self) -> Bool { @clean > max(@whistle, @crunch) }

fn time_of(moments: [Moment], tone: Tone) -> Int {
  moments.sum(it => if it.tone == tone { it.length() } else { 0 })
}

pub fn tallies_of(moments: [Moment]) -> List<Tally> {
  notes_of(moments).filter_map(run => tally_of(try run.value?.note, moments[run.first..run.end]))
}

fn tally_of(note: Note, own: [Moment]) -> Tally {
  claim every tone: Tone {
    result.time_of(tone) == own.filter(it => it.tone == tone).sum(it => it.length())
  }

  Tally {
    note,
    clean: time_of(own, :clean),
    whistle: time_of(own, :whistle),
    crunch: time_of(own, :crunch),
  }
}

pub data Fault { tone: Tone, note: Note }

pub data Summary { sung: Int, counted: Int, fault: Fault? }

// Returns none if there's no verdict to sum up.
pub fn summarize(notes: [Tally]) -> Summary? {
  spec judged = notes.count(it => it.clean + it.whistle + it.crunch > 0)
  claim (result is none) == (judged == 0)

  spec whistled = notes.sum(it => it.time_of(:whistle))
  spec crunched = notes.sum(it => it.time_of(:crunch))
  claim if result is some(summary) {
    summary.counted == judged
      and summary.sung == notes.count(it => it.clean > it.whistle and it.clean > it.crunch)
      and (summary.fault is none)
        == (whistled < 14_400 and crunched < 14_400 and summary.sung == summary.counted)
  }

  claim if result?.fault is some(fault) {
    fault.tone == (if whistled > crunched { Tone.whistle } else { Tone.crunch })
      and any i in 0..notes.size {
        notes[i].note == fault.note and had_most(notes, i, fault.tone)
      }
  }

  // Nobody hears that there's nothing to correct unless some note has sung.
  claim if result is some(summary) and summary.fault is none { notes.any(it => it.clean > 0) }

  // No note is blamed for a fault that it never had.
  claim if result?.fault is some(fault) {
    any tally in notes { tally.note == fault.note and tally.time_of(fault.tone) > 0 }
  }

  (sung, counted) = (notes.count(it => it.sang()), notes.count(it => it.has_verdict()))
  if counted == 0 { return none }
  tone: Tone = if total_of(notes, :whistle) > total_of(notes, :crunch) { :whistle } else { :crunch }
  if total_of(notes, tone) < least_fault and sung == counted {
    return Summary { sung, counted, fault: none }
  }

  var worst = 0
  for i in 1..notes.size {
    invariant 0 <= worst < i and had_most(notes[..i], worst, tone)

    if notes[i].time_of(tone) > notes[worst].time_of(tone) { worst = i }
  }

  Summary { sung, counted, fault: Fault { tone, note: notes[worst].note } }
}

fn total_of(notes: [Tally], tone: Tone) -> Int { notes.sum(it => it.time_of(tone)) }

// No note had more of this tone, and none before it had as much.
spec fn had_most(notes: [Tally], at: Int, tone: Tone) -> Bool {
  require 0 <= at < notes.size

  (every i in 0..at { notes[i].time_of(tone) < notes[at].time_of(tone) })
    and every i in at..notes.size { notes[i].time_of(tone) <= notes[at].time_of(tone) }
}
