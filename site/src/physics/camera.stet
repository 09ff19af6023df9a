// Films the string, and says what each film is of.
import ../rules/moment { Moment }
import ../rules/notes { Note }
import ../rules/tone { Tone, judge }
import ./cello { Performer }
import ./film { Film }

pub data Subject { performer: Performer, note: Note, tone: Tone? }

// The example has no subject, and only a shot from a take has a time.
pub data Shot { film: Film, subject: Subject? = none, time: Size? = none }

pub fn subject_of(filmed: Moment) -> Subject? {
  // Any moment of a note can be shown, with just the verdict that its own slips gave.
  claim (result is none) == (filmed.pose.bow.stroke() is none)
  claim if result is some(subject) {
    subject.performer == :player
      and subject.note == filmed.pose.hand.note()
      and subject.tone == judge(filmed.stretch)
  }

  bowing = try filmed.bowing
  Subject { performer: :player, note: bowing.note, tone: filmed.tone }
}
