// One frame's worth of playing: what the hands did, the sound that it made, and its verdict.
import ../physics/waveguide { Waveguide }
import ./bow { Bow }
import ./hand { Hand }
import ./notes { Note }
import ./slips { Stretch }
import ./tone { Tone, judge }

pub data Pose { hand: Hand, bow: Bow, has_vibrato: Bool }

pub type Direction = down | up

pub data Bowing { note: Note, direction: Direction }

pub type Moment {
  pub readonly pose: Pose,
  // The bowed string and its count of slips, as they stood at the end of this sound.
  pub readonly string: Waveguide,
  pub readonly stretch: Stretch,
  pub readonly sound: List<F32>,
  // These two are worked out once, since a whole take is read again in each frame.
  pub readonly bowing: Bowing?,
  pub readonly tone: Tone?,
}
  claim @sound.size > 0
  claim @bowing == bowing_of(@pose)
  claim @tone == judge(@stretch)
  // Every verdict has a note to belong to.
  claim @tone is none or @bowing is not none

pub fn Moment.new(
  take pose: Pose,
  take string: Waveguide,
  take stretch: Stretch,
  take sound: List<F32>,
) -> Moment {
  proved require sound.size > 0
  proved require pose.bow.stroke() is not none or stretch.is_empty()

  Moment { bowing: bowing_of(pose), tone: judge(stretch), pose, string, stretch, sound }
}

fn bowing_of(pose: Pose) -> Bowing? {
  claim (result is none) == (pose.bow.stroke() is none)
  claim if result is some(bowing) {
    bowing.note == pose.hand.note() and (bowing.direction == :down) == (pose.bow.velocity > 0)
  }

  stroke = try pose.bow.stroke()
  Bowing { note: pose.hand.note(), direction: if stroke.velocity > 0 { :down } else { :up } }
}

// Like all the times in a take, this is in samples.
pub fn Moment.length(self) -> Int { @sound.size }

pub fn length_of(moments: [Moment]) -> Int { moments.sum(moment => moment.length()) }

pub fn Moment.drop_start(edit self, samples: Int) {
  require 0 <= samples < @length()

  @sound.remove_range(0, samples)
}

// The hands, the string, the slips and the verdict are the same, though some of the sound may be
// gone.
pub spec fn Moment.is_part_of(self, whole: Moment) -> Bool {
  @pose == whole.pose
    and identical(@string, whole.string)
    and @stretch == whole.stretch
    and @bowing == whole.bowing
    and @tone == whole.tone
    and @sound.size <= whole.sound.size
}

// The same for proofs, where it can't overflow.
pub spec fn samples_in(moments: [Moment]) -> Int { moments.sum(moment => moment.length()) }
