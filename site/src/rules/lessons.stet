// A first lesson, in nine short steps.
import ./bow { Distance, farthest }
import ./notes { CelloString, Note }
import ./tone { Tone }

pub type Goal = hold(tone: Tone, seconds: Int, within: Distance) | tune(List<Note>)

pub table Lesson | title: Str           | instruction: Str {
  sing           | "Make it sing"       | "Drag the bow steadily sideways, and keep it clean for a second."
  whistle        | "Make it whistle"    | "Take nearly all the pressure off, and bow fast beside the bridge."
  crunch         | "Make it crunch"     | "Lean on the bow, and draw it slowly."
  long_bow       | "Save your bow"      | "Sing for three seconds. Start at one end, slow and light."
  near_bridge    | "Sing by the bridge" | "Stay within 4 cm of it. That takes more weight and less speed."
  open_strings   | "Cross the strings"  | "Tap each key, and make that string sing."
  scale          | "Climb a scale"      | "Hold each key while you bow."
  twinkle        | "Twinkle, Twinkle"   | "Turn the bow on each note."
  ode_to_joy     | "Ode to Joy"         | "Take all the time you like."
}

const d = Note { string: :d }
const e = Note { string: :d, stop: 2 }
const f_sharp = Note { string: :d, stop: 4 }
const g = Note { string: :d, stop: 5 }
const a = Note { string: :a }
const b = Note { string: :a, stop: 2 }
const c_sharp = Note { string: :a, stop: 4 }
const high_d = Note { string: :a, stop: 5 }

pub fn Lesson.goal(self) -> Goal {
  match self {
    :sing => :hold(:clean, 1, farthest)
    :whistle => :hold(:whistle, 1, farthest)
    :crunch => :hold(:crunch, 1, farthest)
    :long_bow => :hold(:clean, 3, farthest)
    :near_bridge => :hold(:clean, 1, 40)
    :open_strings => :tune(CelloString.all.map(string => Note { string }))
    :scale => :tune([d, e, f_sharp, g, a, b, c_sharp, high_d])
    :twinkle => :tune([d, d, a, a, b, b, a, g, g, f_sharp, f_sharp, e, e, d])
    :ode_to_joy => :tune([f_sharp, f_sharp, g, a, a, g, f_sharp, e, d, d, e, f_sharp, e, d, d])
  }
}

pub fn Lesson.next(self) -> Lesson? { Lesson.all.get(Int(self) + 1) }
