// How the teacher plays each lesson.
import ./bow { Stroke, hair_length }
import ./lessons { Lesson }
import ./notes { Note }

pub data Move { note: Note, stroke: Stroke, time: Duration }

const beat = 700ms

table stroke_for(lesson: Lesson) -> Stroke {
  :whistle     => Stroke { velocity: 250, pressure: 20, distance: 35 }
  :crunch      => Stroke { velocity: 150, pressure: 90, distance: 70 }
  :long_bow    => Stroke { velocity: 120, pressure: 45, distance: 60 }
  :near_bridge => Stroke { velocity: 170, pressure: 70, distance: 35 }
  else         => Stroke { velocity: 280, pressure: 60, distance: 65 }
}

// The bow turns on each note.
pub fn moves_for(lesson: Lesson) -> List<Move> {
  down_bow = stroke_for(lesson)
  up_bow = Stroke { ..down_bow, velocity: -down_bow.velocity }
  match lesson.goal() {
    :hold(_, seconds, _) => [
      Move { note: Note { string: :d }, stroke: down_bow, time: 1s * (seconds + 1) },
    ]
    :tune(notes) => List.filled_by(notes.size, i => Move {
      note: notes[i],
      stroke: if i % 2 == 0 { down_bow } else { up_bow },
      time: if i == notes.size - 1 { beat * 2 } else { length_of(lesson, i) },
    })
  }
}

table length_of(lesson: Lesson, note_index: Int) -> Duration {
  :open_strings | _  => beat * 2
  :twinkle      | 6  => beat * 2
  :ode_to_joy   | 12 => beat * 4 / 3
  :ode_to_joy   | 13 => beat * 2 / 3
  _             | _  => beat
}

// Where to set the bow down, so that the moves have as much hair to spare at one end as the other.
pub fn starting_place(moves: [Move]) -> Int {
  var travel = 0, least = 0, most = 0
  for move in moves {
    travel += move.stroke.velocity * move.time.ms()
    (least, most) = (min(least, travel), max(most, travel))
  }

  (hair_length - least - most) / 2
}
