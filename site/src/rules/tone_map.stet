// What each combination of speed, distance and pressure has done so far.
import json { Json }

import ./bow { Distance, Pressure, Stroke, nearest }
import ./tone { Tone }

pub table Pace | label: Str | range: Str {
  slow         | "Slow"     | "under 18 cm/s"
  medium       | "Medium"   | "18 to 36"
  fast         | "Fast"     | "over 36"
}

// A column is a centimeter wide, and a row is a tenth of the full pressure.
pub const columns = 7
pub const rows = 10
pub type Column = Int where 0 <= it < columns
pub type Row = Int where 0 <= it < rows

pub data Cell { pace: Pace, column: Column, row: Row }

pub fn column_of(distance: Distance) -> Column { (distance - nearest) / 10 }

pub fn row_of(pressure: Pressure) -> Row { (pressure - 1) / 10 }

pub fn Cell.of(stroke: Stroke) -> Cell {
  // The columns are labeled from 3 cm, and each takes the distances that round to its label.
  claim -5 <= stroke.distance - 10 * (result.column + 3) < 5
  claim 10 * result.row < stroke.pressure <= 10 * (result.row + 1)
  claim (result.pace == :slow) == (-180 < stroke.velocity < 180)
  claim (result.pace == :fast) == (stroke.velocity < -360 or stroke.velocity > 360)

  speed = stroke.velocity.abs()
  pace: Pace = if speed < 180 { :slow } else if speed <= 360 { :medium } else { :fast }
  Cell { pace, column: column_of(stroke.distance), row: row_of(stroke.pressure) }
}

pub data ToneMap { marks: Map<Cell, Tone> = Map() }
pub ToneMap is Json

pub fn ToneMap.has_sung(self, cell: Cell) -> Bool { @marks.get(cell) == Tone.clean }

pub fn ToneMap.sung_count(self) -> Int { @marks.count((_, tone) => tone == :clean) }

pub fn ToneMap.is_news(self, cell: Cell, tone: Tone) -> Bool {
  not @has_sung(cell) and @marks.get(cell) != tone
}

pub fn ToneMap.mark(edit self, cell: Cell, tone: Tone) {
  // Only a clean tone marks a cell as sung, it marks only its own, and no later tone takes that
  // away.
  claim every other: Cell {
    (@marks.get(other) == Tone.clean)
      == ((old @marks).get(other) == Tone.clean or (other == cell and tone == :clean))
  }

  // A cell shows its latest fault until it has sung, and no other cell's mark is lost or changed.
  claim @marks.get(cell) == tone or (old @marks).get(cell) == Tone.clean
  claim every other: Cell {
    other == cell or @marks.get(other) == (old @marks).get(other)
  }

  if @is_news(cell, tone) { @marks[cell] = tone }
}
