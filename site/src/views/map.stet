// The map has a chart of pressure against distance for each pace of the bow.
import widgets/dialog

import ../rules/tone_map { Cell, Pace, column_of, columns, row_of, rows }
import ../state/playback
import ../state/player
import ../state/recording
import ../state/survey

const cell_width = 14
const cell_height = 16
const chart_width = columns * cell_width
const chart_height = rows * cell_height

action ask_to_clear() {
  skip if running

  // The page doesn't hear the keys while a dialog is open.
  player.interrupt()
  if await dialog.confirm(
    "Clear your map?",
    detail: "Every mark will be erased.",
    accept: "Clear the map",
    is_destructive: true,
  ) {
    survey.clear()
  }
}

pub view ToneCharts() {
  <section class="panel map">
    <header>
      <h2>"Where it has sung"</h2>
      <p class="found">{survey.map.sung_count().with_noun("combination", "combinations")}</p>
    </header>
    <svg
      viewBox="-42 -34 352 230"
      role="img"
      aria-label="A map of the tone by speed, pressure and distance"
    >
      <text class="end" x="-6" y="12">"heavy"</text>
      <text class="end" x="-6" y={chart_height - 4}>"light"</text>
      <text transform="translate(-14 {chart_height / 2}) rotate(-90)">"pressure"</text>
      for pace in Pace.all { <Chart pace={pace}/> }
      <text x="155" y={chart_height + 31}>"centimeters from the bridge"</text>
    </svg>
    <footer>
      <p class="legend" data-tone="clean">"sang"</p>
      <p class="legend" data-tone="whistle">"whistled"</p>
      <p class="legend" data-tone="crunch">"crunched"</p>
      <button class="ghost small" disabled={survey.map.marks.is_empty()} on.click={ask_to_clear()}>
        "Clear"
      </button>
    </footer>
  </section>
}

fn corner_of(column: Int, row: Int) -> Text {
  "translate({column * cell_width} {(rows - 1 - row) * cell_height})"
}

view Chart(pace: Pace) {
  // A bow that isn't moving could start at any pace, so each chart shows where it is.
  live has_bow = (playback.pose.bow.stroke().map(stroke => Cell.of(stroke).pace) else pace) == pace
  live picked_cell = recording.picked?.moment.pose.bow.stroke().map(stroke => Cell.of(stroke))

  <g data-pace={pace.name} transform="translate({Int(pace) * (chart_width + 8)} 0)">
    <text class="pace" x={chart_width / 2} y="-21">{pace.label}</text>
    <text x={chart_width / 2} y="-7">{pace.range}</text>
    <rect class="ground" width={chart_width} height={chart_height} rx="4"/>
    for row in 1..rows {
      <path class="grid" d="M 0 {row * cell_height} h {chart_width}"/>
    }
    for column in 1..columns {
      <path class="grid" d="M {column * cell_width} 0 v {chart_height}"/>
    }
    for centimeters in 3..=9 by 2 {
      <text x={column_of(centimeters * 10) * cell_width + cell_width / 2} y={chart_height + 14}>
        {centimeters}
      </text>
    }
    for cell, tone in survey.map.marks {
      if cell.pace == pace {
        <g class="mark" data-tone={tone.name} transform={corner_of(cell.column, cell.row)}>
          match tone {
            :clean => <rect x="1" y="1" width={cell_width - 2} height={cell_height - 2} rx="3"/>
            :whistle => <circle cx="7" cy="8" r="3"/>
            :crunch => <path d="M 4 5 l 6 6 m 0 -6 l -6 6"/>
          }
        </g>
      }
    }
    if @has_bow {
      <rect
        class="cursor"
        transform={corner_of(
          column_of(playback.pose.bow.distance),
          row_of(playback.pose.bow.pressure),
        )}
        width={cell_width}
        height={cell_height}
        rx="3"
      />
    }
    if @picked_cell is some(cell) and cell.pace == pace {
      <g class="sight" transform={corner_of(cell.column, cell.row)}>
        <circle cx="7" cy="8" r="12"/>
        <path d="M 7 -4 v -6 M 7 20 v 6 M -5 8 h -6 M 19 8 h 6"/>
      </g>
    }
  </g>
}
