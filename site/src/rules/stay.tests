const steady = Stroke { velocity: 250, pressure: 60, distance: 60 }

test "a mark takes just 0.15 seconds, however long the frame was that came before" {
  (stroke, tone) = each<(Stroke?, Tone?)>(
    (none, some(Tone.clean)),
    (some(steady), none),
    (some(steady), some(Tone.whistle)),
    (some(Stroke { ..steady, pressure: 61 }), some(Tone.clean)),
  )
  var stay = Stay()
  for _ in 0..5 { _ = stay.observe(steady, :clean, 100_000) }
  expect stay.observe(stroke, tone, 1) is none
  for elapsed in [100_000, 100_000, 49_999] { expect stay.observe(steady, :clean, elapsed) is none }
  expect stay.observe(Stroke { ..steady, pressure: 51 }, :clean, 1)
    == Finding { cell: Cell { pace: :medium, column: 3, row: 5 }, tone: :clean }
}
