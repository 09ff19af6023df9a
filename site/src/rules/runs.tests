import ./bow { Bow, hair_length }
import ./helpers { played, recording, rest }

test "a note begins when the finger changes, or the bow starts or turns" {
  moments = [
    played(none, 10),
    played(:clean, 20),
    played(:clean, 5, stop: 4),
    played(none, 7, stop: 4, direction: :up),
    rest(3),
    played(none, 2, stop: 4, direction: :up),
  ]

  notes = notes_of(moments).filter_map(run => {
    bowing = try run.value
    "{bowing.note.name()} {bowing.direction.name} {run.start / 48}+{run.length / 48}"
  })

  expect notes == ["D3 down 0+30", "F♯3 down 30+5", "F♯3 up 35+7", "F♯3 up 45+2"]
}

fn at_tip(is_pulled: Bool) -> Moment {
  var held = Bow()
  held.carry_to(hair_length)
  held.land()
  if is_pulled { held.pull(1) }
  rest(10, held: held)
}

test "each running out is marked once, and the last stroke's is at the end" {
  (stroke, stopped, run_out) = (played(:clean, 100), at_tip(false), at_tip(true))
  expect run_outs_of(recording([stroke, run_out, run_out, stroke]).kept) == [4_800]
  expect run_outs_of(recording([stroke, run_out, stroke, stopped, run_out]).kept) == [4_800, 10_080]
  expect run_outs_of(recording([stroke, stopped, rest(10), run_out]).kept).is_empty()
}
