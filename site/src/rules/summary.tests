import ./helpers { played, rest }

fn summary_of(moments: [Moment]) -> Text {
  summary = summarize(tallies_of(moments)) else return "no verdict"
  fault = summary.fault.map(it => ", {it.tone.name} on {it.note.name()}") else ""
  "{summary.sung} of {summary.counted}{fault}"
}

test "a note's result is its longest verdict, a tie isn't singing, and no verdict isn't counted" {
  expect summary_of([
    played(none, 900), played(:clean, 11), played(:whistle, 10), played(:crunch, 10),
  ]) == "1 of 1"
  expect summary_of([played(:clean, 10), played(:whistle, 10)]) == "0 of 1, whistle on D3"
  expect summary_of([played(:clean, 10), rest(5), played(none, 50)]) == "1 of 1"
  expect summary_of([played(none, 50)]) == "no verdict" and summary_of([]) == "no verdict"
}

test "notes that all sang are corrected once either fault totals 0.3 seconds" {
  first: List<Moment> = [
    played(:clean, 500),
    played(:whistle, 200),
    played(:crunch, 299),
    played(:clean, 500, stop: 2),
  ]
  expect summary_of(first + [played(:whistle, 99, stop: 2)]) == "2 of 2"
  expect summary_of(first + [played(:whistle, 100, stop: 2)]) == "2 of 2, whistle on D3"
}

test "the fault is the whole take's longest, and ties go to the crunch and the earliest note" {
  whistles: List<Moment> = [played(:whistle, 20, stop: 2), played(:whistle, 20, stop: 4)]
  expect summary_of(whistles + [played(:crunch, 39)]) == "0 of 3, whistle on E3"
  expect summary_of(whistles + [played(:crunch, 40)]) == "0 of 3, crunch on D3"
}

test "two notes of one pitch don't pool their faults" {
  expect summary_of([
    played(:crunch, 20),
    played(:crunch, 20, direction: :up),
    played(:crunch, 30, stop: 2),
  ]) == "0 of 3, crunch on E3"
}
