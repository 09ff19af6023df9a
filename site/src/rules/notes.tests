test "the open strings are tuned as a cello's are" {
  notes = CelloString.all.map(string => Note { string })
  expect notes.map(note => note.name()) == ["C2", "G2", "D3", "A3"]
  expect notes.map(note => note.hertz().to_fixed(1)) == ["65.4", "98.0", "146.8", "220.0"]
}

test "each stop is a semitone, and a new octave begins at C" {
  expect Note { string: :d, stop: 4 }.name() == "F♯3"
  expect Note { string: :a, stop: 2 }.name() == "B3"
  expect Note { string: :a, stop: 3 }.name() == "C4"
}
