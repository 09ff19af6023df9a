import ./helpers { play, repeating }

test "one slip in each vibration is clean, and needs no advice" {
  stretch = repeating([(40, 372), (40, 348)])
  expect judge(stretch) == :clean and advise(stretch) is none
}

test "extra slips are a whistle, however brief they are" {
  stretch = repeating([(40, 160), (each(1, 40), 160)])
  expect judge(stretch) == :whistle and advise(stretch) == :press_more
}

test "hair that never grips needs more weight, though it counts few slips" {
  stretch = repeating([each((400, 0), (395, 5))])
  expect judge(stretch) == :whistle and advise(stretch) == :press_more
}

test "slips that come late, or never, are a crunch" {
  stretch = repeating([each((40, 373), (40, 760), (0, 400))])
  expect judge(stretch) == :crunch and advise(stretch) == :press_less
}

test "one slip per vibration on average isn't enough" {
  stretch = repeating([(40, 160), (40, 560)])
  expect stretch.slips_per_vibration().to_fixed(1) == "1.0"
  expect judge(stretch) == :crunch
}

test "a single extra slip keeps the tone from being clean until it has left the stretch" {
  var stretch = repeating([(40, 360)])
  play(edit stretch, [(40, 160)], times: 2)
  play(edit stretch, [(40, 360)], times: 18)
  expect judge(stretch) is none and advise(stretch) is none
  play(edit stretch, [(40, 360)])
  expect judge(stretch) == :clean
}

test "a few good vibrations aren't judged" {
  var stretch = Stretch(400)
  play(edit stretch, [(40, 360)], times: each(0, 1, 17))
  expect judge(stretch) is none
}

test "a count that begins partway through a vibration hasn't found an extra slip" {
  var stretch = Stretch(400)
  play(edit stretch, [each((0, 100), (5, 250))])
  play(edit stretch, [(170, 250)], times: 17)
  expect judge(stretch) == :crunch and advise(stretch) == :press_less
}

test "one hold among extra slips gets no verdict, unless it's still going on or comes again" {
  var stretch = repeating([(40, 160)])
  play(edit stretch, [(40, 900)])
  expect judge(stretch) == :crunch
  play(edit stretch, [(40, 160)], times: 2)
  expect judge(stretch) is none
  play(edit stretch, [(40, 900), (40, 160)])
  expect judge(stretch) == :crunch
}

test "each fault begins just past its limit" {
  (cycle, tone) = each(
    ((40, 259), some(Tone.whistle)),
    ((40, 260), none),
    ((40, 347), none),
    ((200, 200), some(Tone.clean)),
    ((201, 199), some(Tone.whistle)),
    ((201, 400), some(Tone.whistle)),
    ((201, 401), some(Tone.crunch)),
  )
  expect judge(repeating([cycle])) == tone
}

test "an old crunch is forgotten, even if the hair has only slid since" {
  var stretch = repeating([(40, 760)])
  play(edit stretch, [(7_199, 0)])
  expect advise(stretch) == :press_less
  play(edit stretch, [(401, 0)])
  expect advise(stretch) == :press_more
}
