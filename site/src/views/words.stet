// How the page words the things that it says in more than one place.
import ../rules/bow { Bow }
import ../rules/slips { sample_rate }
import ../rules/tone { Advice, Tone }

pub table name_of(tone: Tone) -> Str {
  :clean   => "Clean"
  :whistle => "Whistle"
  :crunch  => "Crunch"
}

pub table words_for(advice: Advice) -> Str {
  :press_more => "press more"
  :press_less => "press less"
}

pub fn sentence_for(advice: Advice) -> Text {
  words = words_for(advice)
  "{words[..1].upper_ascii()}{words[1..]}."
}

pub fn seconds_of(samples: Int) -> Text { "{(F64(samples) / F64(sample_rate)).to_fixed(1)} s" }

pub fn centimeters_a_second(held: Bow) -> Int { (held.velocity.abs() + 5) / 10 }

pub fn distance_of(held: Bow) -> Text { "{(F64(held.distance) / 10.0).to_fixed(1)} cm" }
