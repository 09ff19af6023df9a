// How long something has stayed the same, in microseconds.
import ./bow { FrameTime }

pub type Streak<T> { pub readonly value: T?, pub readonly age: Int }

pub fn Streak.new() -> Streak<T> { Streak { value: none, age: 0 } }

pub fn Streak.observe<T: Equal>(edit self, take value: T?, elapsed: FrameTime) {
  @age = if value is not none and value == @value { @age + elapsed } else { 0 }
  @value = value
}

test "a streak starts over at any change or gap" {
  var streak = Streak<Int>()
  for _ in 0..3 { streak.observe(7, 10) }
  expect streak.age == 20
  streak.observe(each(none, some(8)), 10)
  streak.observe(7, 10)
  expect streak.age == 0
}
