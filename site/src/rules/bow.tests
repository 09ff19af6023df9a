// Moves the hand steadily, at so many millimeters a second, in frames of 10 ms.
fn draw(edit bow: Bow, velocity: Int, frames: Int) {
  for _ in 0..frames {
    bow.pull(velocity * 10)
    bow.advance(10_000)
  }
}

// A browser keeps a pen's force in 32 bits, so 0.7 arrives as a little less.
test pressure_of_pen {
  0.0         => none
  0.001       => 5
  0.699999988 => 70
  1.0         => 100
}

test "the bow takes up the hand's speed" {
  var bow = Bow()
  bow.land()
  draw(edit bow, -200, 100)
  expect bow.stroke() == Stroke { velocity: -200, pressure: 60, distance: 60 }
  expect not bow.has_run_out()
}

test "the bow runs out at either end, and plays again as soon as the hand turns back" {
  velocity = each(200, -200)
  var bow = Bow()
  bow.land()
  draw(edit bow, velocity, 300)
  expect bow.has_run_out() and bow.stroke() is none
  draw(edit bow, -velocity, 2)
  expect not bow.has_run_out() and bow.stroke() is not none
}

test "a bow that's resting or lifted makes no stroke, and hasn't run out" {
  var bow = Bow()
  bow.land()
  expect bow.stroke() is none and not bow.has_run_out()
  draw(edit bow, 200, 10)
  bow.carry_to(hair_length + 1)
  expect bow.stroke() is none and not bow.has_run_out()
}

test "a bow that's flicked toward an end doesn't run out until it gets there" {
  var bow = Bow()
  bow.land()
  bow.pull(each(hair_length, -hair_length))
  expect not bow.has_run_out() and bow.hair_left() == 300_000
  draw(edit bow, 0, 50)
  expect bow.has_run_out()
}

type UsualFrame = Int where 1_000 <= it <= longest_frame

test "a bow that's flicked to an end runs out within a second, at any frame rate" (
  start: HairPlace,
  elapsed: UsualFrame,
  is_down_bow: Bool,
) {
  var bow = Bow()
  bow.carry_to(start)
  bow.land()
  bow.drag(if is_down_bow { hair_length } else { -hair_length })
  for _ in 0..1_000_000 / elapsed { bow.advance(elapsed) }
  expect bow.has_run_out()
}

test "a bow that's nudged the last of the way to an end stays run out, and makes no stroke" {
  outward = each(1, -1)
  var bow = Bow()
  bow.land()
  bow.drag(outward * 298_100)
  draw(edit bow, 0, 100)
  bow.drag(outward * 3_000)
  for _ in 0..10 {
    expect bow.has_run_out() and bow.stroke() is none
    bow.advance(10_000)
  }
}

test "a pointer that creeps outward runs the bow out at just 5 mm" {
  (place, outward) = each((0, -1), (hair_length, 1))
  var bow = Bow()
  bow.carry_to(place)
  bow.land()
  for _ in 0..4_999 { bow.drag(outward) }
  expect not bow.has_run_out()
  bow.drag(outward)
  expect bow.has_run_out()
}

// These are in millimeters, and are chosen to fall on and around the ends and the 5 mm of a
// tremble.
const places = [-9, 0, 3, 300, 597, 600]
const moves = [0, 1, -1, 3, -3, 4, -4, 5, -5, 50, -50, 700, -700]

type PlaceIndex = Int where 0 <= it < 6
type MoveIndex = Int where 0 <= it < 13
type Step = set_down(PlaceIndex) | set_down_again | take_over | pointer(MoveIndex) | key(MoveIndex)

// What the hand has done since it set the bow down at `start`.
data History {
  start: Int,
  pulls: List<Int> = [],
  pointer_offsets: List<Int> = [0],
  has_used_key: Bool = false,
}

fn History.is_out_of_bow(self) -> Bool {
  if not @has_used_key and @pointer_offsets.all(offset => offset.abs() < 5_000) { return false }
  var place = @start, is_against_end = false
  for pull in @pulls.filter(it => it != 0) {
    hair_ahead = if pull > 0 { 600_000 - place } else { place }
    is_against_end = pull.abs() >= hair_ahead
    place += pull.clamp(-hair_ahead, hair_ahead)
  }

  is_against_end
}

test "the bow has run out just when the hand has taken it against an end" (steps: List<Step>) {
  var bow = Bow(), history = History { start: 300_000 }
  bow.land()
  for step in steps {
    match step {
      :set_down(index) => {
        bow.carry_to(places[index] * 1000)
        bow.land()
        history = History { start: bow.place }
      }
      :set_down_again => {
        bow.lift()
        bow.land()
        history = History { start: bow.place }
      }
      :take_over => bow.land()
      :pointer(index) => {
        move = moves[index] * 1000
        bow.drag(move)
        history.pulls.push(move)
        history.pointer_offsets.push(
          history.pointer_offsets[history.pointer_offsets.size - 1] + move
        )
      }
      :key(index) => {
        move = moves[index] * 1000
        bow.pull(move)
        history.pulls.push(move)
        if move != 0 { history.has_used_key = true }
      }
    }

    draw(edit bow, 0, 60)
    expect bow.has_run_out() == history.is_out_of_bow()
    longer_way = max(bow.place, 600_000 - bow.place)
    expect bow.hair_left() == if history.is_out_of_bow() { 0 } else { longer_way }
  }
}
