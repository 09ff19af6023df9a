// What the player's two hands are doing.
//
// There are three ways to let go of the bow, each wider than the last: `release_bow` for one of its
// holders, `lift_bow` for all of them, and `interrupt` for the fingers and any recital as well. To
// end just what the page is playing, call the `stop` of teacher, playback or recital.
import ../physics/cello { Gesture, Performer }
import ../rules/bow { Bow, FrameTime, farthest, heaviest, lightest, nearest }
import ../rules/demonstration { Move }
import ../rules/hand { Finger, Hand }
import ../rules/notes { Note }
import ./playback
import ./recital
import ./teacher

// An arrow key draws the bow at one of these, in millimeters a second.
const usual_speed = 250
const slow_speed = 120

// What has hold of the bow. An arrow's direction is 1 for a down-bow, and -1 for an up-bow.
pub type Driver = pointer(id: Int) | arrow(direction: Int) | teacher

pub var hand = Hand()
pub var bow = Bow()
pub var has_vibrato = true
var arrow_speed = usual_speed
var teacher_velocity = 0

// All that are holding the bow. The last one moves it, and that's the newest arrow if there is one.
var holders: List<Driver> = []

pub live driver: Driver? = @holders.last()
pub live held_pointer: Driver? = @holders.first_where(holder => holder is :pointer(_))

pub fn gesture() -> Gesture {
  claim (result.performer == :teacher) == (@driver == Driver.teacher)
  claim result.hand == @hand and result.stroke == @bow.stroke()

  performer: Performer = if teacher.is_playing { :teacher } else { :player }
  Gesture { performer, hand: @hand, stroke: @bow.stroke(), has_vibrato: @has_vibrato }
}

pub fn press(finger: Finger) {
  recital.stop()

  // A finger left pinned on another string would pull the bow back there.
  if pinned_note()?.string != finger.note.string { unpin() }
  @hand.press(finger)
}

pub fn lift(finger: Finger) { @hand.lift(finger) }

// Only one finger is pinned at a time, so that clicking a lower note is enough to hear it. An open
// string needs no finger, so a click there just moves the bow.
pub fn toggle_pin(note: Note) {
  was_pinned = pinned_note() == note
  unpin()
  press(Finger { note, holder: :pin })
  if was_pinned or note.stop == 0 { unpin() }
}

fn pinned_note() -> Note? {
  @hand.fingers.first_where(finger => finger.holder == :pin)?.note
}

fn unpin() {
  if pinned_note() is some(note) { @hand.lift(Finger { note, holder: :pin }) }
}

// During playback the switch shows the take's vibrato, so it leaves the player's alone. The teacher
// has none of their own, and plays with whatever the switch says.
pub fn set_vibrato(is_on: Bool) {
  if not playback.is_playing { @has_vibrato = is_on }
}

pub fn take_bow(new_driver: Driver) {
  // The player inherits neither the teacher's fingers nor the bow's speed.
  claim if old teacher.is_playing { @hand.fingers.is_empty() and @bow.velocity == 0 }

  recital.stop()
  @holders.retain(holder => holder != new_driver)
  if new_driver is :pointer(_) { @holders.insert(0, new_driver) } else { @holders.push(new_driver) }
  @bow.land()
}

pub fn release_bow(old_driver: Driver) {
  @holders.retain(holder => holder != old_driver)
  if @holders.is_empty() { @bow.lift() }
}

// If it's the teacher who has the bow, that stops them, and their finger comes off too.
pub fn lift_bow() {
  if teacher.is_playing { @hand.lift_all() }
  @holders.clear()
  @bow.lift()
}

// A pin stays, since it has no release that the page could miss.
pub fn interrupt() {
  recital.stop()
  lift_bow()
  @hand.lift_unpinned()
}

pub fn carry_bow_to(place: Int) { @bow.carry_to(place) }

pub fn drag_bow(micrometers: Int) { @bow.drag(micrometers) }

pub fn set_pressure(pressure: Int) {
  claim if @driver == Driver.teacher or playback.is_playing {
    @bow == old @bow
  } else {
    @bow.pressure == max(5, min(pressure, 100)) and @bow.distance == old @bow.distance
  }

  if not recital.is_playing { @bow.pressure = pressure.clamp(lightest, heaviest) }
}

pub fn change_pressure(change: Int) { set_pressure(@bow.pressure + change) }

pub fn set_distance(distance: Int) {
  claim if @driver == Driver.teacher or playback.is_playing {
    @bow == old @bow
  } else {
    @bow.distance == max(25, min(distance, 94)) and @bow.pressure == old @bow.pressure
  }

  if not recital.is_playing { @bow.distance = distance.clamp(nearest, farthest) }
}

pub fn set_slow(is_slow: Bool) {
  @arrow_speed = if is_slow { slow_speed } else { usual_speed }
}

pub fn advance(elapsed: FrameTime) {
  velocity = match @driver {
    some(:arrow(direction)) => direction * @arrow_speed
    some(:teacher) => @teacher_velocity
    some(:pointer(_)) | none => 0
  }

  @bow.pull(velocity * elapsed / 1000)
  @bow.advance(elapsed)
}

pub fn follow_teacher(move: Move) {
  @hand.lift_all()
  @hand.press(Finger { note: move.note, holder: :teacher })
  @bow.pressure = move.stroke.pressure
  @bow.distance = move.stroke.distance
  @teacher_velocity = move.stroke.velocity
}

// A key or a button that's released in another window is never reported.
task interrupt_on_leaving {
  loop {
    await Window.wait_for(["blur", "visibilitychange"])
    interrupt()
  }
}
