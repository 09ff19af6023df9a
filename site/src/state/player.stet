// What the player's two hands are doing.
import ../physics/cello { Gesture }
import ../rules/bow { Bow, FrameTime, farthest, heaviest, lightest, nearest }
import ../rules/hand { Hand }

// What has hold of the bow. An arrow key draws it steadily, in millimeters a second.
pub type Driver = pointer(id: Int) | arrow(velocity: Int)

pub var hand = Hand()
pub var bow = Bow()
pub var driver: Driver? = none

pub fn gesture() -> Gesture { Gesture { hand: @hand, stroke: @bow.stroke() } }

pub fn take_bow(new_driver: Driver) {
  @driver = new_driver
  @bow.land()
}

// This does nothing if something else has taken the bow since.
pub fn release_bow(old_driver: Driver) {
  if @driver != old_driver { return }
  @driver = none
  @bow.lift()
}

pub fn carry_bow_to(place: Int) { @bow.carry_to(place) }

pub fn pull_bow(micrometers: Int) { @bow.pull(micrometers) }

pub fn set_pressure(pressure: Int) { @bow.pressure = pressure.clamp(lightest, heaviest) }

pub fn set_distance(distance: Int) { @bow.distance = distance.clamp(nearest, farthest) }

pub fn advance(elapsed: FrameTime) {
  if @driver is some(:arrow(velocity)) { @bow.pull(velocity * elapsed / 1000) }
  @bow.advance(elapsed)
}

pub fn let_go() {
  @driver = none
  @bow.lift()
  @hand.lift_all()
}

// A key or a button that's released in another window is never reported.
task let_go_on_leaving {
  loop {
    await Window.wait_for(["blur", "visibilitychange"])
    let_go()
  }
}
