// What a mouse, a pen or a touch does on the cello, and the wheel too.
import ../rules/bow { hair_length, heaviest, pressure_of_pen }
import ../rules/geometry { bridge_y, center_x, stage_width, units_per_millimeter }
import ./player { Driver }
import ./teacher

// A trackpad scrolls a pixel at a time, so what's too little to change the pressure is saved up.
const wheel_pixels_per_percent = 20.0
var spare_wheel_pixels = 0.0

// Where the pointer last was, in the drawing's units. It starts where the bow does.
var last_x = center_x

pub fn move(event: PointerEvent) {
  // Only the pointer that's drawing the bow can set anything.
  claim old player.driver == Driver.pointer(event.id)
    or (player.bow.distance == old player.bow.distance
      and player.bow.pressure == old player.bow.pressure)

  match player.driver {
    none => hover(event)
    some(:pointer(id)) if id == event.id => drag(event)
    else => wait_for_bow(event)
  }
}

pub fn press(event: PointerEvent) {
  // Any button stops the teacher. That comes first, so that the bow is free to come to the pointer.
  if teacher.is_playing {
    teacher.stop()
    carry_bow_to(x_of(event))
  }

  if event.button != 0 or player.held_pointer is not none { return }
  if player.driver is none {
    hover(event)  // A touch comes with no hover of its own.
    player.take_bow(:pointer(event.id))
    lean_on_bow(event)
  } else {
    // An arrow key has the bow, and the pointer gets it when that comes up.
    wait_for_bow(event)
    player.take_bow(:pointer(event.id))
  }
}

pub fn release(event: PointerEvent) { player.release_bow(:pointer(event.id)) }

pub fn turn_wheel(event: PointerEvent) {
  if event.ctrl { return }  // That's a zoom.
  event.prevent_default()
  pixels = @spare_wheel_pixels - event.dy
  change = (pixels / wheel_pixels_per_percent).trunc()
  @spare_wheel_pixels = pixels - change * wheel_pixels_per_percent
  player.change_pressure(change.to_int_clamped(-heaviest, heaviest))
}

// A stroke can leave the lifted bow away from the pointer, and only a sideways move brings it back.
fn hover(event: PointerEvent) {
  if x_of(event) != @last_x { carry_bow_to(x_of(event)) }
  @last_x = x_of(event)
}

fn drag(event: PointerEvent) {
  player.drag_bow(micrometers(x_of(event) - @last_x))
  @last_x = x_of(event)
  lean_on_bow(event)
}

// Something else has the bow. The pointer's place is kept up, so that this travel doesn't count
// later. A second pointer is ignored, or it would disturb the first one's place.
fn wait_for_bow(event: PointerEvent) {
  if player.held_pointer is some(:pointer(id)) and id != event.id { return }
  @last_x = x_of(event)
}

// The pointer's height sets the distance, and a pen's force sets the pressure.
fn lean_on_bow(event: PointerEvent) {
  player.set_distance(((bridge_y - y_of(event)) / units_per_millimeter).round().to_int_clamped())
  if event.pen and pressure_of_pen(event.pressure) is some(pressure) {
    player.set_pressure(pressure)
  }
}

fn carry_bow_to(x: F64) {
  player.carry_bow_to(hair_length / 2 + micrometers(x - center_x))
}

fn micrometers(units: F64) -> Int { (units * 1000.0).to_int_clamped(-hair_length, hair_length) }

fn x_of(event: PointerEvent) -> F64 { event.x * (stage_width / event.width) }

fn y_of(event: PointerEvent) -> F64 { event.y * (stage_width / event.width) }
