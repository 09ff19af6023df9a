// What each key does.
import ./player { Driver }

const pressure_step = 5

table arrow_for(code: Str) -> Driver? {
  "ArrowRight" => :arrow(250)
  "ArrowLeft"  => :arrow(-250)
  else         => none
}

pub fn press(event: KeyEvent) {
  if event.ctrl or event.alt or event.meta { return }
  if arrow_for(event.code) is some(arrow) {
    if not event.repeat { player.take_bow(arrow) }
  } else if event.code == "ArrowUp" {
    player.set_pressure(player.bow.pressure + pressure_step)
  } else if event.code == "ArrowDown" {
    player.set_pressure(player.bow.pressure - pressure_step)
  } else {
    return
  }

  event.prevent_default()
}

pub fn release(event: KeyEvent) {
  if arrow_for(event.code) is some(arrow) { player.release_bow(arrow) }
}
