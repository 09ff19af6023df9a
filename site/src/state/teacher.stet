// Plays the open lesson on the same cello, until the player takes over.
import ../rules/demonstration { moves_for, starting_place }
import ./player { Driver }
import ./practice
import ./recording

pub live is_playing = player.driver == Driver.teacher

pub fn show() {
  recording.end()
  player.interrupt()
  player.carry_bow_to(starting_place(moves_for(practice.lesson)))
  player.take_bow(:teacher)
}

pub fn stop() {
  if @is_playing { player.lift_bow() }
}

task demonstrate {
  run while @is_playing

  for move in moves_for(practice.lesson) {
    player.follow_teacher(move)
    await sleep(move.time)
  }

  stop()
}
