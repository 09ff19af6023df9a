// Plays the open lesson on the same cello, until the player takes over.
import ../rules/demonstration { moves_for, starting_place }
import ./player
import ./practice
import ./recording

pub fn show() {
  recording.end()
  player.let_go()
  player.carry_bow_to(starting_place(moves_for(practice.lesson)))
  player.take_bow(:teacher)
}

task demonstrate {
  run while player.is_watching

  for move in moves_for(practice.lesson) {
    player.follow_teacher(move)
    await sleep(move.time)
  }

  player.let_go()
}
