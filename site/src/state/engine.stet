// Runs the cello a frame at a time, and keeps what it measured.
import ../physics/cello { Cello }
import ../rules/bow { FrameTime, longest_frame }
import ../rules/slips { sample_rate }
import ../rules/tone { advise, judge }
import ./player

pub var stretch = Cello().stretch
pub live tone = judge(@stretch)
pub live advice = advise(@stretch)

task play {
  var cello = Cello()
  var last_frame = await Window.next_frame()
  loop {
    now = await Window.next_frame()

    // A browser with a coarse clock gives several frames the same time, and the bow would seem to
    // stop.
    if now <= last_frame { continue }
    elapsed: FrameTime = ((now - last_frame) * 1000.0).to_int_clamped(1, longest_frame)
    last_frame = now

    player.advance(elapsed)
    cello.play(player.gesture())
    var block = List.filled(elapsed * sample_rate / 1_000_000, F32(0.0))
    cello.fill(edit block)
    @stretch = cello.stretch
  }
}
