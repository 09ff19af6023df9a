// The lesson that's open, and those that have been passed.
import json { Json }
import storage

import ../rules/attempt { Attempt, Playing }
import ../rules/bow { FrameTime }
import ../rules/lessons { Lesson }
import ./player

data Record { passed: List<Lesson> = [] }
Record is Json

live saved = storage.slot("lessons", Record {})
pub live passed = @saved.value.passed

pub var lesson = Lesson.sing
pub var attempt = Attempt(Lesson.sing.goal())

task resume {
  open(Lesson.all.first_where(it => not @passed.has(it)) else Lesson.sing)
}

pub fn open(chosen: Lesson) {
  player.stop_watching()
  @lesson = chosen
  @attempt = Attempt(chosen.goal())
}

pub fn observe(playing: Playing?, elapsed: FrameTime) {
  if @attempt.is_done() { return }
  @attempt.observe(playing, elapsed)
  finished = @lesson
  if @attempt.is_done() and not @passed.has(finished) {
    @saved.change(it => it.passed.push(finished))
  }
}
