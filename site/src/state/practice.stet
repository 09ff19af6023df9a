// The lesson that's open, and those that have been passed.
import json { Json }
import storage

import ../rules/attempt { Attempt, Playing }
import ../rules/bow { FrameTime }
import ../rules/lessons { Lesson }
import ./engine
import ./player
import ./teacher

data Record { passed: List<Lesson> = [] }
Record is Json

live saved = storage.slot("lessons", Record {})
pub live passed = @saved.value.passed

pub var lesson = Lesson.sing
pub var attempt = Attempt(Lesson.sing.goal())

task resume {
  open(Lesson.all.first_where(it => not @passed.has(it)) else Lesson.sing)
}

pub fn open(chosen: Lesson) {
  teacher.stop()
  @lesson = chosen
  @attempt = Attempt(chosen.goal())
}

pub fn observe(playing: Playing?, elapsed: FrameTime) {
  // A lesson goes by the latest count, and the bow as it is now.
  proved require playing?.tone == engine.own_tone()
  proved require if playing is some(now) {
    now.note == engine.report.note
      and now.count_number == engine.report.count_number
      and now.distance == player.bow.distance
  }

  if @attempt.is_done() { return }
  @attempt.observe(playing, elapsed)
  finished = @lesson
  if @attempt.is_done() and not @passed.has(finished) {
    @saved.change(it => it.passed.push(finished))
  }
}
