// The lesson's task, and how it's going.
import icons { Icon }

import ../rules/lessons { Lesson }
import ../rules/notes { Note }
import ../state/keyboard
import ../state/practice
import ../state/teacher

pub view LessonBar() {
  <section class="panel lesson" aria-label="Lesson" class.done={practice.attempt.is_done()}>
    <header>
      <h2>{practice.lesson.title}</h2>
      <button
        class="small"
        on.click={if teacher.is_playing { teacher.stop() } else { teacher.show() }}
      >
        <Icon name={if teacher.is_playing { icons.square } else { icons.play }}/>
        if teacher.is_playing { "Stop" } else { "Show me" }
      </button>
      <nav aria-label="Lessons">
        for lesson in Lesson.all { <Step lesson={lesson}/> }
      </nav>
    </header>
    <div class="task">
      <p role="status">{message()}</p>
      if practice.attempt.is_done() {
        <button class="ghost small" on.click={practice.open(practice.lesson)}>"Again"</button>
        if practice.lesson.next() is some(next) {
          <button class="primary small" on.click={practice.open(next)}>"Next: {next.title}"</button>
        }
      } else if practice.attempt.goal is :tune(notes) {
        <Tune notes={notes} played={practice.attempt.progress}/>
      } else {
        <progress aria-label="Time held" max="100" value={practice.attempt.percent()}></progress>
      }
    </div>
  </section>
}

fn message() -> Text {
  if not practice.attempt.is_done() { return practice.lesson.instruction }
  is_last = Lesson.all.all(lesson => practice.passed.has(lesson))
  if is_last { "Bravo! That’s all nine. The cello is yours now." } else { "You did it." }
}

view Step(lesson: Lesson) {
  live is_passed = practice.passed.has(lesson)

  <button
    class="plain step"
    class.passed={@is_passed}
    title={lesson.title}
    aria-label={if @is_passed { "{lesson.title}, passed" } else { lesson.title }}
    aria-pressed={lesson == practice.lesson}
    on.click={practice.open(lesson)}
  >
    if @is_passed { "✓" } else { "{Int(lesson) + 1}" }
  </button>
}

view Tune(notes: [Note], played: Int) {
  <ol class="tune">
    for i, note in notes key i {
      <li class.played={i < played} class.next={i == played}>
        <b>{note.letter()}</b>" "<small>{keyboard.cap_of(note)}</small>
      </li>
    }
  </ol>
}
