# First Cello Bow

Draw a bow across a simulated cello string that can sing, whistle or crunch, and see where the good tone lies. No real cello was recorded. The page works out the string sticking to the hair and slipping, 48,000 times a second, and you hear the same slips that it counts. It draws the string in slow motion, maps the combinations that have sung, and has nine short lessons, each of which it can play for you. It keeps what you just played as a take, to look at, hear again and see in slow motion.

It's written in Stet, whose pages are experimental. It has only been tried in Chromium, and its sound needs https or localhost. Where it can't make sound, it says so and goes on judging in silence. With an audio buffer of 0.16 seconds or more, the sound is taken to have stalled between buffers, so a lesson that needs a held tone can't be passed and the map may miss marks. The page gives no warning of that. Buffers of up to 0.15 seconds work.

    stet run --watch    # serves the page
    stet release        # writes the site to site/dist

## How to play

| | |
|-|-|
| Bow | Drag sideways on the cello. Or hold ← or →, with Shift for a slow bow. If several are held, the newest arrow moves it. There's 60 cm of hair, and then you have to turn back. |
| Distance | Press on the cello, or drag, lower to come nearer the bridge. Or use the slider. ↑ and ↓ move that slider only when you reach it by Tab. After a click, drag or touch there, they still set the pressure. |
| Pressure | Use ↑ and ↓, the slider, or the wheel over the cello. A pen sets it by how hard you press. |
| Notes | The rows that begin at Z, A, Q and 1 are the C, G, D and A strings. The first key is the open string, and each one after it is a semitone higher. The keys go by their places on a US keyboard, whatever is printed on yours. You can also hold a note by touch, or click to pin a finger there until you click again, change strings or press "Show me". |
| Your take | The strip shows each note, with → for a down-bow or ← for an up-bow, over its verdicts: solid for clean, dots for a whistle, crosses for a crunch and a thin line for none. A flag is where the bow ran out. Click or touch it to pick a moment, which the slow motion then shows. Or Tab to it, and use ← and → for a tenth of a second, with Shift for one frame, ↓ and ↑ for a note, or Home and End. Esc drops the pick, and gives the arrows back to the bow. "Hear it again" plays it. |

## The rules that it keeps

1. **The tone is clean only when there's one slip per vibration over the recent stretch.** That's the last 0.15 seconds. Each slip has to come one vibration after the one before, to within a 32nd, and last no more than half of one. A new note, a stop, a turn of the bow or taking it from the teacher starts the count again.
2. **Advice comes from the measured slipping.** The code that gives it is passed the slips and the note's period, and knows nothing of the bow. Extra slips, or hair that hardly grips, are a whistle, and mean "press more". Slips that come late are a crunch, and mean "press less". If there are both, it's a crunch only if the string was held for over a vibration. No fault is named for a single past hold among extra slips, since that's how a light stroke begins, or once the last four vibrations have kept time.
3. **On each string, only the highest held finger sets the note.** The bow plays one string at a time, which is that of the newest finger.
4. **The bow runs out.** The string is only driven by hair that passes over it. A bow has run out once it's drawn to an end, or pulled outward at one, and until it's turned back or lifted. One that has only been set down hasn't, wherever it is on its hair, and "Bow left" gives the longer way. Hands tremble, so that lasts until the pointer has been 5 mm of bow sideways from where it set the bow down. An arrow key counts at once.
5. **Setting the bow down where it hovers never changes "Bow left".** A lifted bow stays put until the pointer moves sideways. A touch or a press somewhere new carries it there first.
6. **The map marks what you've made sing.** A cell is marked once a tone has lasted 0.15 seconds with the bow in that cell. One that has sung stays marked until you clear the map. "Show me" earns no marks and passes no lessons. A tune's repeated note has to be begun again, by the bow or by a finger. A break in the sound can pass for that, since it starts a new count.
7. **A mark means that a note has sung there,** and not that one can begin there. As on a real cello, the same bowing can sing or whistle depending on how the note began.
8. **Keys draw no fast bow.** The arrows bow at 12 or 25 cm/s, so only a pointer can mark the map's "Fast" chart.
9. **"Show me" leaves the teacher's pressure and distance,** so that you can try them. While the teacher plays, the keys, the wheel and the sliders change neither. Bowing or fingering takes over.
10. **A take is what you just played.** It begins with your first stroke, and ends after three seconds without one, or when "Show me" or playback starts. The closing silence isn't part of it, and only its last 30 seconds are kept and judged. A new take replaces the old one only once it has a verdict. The teacher's playing never enters or replaces one, and reloading forgets it.
11. **A take shows a tone or advice only where your own measured slips gave it,** for that note at that moment. A new note begins when the fingered note changes, or the bow starts or turns. The same pitch on another string is a new note. The strip marks each place where the bow ran out, which is at its end if that happened after the last stroke and before the bow was lifted.
12. **A note's result is the verdict that it had longest.** Ties go to crunch, then whistle, and a note with no verdict isn't counted. The summary names the fault that lasted longest over the whole take, with ties as before, then the note that had most of it, the earliest if tied, and its advice. There's nothing to correct if neither fault totals 0.3 seconds and every counted note sang. If no kept note has a verdict, the summary says only that, and to try longer strokes.
13. **Looking at a take or hearing it never changes the take, marks the map or moves a lesson on.** Picking changes no setting either. A pick lasts until you drop it or the take changes. The arrows pick, and don't bow, only while the strip has the keyboard's focus, which a click or a touch doesn't give it. From anywhere in a note or a rest, ↑ goes to the middle of the next note and ↓ to that of the one before, and each stays put if there's none. With nothing picked, ↑ goes to the first note.
14. **Playback sounds as it did the first time.** It's the very sound that the strings made, and its last note rings on. It starts at the picked note, or at the next one if you picked a rest. The bow, fingers, gauges and verdict follow it, and the slow motion follows the take. "Stop", bowing, fingering or "Show me" ends it at once, and so does whatever lets go of the keys: Help, "Clear", the Command key or leaving the page. Your own pressure, distance and vibrato can't be changed while it plays. However it ends, they come back first, with your string and pinned finger. However slowly the page draws, the sound is in one piece, and the picture skips frames to keep up. Mute applies, and with no sound it plays silently. Sound that's taken away and comes back joins the picture where that has got to.
15. **The slow motion follows the take,** and watching it changes no take, setting, mark or lesson.
    - A picked moment of a note shows at once, labeled with the pick's time, and loops for as long as the pick lasts. It's the string as it stood then, run on under the same bow from its next slip. In a note's first instants, that waits for the finger and the bow to arrive. A moment with no verdict gets no tone's color or caption.
    - During playback, a new note or tone cuts in once its verdict has lasted a quarter of a second, labeled with the time that it was filmed at. A note is as in rule 11, so a repeated one cuts in too. During "Show me", the teacher cuts in.
    - Until the first of those cuts, the picture stays as it was. A pick that's made during either shows when it ends.
    - Otherwise, with nothing picked or a rest picked, it shows the latest film of live playing, which may be the teacher's. Picks and playback never replace that film.
16. **The pressure and distance change only when you set them, or the teacher does.** A pointer that isn't pressed changes neither, and nor does one that's pressed while an arrow key has the bow.
17. **All that the page shows can be read in a high-contrast theme,** dark or light. Everything takes the theme's colors except the cello itself, which keeps its own on its own dark ground.

All the strings and notes share one map, and pressure is scaled so that the strings answer alike. The map and the lessons that you've passed are kept in your browser.

## What's proved

These hold for every input, in any call that returns, and none depends on a check at run time. The numbers are those of the rules. No proof covers how the string moves, or what you see and hear, or, but for 16, how the page reads your hands. The claims in site/src/app.stet, state/ and views/ also rely on Stet's experimental model of a page.

Here, a *stroke* is the bow moving on the string, the *count* is the record of a note's recent slips, and a *moment* is one frame of a take.

1. **Clean.**
   - A stretch is judged clean exactly when its slips keep the timing in rule 1.
   - The counter begins a new slip each time that a stuck string lets go, and only then. It forgets none that's still in the recent stretch, and keeps none once the slip after it is 0.15 seconds and a vibration old.
   - A new note, a stop, a turn or the bow passing between you and the teacher empties the count, and nothing else that the hands do will. It then grows no faster than the sound is made, and stays empty while there's no stroke.
   - The count is always timed for the note that the fingers make on the bowed string. That string is told to play the same note if it's open, or if vibrato is off. Vibrato starts out on, and a fingered note's pitch is then only tested.
2. **Whistle, crunch and advice.**
   - Each word is given exactly when rule 2 says, after 0.15 seconds of counting. A slip is extra if it comes within three quarters of a vibration of the last, and the hair hardly grips if one lasts over half. The first gap isn't called early, since the count may have begun partway through it.
   - A whistle always gets "press more", a crunch always gets "press less", and nothing else gets advice. Nobody is told to press more on a string that was held for over a vibration.
3. **Fingers.** A string's note is its highest held finger, or the open string. The bow is on the newest finger's string.
4. **Running out.**
   - The bow stays on its hair, its speed is the hair that passed, and it has no speed outward at either end. A bowed string is given the stroke's own speed and distance, and any other gets no speed and no grip. That it gets your pressure is only tested.
   - A bow has run out exactly when it's on the string, the hand's latest move took it to an end or pulled outward there, and it has stopped within 2 mm of that end. The pointer's moves count exactly when it has been 5 mm from where it landed, and a key's count at once.
   - After each frame of a millisecond or more, a bow that's drawn to an end is either still moving toward it at 2.5 cm/s or more, or has run out. It stays run out as time passes and as the hand pulls outward, and turning back ends that at once.
5. **Landing.** Putting a lifted bow on the string doesn't change the hair left, which is the longer way.
6. **The map and the lessons.**
   - A mark is earned exactly when every frame for 0.15 seconds has found the same tone and the same cell. That cell is the one for the stroke's speed, distance and pressure, and the page marks only what was earned.
   - Only a clean tone marks a cell as sung, and no later tone unmarks it. Until then it shows its latest fault, and marking one cell changes no other. "Clear" needs a yes.
   - The map and the lessons go by the tone and note of the latest count, and the bow as it is now. They get no tone from the teacher's slips, while the teacher or a take plays, or while the sound is taken to have stalled.
   - A lesson only moves on for the tone that it asks for. A held tone has to be unbroken and near enough to the bridge, and a tune goes one clean note at a time, never twice in a row on the same count. The note needs the right pitch but may be on any string, even in "Cross the strings".

Rules 7, 8 and 17 have no claims of their own, and rule 9's are under 16. For takes:

10. **The take.**
    - It begins with a stroke, and ends exactly when the moments since the last one add up to three seconds, unless it's told to end.
    - It holds just the last 30 seconds of the moments that it was given, up to its last stroke, in order and each with its own verdict.
    - A rest never changes the moments that are shown, and a new take replaces them exactly when it gets its first verdict.
11. **Its verdicts and notes.**
    - Every moment comes from the simulated cello, and never from the teacher's playing. Its verdict is judged from that cello's count, and goes with the note and the stroke that were counted. A rest has no verdict.
    - Each moment is in just one note or rest, and a new one begins exactly where the note or the bow's direction changes, or the bow starts or stops.
12. **The summary.** Given how long each note had each verdict, the number that sang, the fault, its note and "nothing to correct" are just as rule 12 says. There's nothing to sum up exactly when no note has a verdict, and "nothing to correct" needs some note to have had a clean one. No note is blamed for a fault that it never had.
13. **Hearing a take.** No moment enters a take during playback, or while the teacher plays. For the map and the lessons, see 6.
14. **Playback.** Starting it leaves your pressure, distance and vibrato as they were, and your fingers too, unless the teacher had them.
15. **The slow motion.**
    - Each moment keeps the bowed string as it stood. A moment of a note is named for its own note, with just the verdict that its slips gave, and a rest isn't shown. That doesn't cover the moving picture. The verdict is for the 0.15 seconds before, and the picture runs on after, so where the tone is changing they can disagree.
    - When it follows playing, the note and tone that it names change exactly when new ones have lasted a quarter of a second. The time in its label changes with them.
    - Moving it on by a frame doesn't change the take, the bow, the fingers, vibrato or the lesson's progress, and neither marks nor clears the map.
16. **The settings.**
    - Asking for a pressure or a distance, as the keys, wheel, sliders and pointer do, changes nothing while the teacher or a take plays. Otherwise it sets just that one, within its limits.
    - Moving a pointer over the cello changes neither, unless that pointer is the one that's moving the bow.

A pen's force becomes the nearest percent of pressure, and at least 5%. A pen with no force gives none.

## What's only tested

- The physics: that every note sings in tune, that speed, pressure and distance each matter, that a steady stroke that's too light is never told to press less, and that following the advice leads to a clean tone. A string glides to what it's told over about 12 ms, and no proof follows it there.
- That the counter is told just when the bowed string slips, sample by sample. Each note's frequency, and that vibrato stays inside rule 1's leeway, are tested for all 32 notes.
- Turning keys, touches, clicks and a pen into held fingers and moves of the bow. That includes where a press sets the bow down, which of several holders moves it, and how many pixels make 5 mm.
- Which control asks for which setting, including who gets ↑ and ↓, and that "Show me" leaves the teacher's. One test uses them all at random, beside its own account of the gauges.
- The work of each frame: passing on the gesture, the count and the time, noticing that the audio thread has stalled, and showing no verdict then.
- That a tune does move on, that only a finished lesson counts as passed, and that marks and passes are saved.
- For a take: passing each moment on, ending it for "Show me", playback or three seconds in another tab, handing each note's moments to the summary, and marking where the bow ran out.
- Picking, including steps by notes, and that it changes nothing. Where playback starts, what follows it, what ends it, and that your settings stay as they were while it runs.
- For the slow motion: choosing between the pick, playback, the teacher and the live film, giving each its string and time, and that a film has its moment's finger, bow and slips.
- The words, the controls, the figures and the drawings, by page tests.
- High-contrast themes, in Chromium's emulation and not on Windows itself. test/forced_colors.mjs measures the main parts' contrast from pictures, and slow/every_part.sh does that for every kind of part.
- The sound. test/sound.mjs plays the built page in Chromium, and measures its pitch and level. test/playback.mjs does that for takes, up to the longest. test/slow_device.mjs counts the starts of a full take's sound, under slow frames and lost sound. test/no_sound.mjs takes the sound away in four ways. Nobody has judged it by ear yet, and test/pen.mjs uses Chromium's simulated pen.

To run all the checks, use `stet prove --thorough`, `stet test --thorough --scripts` and slow/every_part.sh.

## The code

In site/src, rules/ and physics/ are plain functions, state/ has the vars and tasks, and views/ draws them. Start with rules/tone.stet and physics/waveguide.stet. A take goes from physics/booth.stet to rules/takes.stet, and state/projector.stet chooses its slow motion. Each moment keeps a copy of the string, which comes to about 30 MB for a full take at 60 frames a second.

The page uses Stet's look, icons and dialogs. It leaves out widgets/shortcuts, which reports a press but not how long a key is held, and widgets/tabs for the lessons, which would take the arrow keys from the bow. The take's strip is a slider of its own, since widgets/range_slider has two thumbs, and widgets/list_keys moves among items and not through time.
