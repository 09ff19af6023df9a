# First Cello Bow

This is a web page for an adult who has always wanted to try the cello. You draw a bow across a simulated string, which can sing, whistle or crunch, and the page tells you whether to press more or less. It shows the string in slow motion, maps where it has sung, and lets you hear your playing again. There are nine short lessons, and a teacher who can play each one for you.

No real cello was recorded. The page works out the string sticking to the hair and slipping, 48,000 times a second, and you hear the same slips that it counts.

## Run it

You need Stet, which is the language that it's written in, and Node 22.15 or later. Run this in the project's folder, and open http://127.0.0.1:8080 in Chromium.

    stet run --watch

To put the page on a host, run `stet release`, which writes the site to site/dist.

## Play your first note

A fresh page has the bow over the open D string, at 60% pressure and 6.0 cm from the bridge.

1. Move the mouse to the far left of the cello's picture, without pressing. The bow follows it, and "Bow left" reads 60 cm.
2. Hold → for two seconds. You hear a steady D, and the page says "Clean", with 1.0 slips per vibration.
3. Let go. The first lesson says "You did it.", the map has 1 combination, and your take says "1 of 1 note sang. There’s nothing to correct."
4. Now spoil it. Press ↓ nine times, which leaves 15% pressure, and hold ← for a second. The page says "Whistle" and "Press more."
5. Let go, and press "Hear it again" to listen to what you played.

## The controls

- **To bow,** drag sideways on the cello. Or hold ← or →, with Shift for a slow bow. If several are held, the newest arrow moves it. There's 60 cm of hair, and then you have to turn back.
- **To come nearer the bridge,** press or drag lower on the cello, or use the distance slider. ↑ and ↓ move that slider only when you reach it by Tab. After a click, drag or touch there, they still set the pressure.
- **To set the pressure,** use ↑ and ↓, its slider, or the wheel over the cello. A pen sets it by how hard you press, and leaves it alone while it hovers.
- **To finger a note,** hold its key. The rows that begin at Z, A, Q and 1 are the C, G, D and A strings. The first key is the open string, and each one after it is a semitone higher. The keys go by their places on a US keyboard, whatever is printed on yours. You can also hold a note by touch, or click to pin a finger there until you click again, change strings or press "Show me". Vibrato starts out on.
- **To read your take,** look at its strip. Each note has → for a down-bow or ← for an up-bow, over its verdicts: solid for clean, dots for a whistle, crosses for a crunch and a thin line for none. A flag is where the bow ran out.
- **To pick a moment** for the slow motion, click or touch the strip. Or Tab to it, and use ← and → for a tenth of a second, with Shift for one frame, ↓ and ↑ for a note, or Home and End. Esc drops the pick, and gives the arrows back to the bow.

## The rules, and how sure they are

Each group of rules ends with what is proved and what is only tested. *Proved* means that Stet has shown it for every input, in any call that returns, with no check at run time. *Only tested* means that it held in the cases that were tried.

In short, the rules for judging the slips, choosing the note, running out of bow, earning a mark and keeping a take are proved. How the string moves, what you see and hear, and nearly all of how the page reads your hands are only tested.

Below, a *stroke* is the bow moving on the string, and the *count* is the record of a note's recent slips. A *verdict* is clean, whistle or crunch, and a *moment* is one frame of a take.

### The tone

1. **The tone is clean only when there's one slip per vibration over the last 0.15 seconds.** Each slip has to come one vibration after the one before, to within a 32nd, and last no more than half of one. A new note, a stop, a turn of the bow or its passing between you and the teacher starts the count again.
2. **Advice comes from the measured slipping,** and knows nothing of the bow. Extra slips, or hair that hardly grips, are a whistle, and mean "press more". Slips that come late are a crunch, and mean "press less". If there are both, it's a crunch only if the string was held for over a vibration. No fault is named for a single past hold among extra slips, since that's how a light stroke begins, or once the last four vibrations have kept time.

   A slip is extra if it comes within three quarters of a vibration of the last, and the hair hardly grips if one lasts over half. The first gap is never called early, since the count may have begun partway through it.

**Proved.** After 0.15 seconds of counting, each verdict and its advice are given exactly when these rules say. The count forgets no recent slip that it was told of, and stays empty while there's no stroke. Nobody is told to press more on a string that was held for over a vibration.

**Only tested.** Tests show that the count is told just when the bowed string slips. They also show that speed, pressure and distance each matter, that a steady stroke that's too light is never told to press less, and that following the advice leads to a clean tone.

### Fingers and the bow

3. **On each string, only the highest held finger sets the note.** The bow plays one string at a time, which is that of the newest finger.
4. **The bow runs out.** The string is only driven by hair that passes over it. A bow has run out once it's drawn to an end, or pulled outward at one, and until it's turned back or lifted. One that has only been set down hasn't, wherever it is on its hair, and "Bow left" gives the longer way. Hands tremble, so that lasts until the pointer has been 5 mm of bow sideways from where it set the bow down. An arrow key counts at once.
5. **Setting the bow down where it hovers never changes "Bow left".** A lifted bow stays put until the pointer moves sideways. A touch or a press somewhere new carries it there first.
6. **The pressure and distance change only when you set them, or the teacher does.** A pointer that isn't pressed changes neither, and nor does one that's pressed while an arrow key has the bow. You can't set them while the teacher or a take plays, and bowing or fingering takes over from either. "Show me" leaves the teacher's, so that you can try them.

**Proved.** Rule 3 holds for any held fingers, and the slips are timed against that note. Given the hand's moves, the bow stays on its hair and runs out as rule 4 says, stopping within 2 mm of the end. Setting it down doesn't change the hair left. Asking for a pressure or a distance sets just that one, and does nothing while the teacher or a take plays. Moving a pointer changes neither, unless that pointer is moving the bow. A pen's force becomes the nearest percent of pressure, and at least 5%.

**Only tested.** Tests cover turning keys, touches, clicks and a pen into fingers, settings and moves of the bow, including where a press sets it down. They also show that all 32 notes sing in tune, that vibrato stays inside rule 1's leeway, that the string gets your pressure, and that "Show me" leaves the teacher's settings.

### The map and the lessons

7. **The map marks what you've made sing.** A cell is marked once a tone has lasted 0.15 seconds with the bow in that cell. It shows its latest fault until it has sung, and then stays marked until you clear the map. All the strings and notes share one map, and pressure is scaled so that the strings answer alike.
8. **A mark means that a note has sung there,** and not that one can begin there. As on a real cello, the same bowing can sing or whistle depending on how the note began.
9. **Keys draw no fast bow.** The arrows bow at 12 or 25 cm/s, so only a pointer can mark the map's "Fast" chart.
10. **Only your own playing counts.** "Show me" earns no marks and passes no lessons. A tune's note needs the right pitch but may be on any string, even in "Cross the strings". A repeated note has to be begun again, by the bow or by a finger. A break in the sound can pass for that, since it starts a new count. Your map and the lessons that you've passed are kept in your browser.

**Proved.** Marks are earned and kept as rule 7 says, marking one cell changes no other, and "Clear" needs a yes. The map and the lessons get no tone from the teacher, from playback, or from sound that's taken to have stalled. A lesson only moves on for the tone that it asks for. A held tone has to be unbroken and near enough to the bridge, and a tune goes one clean note at a time, never twice in a row on the same count.

**Only tested.** Tests show that a tune does move on, that only a finished lesson counts as passed, that marks and passes are saved, and that a stall is noticed. Rules 8 and 9 have no proof.

### Your take

11. **A take is what you just played.** It begins with your first stroke, and ends after three seconds without one, or when "Show me" or playback starts. The closing silence isn't part of it, and only its last 30 seconds are kept and judged. A new take replaces the old one only once it has a verdict. The teacher's playing never enters or replaces one, and reloading forgets it.
12. **A take shows a tone or advice only where your own measured slips gave it,** for that note at that moment. A new note begins when the fingered note changes, or the bow starts or turns. The same pitch on another string is a new note. The strip marks each place where the bow ran out, which is at its end if that happened after the last stroke and before the bow was lifted.
13. **A note's result is the verdict that it had longest.** Ties go to crunch, then whistle, and a note with no verdict isn't counted. The summary names the fault that lasted longest over the whole take, with ties as before, then the note that had most of it, the earliest if tied, and its advice. There's nothing to correct if neither fault totals 0.3 seconds and every counted note sang. If no kept note has a verdict, the summary says only that, and to try longer strokes.

**Proved.** Given the moments, a take begins, ends after three seconds, keeps its last 30 and replaces the old one as rule 11 says. No moment enters it while the teacher or a take plays. Each verdict in it comes from that moment's own slips, and its notes are divided as rule 12 says. Given how long each note had each verdict, the summary follows rule 13, and blames no note for a fault that it never had.

**Only tested.** Tests cover passing each moment to the take and each note to the summary, and marking where the bow ran out. They also cover ending a take for "Show me", playback or time spent in another tab.

### Looking and listening again

14. **Looking changes nothing.** Picking a moment, hearing a take and watching the slow motion never change the take, your settings, the map or a lesson.
15. **A pick lasts until you drop it or the take changes.** The arrows pick, and don't bow, only while the strip has the keyboard's focus, which a click or a touch doesn't give it. From anywhere in a note or a rest, ↑ goes to the middle of the next note and ↓ to that of the one before, and each stays put if there's none. With nothing picked, ↑ goes to the first note.
16. **Playback sounds as it did the first time.** It's the very sound that the strings made, and its last note rings on.
    - It starts at the picked note, or at the next one if you picked a rest. The bow, fingers, gauges and verdict follow it, and your vibrato can't be changed meanwhile.
    - "Stop", bowing, fingering or "Show me" ends it at once, and so does whatever lets go of the keys: Help, "Clear", the Command key or leaving the page. However it ends, your own pressure, distance and vibrato come back first, with your string and pinned finger.
    - However slowly the page draws, the sound is in one piece, and the picture skips frames to keep up. Mute applies, and with no sound it plays silently. Sound that's taken away and comes back joins the picture where that has got to.
17. **The slow motion follows the take.**
    - A picked moment of a note shows at once, labeled with the pick's time, and loops for as long as the pick lasts. It's the string as it stood then, run on under the same bow from its next slip. In a note's first instants, that waits for the finger and the bow to arrive. A moment with no verdict gets no tone's color or caption.
    - During playback, a new note or tone cuts in once its verdict has lasted a quarter of a second, labeled with the time that it was filmed at. A note is as in rule 12, so a repeated one cuts in too. During "Show me", the teacher cuts in.
    - Until the first of those cuts, the picture stays as it was. A pick that's made during either shows when it ends.
    - Otherwise, with nothing picked or a rest picked, it shows the latest film of live playing, which may be the teacher's. Picks and playback never replace that film.

**Proved.** Starting playback leaves your settings as they were, and your fingers too, unless the teacher had them. Moving the slow motion on changes no take, setting, mark or lesson's progress. The film of a moment is named for that moment's own note and verdict. When the slow motion follows playing, what it names changes exactly when a new note or tone has lasted a quarter of a second.

**Only tested.** Tests cover picking, and that it changes nothing. They cover where playback starts, what follows it, what ends it, and that your settings come back. They also cover which film is shown, and the moving picture itself.

### The look and the sound

18. **All that the page shows can be read in a high-contrast theme,** dark or light. Everything takes the theme's colors except the cello itself, which keeps its own on its own dark ground.
19. **Where the page can't make sound,** it says so, and goes on judging in silence.

**Only tested.** Page tests read back the words, figures and drawings. Scripts play the built page in Chromium, and measure its pitch, level and contrast. They also slow it down, stall its sound, and take the sound away in four ways.

## Known limits

- The sound needs https or localhost.
- The page has only been tried in Chromium, where the pen, the slow device and the high-contrast themes were all emulated. Nobody has judged the sound by ear.
- Stet's pages are experimental, and the proofs about the page's state rely on Stet's experimental model of one.
- With an audio buffer of 0.16 seconds or more, the sound is taken to have stalled between buffers. A lesson that needs a held tone can't be passed then, and the map may miss marks. The page gives no warning of that. Buffers of up to 0.15 seconds work.
- Once in 120 tries, a first stroke made just as the sound woke showed as two notes, the first 0.03 seconds long with no verdict.
- A picked moment's verdict is for the 0.15 seconds before it, and its film runs on after it. So where the tone is changing, they can disagree.
- Each moment keeps a copy of the string, which comes to about 30 MB for a full take at 60 frames a second.

## The code

The program is in site/src, and app.stet lays out the page.

- **rules/ and physics/** are plain functions, and have most of the claims. Start with rules/tone.stet, which judges the slips, and physics/waveguide.stet, which is the string.
- **state/** has the vars and tasks. `keyboard` and `pointer` turn events into calls on `player`, which is the two hands. In each frame, `engine` gives their gesture to the cello, and passes what it measured to `survey` for the map, `practice` for the lessons, `recording` for the take and `projector` for the slow motion. `speaker` takes the sound to the ear.
- **A recital** is the code's name for the time when `teacher` or `playback` is playing, and state/recital.stet covers both. `tape` plays a take's sound, and rules/sync.stet keeps that with the picture.
- **views/** draws the state. The words that several views use are in views/words.stet.
- **The tests** are in the .tests files beside the code. The scripts in test/ drive the built page in Chromium, with the tools in test/support/page.mjs.

Spec functions, the tests' plain models, and the numbers and conditions that claims spell out are separate from the code on purpose, so don't merge them with it. These commands run all the checks.

    stet prove --thorough
    stet test --thorough --scripts
    slow/every_part.sh

The page uses Stet's look, icons and dialogs. It leaves out widgets/shortcuts, which reports a press but not how long a key is held, and widgets/tabs for the lessons, which would take the arrow keys from the bow. The take's strip is a slider of its own, since widgets/range_slider has two thumbs, and widgets/list_keys moves among items and not through time.
