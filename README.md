# First Cello Bow

Draw a bow across a simulated cello string that can sing, whistle or crunch, and see where the good tone lies. There are no recordings. The page works out the string sticking to the hair and slipping, 48,000 times a second, and you hear the same slips that it counts. It draws the string in slow motion, maps the combinations that have sung, and has nine short lessons, each of which it can play for you.

It's written in Stet, whose pages are experimental. It has only been tried in Chromium, and its sound needs https or localhost.

    stet run --watch    # serves the page
    stet release        # writes the site to site/dist

## How to play

| | |
|-|-|
| Bow | Drag sideways on the cello. Or hold ← or →, with Shift for a slow bow. There's 60 cm of hair, and then you have to turn back. |
| Distance | Drag lower to come nearer the bridge, or use the slider. |
| Pressure | Use ↑ and ↓, the slider, or the wheel over the cello. |
| Notes | The rows that begin at Z, A, Q and 1 are the C, G, D and A strings. The first key is the open string, and each one after it is a semitone higher. You can also hold a note by touch, or click to pin a finger there until you click again or change strings. |

## The rules that it keeps

1. **The tone is clean only when there's one slip per vibration over the recent stretch.** That's the last 0.15 seconds. Each slip has to come one vibration after the one before, to within a 32nd, and last no more than half of one. A new note, a stop or a turn of the bow starts the count again.
2. **Advice comes from the measured slipping.** The code that gives it is passed the slips and the note's period, and knows nothing of the bow. Extra slips, or hair that hardly grips, mean "press more". Slips that come late mean "press less". If there are both, and the string was held for over a vibration, it says "press less".
3. **On each string, only the highest held finger sets the note.** The bow plays one string at a time, which is that of the newest finger.
4. **The bow runs out.** The string is only driven by hair that passes over it. A bow has run out once it's drawn to an end, or pulled outward at one, and until it's turned back or lifted. One that has only been set down hasn't, wherever it is on its hair, and "Bow left" gives the longer way. Hands tremble, so that lasts until the pointer has been 5 mm of bow sideways from where it set the bow down. An arrow key counts at once.
5. **Setting the bow down where it hovers never changes "Bow left".** A lifted bow stays put until the pointer moves sideways. A touch or a press somewhere new carries it there first.
6. **The map marks what you've made sing.** A cell is marked once a tone has lasted 0.15 seconds with the bow in that cell. One that has sung stays marked until you clear the map. "Show me" earns no marks and passes no lessons.

All the strings and notes share one map, and pressure is scaled so that the strings answer alike. As on a real cello, the same bowing can sing or whistle depending on how the note began, so a mark isn't a promise. The map and the lessons that you've passed are kept in your browser.

## What's proved

These hold for every input, by the claims in site/src/rules.

- The counter begins a new slip each time that a stuck string lets go, and only then. It forgets none that's still in the recent stretch.
- A stretch is judged clean exactly when its slips keep the timing in rule 1.
- "Press less" needs a gap between slips that was longer than a vibration. "Press more" needs a slip that came early or lasted too long, and is never given if the string was held for over a vibration. A clean tone gets no advice. A full stretch always gets the right advice if the string slips at least half again too often throughout, or slips but is held for over two vibrations each time.
- A string's note is its highest held finger, or the open string. Turning keys, touches and clicks into held fingers is only tested.
- The bow stays on its hair, its speed is the hair that passed, and it has no speed outward at either end.
- A bow has run out only if it's on the string, the hand has moved since setting it down, and there's under 5 mm of hair left in the way that it last moved. Putting a lifted bow on the string doesn't change the hair left, which is the longer way.
- Only a clean tone marks a cell as sung, it marks no other, and no later tone unmarks it.

## What's only tested

- The physics: that every note sings in tune, that speed, pressure and distance each matter, and that following the advice leads to a clean tone.
- That the bow does run out at an end and goes on saying so, and that a tremble doesn't count.
- Everything that feeds those rules or uses their answers. That includes starting the count again, turning a note into a string's length, where a press sets the bow down, choosing the map's cell, and the lessons.
- The controls, the figures and the drawings, by page tests.
- The sound. test/sound.mjs plays the built page in Chromium, and measures its pitch and level. Nobody has judged it by ear yet.

A pen's pressure also sets the bow's, which is neither proved nor tested. To run all the checks, use `stet prove --thorough` and `stet test --thorough --scripts`.

## The code

In site/src, rules/ and physics/ are plain functions, state/ has the vars and tasks, and views/ draws them. Start with rules/tone.stet and physics/waveguide.stet.

The page uses Stet's look, icons and dialogs. It leaves out widgets/shortcuts, which reports a press but not how long a key is held, and widgets/tabs for the lessons, which would take the arrow keys from the bow.
