# Reviews

Each is as it was written. Both bugs have since been fixed, and the questions for the owner have been settled as README.md now says.

## 2027-01-08, at 4af444d

One small bug, which needs a slow device. I saw no lost data, no panic and no verdict against the rules.

### Bug: a full take stutters in playback on a slow device

- **Input.** Hold → and ← in turn for 2 seconds each, until the take is 30.0 s. Slow Chromium's processor six times, as DevTools does for a low-end phone (`Emulation.setCPUThrottlingRate`), and press "Hear it again".
- **Right answer.** The take plays through in one piece, since "playback sounds as it did the first time" (rule 14), and the page is meant for phones too. A 6-second take does, even at eight times slower.
- **What it did.** The sound was cut off and started again at another place, about every 0.35 seconds: 10, 12 and 15 starts in three runs of 5 seconds, counted at `AudioBufferSourceNode.start`. The page drew 5 to 9 frames a second, against 31 for the short take. At eight times slower it never recovered in those 5 seconds, and drew 3 frames a second. At four times slower the sound started just once. No real phone was tried.

### For the owner to decide

Each of these was seen, and each is allowed by the rules or looks deliberate.

1. **"Cross the strings" can be passed without the A string.** Bow Z, comma, K and I in turn. It says "You did it", though its task is to "make that string sing". Tunes take the right pitch from any string.
2. **↑ and ↓ stop setting the pressure after a click on the distance slider.** Three presses of ↑ took 6.0 cm to 6.3 cm and left 60%, while the gauge still read "Pressure ↑ ↓". A player who follows "Press more" moves the bow instead. Neither Help nor the README says so.
3. **A steady bow can be told "Draw it steadily".** At 60% and 4 cm, hold 8 and Shift+→. It said "Listening…" for about three quarters of a 4-second stroke, where the take's summary then said "press less". Rule 2 names no fault when the late slips are over four vibrations apart. That was the commonest answer in 15 of 3,200 steady strokes.
4. **A picked whistle can show a string that sings.** Bow at 15% for a second, go to 60% without stopping, and pick the end of the whistle. It has the whistle's color and caption, but slips once a vibration. The verdict is for the 0.15 seconds before the pick, and the film runs on after it. In steady strokes, 161 of 7,224 whistling moments did this.
5. **Esc doesn't drop a pick that was made by a click.** It only works while the strip has the focus.
6. **On a phone, a pick's slow motion is easily off the screen.** At 390 by 844 it's about 400 pixels below the strip. The pick's own text also pushes it and the map down by 16 pixels, or by 53 at 320 wide. The longer label moves nothing.

### What I tried

All but the last was on the built page in Chromium, with its audio thread.

- The ticket's five cases, the two ends of a full take, a drag off the strip, and all nine of the teacher's lessons, which earned nothing and left the take alone.
- About 1,200 random steps, with sound and without, mixing keys, drags, pins, picks, playback, the teacher, Help, lost focus and suspended audio. The slow motion matched the pick's note, time, verdict and direction in all 323 checks. Playback changed no setting or mark, and the bow never stuck.
- Storage that's full, blocked or cut short, a reload, and leaving for another tab in the middle of a stroke.
- Fingering and bowing with two touches, passing a lesson in the middle of a stroke, and windows from 320 to 1366 pixels wide.
- In a test that isn't committed, 3,200 steady strokes over 16 notes, both key speeds, five distances and 20 pressures. By each stroke's commonest verdict, every combination sang at some pressure, and its crunches all lay above its clean tones and whistles.

Nobody has judged the sound by ear, or tried another browser.

## 2027-01-08, at 14b3be7

A second look at the same code, where the first didn't go. One small bug, which needs a high-contrast theme. I saw no lost data, no panic and no verdict against the rules. The bug and the questions above are still open.

### Bug: the take's strip shows no verdicts in a high-contrast theme

- **Input.** Turn on forced colors, as Windows' contrast themes do (`Emulation.setEmulatedMedia` with `forced-colors: active`). Hover far left, and hold → for 1 second at 60%, ← for 1.4 seconds at 15%, and → for 1.5 seconds at 95%.
- **Right answer.** The README says that the strip shows each note over its verdicts, "solid for clean, dots for a whistle, crosses for a crunch and a thin line for none", with a flag where the bow ran out. It does with the theme off.
- **What it did.** It showed the three notes' names over nothing: no verdicts, no flag, and a legend of words with no swatches. The lesson's progress bar and the bars for speed and "Bow left" were gone too. That's so in both the dark and the light theme, and in the light one the map's "Slow", "Medium" and "Fast" are nearly white on white. The summary, a pick's text and the slow motion still work. Windows itself wasn't tried.

### For the owner to decide

Each of these was seen, and each is allowed by the rules or looks deliberate.

1. **Crossing the cello with the mouse changes the distance, with no button down.** Let "Show me" finish "Make it sing", at 6.5 cm. Move the mouse straight from that button to the fingerboard, click E3, and hold →. The bow is now at 2.5 cm, so it whistles, and the teacher's distance (rule 9) is lost. Help and the README only say that *dragging* sets it.
2. **The keys' labels are wrong on French and German keyboards.** Twinkle asks for Q, and a French keyboard's Q plays G2 in place of D3. It asks for Y, and a German keyboard's Y plays C2 in place of G3. The keys go by their places on purpose, but only a comment in the code says so.
3. **With a very long audio buffer, a lesson that needs a held tone can't be passed.** I forced `latencyHint` to 0.16 and 0.17 seconds. Six clean strokes of 2.2 seconds gave "6 of 6 notes sang", but never passed "Make it sing", and in one run of three they marked nothing. The page gave no warning. Up to 0.15 seconds it passes. This is the README's gap for sound that's "taken to have stalled", and I don't know of a device with such a buffer.
4. **The player can spoil the teacher's demonstration.** Press ↑ seven times during "Show me" on "Make it sing". The teacher crunches at 95%, as "Teacher’s D3", and leaves that pressure. The wheel changes it too. Playback locks these controls.
5. **A phone that's held sideways can hardly be fingered and bowed at once.** At 844 by 390, the cello and the fingerboard span 590 pixels. The cello takes 347 of the screen's 390, and a swipe on it doesn't scroll.
6. **Scrolling a phone with a swipe that begins on the strip picks a moment.** The pick stays, and takes over the slow motion.

### What I tried

All but the last was on the built page in Chromium, with its audio thread.

- All nine lessons, played by keys from a fresh page, and then a reload. Each passed at the first try, and stayed passed.
- Two windows that mark the map, pass lessons and clear the map in turn. Neither lost the other's work, or brought cleared marks back. Leaving in the middle of a stroke and coming back by Back left nothing stuck, and the sound returned.
- Bowing after "Next", "Clear", Help and "Drop the pick" have moved the focus, and keys while Help is open. Drags with the whole page selected, and from the cello's edges. Bowing with one touch while another moves the pressure.
- Seven minutes of unbroken playing, and then 60 playbacks. Memory stayed between 40 and 45 MB, and all 28 picks named the note under the pointer.
- A full take at 30, 60 and 240 frames a second, with the frame clock replaced for 30 and 240. Bowing with the processor four and six times slower. Audio buffers from 10 to 170 ms, and eight more window sizes, up to 2560 by 1440.
- In a test that isn't committed, 11,520 steady strokes at a pointer's speeds, from 3.5 to 130 cm/s, over 12 notes, six distances and 20 pressures. By each stroke's commonest verdict, no whistle lay at a higher pressure than a crunch, so the two kinds of advice never pointed apart.

Still nobody has judged the sound by ear, or tried another browser or a real phone.
