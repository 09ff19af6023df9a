# Reviews

## 2027-01-08, at 4af444d

One small bug, which needs a slow device. I saw no lost data, no panic and no verdict against the rules.

### Bug: a full take stutters in playback on a slow device

- **Input.** Hold → and ← in turn for 2 seconds each, until the take is 30.0 s. Slow Chromium's processor six times, as DevTools does for a low-end phone (`Emulation.setCPUThrottlingRate`), and press "Hear it again".
- **Right answer.** The take plays through in one piece, since "playback sounds as it did the first time" (rule 14), and the page is meant for phones too. A 6-second take does, even at eight times slower.
- **What it did.** The sound was cut off and started again at another place, about every 0.35 seconds: 10, 12 and 15 starts in three runs of 5 seconds, counted at `AudioBufferSourceNode.start`. The page drew 5 to 9 frames a second, against 31 for the short take. At eight times slower it never recovered in those 5 seconds, and drew 3 frames a second. At four times slower the sound started just once. No real phone was tried.

### For the owner to decide

Each of these was seen, and each is allowed by the rules or looks deliberate.

1. **"Cross the strings" can be passed without the A string.** Bow Z, comma, K and I in turn. It says "You did it", though its task is to "make that string sing". Tunes take the right pitch from any string.
2. **↑ and ↓ stop setting the pressure after a click on the distance slider.** Three presses of ↑ took 6.0 cm to 6.3 cm and left 60%, while the gauge still read "Pressure ↑ ↓". A player who follows "Press more" moves the bow instead. Neither Help nor the README says so.
3. **A steady bow can be told "Draw it steadily".** At 60% and 4 cm, hold 8 and Shift+→. It said "Listening…" for about three quarters of a 4-second stroke, where the take's summary then said "press less". Rule 2 names no fault when the late slips are over four vibrations apart. That was the commonest answer in 15 of 3,200 steady strokes.
4. **A picked whistle can show a string that sings.** Bow at 15% for a second, go to 60% without stopping, and pick the end of the whistle. It has the whistle's color and caption, but slips once a vibration. The verdict is for the 0.15 seconds before the pick, and the film runs on after it. In steady strokes, 161 of 7,224 whistling moments did this.
5. **Esc doesn't drop a pick that was made by a click.** It only works while the strip has the focus.
6. **On a phone, a pick's slow motion is easily off the screen.** At 390 by 844 it's about 400 pixels below the strip. The pick's own text also pushes it and the map down by 16 pixels, or by 53 at 320 wide. The longer label moves nothing.

### What I tried

All but the last was on the built page in Chromium, with its audio thread.

- The ticket's five cases, the two ends of a full take, a drag off the strip, and all nine of the teacher's lessons, which earned nothing and left the take alone.
- About 1,200 random steps, with sound and without, mixing keys, drags, pins, picks, playback, the teacher, Help, lost focus and suspended audio. The slow motion matched the pick's note, time, verdict and direction in all 323 checks. Playback changed no setting or mark, and the bow never stuck.
- Storage that's full, blocked or cut short, a reload, and leaving for another tab in the middle of a stroke.
- Fingering and bowing with two touches, passing a lesson in the middle of a stroke, and windows from 320 to 1366 pixels wide.
- In a test that isn't committed, 3,200 steady strokes over 16 notes, both key speeds, five distances and 20 pressures. By each stroke's commonest verdict, every combination sang at some pressure, and its crunches all lay above its clean tones and whistles.

Nobody has judged the sound by ear, or tried another browser.
