# Reviews

## 2027-01-08, of 907b872

I played the built page in headless Chromium, with mouse, touch and key events, in 15 window sizes.
Pitches are in cents, in C major pentatonic at full forgiveness unless another scale is named.

These were all right:

- Unaided's cases 1 to 5, and the pitch and length of both downloaded sound files.
- 40 random sessions with two pointers, in five scales at 30 to 144 frames a second, each recorded
  and then played with Unaided flipped at random. No correction jumped, no note was outside its
  scale, and no playback changed the take or the notes.
- The take's controls under Space or a second finger, a release off the field, a whole lesson, two
  Undos, a reload, Back, a second tab and full storage.
- A 60-second take, played and saved, and played over with 300 notes on the staff.

Nobody listened, and I had no real phone.

### Bugs

**1. On a short phone screen, the Undo notice covers the take's controls, and a tap meant for Play
take can erase the new take.**

- *Input:* use a touch screen with a page of 375 by 629. Record a take of 0.7 seconds, and then one
  of 2.2. Straight after Stop, tap the middle of Play take, at (157, 572).
- *Right:* the new take plays. Hearing it is the usual next step, and nobody asked to lose it.
- *Seen:* "Take replaced · Undo" lies over most of Record, Play take and Loop, and part of Save
  sound. The tap counted as Undo, and the page went back to the 0.7-second take. The new one was
  gone for good, since there's no redo. It went the same way at 375 by 600, and at 375 by 553 with a
  tap at (177, 518). At 390 by 664, 375 by 667 and 360 by 640, the notice took the tap and nothing
  played. These are about the sizes that a phone has once its browser's bars are showing. At 390 by
  844, the notice is clear of the controls.

**2. A held note that sways by one pixel each way is written with vibrato, and played back with a
wide one.**

- *Input:* at 1280 by 800, press at 6470 for three seconds, and sway one pixel up and down 2.7 times
  a second. That's 10 cents in all. Then press Play back.
- *Right:* a plain, held E4. README.md says that a hand that "sways by less than 20 cents is holding
  a note".
- *Seen:* the note was tuned properly, but the reading flickered between Held note and Vibrato more
  than 20 times. The staff gave it a vibrato mark, and Play back swung from 6360 to 6440, which is
  eight times what was played. Sways of 10 to 14 cents at 2.5 to 12 a second flickered and were
  marked too.

### For the owner to decide

README.md admits the first two, and the others may be deliberate.

- **A very slow wobble can more than double in width,** though SPEC.md says that vibrato keeps its
  width. Swinging 58 cents around 6470 once a second was heard as 137 cents, and 97 as 143.
- **A leap carries its correction into a narrower gap,** though SPEC.md says that correction never
  exceeds half the gap. In C hirajoshi, hold 6499 and flick to 6740, where half the gap is 50. The
  new note was 181 cents below the hand just after it landed, and over 50 for a quarter of a second.
- **An interrupted recording can replace a good take with no chance to undo it.** With a take
  stored, press Record, play for 0.3 seconds, and go to another tab for 12. The scrap replaces the
  take, and its Undo runs out while the tab is hidden. Reloading at that point offers no Undo at all.
- **R goes by its place on a QWERTY keyboard.** On Dvorak, the key that types R does nothing, and P
  records. V is looked up in the same way. The page's help names the letters.
- **Clicking Play take while it's disabled ends a note that Space is holding,** though the controls
  that are enabled keep it.

## 2027-01-08, of 6c5adc1

This looks where the review above didn't. The code hasn't changed since, so its two bugs still stand.
I gave the rules some 20,000 made-up gestures, and then played the ones below on the built page in
headless Chromium. Pitches and settings are as above, and the window is 1280 by 800 unless another
is named.

These were all right:

- 5,000 steady vibratos of 20 to 290 cents, in every scale, at 30 to 144 frames a second and in
  pixels of 3 to 10 cents. Each kept its width to within a tenth or 10 cents, and was one note.
- Swan Lake in E♭ and Sakura in E, played to the end by touch, and the bytes of a MIDI file.
- Hover to play with a recording, with Play back and with a release off the field.
- A double click on Undo, storage that's blocked, and leaving and coming back with an unstored take.
- Saving a 60-second take in all four voices while it played, which took ten seconds.

Nobody listened, the touches and key repeats were emulated, and the pitches are those that the page
sent to its oscillator.

### Bugs

**1. A vibrato that swells out of a held note can lose its tuning, and be written as two notes.**

- *Input:* press at 6490 and hold still for a second. Without lifting, start an even vibrato around
  that place, five times a second and downward first. Let it grow steadily to 150 cents over half a
  second, and keep it up for another second or two.
- *Right:* one E4 with vibrato, which stays between about 6325 and 6475. The center never moved.
  SPEC.md says that vibrato keeps its width, and README.md that a tune with such vibrato "comes out
  as just its notes".
- *Seen:* the reading went to Slide for a third of a second, and the whole correction was let go.
  The sound rose to 6564, so it spanned about 240 cents, and the staff got E4 twice. That happened
  in both runs, and in one of two that began upward.
- *In a lesson,* the one note counts twice. In Ode to Joy, one press at 7600 that swelled in the same
  way to 180 cents, four times a second, went from note 1 to note 3, in all three runs.
- *How often:* of 3,000 random swells of 40 to 280 cents, 322 weren't written as one note. Narrower
  ones can lose just the tuning. At 100 cents, six times a second, grown over 0.3 seconds, three
  runs of four did, and the worst reached 6507 in place of 6450.
- *With the keys,* a short pause in V can drop the tuning too. Hold Space at 6490, hold V for about
  1.05 seconds, let it go for 0.18, and hold it again. The sound rose to 6509 in place of 6435. Four
  of eight runs overshot, with V first held for 1.00 to 1.16 seconds.

**2. A note that was held exactly in tune is marked a semitone sharp if the hand leaves it slowly.**

- *Input:* hold 6700 for three seconds, glide evenly up to 6900 over two, and hold that for one.
- *Right:* G4 with a miss of about 0¢, and then A4. The page says "Under each written note is how far
  off your hand was", and the hand was on G4 for the whole time that it was held.
- *Seen:* "G4 +102¢", which is further from G4 than from A4. A glide of three seconds gave +100¢.
  README.md says that a slide this slow may be tuned, but not that it replaces the note's miss.

**3. A tap on one of the take's controls is lost if a note begins before that finger lifts.**

- *Input:* on a touch screen of 390 by 844, touch Record. Put another finger on the field 40 ms
  later, and lift the first after 60 ms more, as a player does who starts with both thumbs.
- *Right:* it records. It does if the tap ends just before the note, or begins during it.
- *Seen:* the note sounded, and nothing was recorded. Play take, Loop and Unaided ignored such a tap
  too.

**4. A setting that's clicked while Space holds a note is undone when Space is let go.**

- *Input:* hold Space on the field, so that the key repeats. Click Drone, and then let Space go.
- *Right:* the drone stays on, since it was clicked once.
- *Seen:* it came on at the click, and went off at the release. So did Hover to play, and Play back
  started and then stopped.

### For the owner to decide

- **The staff has no natural sign.** In C blues, G♭4 and then G4 are on the same line, with a flat on
  the first and nothing on the second. Someone who reads music would play G♭ twice. The names
  underneath are right.
- **A nudge of the mouse throws a note that's played by the keys.** With the pointer resting on the
  field, I held Space and arrowed up to G5. Moving the mouse by a pixel, with no button down, took
  the note to A4.
- **A second finger can't change the voice or the drone, or press Clear,** though it works the take's
  controls. On those, it counts as a press even if it slides far off the button before it lifts.
- **With forced colors, as in Windows' contrast themes, the field has no lines.** The note lines, a
  lesson's lit line, the ball and the color key's swatches all vanish. The labels and trails stay.
- **The drone sounds on in a hidden tab,** where the hand, the take and the ghost all stop.
