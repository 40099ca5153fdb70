# Reviews

## 2027-01-08, of 907b872

I played the built page in headless Chromium, with mouse, touch and key events, in 15 window sizes.
Pitches are in cents, in C major pentatonic at full forgiveness unless another scale is named.

These were all right:

- Unaided's cases 1 to 5, and the pitch and length of both downloaded sound files.
- 40 random sessions with two pointers, in five scales at 30 to 144 frames a second, each recorded
  and then played with Unaided flipped at random. No correction jumped, no note was outside its
  scale, and no playback changed the take or the notes.
- The take's controls under Space or a second finger, a release off the field, a whole lesson, two
  Undos, a reload, Back, a second tab and full storage.
- A 60-second take, played and saved, and played over with 300 notes on the staff.

Nobody listened, and I had no real phone.

### Bugs

**1. On a short phone screen, the Undo notice covers the take's controls, and a tap meant for Play
take can erase the new take.**

- *Input:* use a touch screen with a page of 375 by 629. Record a take of 0.7 seconds, and then one
  of 2.2. Straight after Stop, tap the middle of Play take, at (157, 572).
- *Right:* the new take plays. Hearing it is the usual next step, and nobody asked to lose it.
- *Seen:* "Take replaced · Undo" lies over most of Record, Play take and Loop, and part of Save
  sound. The tap counted as Undo, and the page went back to the 0.7-second take. The new one was
  gone for good, since there's no redo. It went the same way at 375 by 600, and at 375 by 553 with a
  tap at (177, 518). At 390 by 664, 375 by 667 and 360 by 640, the notice took the tap and nothing
  played. These are about the sizes that a phone has once its browser's bars are showing. At 390 by
  844, the notice is clear of the controls.

**2. A held note that sways by one pixel each way is written with vibrato, and played back with a
wide one.**

- *Input:* at 1280 by 800, press at 6470 for three seconds, and sway one pixel up and down 2.7 times
  a second. That's 10 cents in all. Then press Play back.
- *Right:* a plain, held E4. README.md says that a hand that "sways by less than 20 cents is holding
  a note".
- *Seen:* the note was tuned properly, but the reading flickered between Held note and Vibrato more
  than 20 times. The staff gave it a vibrato mark, and Play back swung from 6360 to 6440, which is
  eight times what was played. Sways of 10 to 14 cents at 2.5 to 12 a second flickered and were
  marked too.

### For the owner to decide

README.md admits the first two, and the others may be deliberate.

- **A very slow wobble can more than double in width,** though SPEC.md says that vibrato keeps its
  width. Swinging 58 cents around 6470 once a second was heard as 137 cents, and 97 as 143.
- **A leap carries its correction into a narrower gap,** though SPEC.md says that correction never
  exceeds half the gap. In C hirajoshi, hold 6499 and flick to 6740, where half the gap is 50. The
  new note was 181 cents below the hand just after it landed, and over 50 for a quarter of a second.
- **An interrupted recording can replace a good take with no chance to undo it.** With a take
  stored, press Record, play for 0.3 seconds, and go to another tab for 12. The scrap replaces the
  take, and its Undo runs out while the tab is hidden. Reloading at that point offers no Undo at all.
- **R goes by its place on a QWERTY keyboard.** On Dvorak, the key that types R does nothing, and P
  records. V is looked up in the same way. The page's help names the letters.
- **Clicking Play take while it's disabled ends a note that Space is holding,** though the controls
  that are enabled keep it.
