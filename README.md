# The Forgiving Theremin

This is a web page for a beginner who wants the swooping sound of a theremin without being out of
tune all evening. You play it with a pointer, a finger or the keys. It leaves your slides alone,
eases the notes that you hold into the scale that you choose, and writes them on a staff. You can
also learn a tune on it, or record yourself and hear how you'd sound with no help.

## Running it

You need Stet, and Node 22.15 or later. Run this in the project's folder, and then open
http://127.0.0.1:8080.

    stet run --watch

Stet's pages are experimental, and this one has been tried only in Chromium.

### A first tune

The *field* is the large area with a line for each note. Up is higher, and right is louder.

1. Press Tab to reach the field, and hold Space for a second. You hear C5, and it's written on the
   staff below.
2. Press the field a third of the way from the line E4 up to G4, and keep still for a second. That's
   out of tune, so the sound sinks to E4. A thin trail stays with your hand, and a glowing one shows
   what you hear. If you aimed exactly, the top of the page says this, where ¢ means cents:

       E4   Held note   Hand 100¢ sharp, eased down 100¢

3. Keep pressing, and wobble up and down. The page says Vibrato, and the sound swings around E4 as
   widely as your hand does.
4. Let go, and click Play back. A ghost hand plays your C5 and E4, in tune.

## What's proved, and what's only tested

The proofs start from the hand's pitch, and end at the pitch to play and the notes to write. However
you move, they show that the correction is limited and never jumps, that a fast slide is left alone,
and that the written list has only notes from your scale. They also cover how a take is recorded and
replayed, and the choice of a place for its notices. Tuning is proved never to crash or hang, but
writing notes isn't.

Recognizing vibrato is only tested, and so is which notes each scale has. So is everything around
the proofs: reading the pointer and the keys, which finger plays and when it begins a new sound, the
speaker, storage, the drawings, the controls, the notices, the lessons and the files. Touches are
tested as Chromium emulates them.

Below, a rule is proved only where it says so. The others are only tested.

## The exact rules

The page reads your hand every 10 ms, which is a *tick*, and counts pitch in whole cents. A semitone
is 100 cents. The *correction* is what it adds to your hand's pitch, and a *sound* lasts from a
press to a lift. A *recital* is what the ghost hand plays, which is the written notes or a tune. The
*take* is what you've recorded, and to play it is a *replay*.

### Playing

- **You choose** a key, a scale, a voice and how much *Forgiveness* you get, and the browser keeps
  those settings. *Drone* adds a steady home note, and *Hover to play* does away with the pressing.
- **On the field,** Space holds a sound, the arrows move the hand, V adds vibrato and R does what
  Record does. At the top or the bottom, V brings the hand in far enough to swing.
- **With several fingers,** the newest that's still down plays, from where it is now, and the sound
  ends when the last one lifts. An interrupted touch counts as lifted, and leaving the tab or the
  window forgets them all.
- **A finger that takes over** a semitone or more from the hand, even from the keys or a hovering
  mouse, begins a new sound with no silence before it. That's tuned, read and written as a fresh
  press is. Nearer than that, the sound carries on.
- **A lesson** teaches a tune a note at a time, or has the ghost play it and miss every note. It
  follows the staff, so it steps back if a slow wobble takes a note back.
- **A short field leaves out some labels,** so that none overlap. The home notes and a lesson's next
  note always have theirs.

### Correction

**It never exceeds half the gap between neighboring scale notes.** That's the gap that the note's
center is in. Between notes, the correction only shrinks. Both are proved.

After a leap, the limit is still that of the gap that the hand left, while the correction fades. So
a leap into a semitone's gap can sound up to 194 cents from the hand, and be more than half that gap
from it for a quarter of a second. Until the correction fits the new gap, the page shows a slide,
even if the hand has stopped.

A note that creeps past the halfway point stays with its old scale note for another 10 cents, and so
can be up to 9 cents out of tune. A wide, uneven wobble around the halfway point can stray further,
and then changes note.

**It never jumps.** It's proved to start from nothing with each sound, and to change by at most 6
cents in a tick, even if the settings change. Changing the scale under a note ends that note.

### Held notes

**A note's center is where the hand has been.** It's proved that a new center is the middle of a
hand that has been still for 0.15 seconds or has swayed for 0.3, or the middle of its last two
swings, give or take a twelfth of their width or 5 cents. A held note gets its center from swings
only if the latest or their average is as narrow as a sway, or if they've died down to one for 0.4
seconds. It's also proved that an old center is kept only while the hand has passed within 20 cents
of it in the last 0.2 seconds.

**A hand that stops is holding a note.** Apart from the wait after a leap, one that stops dead is
proved to be read as a note within 0.16 seconds, and as holding that very pitch within 0.84. After a
slide with vibrato, one that's only nearly still can take 0.22 seconds.

**A sway, which is less than 20 cents wide, is a held note at any speed.** It's proved that a hand
which has never moved that far isn't read as vibrato, and that one which has stayed within it for
0.4 seconds is read as a held note, unless it's at the crest of a wider, slow wobble. The reading is
steady from the press, or from 0.3 seconds after a slide, and the note gets no vibrato mark.

### Slides

**A fast slide is left alone.** That's a leap of over three semitones in 0.15 seconds, or a quarter
of a second in one direction, never slower than two semitones a second. It's proved that such a
slide is aimed at no note, and that any correction left from the note before fades at the full rate
until it's gone. The proof needs the hand to move in every tick, so a slide that pauses between
pixels comes under the rule for steady slides.

Until it's recognized, a slide keeps the old correction. It's proved that this can't grow once the
hand has left its note, by going over 16 cents from the center, or over a vibrato's width if that's
more.

Inside a slow wobble, a slide takes 0.4 seconds to recognize. That applies only just after two
similar swings, which average 20 cents or more and take at least 0.15 seconds each, with no rest. It
ends once the hand is a whole tone from any part of them, or more than their width from their
center. After a held note, a dip or a fast vibrato, the usual time is proved to be enough. Telling a
rest from the top of a swing is only tested.

**A steady slide is left alone, down to a semitone and a half a second.** It's proved that no held
note begins while the hand has kept within 14 cents of that pace for 0.3 seconds, or since the
press. In tests, such a slide is heard as it's played, with pixels of up to 10 cents, 60 or more
pointer reports a second, and 30 to 240 frames. Where a slide this slow turns around, it can pass
for a held note.

**A slide with vibrato on it is left alone, down to a semitone a second.** A wobble is traveling if
it has moved on at that pace over its last cycle, or over its last two if they fit in 0.3 seconds.
It then begins no new note. It keeps the old one until the hand has stopped swinging around that,
and is further away than 16 cents plus three quarters of the wobble's width. Close to that pace, it
can be read as a slide and as vibrato in turn. Below about 3.3 wobbles a second, it stays vibrato if
its swings are much alike, and may if it's wider than a whole tone.

The tests use even wobbles of 4 to 9 a second and up to 150 cents. Traveling at 2 to 15 semitones a
second, they read as slides within 0.6 seconds, and write no note that they pass. Those of 30 cents
or more are tuned as vibrato within a second of the end of their travel, and stay vibrato if they
drift by half a semitone a second or less. An uneven wobble, or coarse pixels, can now and then let
a note through.

### Vibrato

**It keeps its width.** It's proved that while the hand stays on its note, the correction settles on
one amount, wherever the hand is in its swing. That amount is the center's miss, scaled by
Forgiveness. That the center holds steady is only tested. Even vibrato of 3 to 9 a second and up to
290 cents keeps its width exactly once the note has settled, and uneven vibrato keeps each wobble's
width to within a tenth. While a note is still easing in, its swings ride on that easing.

**It can swell out of a held note, die away and come back.** If it's even, 4 to 9 a second, no wider
than a whole tone and around the place that was held, it stays one note and keeps its correction to
within 10 cents, however quickly it changes. Past those limits, a swell can pass for a slide, and
its note can be written twice. While it's growing fast, it can still read as a held note.

The tests use pixels of up to 10 cents, and pauses of 0.04 seconds or more. At 30 frames a second,
the page sees too little of the fastest vibrato to be sure of it.

**A slow wobble is vibrato too, down to 1.2 a second, if it's narrower than a whole tone.** Below
about 2.5 a second, anything slower or wider than that is read as moving between notes. Its swings
are slides, and a turn where the hand is nearly still for 0.15 seconds is tuned as a held note. So
it can sound wider or narrower than it's played, and be written as several notes or as none.

A slow wobble has to be smooth. A hand that rests for 0.2 seconds on each of two notes is playing a
tune. It takes three turns to tell, or up to about 1.3 seconds, and one more straight after a fast
vibrato. Until then a wobble sounds as moving between notes does. Then it's written as one note from
where it began, in place of whatever its first swings wrote. A hand that stops in mid-wobble can
pass for a crest, and keep the wobble's tuning, for up to about a third of a second.

In tests, wobbles of 1.5 to 3 a second and 30 to 150 cents settle within two seconds, in any scale,
in whole pixels, and with swings that are up to 15% uneven. From then on they read as vibrato, their
centers are tuned to within 10 cents, and each keeps its width to within a tenth.

### The written list

**A note that you hold for 0.35 seconds is written** on the staff, and it's proved that none is
shorter. A long one has a hollow head. You can play the list back, copy it, or save it as MIDI. Its
recital ends if the list changes.

**It has only notes from the chosen scale.** It's proved that each note is in the scale that it was
played in, and that reading the list gives the notes that are in the chosen one, in their order, and
no others. Notes from another scale are hidden and counted, and come back with their scale.

**It has the notes that were held, in the order that they were played.** It's proved that a note is
written only while the sound is aimed at it, and just once for as long as that lasts. None is then
moved, and none is lost unless a slow wobble takes its place within 1.7 seconds. A note shows at
once, but can't be cleared and isn't saved until the hand lifts, goes a whole tone away, or has left
it for that long.

In tests, a tune comes out as just its notes, with a still hand, or with vibrato of 4 to 9 a second
and up to 150 cents on notes of 0.55 seconds or more. A shorter note can be missed if it has vibrato
or follows a wider one, which can also add a note that its swings reach. A note with vibrato gets a
mark.

**Under each note is its miss,** which is how far off your hand was at the place where it stayed
longest, in all. Time within 20 cents of a place counts partly toward it, and a wobble counts at its
middle. So if you hold a place for a second, gliding to or from it at half a semitone a second or
faster changes the miss by 10 cents at most. A slow wobble needs two seconds.

**A sound's notes never add up to more than the sound lasted,** which is proved. Where each one
begins is only tested. In a tune, a note gets its whole rest, and at most the moves on either side,
and a fast vibrato begins no earlier than the hand came within its width.

A note runs on for as long as it's tuned, on the staff and in MIDI. That's about a quarter of a
second after the hand has left, or up to 0.6 into a slide with vibrato. That can get a shake of only
0.2 seconds written.

**The browser keeps your latest 300 notes,** though not the rests between them. While the list has
that many, counting hidden ones, the page says that each new note drops the oldest. A browser that's
killed can lose the last minute's. Clear takes hidden notes too, and its notice counts them.

### The take

- **Record** waits for your next sound, or begins at once if you're sounding, and runs until Stop or
  for 60 seconds. The take has your slides, vibrato, loudness, voices and rests, including the last
  rest, and never the drone or the ghost. One that begins in mid-note begins with that note's
  correction. Stopping before any sound changes nothing.
- **There's one take,** shown with its length and the key and scale of its first sound. A new one
  replaces it. The browser keeps the take, and Clear leaves it alone. If it can't be stored, the
  page says so and keeps it for this visit.
- **Play take** replays it from the beginning, whatever the settings are now, and you can play over
  it. With *Loop* on, each round follows the last with no gap, and begins a new sound. Turning Loop
  off lets the round finish. The replay stops if Undo or another tab replaces the take.
- **Unaided** replays it at the pitch that your hand had. You can flip it during a replay, and a
  note that's sounding starts to glide over at once. It does nothing to a recording or the ghost.
  Both it and Loop are off after a reload.
- **Its trails are violet,** as the color key says, with a dashed one for the hand. The glowing one
  shows what you heard, so with Unaided it lies on the dashed one. They're at their true pitches, so
  in another key they can run off the field. After a replay, they stay until the next sound.
- **Only one of a recording, a replay and a recital goes on at a time.** Starting one ends the
  others, and so does leaving the tab or the window. A recording that ends so is kept.
- **Save sound** downloads one round as theremin.wav, in 16-bit stereo at 44.1 kHz, with 2.6 more
  seconds for the echo. It has no drone and none of your playing over it, and it stops nothing. A
  browser that asks where to save takes you out of the window, though, which does. If Unaided is on
  when you press it, the whole file is unaided, and is named theremin-unaided.wav. It makes one file
  at a time, and takes no presses while it shows that it's busy.

**Clear and a new take each have an Undo, for ten seconds.** It takes back one Clear or one
recording at a time, from the latest.

**A notice about the take keeps off its controls,** and off the field if there's any other room. It
stays in view as the page scrolls, unless the window is too small to show it beside the controls.
The choice of its place is proved, but measuring the page and moving it there are only tested.

### What must always hold for a take

**Replayed from the start with Unaided off, it sounds as it was played,** with the same pitch,
loudness and voice at each moment, in every round and after a reload. It's proved that the recorder
adds each tick that it's given unchanged, until the take is full. To keep to the clock, it may also
repeat the latest tick, add rests in a silence, or cut the take short when a sound ends. It's only
tested that a take then keeps your timing, and loses no more than the ticks that ran ahead.

It's proved that a replay is at the tick that the clock calls for, that every round has the same
ticks, and that without Loop it ends with its round. The speaker gets only the latest tick of each
frame, as it does from the hand. Handing every tick to the recorder, and storing the take, are only
tested.

**Its correction never jumps within a sound, and never exceeds half the gap that its note was held
in, however Unaided is flipped.** It's proved that a take has only corrections that the instrument
made, that the one that's heard is between none and the recorded one, and that neither changes
faster than the instrument's may. A stored take is checked for jumps, and isn't read if it has one.

**Unaided changes only the correction that's heard, and never the take that's kept.** However it's
flipped, it's proved that a replay keeps its take and its place, and that each tick has its recorded
hand, loudness and voice. It's proved that each sound begins as the switch stands, and that a glide
in mid-note gets there within 0.34 seconds and stays until the next flip. The ticks that an unaided
file is made from are proved to have the hand's pitch, with the same timing, loudness and voices.
The switch itself, and the stored take, are only tested.

**Neither a take nor Unaided ever changes how your own hand is tuned, what's written, or how far a
lesson has got.**

**A tap on one of its controls does what it says, once, and nothing else.** They can be pressed in
mid-note, by a second finger too. A tap counts when it lifts, whenever a note begins or ends, and a
touch that scrolls the page doesn't count. Pressing one puts the focus on the field, so that Space
and R still work.

**The take, your hand and the drone together don't distort, even at their loudest.** That's tested
at each voice's loudest pitch, and through a minute of leaps. There's no limiter. Each stays under
half of what a speaker can take, and Singer is turned down by half a decibel a semitone from F5 up.

### What comes out of the speaker

**The sound has the pitch that the rules ask for.** Measured in Chromium, every note of every voice
is within a cent, as is the drone in C, and a vibrato keeps its width to within a tenth. The saved
file has the page's pitch, level and voice to within 0.05 seconds.

On Singer's highest notes the second harmonic is up to twice as strong as the first, so a meter that
picks the loudest frequency reads an octave up.

### Things that are meant to be so

- An accidental on the staff is for its own note alone.
- A moving mouse takes the hand back from the arrows.
- R and V go by their place on the keyboard, whatever letters those keys type.
- The drone sounds until it's switched off, even in a hidden tab.
- A touch that slides off one of the take's controls doesn't count, even if it comes back.

## Known limits

- If you click Drone, Hover to play or Play back while Space holds a note, it flips back when Space
  is let go. Clicking a disabled Play take ends that note.
- A recording that's ended by leaving the tab replaces the take, and its Undo can run out unseen.
- A second finger can't work the settings or Clear. Clear's notice can cover the take's controls.
- At 844 by 390, the field's bottom edge is cut off. Forced colors hide its lines and the color
  key's swatches.
- A step of about a semitone can keep the last note's correction for 0.2 seconds. A slide of a
  semitone a second or slower writes each note that it passes.

## Working on it

The running page shows each change that you save. These commands check it and ship it:

    stet prove --thorough
    stet test --thorough --scripts   # needs Chromium
    stet release                     # writes the site to site/dist

| In site/src | What's there |
|-|-|
| rules/ | Plain functions and their claims. Start with motion.stet, tuner.stet and instrument.stet |
| state/ | The hand, the settings, the notebook, the take, Undo, the notices, and the frame loop in playing.stet |
| audio/ | The Speaker port, the Web Audio synthesizer behind it, and the sound file |
| views/ | The markup, each file with its own styles, and the reading of keys and taps |

The page's tests share the steps in player.tests, and the rules' tests share moves.tests and
outcome.tests. In test/, pitch.mjs and take.mjs listen to the built page, mishaps.mjs takes away its
focus and its means of saving a sound, and listening/ has what they share.

It uses Stet's look, icons and toasts. It leaves out these parts:

- widgets/shortcuts runs a command for a key press. These keys act for as long as they're held, and
  R, the only one that doesn't, is heard with them on the field.
- extra/data_table doesn't fit, because the held notes are a line of music and not a table.
- widgets/dialog isn't needed, because Clear and a new take have an Undo in place of a question.
- widgets/floating keeps a box beside one element, and a notice has to keep away from two.
- extra/undo goes back to a whole earlier version. Undoing a Clear has to keep the notes played
  since.
