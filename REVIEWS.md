# Reviews

## 2027-01-09, of 59f748d

I drove the released page in Chromium, by mouse, keys and touch. I made random shakes, drags and
changes in eight windows from 320 by 568 to 1920 by 1080, and in every frame worked out each card's,
print's and bubble's strength again from its drawn pupils. No pupil left its eye, no strength was
off by more than rounding, and no card got weaker. I also tried two tabs at once, full storage,
damaged saves, Escape at "Empty the album?", keys behind a dialog, a saved PNG, and three doodles of
2,500 points. Nobody listened to the sound, and I tried no real phone or older build.

### Bugs, worst first

**1. A doodle that Undo brought back is lost by picking a creature and reloading.**

- Input: draw a loop, hang it, and add four eyes. Open the pad, press Clear, draw something else and
  hang that. Press Undo, and the first doodle is back with its four eyes, also after a reload. Pick
  Toast, and reload.
- Right: there's some way to hang that doodle again, with its eyes. Rule 5 keeps them for the doodle
  as for every creature, and its replacement was undone. Picking a creature shouldn't cost a drawing.
- Seen: no control brings it back, and nothing warned of that. Undo is off, and the pad holds the
  second drawing. The pad's Undo only empties it, and Hang it up replaces the first doodle, which
  until then is still in storage with its four eyes.

**2. A closed loop isn't filled if the stroke runs on past its start.**

- Input: on the pad, draw a circle of radius 120 in one stroke, and go on for another eighth of a
  turn. Hang it up, and tap its middle.
- Right: it's filled, and takes the eye. The pad says "Close a loop to fill it in", and README.md
  says "A loop is filled in".
- Seen: it's a hollow ring with no gap in it, and the tap gets "Eyes don't stick to water". That
  happens with 45, 60 and 90 degrees of overlap, but not with 30. A fish that's drawn in one stroke,
  crossing itself at the tail, is hollow too.

**3. A large eye with a small one beside it may never get six of the twelve names.**

- Input: on bare Toast, stick size 80 at (-40, 29) and size 20 at (35, -40). Have the left pupil on
  its rim at 7:30, and the right at 4:30. I posed them in the saved toy.
- Right: Despair 100%. There's an eye on each side of the midline, and rule 2 lets the large one,
  which is near it, "go with either side". The card asks only for "eyes that are side by side", and
  by rule 8 these are.
- Seen: Inscrutable. With the small eye at (41, -40), it's Despair 100%. Forty Shakes of the first
  pair caught the six names that one eye can pull, and none of the six that need both sides.

### For the owner to decide

- **With storage full, closing the pad drops its drawing,** even by Hang it up, so the doodle can't
  be added to. The page does say that it couldn't save, but the album and the eyes last for the
  visit. Should the drawing too?
- **One unreadable figure in the saved toy costs every figure's eyes.** I renamed one creature there,
  and the page opened as on a first visit, with no message. An album that's cut short goes as
  quietly. Both are put aside in storage, and never read. Should the player be told, and should
  rule 4 cover the toy?
- **Undo stops after 100 steps,** which README.md doesn't say.
- **After Empty album, a figure at rest isn't caught.** The line says Boredom 97%, and the album
  stays empty. Rule 3 calls that one free.
- **At 568 by 320, a card's close-up opens scrolled down,** with the top of the picture cut off,
  through the eyes. The bubbles there hide much of the figure, as README.md's limits say.

## 2027-01-09, a second review, of d42b8ac

I drove the released page in Chromium, where the first review didn't go. The code is the same, so
its three bugs still stand, and the new ones are numbered on from them. These held:

- **Older builds.** Four of them saved a doodle's eyes and an album, and this one opened them with
  the same eyes, cards and pupils. Going back to either of the last two, and forward again, kept
  the eyes and the cards' names and strengths.
- **Tabs.** One that was frozen, or brought back by Back, caught up with the other. With storage
  blocked, the eyes and the album lasted for the visit.
- **Motion.** The toy came to rest at 15 to 240 frames a second. A pair of size 10, 20 or 120 caught
  all twelve within 90 Shakes and Twirls, at each size of pupil. Chromium's emulated motion sensor
  shook the toy, and it stayed in the tank.
- **Sound,** measured but not heard. Thirty eyes didn't clip, and it's silent at rest and when off.
- **Input.** Taps and strokes landed true in ten windows, from 280 to 3440 wide, and every creature
  takes eyes just where it's drawn. Two fingers, two mouse buttons, letting go outside the window
  and Escape in mid-stroke left nothing stuck.

I tried no real phone and no other browser. Lengths on the pad are its own, of 560 by 420.

### Bugs, worst first

**4. A small drawing comes apart when it's hung.**

- Input: in one stroke, color in a patch that's 140 wide, with eight level passes 14 apart. The pad
  shows a solid block. Hang it up, and tap its middle.
- Right: a larger solid block, which takes the eye. SPEC.md hangs the shape that the player drew.
- Seen: a thin winding line, with water between its passes. The tap gets "Eyes don't stick to
  water". A stick figure about 140 tall, whose parts all touch on the pad, hangs as six loose pieces.

**5. Coloring back and forth wipes out what the stroke has already colored.**

- Input: with Red, make five level passes in one stroke, 240 long and 12 apart. That's a solid red
  bar. Do the same with a sixth pass, which ends 60 below the start.
- Right: a slightly taller solid bar. The stroke never meets its start, and more crayon shouldn't
  leave less color.
- Seen: three thin red stripes with water between them. A red line that's drawn 200 out and 180 back
  over itself becomes a thin black one, with no red at all, and hangs that way. This is bug 2's
  opposite, so try both after mending either.

**6. With larger text, bubbles cover the print, and the toy can vanish.**

- Input: set the browser's font size to 20, from 16. At 320 by 568, press Add an eye eight times on
  bare Toast, at size 30. Press Shake five times, and look twelve times after each, 200 ms apart.
- Right: rule 9 keeps bubbles off the print, and no limit is given for the size of text.
- Seen: a bubble lay over the settled print in 42 of the 60 looks, at times over about half of its
  picture. At 390 by 844 with a font size of 24, it was 37. At 568 by 320 the stage is 73 pixels wide
  with 20, and 0 with 24, so there's no figure to see or tap. With 16, none of this happened.

### For the owner to decide

- **A tap that slips 4 pixels does nothing** at 568 by 320, and nothing says why. It's 5 at 844 by
  390, and 8 at 390 by 844. These were emulated touches. Is that enough room for a finger?
- **Taking back a change to a doodle on the pad doesn't give its eyes back.** I put four eyes of size
  12 on a circle of radius 55, added two strokes out to the pad's corners, and hung it. Two came off.
  I took both strokes back and hung the very same circle, which had two eyes of size 34. That's what
  rule 6 says, but should it be?
- **Add an eye may choose the threads that a doodle hangs by.** On a square U, 400 by 300, the first
  four eyes all went on the threads across its top, and none on the drawing.
- **An older build's tab can't save the toy once this one has opened.** It says "Your changes
  couldn't be saved on this device", and not that a reload would help. README.md's limits speak of
  such a tab as if it went on saving.
