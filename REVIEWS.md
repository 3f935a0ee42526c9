# Reviews

## 2027-01-09, of 59f748d

I drove the released page in Chromium, by mouse, keys and touch. I made random shakes, drags and
changes in eight windows from 320 by 568 to 1920 by 1080, and in every frame worked out each card's,
print's and bubble's strength again from its drawn pupils. No pupil left its eye, no strength was
off by more than rounding, and no card got weaker. I also tried two tabs at once, full storage,
damaged saves, Escape at "Empty the album?", keys behind a dialog, a saved PNG, and three doodles of
2,500 points. Nobody listened to the sound, and I tried no real phone or older build.

### Bugs, worst first

**1. A doodle that Undo brought back is lost by picking a creature and reloading.**

- Input: draw a loop, hang it, and add four eyes. Open the pad, press Clear, draw something else and
  hang that. Press Undo, and the first doodle is back with its four eyes, also after a reload. Pick
  Toast, and reload.
- Right: there's some way to hang that doodle again, with its eyes. Rule 5 keeps them for the doodle
  as for every creature, and its replacement was undone. Picking a creature shouldn't cost a drawing.
- Seen: no control brings it back, and nothing warned of that. Undo is off, and the pad holds the
  second drawing. The pad's Undo only empties it, and Hang it up replaces the first doodle, which
  until then is still in storage with its four eyes.

**2. A closed loop isn't filled if the stroke runs on past its start.**

- Input: on the pad, draw a circle of radius 120 in one stroke, and go on for another eighth of a
  turn. Hang it up, and tap its middle.
- Right: it's filled, and takes the eye. The pad says "Close a loop to fill it in", and README.md
  says "A loop is filled in".
- Seen: it's a hollow ring with no gap in it, and the tap gets "Eyes don't stick to water". That
  happens with 45, 60 and 90 degrees of overlap, but not with 30. A fish that's drawn in one stroke,
  crossing itself at the tail, is hollow too.

**3. A large eye with a small one beside it may never get six of the twelve names.**

- Input: on bare Toast, stick size 80 at (-40, 29) and size 20 at (35, -40). Have the left pupil on
  its rim at 7:30, and the right at 4:30. I posed them in the saved toy.
- Right: Despair 100%. There's an eye on each side of the midline, and rule 2 lets the large one,
  which is near it, "go with either side". The card asks only for "eyes that are side by side", and
  by rule 8 these are.
- Seen: Inscrutable. With the small eye at (41, -40), it's Despair 100%. Forty Shakes of the first
  pair caught the six names that one eye can pull, and none of the six that need both sides.

### For the owner to decide

- **With storage full, closing the pad drops its drawing,** even by Hang it up, so the doodle can't
  be added to. The page does say that it couldn't save, but the album and the eyes last for the
  visit. Should the drawing too?
- **One unreadable figure in the saved toy costs every figure's eyes.** I renamed one creature there,
  and the page opened as on a first visit, with no message. An album that's cut short goes as
  quietly. Both are put aside in storage, and never read. Should the player be told, and should
  rule 4 cover the toy?
- **Undo stops after 100 steps,** which README.md doesn't say.
- **After Empty album, a figure at rest isn't caught.** The line says Boredom 97%, and the album
  stays empty. Rule 3 calls that one free.
- **At 568 by 320, a card's close-up opens scrolled down,** with the top of the picture cut off,
  through the eyes. The bubbles there hide much of the figure, as README.md's limits say.
