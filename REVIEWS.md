# Reviews

The three bugs below have been fixed, and the owner has settled the questions. README.md says what
holds today.

## 2027-01-08, at 1d3df21

A click is given as centimeters across and down. The Z is 10,10 40,10 10,40 40,40.

### What was tried

All of this was on the built page in Chromium, with touch emulated.

- Moves like the ticket's, drags that leave the sheet or are called off, and twelve signs in six
  sizes of window.
- 75 random drawings, with 750 random moves and their Undo, and about 800 random steps of play. A
  separate model checked the rules of drawings and tubes, and the bill. It never disagreed.
- About 70 awkward drawings of up to 80 strokes, which each opened or were refused in about a second
  or less. The longest words, and a shelf of 60 large signs, whose stars took 21 seconds.
- Odd names and addresses, double clicks, reloads, Back, two tabs, and full storage.

### Bugs

One was found. It's small, and needs two tabs.

1. **Another tab wipes the sheet's Undo without changing the drawing, which can lose work.**
   - **Input:** Draw the Z, and move 40,10 to 50,14. Open Draw your own in a second tab, and type a
     letter under Name. Go back to the first tab, and Undo.
   - **Right answer:** The Z, with B at 40,10. README.md says that Undo "lasts until a reload, or
     until another tab changes the drawing", and neither has happened.
   - **What it did:** Undo is off in both tabs, Ctrl+Z does nothing, and the corner stays at 50,14.
   - **It can lose a whole drawing.** With Zed on the shelf, draw 5,5 20,5 20,20 on a clear sheet,
     and press Edit on Zed. Open Draw your own in a second tab, and just press Play it. The first
     tab's strokes and electrodes are unchanged, but its Undo is off, so the drawing that Edit
     replaced is gone.

### For the owner to decide

Each of these was seen. README.md allows them or leaves them open, but they could hurt a player.

1. **Should Edit ask before it replaces a drawing that was never played?** Only Undo keeps that
   drawing, so Edit and then a reload loses it for good. Edit, Play it and then Undo brings it back,
   but under the edited sign's name.
2. **Should a tap with Move be allowed more wobble on a phone?** At 390 wide, 0.8 cm is under 4
   pixels. A tap at 41,11 on the Z that slips 4 pixels to the right counts as a drag. It moves
   40,10 to 42,11, and leaves nothing in hand for the second tap.
3. **Should Edit remember that an electrode was placed?** On the Z, place A on 10,10 and B on 40,40,
   and light it for $4.00. Edit it, move 40,40 to 50,40, and play it. Edit it again, and move that
   corner back. B now jumps to 40,10, since 50,40 was also its usual corner. Play it gives another
   sign, with a master's price of $36.00 and no "Your best".
4. **Should a drawing that the master gives up on be playable?** Suns of 22 and of 24 to 27 even
   spokes are refused with "The master can't finish this drawing with one tube." The one with 24 is
   easy: go in on one spoke, out on the next, and hop along the rim. A scratch test finished it so.
   Four of 18 dense random drawings were refused too.
5. **Should a moved corner keep clear of other strokes?** Draw 10,10 70,11 and 40,30 40,40, and move
   40,30 to 41,11. It's half a centimeter from the bar, so the two look like a joined T, but the
   tube can't turn there. The pen would have joined them.
6. **Should a jump under B stop there, once every stroke is lit?** Draw 10,10 20,10 30,10 30,20
   20,20, with B on 20,10. Light it all, and click 20,4. The tube runs under B, and the sign stays
   dark. README.md says that a jump "acts as if you had stopped at each" corner, and a stop at B
   would light it.
7. **May a hint hold the page up for eight seconds?** It did on a drawing of 80 separate strokes,
   after about a hundred careless clicks, and then gave up.
8. **Should choosing a sign scroll to the board on a phone that's on its side?** At 844 by 390 it
   goes to the top of the page, where just the top third of the board shows. Edit does the same
   with the sheet, unless that's already open.

## 2027-01-08, a second review, at 8b783a0

The code is as it was for the first review, whose bug and questions still stand. This one looked
mostly at play: gestures on the board, hints, keys and saves.

### What was tried

On the built page in Chromium, with touch emulated:

- The master's routes for the four pictures and two signs of words, traced by drags and clicks, with
  mouse and finger. Each gave the master's tube and price.
- Finishing by tap and by drag, a drag that ends off the board, a zoomed page, tooltips, and whether
  the board stays still as the advice changes, at nine widths.
- Shortcuts in dialogs and fields, a name typed in Japanese, eleven edited saves, and blocked storage.
- 3,000 random clicks, drags, keys and Backs across the whole page, with 124 reloads. Nothing
  panicked, and no reload changed the drawing, the bill or the shelf.
- Hints on tangles in the longest words, which took up to seven seconds.

In a scratch clone, the master finished 1,200 random signs of words, and every playable one of 15,000
small random drawings. It finished 1,600 starts on the pictures that had no jump, too. For about
1,700 careless starts, it was asked afresh at later steps of its own route, which found bug 2.

### Bugs

Two were found. Neither loses data.

1. **On a phone, the tap that finishes a sign can also switch it off, so it never lights.**
   - **Input:** At 390 by 800, by touch, draw 10,40 40,60 70,5, name it, and press Play it. B is at
     its usual corner, 70,5. Tap 40,60, and then 70,5.
   - **Right answer:** The sign lights. SPEC.md says that it "then flickers on", and README.md says
     "Reach B with every stroke lit, and it flickers on."
   - **What it did:** The verdict says "It's lit!", but the board shows unlit glass on the paper. A
     **Switch on** button is where the finger was, and has to be pressed to see the neon.
   - B at 60,5 does the same. It lights as it should with a mouse, with a drag, or with B at 70,40.
     No picture has B that far into the top right, at the eight sizes tried.
2. **After a reload, Hint can give up on the route that its own hints were following.**
   - **Input:** Draw a sun of 16 spokes, from 40,40 to each of 70,40 68,51 61,61 51,68 40,70 29,68
     19,61 12,51 10,40 12,29 19,19 29,12 40,10 51,12 61,19 68,29. Play it, and click 40,10 and then
     29,12. Press Hint twice, which takes the tube to 40,40 and 19,61. Reload, and press Hint.
   - **Right answer:** The next stretch. README.md says, under Proved, "There's always a hint while
     the tube keeps to a route that the master has found." Without the reload, hints go on to finish
     this tube, for $205.40.
   - **What it did:** "The master can't find a way through this tangle. Undo a jump, and ask again."
     It says that each time it's asked, so the player is told to undo a tube that can be finished.
   - It needs no reload: go to the heart instead, click 57,15, take a hint there, and come back.
   - It's rare. It showed in 3 of 150 careless starts on suns, and in none on pictures or words.

### For the owner to decide

Each of these was seen.

1. **Should erasing every stroke end an Edit, as Clear does?** Edit Zed, erase its three strokes, go
   to the heart, and reload. Draw your own now opens a blank sheet. Draw something else, give it a
   new name, and press Play it: Zed is gone from the shelf. A grey line does say "This will replace
   Zed on your shelf", but README.md says that "a fresh drawing never replaces a sign".
2. **Should a long word slide along with the tube on a phone?** At 390 wide, take 24 hints on
   WWWWWWWW. The tube's tip is off the right of the screen, and the board hasn't moved.
3. **May a tooltip take a click that's meant for the board?** At 1280 by 800, play 10,40 35,78 70,40.
   Rest the mouse on Hint, and then move up to 35,78 and click. The tooltip covers that corner, and
   the first click only closes it.
