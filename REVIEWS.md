# Reviews

The five bugs in the two reviews of 2027-01-08 have been fixed. The owner has settled their questions, and
all of that stays as it is.

## 2027-01-08, of 23e663d

This looked where the review below didn't. It found one bug that changes saved trails, and three small
ones. It was all tried on the built site in headless Chromium, with touch and display settings emulated.
No real phone, other browser, screen reader or sound was tried. The bug in the review below is still
open, since the code hasn't changed.

### Bug 1: a double click on a parcel in the postbag changes its saved trails

**Input.** In a window of 1280 by 800, put this under "progress" in local storage, and reload. It has
Poppy home on parcel 7, in 22 steps, with 68 squares bare.

    {"entries":[[7,{"trails":[[0,3,3,2,3,2,1,1,1,1,1,0,0,3,3,3,3,3,3,2,3,0]],"is_helped":false}]]}

Open the postbag, and double-click the middle of parcel 7's ticket, with 150 ms between the clicks.

**The right answer.** Parcel 7 opens as it was left, as it does for one click. The player only picked a
parcel, and README.md says that trails are saved. A double click on "Wrap it up" presses nothing that
appears under it.

**What it did,** every time. The second click landed on the parcel as it spun in, and cut Poppy's trail
to 4 steps, leaving 86 bare. That was saved, and the line said only "Drag Poppy to the stamp with the
heart." Undo brings the trail back, but after a reload it's gone.

Which trail is hit depends on the timing. With parcels 1 to 12 at first class, a double click cut a
trail on 3, 4, 7, 8 and 12, and a double tap at 390 by 750 cut one on 3. Those have a best delivery to
put back, but an unfinished parcel has none. On a half-done parcel 8, it added steps instead.

### Bug 2: with a larger font, the buttons don't fit a laptop's window

**Input.** Set the browser's font size to 24 pixels, which is Chromium's "Very large", in a window of
1280 by 720. Make the short delivery, wrap it up and press Start over.

**The right answer.** All eight buttons show under the parcel, as they do at the usual size, and in
much narrower windows.

**What it did.** "Put back" began at x = 1310, so it couldn't be seen without scrolling sideways. "Turn
left" lay over the list of snails, in cream on manila, and could hardly be read. The row also spills at
both ends at 1536 wide, and with a font of 20 pixels ("Large") at 1280 and 1366.

### Bug 3: in high contrast, the Sound button is invisible

**Input.** Open the page with `forced-colors: active`, as Windows's contrast themes set it.

**The right answer.** Sound can be seen beside Postbag and How to play, and each snail's name can be read.

**What it did.** While sound was on, as it is at first, its button was a blank space, in both the light
and the dark theme. In the light one, the chosen snail's name was also white on cream.

### Bug 4: Undo stops after 200 moves, though README.md gives no such limit

**Input.** On parcel 1 with some trails, press Start over. Pick Poppy, and make 200 steps with the left
and right arrows in turn. Then press Undo until it's disabled.

**The right answer.** The 201st Undo brings the trails back. README.md says that Undo "lasts until the
page is reloaded, another parcel is opened, or another tab changes this one's trails". Each arrow is a
move, so a long game with the keys gets this far.

**What it did.** Undo was disabled after 200, on bare paper. If the limit is wanted, it's only README.md
that's wrong.

### For the owner to decide

Each of these was seen, and none is counted as a bug.

- **A reload may open a parcel that wasn't the last one played.** Open parcel 5 in a second tab, close
  that, make a move on parcel 1 in the first, and reload. Parcel 5 opens. No trails are lost.
- **"How to play" lists no keys in a narrow window,** such as a desktop's at 700 pixels, so it doesn't
  list B there. The keys are hidden by width, and not by whether there's a keyboard.
- **The letter keys go by the letter.** On a Russian layout, the key in G's place does nothing.
- **A very small, wide window has almost no parcel.** At 320 by 256, which is 1280 by 1024 zoomed to
  400%, the list takes all but a strip of about 50 pixels.

### Tried, with nothing found

- About 2,200 random taps, drags, pinches, wheel turns and keys, on 37 random parcels at six window
  sizes. Keys, a second finger, a cancelled touch and turning the screen came in the middle of drags.
  There was no error or blank canvas, the list's steps matched the save, and no best delivery got worse.
- A long press, two fingers on one spot, a dialog that opens under a finger, and a pointer that shifts by
  a pixel after the parcel has turned under it.
- Keys after the focused button is disabled or gone, with Ctrl, Alt or Command, and Enter held down.
- Storage that the browser blocks altogether, dark mode, and twelve unwrapped sheets, by eye.
- Two minutes on an unwrapped parcel, over which memory stayed level.

## 2027-01-08, of e681b28

One small bug, which loses nothing. It was all tried on the built site in headless Chromium, with
emulated touch. No real phone, other browser, screen reader or sound was tried.

### Bug: on a phone, the tap that solves a parcel can also press "Wrap it up"

**Input.** On an upright touch screen of 360 by 560, finish a parcel by tapping a stamp that's low on
the canvas and near the middle. For example, put this under "progress" in local storage, and reload. It's
TICKET.md's short delivery on parcel 1, with Basil still to go.

    {"entries":[[1,{"trails":[[2,2,3,3,3,3],[0,1,1,0,1,1,2,3],[]],"is_helped":false}]]}

Touch the bottom corner of Basil's stamp, at (155, 292) in the window, and lift after 80 ms.

**The right answer.** The parcel unwraps, with a receipt that says Delivered and Unaided, and "Next
parcel". SPEC.md says "The solved wrapping then unfolds", and the player pressed no button. That's what
a tap on the middle of this stamp does, and what a mouse does.

**What it did,** every time. Basil went home, but the same tap clicked "Wrap it up". So the parcel
stayed wrapped, with no receipt and no "Next parcel". The delivery was saved, and Unwrap then worked.

It also happens with the very middle of the stamp, when an unaided first class ends with:

| Parcel | Last stamp tapped | Screen |
|-|-|-|
| 13 | Bertie's | 360 by 560, 375 by 553 and 320 by 568. At 360 by 640, 10 pixels below its middle |
| 75 | Poppy's | 320 by 568 |
| 104 | Basil's | 320 by 568 |

### For the owner to decide

Each of these was seen, and none is counted as a bug.

- **A drag that overshoots the last stamp delivers nothing.** In the save above, drag Basil over 212
  right, 212 front and 202 front to his stamp. The page says "3 of 3" and offers Unwrap. Slip back a
  square and let go, and there's no postmark and no Put back. README.md chooses this, but the ticket
  says "whenever a parcel's trails solve it".
- **A helped delivery replaces an unaided one on a tie.** With the short delivery as an unaided best,
  make the ticket's case 4 while the parcel is helped. Start over and Put back then give "Helped", and
  the unaided trails are gone. The postmark stays unaided. That follows the ticket's rule for ties.
- **A browser that's killed loses its latest saves.** Killed 7 seconds after a first class, it came back
  with one snail of three home. README.md's "Limits" doesn't mention that.
- **After storage has been full, a tab may stop saving.** Deliver a parcel while it's full, make room,
  and save from a second tab. The first tab's delivery isn't saved by its next change either. It goes on
  saying "Your changes couldn't be saved", and the second tab's work is safe.
- **A save that's cut short loses everything, without a word.** The text is kept under
  "progress.unread". I had to cut it by hand.

An older tab's save drops the best deliveries, as the owner has already accepted. One nudge on parcel 2,
in the page of 65fc220, dropped parcel 1's.

### Tried, with nothing found

- About 8,000 random arrows, nudges, hints, Undos, Start overs, Put backs and reloads, over all 120
  parcels. After each, a separate model checked the trails, the bare count, warnings, help, postmarks,
  the receipt and the best delivery. It checked each parcel's paper and solution too. The slowest parcel
  loaded in under 2 seconds.
- Two tabs, with one frozen, brought back by Back, or missing a save. Earlier saves, and damaged values.
- Keys while a dialog is open, a capital B, double clicks and taps, and letting go off the canvas.
- Parcel 120 with a warning and eight buttons, and then unwrapped, at 22 sizes from 320 to 1920 pixels
  wide.
