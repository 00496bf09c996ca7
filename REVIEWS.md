# Reviews

## 2027-01-08, of e681b28

One small bug, which loses nothing. It was all tried on the built site in headless Chromium, with
emulated touch. No real phone, other browser, screen reader or sound was tried.

### Bug: on a phone, the tap that solves a parcel can also press "Wrap it up"

**Input.** On an upright touch screen of 360 by 560, finish a parcel by tapping a stamp that's low on
the canvas and near the middle. For example, put this under "progress" in local storage, and reload. It's
TICKET.md's short delivery on parcel 1, with Basil still to go.

    {"entries":[[1,{"trails":[[2,2,3,3,3,3],[0,1,1,0,1,1,2,3],[]],"is_helped":false}]]}

Touch the bottom corner of Basil's stamp, at (155, 292) in the window, and lift after 80 ms.

**The right answer.** The parcel unwraps, with a receipt that says Delivered and Unaided, and "Next
parcel". SPEC.md says "The solved wrapping then unfolds", and the player pressed no button. That's what
a tap on the middle of this stamp does, and what a mouse does.

**What it did,** every time. Basil went home, but the same tap clicked "Wrap it up". So the parcel
stayed wrapped, with no receipt and no "Next parcel". The delivery was saved, and Unwrap then worked.

It also happens with the very middle of the stamp, when an unaided first class ends with:

| Parcel | Last stamp tapped | Screen |
|-|-|-|
| 13 | Bertie's | 360 by 560, 375 by 553 and 320 by 568. At 360 by 640, 10 pixels below its middle |
| 75 | Poppy's | 320 by 568 |
| 104 | Basil's | 320 by 568 |

### For the owner to decide

Each of these was seen, and none is counted as a bug.

- **A drag that overshoots the last stamp delivers nothing.** In the save above, drag Basil over 212
  right, 212 front and 202 front to his stamp. The page says "3 of 3" and offers Unwrap. Slip back a
  square and let go, and there's no postmark and no Put back. README.md chooses this, but the ticket
  says "whenever a parcel's trails solve it".
- **A helped delivery replaces an unaided one on a tie.** With the short delivery as an unaided best,
  make the ticket's case 4 while the parcel is helped. Start over and Put back then give "Helped", and
  the unaided trails are gone. The postmark stays unaided. That follows the ticket's rule for ties.
- **A browser that's killed loses its latest saves.** Killed 7 seconds after a first class, it came back
  with one snail of three home. README.md's "Limits" doesn't mention that.
- **After storage has been full, a tab may stop saving.** Deliver a parcel while it's full, make room,
  and save from a second tab. The first tab's delivery isn't saved by its next change either. It goes on
  saying "Your changes couldn't be saved", and the second tab's work is safe.
- **A save that's cut short loses everything, without a word.** The text is kept under
  "progress.unread". I had to cut it by hand.

An older tab's save drops the best deliveries, as the owner has already accepted. One nudge on parcel 2,
in the page of 65fc220, dropped parcel 1's.

### Tried, with nothing found

- About 8,000 random arrows, nudges, hints, Undos, Start overs, Put backs and reloads, over all 120
  parcels. After each, a separate model checked the trails, the bare count, warnings, help, postmarks,
  the receipt and the best delivery. It checked each parcel's paper and solution too. The slowest parcel
  loaded in under 2 seconds.
- Two tabs, with one frozen, brought back by Back, or missing a save. Earlier saves, and damaged values.
- Keys while a dialog is open, a capital B, double clicks and taps, and letting go off the canvas.
- Parcel 120 with a warning and eight buttons, and then unwrapped, at 22 sizes from 320 to 1920 pixels
  wide.
