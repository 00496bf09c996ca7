# Snails on the Parcel

The village snails love stamp glue. Turn a parcel of taped-together boxes in three dimensions, and
lead each snail over its edges to its own stamp. The wrapping then unfolds, to show how the trails
joined up.

- **Drag a snail** to lead it, or tap a square up to three steps away. Hold it at an edge, and the
  parcel turns to show the way on. Drag back, or tap a trail, to shorten it.
- **Drag anywhere else** to turn the parcel, and pinch or scroll to zoom.
- **With the keys,** the arrows crawl, N picks the next snail, G nudges, and + and - zoom. "How to
  play" lists the rest.
- **A hint** lays one snail's whole trail, and takes back any that's in its way.
- **A nudge** takes the same snail back to where it left the hint's trail, and then three squares
  along it, or home if that's nearer. It cuts only the trails that are on those squares.
- **Put back** brings back the parcel's best delivery, once its trails have been pulled apart.

There are 120 parcels, with three to eight snails. One is *delivered* when every snail is home, and
*first class* if no square is left bare. Trails and postmarks are saved in the browser.

The page is written in Stet, whose pages are experimental, and has been tried only in Chromium.

    stet run --watch                # serves it at http://127.0.0.1:8080 (needs Node 22.15 or later)
    stet prove --thorough
    stet test --thorough --scripts  # needs Chromium and Python 3
    stet release                    # writes the site to site/dist

## Clicks and taps

For half a second after a click or tap opens a parcel or closes a dialog, another at about the same spot
does nothing. So a double click in the postbag only picks a parcel.

- The half second begins once the parcel has opened, and the same spot is anywhere within 40 pixels. A
  press that begins then is ignored whole, even if it's held or dragged.
- Quick presses on a button that stays put, such as Undo or Nudge, count each time, and so do the keys.
- One click or tap does one thing, and never also presses what appears under it.

## Larger fonts and high contrast

With a browser font of 16 to 24 pixels, in a window 360 to 1920 wide, every button shows whole and in its
own place, without sideways scrolling. A dialog may have to be scrolled down.

- The buttons under the parcel take two rows when one won't hold them.
- On a phone, the title, the docket and the line under the parcel grow only as far as leaves room for the
  parcel. In a window that's low for its font, the list has stamps without names, as on a phone.

With forced colors, light or dark, every button and name can be read. The chosen snail, the open parcel's
ticket and Sound, while it's on, have the theme's highlight.

## Warnings and help

A snail is *cut off* when it isn't home, and no run of allowed steps takes it to its stamp, with every
trail as it lies. A warning never refuses a step, and having none doesn't promise that the parcel can
be finished.

- The list marks each snail that's cut off, after every step.
- The line under the parcel speaks of the chosen snail if that's cut off, and otherwise of the first
  that is. That replaces every remark, except why a snail that isn't home couldn't step.
- It names a trail which would open a way if it alone were rubbed out. It prefers the chosen snail's,
  then the cut-off snail's own, and then the first in the list.
- Each name in that line has the snail's emblem beside it, in its color. A screen reader gets just the
  words.

A parcel is *helped* once Hint or Nudge is used on it, or a helped delivery is put back. Solving one
that isn't earns its postmark *unaided*, and the postbag keeps the best of those beside the best of all.

- Only Start over clears "Helped". Undo never does, and undoing Start over brings it back. It lasts
  through a reload, a change of parcel and other tabs.
- In a save from before help was recorded, no postmark is unaided, and a parcel with steps on it counts
  as helped.

## The best delivery

Whenever a parcel's trails solve it, they become its *best delivery*, unless the one that it has leaves
fewer squares bare. So the later one wins a tie.

- It lasts through Start over, a reload, a change of parcel and other tabs.
- While a parcel has one and isn't solved, "Put back" stands where Unwrap would. Its key is B, which
  otherwise does nothing.
- Put back replaces every trail with the best delivery's, as one move for Undo, and the parcel unwraps.
- In a save from before best deliveries were kept, trails that solve their parcel are its best delivery.
  Any other parcel has none until it's next solved.

## Limits

Undo reaches the last 2,000 moves. A drag is one move, and so is each arrow.

A tab that's still running an older page drops what that page doesn't know of when it saves. That's the
best deliveries, and for a page that's older still, help and unaided postmarks. It keeps the old text
under "progress.replaced".

Work can also be lost in these three ways:

- **A browser that's killed** loses its latest saves, which it hadn't yet written to disk.
- **Full storage, followed by another tab's save.** What a tab couldn't save while storage was full stays
  unsaved if another tab is first to save once there's room. The first tab goes on saying "Your changes
  couldn't be saved", and the other's work is safe.
- **A save that's cut short** can't be read, so the game begins afresh, without a word. The text is kept
  under "progress.unread".

## The rules that it keeps

### Proved

The proofs are about the game's rules and what goes into a save. They don't cover a step that stops with
an internal error, and these are only tested:

- That a drag, a tap, a key or a button makes the right move, and that the page shows the result.
- That each move reaches the browser's storage, and lasts through a reload and other tabs.
- Reading a save that's damaged, or was written by an earlier page.
- Which edges have taut string. The proofs take the game's own word for that.

**The paper.**

- No two boxes overlap, or touch along just an edge with air on both sides of it.
- Each edge of a square belongs to just one other square, which is where crossing it leads.
- The list of squares has all of the parcel's outside, once, and nothing else.

**Every board,** whether it comes from play, a hint, a save or the generator.

- No square holds two trails, or the same trail twice.
- Trails stay on the paper, and address squares hold none.
- A trail begins where its snail did, and each of its squares shares an edge with the one before.
- No trail crosses taut string, steps onto another snail's stamp, or goes on past its own.
- A single step is refused just when it would break one of those rules.
- A parcel counts as solved just when every trail ends on its own stamp.
- The count of bare squares is the number that have neither a trail nor the address.

**Leading a snail,** which is asking it to go to a square, by a drag, a tap or an arrow key.

- A lead that's refused changes nothing, and no lead changes another snail's trail.
- Any other lead takes the trail back to the square that was asked for, or adds one to three steps
  that end on that square or on the snail's stamp.
- A single step that the rules allow is always taken, and so is one step back along the trail.
- A snail is never led to the next square across taut string, even if its own trail is there. A press
  on the trail itself isn't a lead, and takes the snail back to any square of it.
- Which longer leads are taken, and the reason that's given for a refusal, are only tested.

**Warnings.** Which snail the line speaks of, if several are cut off, is only tested.

- A snail is found to be cut off just when it isn't home and no run of allowed steps takes it there.
- A trail that's named would open a way if it alone were rubbed out. One is named whenever there is
  one, in the order of preference above.

**Hints and nudges.** Both follow the solution that the parcel was made from.

- Both pick a snail whose trail isn't the solution's, whenever there is one. Which of them they pick
  is only tested.
- A hint lays that snail's whole trail, and no other trail can block it.
- Another trail is cut just before its first square that's in the way, and is otherwise left whole. So
  a trail that follows the solution is never cut.
- A nudge leaves the snail three squares past where it first left the solution's trail, or home. Another
  trail is cut just before its first square among those, and is otherwise left whole.
- Enough nudges take any position to first class. Each leaves fewer of the solution's squares to lay,
  and when there's no snail left to pick, the parcel is solved with no square bare.

**Postmarks and saved trails.**

- Trails earn first class just when they solve the parcel with no square bare, and delivered just when
  they solve it with some bare.
- Saving a move gives the parcel the better of that postmark and the one that it had earned, and leaves
  every other parcel alone.
- No move, Start over or change of parcel lowers an earned postmark, unaided or not.
- While a parcel is marked as helped, its unaided postmark doesn't change. Otherwise, solving it gives it
  the better of the new postmark and its best unaided one.
- Only Start over clears that mark, and it clears the parcel's trails too. It's only tested that Hint,
  Nudge, Undo and Put back set the mark when they should.
- A save reads back as it was written, and gives exactly the same trails on the same parcel. That a
  parcel's number always gives the same parcel is only tested.

**The best delivery.** What's kept is proved. When Put back is offered, that it lays those trails, and
that Undo takes it back are only tested.

- Saving trails that solve a parcel makes exactly those trails its best delivery, unless the one that it
  has leaves fewer squares bare. Saving any others leaves it as it was.
- Neither a move nor Start over loses a best delivery, on that parcel or another, or replaces it with one
  that leaves more squares bare. An older tab still can lose it, as "Limits" says.
- A best delivery always solves its parcel.
- A new best delivery counts as helped just when the parcel is, unless the same trails were already the
  best delivery, unaided.
- In an earlier save, a parcel's trails are its best delivery if they solve it, and otherwise it has
  none. It's only tested that a parcel which was started over has none, and whether an earlier save's
  steps and deliveries count as helped.

### Checked on every call

A parcel is made by covering its paper with trails, and then putting snails and stamps on their ends.
Those trails are walked by the player's own rules, and the parcel is thrown away unless they solve it
with no square bare.

### Only tested

On all 120 parcels:

- Each does get made, follows its recipe, and matches the checksum that it was published with. That
  runs as native code, and `stet test --js site/src/making/puzzle.tests` runs it as JavaScript.
- The unfolded paper has each square once, with none on top of another, and fits the canvas. An arc
  joins the two ends wherever a trail is torn, and nowhere else. That's tried with the generated
  trails, with rerouted ones where the test finds some, and with random unfinished ones.
- A generated trail is torn just when it would overlap itself if it lay flat.
- Every square can be turned into view and pointed at, from a random angle too.
- The layout that's painted has taut string just where string stops a snail, and one arch wherever
  it can be passed.

On a few parcels, in Chromium:

- The pointer, the keys, Undo, and loading saves from earlier versions of the page.
- Warnings and their emblems. Warnings are tried in the middle of a drag too.
- Help and best deliveries that are shared with another tab, or can't be saved.
- A second press after each way of opening a parcel or closing a dialog, by mouse and by finger, and a
  solving tap on six screens. Touch is emulated.
- Undo, through 2,000 moves of parcel 120.
- Every button fits, on six screens of the game, each at about 80 sizes of font and window. That's with the
  typefaces of one Linux machine.
- The contrast of each button's words and icons, in Chromium's two sets of forced colors.
- A press picks the snail whose shell is painted there, even in a crowd or round a corner.
- What's drawn, by reading pixels back from the canvas. That includes the string that's in clear view
  on two sides of four parcels, and the dots of one arc.

No test listens to the sound, or times a drag. Timed by hand in desktop Chromium, a step on the largest
parcel takes about 3 ms, or 7 when all 120 parcels have a best delivery to save. Put back takes 6 to 12.

## Choices where the brief is silent

- Covering the paper is a bonus, and isn't needed to solve a parcel.
- A snail stops at another's trail, and doesn't rub it out, since that might undo work that's out of
  sight.
- A snail that meets its own trail on open paper goes back to that square, and the loop is rubbed out.
- The wrapping is torn between the trails, so that each lies in one line. A trail that would overlap
  itself is torn too, as one is on 55 parcels, and a dotted arc joins its ends. Now and then the paper
  comes off in more than one piece.
- Undo has no Redo. Its 2,000 moves last until the page is reloaded, another parcel is opened, or another
  tab changes this one's trails. In that last case, the other tab's trails also replace a move that's
  under way. A drag is saved only when it ends.
- A value in a save that can't be read, as another version might write, costs just the postmark or the
  trail that it's in. The page doesn't mention it, and keeps the old text under "progress.replaced".
  If it's the value that says whether a parcel or a delivery was helped, that counts as helped. A best
  delivery that has lost a trail isn't offered.
- Putting back a delivery that was helped brings "Helped" back, or Start over and Put back would turn
  any hinted solution into an unaided one. Putting back one that wasn't is no help, and clears none.
- A best delivery that was made unaided stays so if the very same trails come again with help, as they
  can by Undo or Put back.
- Trails count as a delivery when their move ends, as they do for a postmark. So a drag that reaches the
  last stamp and backs off again delivers nothing.
- If a tab has missed another's save, Put back reads that first. It lays the newest best delivery, and
  Undo then gives the other tab's trails.
- A parcel comes from its number alone. A change to making/, or to the order of a shape's squares, may
  change the parcels, and a test then fails. Saved trails would stop at the first step that no longer
  fits.

## The code

It's all in site/src. The five folders have no vars or views. The scripts in test/ try the built site with
what a page test lacks: a larger font, forced colors, real time and thousands of moves.

| | |
|-|-|
| rules/ | The grid, the parcel, the board, leading, hints and warnings, with their claims |
| making/ | The generator: stacking, wrapping, weaving trails, and picking the most tangled weave |
| unfolding/ | Tearing the paper into a flat net, swinging it open, and joining torn trails |
| scene/ | Where things are in space, and the camera |
| painting/ | Drawing on the 2D canvas |
| play, progress | The game's state, and what's saved of it |
| hand, commands, presses | The pointer, the keys and buttons, and dropping a stray press |
| motion, sound | What moves, and what's heard |
| app, stage, panel, toolbar, postbag, help | The views |
| village, words | The cast, and what the page says |

From Stet's own parts it uses the look, icons, widgets/dialog, widgets/shortcuts, extra/gestures,
extra/undo and extra/space. It leaves out toasts, since remarks come at every step and suit one fixed
line, and tooltips, since the game's buttons have words on them. It leaves out extra/zoomable, since
the zoom belongs to a 3D camera and not to a flat picture.
