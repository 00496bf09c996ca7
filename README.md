# Snails on the Parcel

The village snails love stamp glue. Turn a parcel of taped-together boxes in three dimensions, and
lead each snail over its edges to its own stamp. The wrapping then unfolds, to show how the trails
joined up.

- **Drag a snail** to lead it, or tap a square up to three steps away. Hold it at an edge, and the
  parcel turns to show the way on. Drag back, or tap a trail, to shorten it.
- **Drag anywhere else** to turn the parcel, and pinch or scroll to zoom.
- **With the keys,** the arrows crawl and N picks the next snail. "How to play" lists the rest.
- **A hint** lays one snail's whole trail, and takes back any that's in its way. It costs nothing.

There are 120 parcels, with three to eight snails. One is *delivered* when every snail is home, and
*first class* if no square is left bare. Trails and postmarks are saved in the browser.

The page is written in Stet, whose pages are experimental, and has been tried only in Chromium.

    stet run --watch                # serves it at http://127.0.0.1:8080 (needs Node 22.15 or later)
    stet prove --thorough
    stet test --thorough --scripts  # needs Chromium
    stet release                    # writes the site to site/dist

## The rules that it keeps

These are **proved** of every board, whether it comes from play, a hint, a save or the generator.
The proofs say nothing about a call that panics, as one would for coordinates too large for an Int.

- No square holds two trails, or the same trail twice.
- Trails stay on the paper, and address squares hold none.
- A trail begins where its snail did, and each of its squares shares an edge with the one before. No
  third square has that edge, unless two boxes touch along that edge alone.
- No trail crosses taut string.
- A single step is refused just when it would break one of those rules, land on another snail's
  stamp, or go on past the snail's own. It changes no other snail's trail.
- A parcel counts as solved just when every trail ends on its own stamp.

It's also proved that recording a move never lowers a postmark that has been earned.

One rule is **checked on every call.** A parcel is made by covering its paper with trails, and then
putting snails and stamps on their ends. Those trails are walked by the player's own rules, and the
parcel is thrown away unless they solve it with no square bare.

The rest is **only tested:**

- All 120 parcels do get made, with trails that cover them and no boxes that touch along just an edge.
- Listing a parcel's squares, counting the bare ones, and placing its string and its address.
- The unfolded paper has each square once, with none on top of another, in a sample of parcels.
- What's drawn, which square the pointer is on, the keys, Undo, hints and saving. The page tests read
  pixels back from the canvas. No test listens to the sound.

## Choices where the brief is silent

- Covering the paper is a bonus, and isn't needed to solve a parcel.
- A snail stops at another's trail, and doesn't rub it out, since that might undo work that's out of
  sight.
- The wrapping is torn between the trails, so that each lies in one line. A trail that would overlap
  itself or the rest of the sheet is torn too, and a dotted arc joins its ends. Now and then the paper
  comes off in more than one piece.
- A parcel comes from its number alone. Changing anything in making/ may change the parcels, and
  saved trails then stop at the first step that no longer fits.

## The code

It's all in site/src. The five folders have no vars or views.

| | |
|-|-|
| rules/ | The grid, the parcel, and the board with its claims |
| making/ | The generator: stacking, wrapping, weaving trails, and picking the most tangled weave |
| unfolding/ | Tearing the paper into a flat net, and swinging it open |
| scene/ | Where things are in space, and the camera |
| painting/ | Drawing on the 2D canvas |
| play, progress | The game's state, and what's saved of it |
| hand, commands | The pointer, and the keys and buttons |
| motion, sound | What moves, and what's heard |
| app, stage, panel, toolbar, postbag, help | The views |
| village, words | The cast, and what the page says |

From Stet's own parts it uses the look, icons, widgets/dialog, widgets/shortcuts, extra/gestures,
extra/undo and extra/space. It leaves out toasts, since remarks come at every step and suit one fixed
line, and tooltips, since the game's buttons have words on them. It leaves out extra/zoomable, since
the zoom belongs to a 3D camera and not to a flat picture.
