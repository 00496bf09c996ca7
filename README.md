# Snails on the Parcel

This is a puzzle game for the browser. The village snails love stamp glue, and they have found a parcel
of taped-together boxes. You turn it in three dimensions, and lead each snail over its edges to its own
stamp. The wrapping then unfolds, to show how the trails joined up. There are 120 parcels, with three to
eight snails.

## The rules

The parcel's paper is divided into squares. A snail steps from one square to the next, across a face or
over an edge, and leaves a trail behind it.

- Trails can't cross or meet, so no square holds two of them.
- No trail may go on the address, which is the white label.
- Some parcels are tied with string. A snail can't cross it where it's taut, but can pass under a slack
  loop, which has white arrows.
- A snail can't step on another snail's stamp. It's *home* when it reaches its own, and goes no farther.

A parcel is solved when every snail is home, and it then earns a *postmark*, which is its grade. That's
*Delivered* if some squares are still *bare*, with neither a trail nor the address. It's *First class* if
none is, which is possible on every parcel.

## Play the first parcel

You need Stet, and Node 22.15 or later. Run this in the project's folder, and open http://127.0.0.1:8080.

    stet run --watch

The *docket*, beside or under the parcel, lists the snails and counts the bare squares. The *line* under
the parcel says what to try next. With nothing saved, the game opens on parcel 1, with Poppy chosen and
53 squares bare. Press these keys, a row at a time. The parcel turns by itself to follow the snail.

| Keys | What happens | Bare squares |
|-|-|-|
| ← ← ↑ ↑ ↑ ↑ | Poppy climbs the small box to the stamp with the heart. | 47 |
| N → → → → → → ↑ → | Bertie is chosen, and goes down the side to his stamp underneath. | 39 |
| N → → | Basil is chosen, and goes round the corner to his stamp. | 37 |

The paper unfolds, and the docket shows a receipt with "Delivered" and "Unaided". Press "Next parcel" to
go on, or "Wrap it up" to try for first class. The *postbag*, at the top of the page, has a button for
each parcel, which is called its *ticket* and shows its postmark.

## The controls

- **To lead a snail,** drag it, tap a square up to three steps away, or use the arrows. If you hold it at
  an edge, the parcel turns to show the way on. It stops at another's trail and doesn't rub that out,
  since that might undo work that's out of sight.
- **To shorten a trail,** drag back along it or tap it. A snail that meets its own trail on open paper
  goes back to that square, and the loop is rubbed out.
- **To turn the parcel,** drag anywhere else. To zoom, pinch, scroll, or press + and -.
- **Start over** clears the parcel's trails. **N** chooses the next snail, and "How to play" lists the keys.
- **Undo** takes back one *move*, which is all that one drag, arrow or button did to the trails. It
  reaches the last 2,000 moves, and there's no Redo. It forgets them when the page is reloaded, another
  parcel is opened, or another tab changes this one's trails.

Trails count only when their move ends. So a drag that reaches the last stamp and backs off again
delivers nothing. An unwrapped parcel can't be played until it's wrapped up again.

The wrapping is torn between the trails, so that each lies in one line. A trail that would overlap itself
is torn too, as one is on 55 parcels, and a dotted arc joins its ends. Now and then the paper comes off
in more than one piece.

## Warnings

A snail is *cut off* when it isn't home, and no run of allowed steps takes it to its stamp, with every
trail as it lies. A warning never refuses a step, and having none doesn't promise that the parcel can
be finished.

- The docket marks each snail that's cut off, after every step.
- The line speaks of the chosen snail if that's cut off, and otherwise of the first that is. That
  replaces anything else that it would say, except why a snail that isn't home couldn't step.
- It names a trail which would open a way if it alone were rubbed out. It prefers the chosen snail's,
  then the cut-off snail's own, and then the first in the docket.
- Each name in a warning has the snail's emblem beside it, in its color. A screen reader gets just the
  words.

## Help

Hint and Nudge both follow the solution that the parcel was made from, and pick a snail whose trail isn't
yet the solution's. **Hint** (H) lays that snail's whole trail. **Nudge** (G) takes it back to where it left
the solution's trail, and then three squares along that, or home if that's nearer. With either, another
trail is cut just before its first square that's in the way, and is otherwise left whole.

A parcel is *helped* once Hint or Nudge is used on it, or a helped delivery is put back. Only Start over
clears that. Undo never does, and undoing Start over brings it back. Solving a parcel that isn't helped earns
its postmark *unaided*, and the postbag keeps the best of those beside the best of all.

## The best delivery

Whenever a parcel's trails solve it, they become its *best delivery*, unless the one that it has leaves
fewer squares bare. So the later one wins a tie. Start over doesn't clear it.

- While a parcel has one and isn't solved, **Put back** stands where Unwrap would. Its key is B, which
  otherwise does nothing.
- Put back replaces every trail with the best delivery's, as one move, and the parcel unwraps.
- A best delivery is helped if the parcel was, or else Start over and Put back would turn any hinted
  solution into an unaided one. Putting back an unaided one is no help, and clears none.
- One that was made unaided stays so if the very same trails come again with help, as they can by Undo or
  Put back.

## Saves

Each move is saved in the browser's local storage, under "progress", as it ends. A parcel's trails,
postmarks, help and best delivery all last through a reload and a change of parcel.

**Tabs share one save.** If another tab changes this parcel's trails, they replace the ones here, along
with any move that's under way. If a tab has missed another's save, Put back reads that first. It lays the
newest best delivery, and Undo then gives the other tab's trails.

**Earlier versions' saves still open.** In one from before help was recorded, no postmark is unaided, and
a parcel with steps on it counts as helped. In one from before best deliveries were kept, trails that
solve their parcel are its best delivery, and any other parcel has none until it's next solved.

**Work can be lost** in these ways:

- A value that can't be read, as another version might write, costs just the postmark or the trail that
  it's in. If it said whether a parcel or a delivery was helped, that counts as helped. A best delivery
  that has lost a trail isn't offered. The page doesn't mention any of this, and keeps the old text under
  "progress.replaced".
- A tab that's still running an older page drops what that page doesn't know of when it saves, and keeps
  the old text in the same place. That's the best deliveries, and for a page that's older still, help and
  unaided postmarks.
- A save that's cut short can't be read, so the game begins afresh, without a word. The next save puts
  that text under "progress.unread".
- A browser that's killed loses its latest saves, which it hadn't yet written to disk.
- What a tab couldn't save while storage was full stays unsaved if another tab is first to save once
  there's room. The first tab goes on saying "Your changes couldn't be saved", and the other's work is safe.

## Clicks, fonts and contrast

One click or tap does one thing, and never also presses what appears under it. For half a second after
one has opened a parcel or closed a dialog, another within 40 pixels does nothing, even if it's held or
dragged. So a double click in the postbag only picks a parcel. Quick presses on a button that stays put,
such as Undo or Nudge, count each time, and so do the keys.

With a browser font of 16 to 24 pixels, in a window 360 to 1920 wide, every button shows whole and in its
own place, without sideways scrolling. A dialog may have to be scrolled down. The buttons under the parcel
take two rows when one won't hold them. On a phone, the title, the docket and the line grow only as far as
leaves room for the parcel. There, and in a window that's low for its font, the docket has stamps without
names.

With forced colors, light or dark, every button and name can be read. The chosen snail, the open parcel's
ticket and Sound, while it's on, have the theme's highlight.

## What is proved

The game is written in Stet, whose compiler proves claims about the code for every input. The proofs are
about the rules and what goes into a save, and don't cover a step that stops with an internal error.

**The paper.** No two boxes overlap, or touch along just an edge with air on both sides of it. Each edge of
a square belongs to just one other square, which is where crossing it leads. The list of squares has all of
the parcel's outside, once, and nothing else.

**The trails,** whether they come from play, a hint, a save or the generator, keep the four rules at the top
of this page. Each begins where its snail did, stays on the paper, never jumps, and never comes to a square
twice. A single step is refused just when it would break one of those rules. A parcel counts as solved just
when every snail is home, and its bare squares are counted exactly.

**Leading a snail,** which is asking it to go to a square, by a drag, a tap or an arrow.

- A lead that's refused changes nothing, and no lead changes another snail's trail.
- Any other lead takes the trail back to the square that was asked for, or adds one to three steps
  that end on that square or on the snail's stamp.
- A single step that the rules allow is always taken, and so is one step back along the trail.
- A snail is never led to the next square across taut string, even if its own trail is there. A press
  on the trail itself isn't a lead, and takes the snail back to any square of it.

**Warnings.** A snail is found to be cut off just when it is. A trail that would open a way is named
whenever there is one, in the order of preference above, and no other is ever named.

**Hints and nudges** pick a snail whenever one has a trail that isn't the solution's, and change the trails
just as "Help" says. No other trail can block them, and a hint never cuts one that follows the solution.
Enough nudges take any position to first class, since each leaves fewer of the solution's squares to lay.

**What goes into a save.**

- Trails earn the postmark that "The rules" gives them. Saving a move gives the parcel the better of that
  and the one that it had earned, and leaves every other parcel alone.
- The same goes for the unaided postmark, except that it never changes while the parcel is marked as
  helped. Only Start over clears that mark, and it clears the trails too.
- Saving a move chooses the best delivery, and marks it as helped or not, just as "The best delivery"
  says. A best delivery always solves its parcel.
- No move, Start over or change of parcel lowers an earned postmark, unaided or not. Neither a move nor
  Start over loses a best delivery, on that parcel or another, or replaces it with a worse one.
- A save reads back as it was written, and gives exactly the same trails on the same parcel.
- In a save from before best deliveries were kept, a parcel's trails are taken as its best delivery just
  when they solve it.

**One rule is checked on every call** instead, which is that a parcel can be solved at first class. The
generator covers the paper with trails, and puts snails and stamps on their ends. It then walks those
trails by the player's own rules, and throws the parcel away unless they solve it with no square bare.

## What is only tested

**Of the rules,** these parts have tests and no proof:

- The proofs take the game's own word for which edges have taut string.
- They don't say which longer leads are taken, or what reason is given for a refusal.
- They don't say which snail a warning speaks of, or which one Hint and Nudge pick, if there are several.
- They don't cover reading a damaged save. Nor do they say whether an earlier save's steps and deliveries
  count as helped, or that a parcel which was started over in such a save has no best delivery.

**On all 120 parcels,** the tests check these things:

- Each does get made, follows its recipe, and matches the checksum that it was published with. So its
  number always gives the same parcel.
- The unfolded paper has each square once, with none on top of another, and fits the canvas. An arc
  joins the two ends wherever a trail is torn, and nowhere else. That's tried with the generated
  trails, with rerouted ones where the test finds some, and with random unfinished ones.
- A generated trail is torn just when it would overlap itself if it lay flat.
- Every square can be turned into view and pointed at, from a random angle too.
- The layout that's painted has taut string just where string stops a snail, and one arch wherever
  it can be passed.

**The page itself** has no proofs. On a few parcels, in Chromium, the tests check these things:

- A drag, a tap, a key or a button makes the right move, and the page shows the result. That includes the
  first parcel as it's played above, warnings in the middle of a drag, and Undo through 2,000 moves.
- Hint, Nudge, Undo and Put back mark a parcel as helped when they should. Put back is offered when it
  should be, lays the best delivery, and can be undone.
- Each move reaches storage, and lasts through a reload and other tabs. Play goes on when a save is old,
  damaged or can't be written.
- A press picks the snail whose shell is painted there, even in a crowd or round a corner.
- A second press does nothing after each way of opening a parcel or closing a dialog, by mouse and by
  emulated finger. A solving tap presses nothing else, on six screens.
- Every button fits, on six screens of the game, each at about 80 sizes of font and window. That's with the
  typefaces of one Linux machine.
- Each button's words and icons have enough contrast, in Chromium's two sets of forced colors.
- The right things are drawn, as pixels read back from the canvas show. That includes the string that's in
  clear view on two sides of four parcels, and the dots of one arc.

No test listens to the sound, or times a drag. Timed by hand in desktop Chromium, a step on the largest
parcel takes about 3 ms, or 7 when all 120 parcels have a best delivery to save. Put back takes 6 to 12.
Stet's pages are experimental, and this one has been tried in no other browser.

## The code

    stet prove --thorough
    stet test --thorough --scripts               # needs Chromium and Python 3
    stet test --js site/src/making/puzzle.tests  # makes the parcels in JavaScript, as the page does
    stet release                                 # writes the site to site/dist

The code is in site/src, where the folders have no vars or views. The styles are in site/style.css.

| | |
|-|-|
| rules/ | The grid, the parcel, the board, leading, hints and warnings, with their claims |
| making/ | The generator: stacking, wrapping, weaving trails, and picking the most tangled weave |
| unfolding/ | Tearing the paper into a flat net, swinging it open, and joining torn trails |
| scene/, painting/ | Where things are in space, and drawing them on the 2D canvas |
| progress, progress/ | What's saved, with a part for each subject |
| play | The game's state, and how a move begins, ends and is saved |
| commands | What the keys and buttons do, and when each is allowed |
| hand, presses | The pointer, and dropping a stray press |
| motion, sound | What moves, and what's heard |
| app, stage, panel, remark, toolbar, postbag, help | The views. The docket is `panel`, and the line is `remark` |
| village | The snails and the villagers |

A parcel comes from its number alone. A change to making/, or to the order of a shape's squares, may
change the parcels, and a test then fails. Saved trails would stop at the first step that no longer fits.

A file's tests are beside it, in a .tests file of the same name. Subjects that span several files have
their own, which are hints, put_back, saving, tabs and layout. The tests share the helpers in player,
first_parcel, old_saves and rules/samples. The scripts in test/ try the built site with what a page test
lacks: a larger font, forced colors, real time and thousands of moves.

From Stet's own parts the page uses the look, icons, widgets/dialog, widgets/shortcuts, extra/gestures,
extra/undo and extra/space. It leaves out toasts, since remarks come at every step and suit one fixed
line, and tooltips, since the game's buttons have words on them. It leaves out extra/zoomable, since
the zoom belongs to a 3D camera and not to a flat picture.
