# Kiln Shelf Loader

A full-screen terminal program for loading a glaze firing. Enter bowls and jars by foot, rim and
height, add full or half shelves, and paint the kiln's zones hot or cool. It picks the posts from
those that you own, lets low pieces sit under flaring rims, suggests spots that suit each glaze, and
prints the loading plan from the bottom shelf up.

## Running it
Build it with `stet build`, and try the sample workshop in a terminal of 80 by 24 or more:

    cp sample.json kiln.json
    tmp/main

Press `A` to have the whole firing planned, or `S` to place the waiting pots on the shelves that are
there. Press `[` and `]` to look at each shelf, and `q` to quit and print the plan. To print it
again without opening the screen:

    tmp/main --print

Load each shelf line by line. Its pots are listed by number, except that a piece under a rim comes
just before the pot that covers it, and is marked as in "(under #1)". A piece under several rims
goes with the first of those pots to be printed. Walls are taken as straight, so if any piece is
under a rim, the plan tells you to check the gap under each round bowl's.

The plan is saved as it changes, in kiln.json or in a file that you name, as in `tmp/main glost.json`.
If you rename or delete the file while it's open, the next save writes it again under the old name.
A new file starts with a typical studio kiln, so press `w` first and enter your own. That form's
last field lets a pad of wadding, up to 10 mm, level a full shelf where posts alone can't.

With a new file's workshop, posts are found whenever some would do. That goes for any workshop with
just those posts, a kiln no taller and up to seven shelves in it, unless the stack needs wadding.
Otherwise the search gives up after 50,000 tries, and as many again with wadding, so it can refuse a
stack that would stand, even one of five shelves.

| Keys | |
|-|-|
| `w` `g` `z` | the gap, the wadding and what the workshop owns; glazes; zones |
| `b` `j` `e` `d` | add bowls or jars; edit or delete the chosen pot |
| `m` | star the chosen pot, as one that must go in, or take its star off |
| `f` `l` `r` `X` | add a full, left half or right half shelf; remove one |
| `Enter` `s` `S` | move the chosen pot by hand; suggest spots for it; place all the waiting pots |
| `A` | plan the firing: choose the shelves as well as the spots. Esc stops it |
| `p` `u` `?` | read the plan; undo; list every key |

`S` and `A` place starred pots first, and name any that are left waiting. `A` removes empty shelves
and adds others on top, but leaves placed pots on their spots, so press `U` first to start afresh.
It tries many stacks, but not all, so one of your own may now and then take more pots.

These times were measured on four cores:

| Load | `S` | `A` |
|-|-|-|
| the sample's 22 pots | | 1 s |
| a studio's 64 pots, of eight kinds | 0.1 s | 1 s, or 4 s with six plates starred |
| 64 pots, all different, in three glazes | 0.2 s | 2 s, or 11 s with half of them starred |
| 400 pots, all different, on nine shelves | 3 s, or 6 s with a fifth starred | 30 s, or 65 s |
| 999 mugs, with twenty full shelves | 5 s | about 2 minutes |

With too few posts, or with wadding allowed, either can take several times as long. Keys wait until
`S` is done, even Ctrl-C. Esc or Ctrl-C stopped `A` in about a tenth of a second or less, even with
20,000 pots.

## What's proved
The proofs are about the plan that the program holds. How it's typed in, drawn, printed and saved is
only tested, except where this section says otherwise.

Every change, and every file that's opened, is checked at run time, and refused if it fails. It's
proved that in a plan that passes the check:
- Each pot keeps the chosen gap from the other pots, the posts and pads that rise above its shelf,
  the shelves above it and the lid. That's measured in whole millimetres, with a straight wall from
  foot to rim. A round-bellied bowl may touch a piece under its rim, unless you enter a wider foot.
- No more full shelves, half shelves or posts of any height are used than the workshop owns,
  counting four legs for a full shelf, three for a half shelf, and both posts of a stacked leg.
- Each shelf's posts and pads reach exactly from what's below to its underside, so no shelf runs
  into another at its side. A shelf's posts stand wholly under it, and clear of each other.
- No pad is thicker than the workshop allows. Only a full shelf has pads, and only at one side.
- Each pot is wholly on its shelf, rim and all.

What `s`, `S` and `A` come up with is checked at run time too, before you see it. It's proved that
if it passes:
- Each pot that it places, lifts or lowers is wholly in its glaze's range.
- No star, glaze, zone or stock has changed, and no placed pot has another spot on its shelf.
- After `s` or `S`, a placed pot is still on the same shelf. After `A`, its shelf is of the same
  kind and holds the same placed pots, and those shelves are in the same order of being added.
  Shelves may rise or fall, though, so a left and a right half can swap places in the printed plan.

These are proved as well:
- A pot counts as out of range just when some point of it, taken at its widest, is in a wrong zone.
  Every point over a shelf, from floor to lid, is in some zone.
- The loading order has each shelf once, lowest first, and each of a shelf's pots once. No piece
  comes after a pot whose rim it's under. The rest of the order, and which pot an "(under #1)"
  names, are only tested.
- Starring a pot changes that star and nothing else. Stopping `A`, or having a change refused,
  leaves the plan and the undo history as they were. Accepting a change keeps the plan before it,
  and undo brings back the last that was kept. That the keys do those things is only tested.
- The file isn't replaced unless, when it was opened, it was missing or held a safe plan. Every save
  goes through a library call that first looks for someone else's changes.

The rules that the proofs go by are in src/rules.stet, with the gap's in src/solids.stet and at the
end of src/load.stet, and the loading order's at the end of src/rims.stet.

## What's only tested
- That posts are found. On drawn stacks of up to six shelves, they're compared with every other way
  to stand them, to see that they're the shortest, that wadding is a last resort, that the thinner
  pad wins a tie, and that a raised shelf stays up. A new file's workshop is tried with every order
  of empty shelves, and with drawn loads that are known to stand. With other workshops, the search
  gives up on about 3 in 1,000 drawn stacks of up to twelve shelves with few posts to spare, whose
  half shelves are in pairs.
- That spots are found. An empty shelf is searched to the millimetre, so `s` offers it to any pot
  that could be put there by hand in a way that a suggestion is allowed to, and `S` doesn't end with
  such a pot waiting. That's tried with drawn pots that are widened until they barely fit. On a
  shelf that already has pots, spots are tried on a grid, about a hundredth of a shelf's width
  apart, so a very tight spot may be missed, and the pot has to be placed by hand.
- That a shelf's legs are spread so that it can't tip under its own weight. Pots aren't weighed.
- The text of the printed plan. For drawn workshops and loads, it's read back and measured with
  separate geometry: each pot is there once, the posts to fetch add up, the gaps are kept, and just
  the pots that are out of range are marked. test/full_kiln.py measures the gaps, the stock and the
  zones in printed plans of 400 pots, with wadding and without.
- That the printed lines follow the loading order. On crowded shelves, and after suggestions, the
  plan is read back to see that no piece comes after a rim that covers it, that each names the first
  such pot and comes just before it, lowest number first, and that the rest are in order of number.
  The warning about round bowls is there just when some piece is under a rim.
- That `s`, Enter and `S` take the suggestion that was checked, and add no shelf. That's tried on
  partly placed loads, in drawn kilns from 200 to 700 mm across.
- That no unstarred pot costs a starred one its place. On drawn loads, `S` and `A` are compared with
  what they place when no unstarred pot is waiting.
- How good `A`'s plan is. On drawn loads, it's no worse than `S` on the present stack or, with no
  pot placed, on full shelves, left halves or right halves alone. It leaves no empty shelf that `X`
  could remove without harm, and no pot that an empty shelf or one more on top would take, and it
  changes nothing unless the plan is better. slow/planned_kiln.sh measures its printed plan for 400
  pots.
- That Esc, Ctrl-C and `u` leave the plan as it was before `A`, and that the answer of a search that
  was stopped is never used. test/stop_planning.py times the stop, with 999 pots.
- That `u` on the zones and glazes screens takes back only what was done on that visit.
- That each change does what its key says, and warns if it puts a pot out of range.
- The screens and the forms.
- That the file has the latest plan, even with crashes, a failing disk, two copies on one file, or
  a file that's renamed or deleted while it's open.
