# Kiln Shelf Loader

This is a full-screen terminal program that helps a potter load a glaze firing. You tell it which
shelves and posts you own, where your kiln runs hot or cool, and which pots are waiting. It picks
the posts, finds each pot a spot that suits its glaze, and tucks low pieces under flaring rims. Then
it prints a loading plan to take to the kiln.

## Try it
Build the program and open a copy of the sample workshop, in a terminal of 80 by 24 or more:

    stet build
    cp sample.json kiln.json
    tmp/main

Press `A` to have the whole firing planned. When the screen says "Placed 22 pots", press `[` and `]`
to look at the shelves, and then `q`. The program quits and prints the plan, which has these lines:

    Loading plan, from the bottom shelf up
    22 pots, 3 full and 0 half shelves. Keep a gap of 10 mm.
    Pots are foot/rim/height in mm.
    Places are in mm from the kiln's middle to a pot's or a post's middle.
    Walls are taken as straight. Check the gap under each round bowl's rim.
    Posts to fetch: 4 x 15, 8 x 150, 4 x 200 mm

    Shelf 1: full shelf, its top 30 mm above the floor
      Posts of 15 mm on the floor: 25 left, 233 back; 235 left
      Posts of 15 mm on the floor: 235 right; 25 right, 233 front
      #5 Cereal bowl, Clear, 60/150/70: 95 left, 25 front
      ...
      #21 Salt dish, Floating blue, 45/60/20: 160 right, 165 back (under #2)
      #2 Serving bowl, Tenmoku, 90/280/100: 70 right, 90 back

Load the kiln line by line. A piece that goes under a rim is listed before the pot that covers it.
To print the plan again without opening the screen, run:

    tmp/main --print

## Plan your own firing
Name a new file, as in `tmp/main glost.json`. If you name none, the program uses kiln.json. Every
change is saved at once.

1. Press `w` and enter your kiln, shelves and posts, and the gap to keep around each pot. A new file
   starts with a typical studio kiln. The last field lets a pad of wadding, up to 10 mm thick, level
   a full shelf where posts alone can't.
2. Press `z` to paint the zones that run hot or cool, and `g` to list your glazes and the heat that
   each one needs.
3. Press `b` or `j` to add bowls or jars by their foot, rim and height. Press `m` to star a pot that
   must go in. Starred pots are placed first, and you're told of any that are left waiting.
4. Press `A` to have the shelves and the spots chosen for you. It removes empty shelves and adds
   others on top, but leaves placed pots on their spots, so press `U` first to start afresh. Or add
   the shelves yourself, and press `S` to fill them.
5. Press `p` to read the plan, or `q` to quit and print it. `tmp/main glost.json --print` prints it
   again. After the firing, press `F` to delete the pots that went in.

| Keys | What they do |
|-|-|
| `↑` `↓` `e` `d` | Choose a pot, edit it or delete it. |
| `Enter` `s` `x` | Move the chosen pot by hand, suggest spots for it, or send it back to wait. |
| `f` `l` `r` `X` | Add a full, a left half or a right half shelf, or remove the chosen one. |
| `[` `]` `+` `-` | Choose a shelf, raise it or let it back down. |
| `u` `?` | Undo the last change, or list every key. |

## Limits
- The kiln and its shelves are round. A half shelf covers the left or the right side, and no pot
  stands across two halves, even level ones.
- A pot's wall is taken to run straight from foot to rim. A round-bellied bowl may touch a piece
  under its rim, so enter a wider foot for it.
- Pots aren't weighed, so it's up to you not to overload a shelf.
- An empty shelf is searched to the millimetre, but a suggestion may miss a very tight spot beside
  other pots. You can still put the pot there by hand.
- `A` tries many stacks but not all, so one of your own may now and then take more pots.
- The search for posts never gives up if you have just a new file's posts, a kiln no taller than
  680 mm and up to seven shelves in it, unless the stack needs wadding. Otherwise it gives up
  after 50,000 tries, and as many again with wadding. So it can refuse a stack that would stand,
  even one of five shelves.
- If the screen says "Not saved", don't close the terminal, or that work is lost. The program keeps
  trying to save it, and prints it for you to copy if you quit first.
- On four cores, `A` plans a studio's 64 pots in a few seconds, 400 pots in half a minute and 999
  in about two minutes. `S` takes a few seconds even for those. Stars, scarce posts or wadding can
  make either take several times as long. Esc stops `A`, but every key waits until `S` is done, even
  Ctrl-C.

## What's proved
The proofs are about the plan that the program holds. How it's typed in, drawn, printed and saved is
only tested, except where this section says otherwise.

The program checks every change, and every file that it opens, and refuses one that fails. It's
proved that in a plan that passes this check:
- Each pot keeps the chosen gap from the other pots, from the posts and pads that rise above its
  shelf, from the shelves above it and from the lid. That's measured in whole millimetres, with
  straight walls.
- Each pot is wholly on its shelf, rim and all.
- No more full shelves, half shelves or posts of any height are used than the workshop owns. That
  counts four legs for a full shelf, three for a half shelf, and both posts of a stacked leg.
- Each shelf's posts and pads reach exactly from what's below to its underside, so no shelf runs
  into another at its side. A shelf's posts stand wholly under it, and clear of each other.
- No pad is thicker than the workshop allows. Only a full shelf has pads, and only at one side.

The program also checks whatever `s`, `S` and `A` come up with, every time, before you see it. It's
proved that if it passes:
- Each pot that it places, lifts or lowers is wholly in its glaze's range.
- No star, glaze, zone or stock has changed, and no placed pot has another spot on its shelf.
- After `s` or `S`, a placed pot is still on the same shelf. After `A`, its shelf is of the same
  kind and holds the same placed pots, and those shelves are in the same order of being added.
  Shelves may rise or fall, though, so a left and a right half can swap places in the printed plan.

These are proved as well:
- A pot counts as out of range just when some point of it, taken at its widest, is in a wrong zone.
  Every point over a shelf, from floor to lid, is in some zone.
- The loading order has each shelf once, lowest first, and each of a shelf's pots once. No piece
  comes after a pot whose rim it's under.
- Starring a pot changes that star and nothing else. Stopping `A`, or having a change refused,
  leaves the plan and the undo history as they were. Accepting a change keeps the plan before it,
  and undo brings back the last that was kept. That the keys do those things is only tested.
- Your file isn't replaced unless, when it was opened, it was missing or held a safe plan. Every
  save goes through a library call that first looks for someone else's changes.

The rules that the proofs go by are in src/rules.stet. Those for the gap are in src/solids.stet and
at the end of src/load.stet, and those for the loading order are at the end of src/rims.stet.

## What's only tested
The proofs say that a plan is safe, but not that it's a good one. It's only tested that the program
finds posts and spots where there are some, that it picks the shortest posts, that starred pots go
first, and that `A` does at least as well as `S`. Those tests draw workshops and loads at random,
and compare the answers with slower searches or with pots placed by hand. It's also only tested that
a shelf's legs are spread so that it can't tip under its own weight.

The text of the printed plan is only tested, by reading it back and measuring it with separate
geometry. That includes the posts to fetch, the marks, and the order of the pots beyond what's
proved above.

The screens, the forms and the keys are only tested. So is that your file has the latest plan after
a crash, with a failing disk, or with two copies of the program open on it.

## Working on it
NOTES.md has the rules in detail, and AGENTS.md says where things are. To check a change, run
`stet prove --thorough` and then `stet test --thorough --scripts`. slow/planned_kiln.sh also
measures what `A` makes of 400 pots.
