# Kiln Shelf Loader

A full-screen terminal program for loading a glaze firing. Enter bowls and jars by foot, rim and
height, add full or half shelves, and paint the kiln's zones hot or cool. It picks the posts from
those that you own, lets low pieces sit under flaring rims, suggests spots that suit each glaze, and
prints the loading plan from the bottom shelf up.

## Running it
Build it with `stet build`, and try the sample workshop in a terminal of 80 by 24 or more:

    cp sample.json kiln.json
    tmp/main

Press `S` to place the waiting pots, `[` and `]` to look at each shelf, and `q` to quit and print
the plan. To print it again without opening the screen:

    tmp/main --print

The plan is saved as it changes, in kiln.json or in a file that you name, as in `tmp/main glost.json`.
A new file starts with a typical studio kiln, so press `w` first and enter your own.

| Keys | |
|-|-|
| `w` `g` `z` | the gap and what the workshop owns; glazes; zones |
| `b` `j` `e` `d` | add bowls or jars; edit or delete the chosen pot |
| `f` `l` `r` `X` | add a full, left half or right half shelf; remove one |
| `Enter` `s` `S` | move the chosen pot by hand; suggest spots for it; place all the waiting pots |
| `p` `u` `?` | read the plan; undo; list every key |

Placing 400 pots at once takes about four seconds, and 999 in a three-metre kiln about a minute.

## What's proved
Every change, and every file that's opened, is checked, and refused if it fails. It's proved that in
a plan that passes the check:
- Each pot keeps the chosen gap from the other pots, the posts, the shelves above it and the lid.
  That's measured in whole millimetres, with a straight wall from foot to rim.
- No more full shelves, half shelves or posts of any height are used than the workshop owns.
- Each shelf's posts reach exactly from what's below to its underside, and each pot is wholly on its
  shelf.

Every suggestion is checked too, before it's offered. It's proved that one that passes leaves no
point of the suggested pot in a zone outside its glaze's range, nor of any pot that was in range
before.

The order in which shelves are printed is proved to have each shelf once, lowest first.

## What's only tested
- That posts and spots are found. Both searches can miss an arrangement that exists.
- Where a shelf's posts stand and how many it takes, and where the zones' edges lie. The proofs take
  those as given.
- The text of the printed plan, with each pot once under its own shelf. test/full_kiln.py also
  measures the gaps and the zones in a printed plan of 400 pots, with geometry of its own.
- The screens, the forms, undo, and saving, even with crashes and with two copies on one file.
