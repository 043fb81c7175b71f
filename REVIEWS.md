# Reviews

## 2027-01-09, of d7e374a
The built program was driven through a terminal, and its printed plans were read back by a separate
checker of the order, the "under" marks, the zones, the stock and the shelves' levels. It was given:
- about 220 drawn studio workshops, with inch or metric posts and wadding, through `S` or `A`. On
  100 of them, one more shelf took no pot that `A` had left, and no unstarred pot cost a starred one
- 100 crowded shelves, with ties in height and about 10,000 pieces under rims
- 60 runs of 90 random commands, half of them then undone to the start
- every order of adding a new file's seven shelves, compared with a full search for posts
- files that were empty, cut short, doubled, edited by hand, linked, piped, renamed or removed while
  open, or open in two copies; keys typed ahead; pasted names; a hangup; 999 pots

That found one bug. Nothing was wrong with the order of pieces under rims.

### Bug: a new file's workshop is refused five shelves that its posts would stand
**Input.** Start a new file, and press `f` `f` `l` `l` `f`.

**The right answer.** The fifth shelf goes on. These posts stand the stack, and take eight of 15 mm,
eight of 25 mm and two of 75 mm, all of which the workshop owns. The program itself accepts a file
that has them, and prints it.

| Shelf | Posts | Its top |
|-|-|-|
| full | 25 | 40 |
| full | 25 | 80 |
| left half | 15 | 110 |
| left half | 15 | 140 |
| full | 15 at the left, 75 at the right | 170 |

**What it did.** It said "Found no way to stand every shelf on the workshop's posts.", and kept four
shelves. NOTES.md lets the search give up, but README.md had put that at seven shelves or more, and
this is an empty kiln with the program's own stock.

**More of the same,** each from a new file:
- Of all the ways to add its shelves, 46 are refused at a shelf that would stand: 2 at the fifth, 14
  at the sixth and 30 at the seventh. That's half of all the refusals for posts.
- `l` `r` `l` `f` `r` `f` is refused its last shelf, but `r` `l` `l` `f` `r` `f` is the same stack,
  and is accepted.
- It costs pots their places too. After `f` `l` `l` `r` `l` `f`, a mug of 80/85/100 can't be put down
  on the empty right half shelf, and `s` offers only five of the six shelves. It would stand there
  on these posts, in the order that the shelves were added: 25; 15; 15; 25; 50; and 50+15 at the left
  with 150 at the right.

### For the owner to decide
README.md or NOTES.md names each of these gaps, and each could hurt.
- **A round-bellied bowl can touch what's put under its rim.** Walls are taken as straight, and only
  the pot form says to enter a wider foot. If the sample's serving bowl #2 curves like a quarter of
  an ellipse, then after `A` it runs into #6, #7 and #21, by 2 to 15 mm. The printed plan still says
  "Keep a gap of 10 mm". Should a pot have a rounded shape to choose, or the plan carry a warning?
- **Work that can't be saved has nowhere to go.** Rename the file while it's open, and add a pot.
  Every save then fails with "it has changed since it was read", though there's nothing there to
  overwrite. Closing the terminal lost the pot. Should such work go to a second file?
- **A file that's removed after the last change isn't missed.** `q` prints the plan and exits with 0,
  but writes no file and gives no warning. Should quitting look at the file?
- **`s` can miss a tight spot beside another pot.** On a new file's full shelf, with a plate of
  260/260/25 at 127 left, it finds no spot for one of 246/246/25. That one fits at 137 right.

## 2027-01-09, of 42cce94
This looked where the review above didn't. The code is the same, so that review's bug still stands.
The built program was driven through a terminal, and given:
- 400 drawn loads through `S` or `A`, a third of them with patchy zones. A separate model picked the
  same levels for the shelves, and found no spot with 8 mm to spare for a pot left waiting, even
  among other pots. Nine loads were too big for the model. Accepting an unchanged form moved nothing
- about 1,300 presses of `+`, `-`, `X`, `x`, `d` and `F` on loaded stacks, against that model. They
  differed only where `X` was rightly refused, since a post would have come down too near a pot
- 170 workshops with 6 to 14 heights of posts, few of each, and mostly with wadding. The slowest `S`
  took 8 s, and the slowest `A` 19 s. With 999 pendants added to the sample, `A` took 78 s
- 200 runs of random keys with numbers at their limits. None panicked. Two `A`s were cut off at
  40 s, each with 999 full shelves, 999 posts of 1 or 3 mm and a kiln 3 m high
- the mouse, Ctrl-Z, resizing with a form open, output sent to a file, names in other scripts, and
  files with a post listed twice, an unknown field, or a shelf or a glaze that isn't there

That found no new bug.

### For the owner to decide
README.md and NOTES.md allow each of these, and each could hurt.
- **`u` can undo work that isn't on the screen, and there's no redo.** On the sample, press `A`, and
  when it's done `z` `h` `u` `u`. The second `u` changes nothing on the screen, which already says
  "Undone.", but all 22 pots go back to wait, and that's saved. In the glaze list, `u` likewise
  removed a pot that had just been entered. Should undo say what it undid, or stop at what those
  screens show?
- **`A` can place nothing where three half shelves would do.** Take a new file's kiln, hot only in
  its top tier, with 1 full and 6 half shelves, posts of 12x25, 12x50, 12x75 and 12x100, and one
  starred cup of 50/80/65 in a glaze for hot only. `A` says "Found no better plan" and leaves the
  kiln empty, but `l` `l` `l` `S` places the cup. Of 200 small loads in fussy glazes, `S` on a simple
  stack beat `A` on 10, and on 3 of those `A` placed no pot. Should it look further in that case?
- **A half shelf's third post has no post under it, when it stands on a full shelf.** In the sample,
  shelf 3 has one at "25 left, 233 front", and the nearest under shelf 2 is at "25 right, 233 front".
  They're 40 mm across and 50 mm apart, so the full shelf carries that weight, though NOTES.md says
  that it goes straight down. Is that near enough?
- **No pot may stand across two half shelves, even level ones.** So with a new file's kiln and only
  half shelves, `A` places a bowl of 250 mm but not one of 251, nor the sample's serving bowl.
  Should a level pair count as one shelf?
