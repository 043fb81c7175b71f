# Reviews

## 2027-01-09, of d7e374a
The built program was driven through a terminal, and its printed plans were read back by a separate
checker of the order, the "under" marks, the zones, the stock and the shelves' levels. It was given:
- about 220 drawn studio workshops, with inch or metric posts and wadding, through `S` or `A`. On
  100 of them, one more shelf took no pot that `A` had left, and no unstarred pot cost a starred one
- 100 crowded shelves, with ties in height and about 10,000 pieces under rims
- 60 runs of 90 random commands, half of them then undone to the start
- every order of adding a new file's seven shelves, compared with a full search for posts
- files that were empty, cut short, doubled, edited by hand, linked, piped, renamed or removed while
  open, or open in two copies; keys typed ahead; pasted names; a hangup; 999 pots

That found one bug. Nothing was wrong with the order of pieces under rims.

### Bug: a new file's workshop is refused five shelves that its posts would stand
**Input.** Start a new file, and press `f` `f` `l` `l` `f`.

**The right answer.** The fifth shelf goes on. These posts stand the stack, and take eight of 15 mm,
eight of 25 mm and two of 75 mm, all of which the workshop owns. The program itself accepts a file
that has them, and prints it.

| Shelf | Posts | Its top |
|-|-|-|
| full | 25 | 40 |
| full | 25 | 80 |
| left half | 15 | 110 |
| left half | 15 | 140 |
| full | 15 at the left, 75 at the right | 170 |

**What it did.** It said "Found no way to stand every shelf on the workshop's posts.", and kept four
shelves. NOTES.md lets the search give up, but README.md had put that at seven shelves or more, and
this is an empty kiln with the program's own stock.

**More of the same,** each from a new file:
- Of all the ways to add its shelves, 46 are refused at a shelf that would stand: 2 at the fifth, 14
  at the sixth and 30 at the seventh. That's half of all the refusals for posts.
- `l` `r` `l` `f` `r` `f` is refused its last shelf, but `r` `l` `l` `f` `r` `f` is the same stack,
  and is accepted.
- It costs pots their places too. After `f` `l` `l` `r` `l` `f`, a mug of 80/85/100 can't be put down
  on the empty right half shelf, and `s` offers only five of the six shelves. It would stand there
  on these posts, in the order that the shelves were added: 25; 15; 15; 25; 50; and 50+15 at the left
  with 150 at the right.

### For the owner to decide
README.md or NOTES.md names each of these gaps, and each could hurt.
- **A round-bellied bowl can touch what's put under its rim.** Walls are taken as straight, and only
  the pot form says to enter a wider foot. If the sample's serving bowl #2 curves like a quarter of
  an ellipse, then after `A` it runs into #6, #7 and #21, by 2 to 15 mm. The printed plan still says
  "Keep a gap of 10 mm". Should a pot have a rounded shape to choose, or the plan carry a warning?
- **Work that can't be saved has nowhere to go.** Rename the file while it's open, and add a pot.
  Every save then fails with "it has changed since it was read", though there's nothing there to
  overwrite. Closing the terminal lost the pot. Should such work go to a second file?
- **A file that's removed after the last change isn't missed.** `q` prints the plan and exits with 0,
  but writes no file and gives no warning. Should quitting look at the file?
- **`s` can miss a tight spot beside another pot.** On a new file's full shelf, with a plate of
  260/260/25 at 127 left, it finds no spot for one of 246/246/25. That one fits at 137 right.
