# Notes

## Open questions
None.

## Rules that must always hold
1. My pots keep the gap that I chose from each other, the posts and their pads of wadding, the
   shelves above and the lid.
2. The plan never calls for a shelf or a post that I don't own.
3. Every shelf stands exactly level on its posts and pads, no pad is thicker than I allowed, and
   every pot is wholly on its shelf.
4. A suggestion never puts any part of a pot in a zone outside its glaze's range, not even by
   lifting another pot's shelf.
5. The printed plan runs from the bottom shelf up, and has every pot exactly once.
6. I don't lose my work: a refused change alters nothing, `u` on the zones or the glazes screen takes
   back only what I did there, and a file that can't be read, or that someone else has changed or
   made, isn't overwritten.
7. I'm never told that there's no spot for a pot that an empty shelf would take. If I could put it
   down there by hand, in a way that a suggestion is allowed to, then `s` offers that shelf, and `S`
   doesn't end with that pot waiting and that shelf empty. Nor does `A`, which also leaves no pot
   waiting that one more of my shelves, added on top, would take. Both are judged on the load that
   they end with.
8. An unstarred waiting pot never costs me a starred pot's place. `S` and `A` each place at least as
   many starred pots as they would if no unstarred pot were waiting.
9. `A` gives no placed pot another shelf or spot, and stopping or undoing it leaves my plan exactly
   as it was. Rules 1 to 4 hold for it as for any suggestion, even where it removes a shelf.
10. If I load a shelf line by line, I never have to put a piece under a rim that's already there.
    Printing gives no pot another number or spot, and leaves my file as it was.
11. A new file's workshop is never refused a stack that its posts would stand, whatever pots are on
    it.
12. With no pot placed, `A` is never worse than `S` on any number of shelves of one kind alone:
    full ones, left halves or right halves.

## Other rules
- Lengths are whole millimetres, from 1 to 3000. The gap is 1 to 100, a shelf is at least 200
  across, a post is 10 to 60 across, and a count is at most 999.
- The kiln is round, with round shelves, and half shelves that cover its left or its right side.
- A pot's wall is straight from foot to rim. One that bulges past that line needs a wider foot
  entered, or it gets less than the gap. Just when some piece is under a rim, the printed plan's
  fifth line is "Walls are taken as straight. Check the gap under each round bowl's rim."
- A new shelf goes on top of its side of the stack, even one that `A` adds. The lowest stands on
  posts too.
- A full shelf stands on four legs and a half shelf on three, in fixed columns near the edge, so
  that the weight goes straight down. On a full shelf, though, a half shelf's third post stands
  beside the column below, and not over it. That's near enough. The legs at one side of a shelf are
  alike.
- A leg is one post, or two stacked. From the bottom up, each shelf gets the shortest single posts
  that clear its pots, or else stacked ones, so long as the shelves above can still stand. Between
  a left and a right half, the one that was added first picks first. A full shelf is stacked at one
  side rather than at both.
- There's no way to ask for stacked posts, even where they'd keep a shelf's pots in a lower tier. A
  shelf can be held up, but not down.
- Under a full shelf, the legs at one side may each have the same pad of wadding on top, as wide as
  the post. The other side has none, and a half shelf never has any. A pad is whole millimetres, up
  to the workshop's "Wadding up to", which is 0 to 10, and is 0 in a new file or one that lacks it.
- Wadding is a last resort, by hand or in a suggestion. If posts are found that stand the whole
  stack with none, they're used. Otherwise they're picked by the same rules with pads allowed, and
  of two ways that bring a shelf to one height with as many sides stacked, the thinner pad wins.
- The printed plan gives a pad on its side's line, as in "Posts of 51 mm and 3 mm of wadding on
  shelf 1", and the screen gives the chosen shelf's.
- A piece is under a pot's rim if it's on the same shelf, is the lower of the two, and their middles
  are closer than half of the one's widest width plus half of the other's, with no rounding.
- The printed plan lists a shelf's pots that are under no rim by number. Just before any pot come
  the pieces under its rim, lowest number first, each with its own just before it. Such a line has
  "(under #1)" after its place, and before any "(OUTSIDE ITS GLAZE'S RANGE)".
- A piece under several rims is printed once, with the first of those pots to be printed, and names
  only that one.
- Posts are picked again whenever the pots, the shelves or the workshop change. If the search gives
  up, as README.md says it may, the change is refused unless the present posts and pads will do.
  They never do for raising a shelf or letting it down.
- Keys wait until `S` is done. While `A` works, Esc stops it and Ctrl-C ends the program, each
  within about two seconds, and other keys are ignored.
- A shelf that's been raised stays at least that high until it's let down or the kiln is emptied.
  If a suggestion raised it, that height is the start of the tier that it was raised into. `A` may
  remove it if it's empty.
- No rim hangs over a shelf's edge. On a half shelf, a pot also keeps the gap from the straight
  edge. No pot stands across two half shelves, even level ones.
- A suggestion may miss a very tight spot beside other pots.
- Zones belong to the kiln and not to a shelf. It has three tiers, which start at each third of its
  height, rounded down, and each is an 8 by 8 grid of cool, even or hot squares. The squares'
  edges are at each eighth of a shelf's width, rounded to whole millimetres toward the left and the
  back.
- A shelf's radius is rounded down to a whole millimetre, and a pot's is rounded up, except in
  telling what's under a rim.
- A glaze's range runs from one of those heats to another. For zones, a pot counts as its widest all
  the way up, and every square that it reaches into has to be in range.
- A suggestion may raise a shelf into another tier, but never gives a placed pot another spot. `s`
  has at most one for each shelf. Only `A` adds or removes shelves.
- Of two plans, the better has more starred pots in the kiln, then more pots, then fewer shelves.
  `A` changes nothing unless it finds a better plan, and the same start always gives the same one.
- `A` is never worse than `S` on the present stack.
- `A` leaves an empty shelf only if `X` on it would be refused, or would move a pot to where it's
  out of range. That's so even when no pot is waiting.
- `m` moves nothing. A star is saved, and stays until it's taken off or its pot is deleted. New pots
  start with none, as do those in a file from before there were stars. The list shows it as `*`, and
  the printed plan marks only a waiting pot's, with "(MUST GO IN)".
- If starred pots are still waiting after `S` or `A`, even one that could do nothing, the warning
  ends with a line of their numbers, lowest first, and "…" for any that don't fit on it.
- `S` looks for very tight spots last, on the shelves that are still empty. So other pots may take
  the shelf that a large plate needs, unless it's starred and they aren't, or it's placed first
  with `s`.
- A change by hand may leave a pot out of range, as by putting it there, lifting its shelf or
  painting under it. It's then marked on the screen and in the printed plan, with a warning. No
  suggestion lifts or lowers it unless that brings all of it into range, so it may block one.
- A tab in a name becomes a space, and a control character or a direction mark is dropped.
- Removing a shelf sends its pots back to wait. A glaze can't be deleted while a pot has it.
- On the main screen, undo goes back as far as the start of the run. On the zones or the glazes
  screen, it goes back to when I last came there from the main screen, and then says "There's
  nothing more to undo here." A glaze's form is part of the glazes screen.
- Each change is saved at once. If that fails, or finds that someone else has changed the file, the
  screen says so, and it's tried again. After a disk error, even undoing the change needs a save
  that works. If none has by the end, the program prints what it would have saved, and exits with 1.
- A save that finds no file, as when it's been renamed or deleted, writes the whole plan afresh
  under the name that I opened. It makes no folder, so it fails if the file's folder has gone.
- Work that can't be saved goes to no second file, so it's lost if the terminal is closed while the
  screen says "Not saved".
- Only a save looks at the file, so quitting with nothing to save writes nothing, even if the file
  has gone. Someone else's change to it isn't read until the next run.
