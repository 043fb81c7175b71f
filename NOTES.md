# Notes

## Open questions
None.

## Rules that must always hold
1. My pots keep the gap that I chose from each other, the posts and their pads of wadding, the
   shelves above and the lid.
2. The plan never calls for a shelf or a post that I don't own.
3. Every shelf stands exactly level on its posts and pads, no pad is thicker than I allowed, and
   every pot is wholly on its shelf.
4. A suggestion, by `s`, `S` or `A`, never gives a placed pot another shelf or spot. Nor does it put
   any part of a pot in a zone outside its glaze's range, even by lifting or removing a shelf.
5. The printed plan runs from the bottom shelf up, and has every pot exactly once, with its own
   number and spot. If I load it line by line, I never have to put a piece under a rim that's
   already there.
6. I don't lose my work. A refused change alters nothing, and nor does printing. Stopping or undoing
   `A` leaves my plan exactly as it was. `u` on the zones or the glazes screen takes back only what
   I did there. A file that can't be read, or that someone else has changed or made, isn't
   overwritten.
7. I'm never told that there's no spot for a pot that an empty shelf would take. If I could put it
   down there by hand, in a way that a suggestion is allowed to, then `s` offers that shelf, and `S`
   doesn't end with that pot waiting and that shelf empty. Nor does `A`, which also leaves no pot
   waiting that one more of my shelves, added on top, would take. Both are judged on the load that
   they end with.
8. An unstarred waiting pot never costs me a starred pot's place. `S` and `A` each place at least as
   many starred pots as they would if no unstarred pot were waiting.
9. A new file's workshop is never refused a stack that its posts would stand, whatever pots are on
   it.
10. `A` is never worse than `S` on the present stack or, with no pot placed, on any number of full
    shelves, left halves or right halves alone. The better of two plans has more starred pots in the
    kiln, then more pots, then fewer shelves.

## Other rules

### Sizes and names
- Lengths are whole millimetres, from 1 to 3000. The gap is 1 to 100, a shelf is at least 200
  across, a post is 10 to 60 across, and a count is at most 999.
- A shelf's radius is rounded down to a whole millimetre, and a pot's is rounded up, except in
  telling what's under a rim.
- A tab in a name becomes a space, and a control character or a direction mark is dropped.

### Shelves and posts
- A new shelf goes on top of its side of the stack, and the lowest stands on posts too. Removing a
  shelf sends its pots back to wait.
- A pot on a half shelf keeps the gap from the straight edge.
- A leg is one post, or two stacked. Legs stand in fixed columns near the edge, and those at one
  side of a shelf are alike.
- From the bottom up, each shelf gets the shortest single posts that clear its pots, or else stacked
  ones, so long as the shelves above can still stand. Between a left and a right half, the one that
  was added first picks first. A full shelf is stacked at one side rather than at both.
- Posts are picked again whenever the pots, the shelves or the workshop change. If the search gives
  up, the change is refused unless the present posts and pads will do. They never do for raising a
  shelf or letting it down.
- Wadding is a last resort, used only if no posts are found that stand the whole stack without it.
  Posts are then picked by the same rules, and of two ways that bring a shelf to one height with as
  many sides stacked, the thinner pad wins. A pad is whole millimetres, goes on top of each leg at
  its side, and is as wide as the post. The screen gives the chosen shelf's, and the plan prints it
  as in "Posts of 51 mm and 3 mm of wadding on shelf 1". A new file allows none, and nor does one
  that lacks the setting.
- A shelf that's been raised stays at least that high until it's let down or the kiln is emptied.
  `A` may remove it if it's empty.

### Zones and glazes
- Zones belong to the kiln and not to a shelf. It has three tiers, which start at each third of its
  height, rounded down, and each is an 8 by 8 grid of cool, even or hot squares. The squares'
  edges are at each eighth of a shelf's width, rounded to whole millimetres toward the left and the
  back.
- A glaze's range runs from one of those heats to another. A glaze can't be deleted while a pot has
  it.
- A change by hand may leave a pot out of range, as by putting it there, lifting its shelf or
  painting under it. It's then marked on the screen and in the printed plan, with a warning. No
  suggestion lifts or lowers it unless that brings all of it into range, so it may block one.

### Suggestions and stars
- A suggestion may raise a shelf to the start of a higher tier. Only `A` adds or removes shelves.
- `s` has at most one suggestion for each shelf. Taking one chooses the next waiting pot in the
  list, or else the first.
- `S` looks for very tight spots last, on the shelves that are still empty. So other pots may take
  the shelf that a large plate needs, unless it's starred and they aren't, or it's placed first
  with `s`.
- `A` changes nothing unless it finds a better plan, and the same start always gives the same one.
  Even when no pot is waiting, it leaves an empty shelf only if `X` on it would be refused, or would
  move a pot to where it's out of range.
- While `A` works, Esc stops it and Ctrl-C ends the program, each within about two seconds, and
  other keys are ignored.
- A star is saved, and stays until it's taken off or its pot is deleted. New pots start with none,
  as do those in a file from before there were stars. The list shows it as `*`, and the printed plan
  marks only a waiting pot's, with "(MUST GO IN)".
- If starred pots are still waiting after `S` or `A`, even one that could do nothing, the warning
  ends with a line of their numbers, lowest first, and "…" for any that don't fit on it.

### Printing, undo and saving
- A piece is under a pot's rim if it's on the same shelf, is the lower of the two, and their middles
  are closer than half of the one's widest width plus half of the other's. The plan lists a shelf's
  pots that are under no rim by number. Just before any pot come the pieces under its rim, lowest
  number first, each with its own just before it. A piece under several rims goes with the first of
  those pots to be printed, and names only that one, in an "(under #1)" that comes before any
  "(OUTSIDE ITS GLAZE'S RANGE)". The fifth line warns of round bowls just when some piece is under a
  rim.
- On the main screen, undo goes back as far as the start of the run. On the zones or the glazes
  screen, it goes back to when I last came there from the main screen, and then says "There's
  nothing more to undo here." A glaze's form is part of the glazes screen.
- Once the file is open, only a save looks at it, and quitting with nothing to save writes nothing.
  A save that finds no file, as when it's been renamed or deleted, writes the whole plan afresh
  under the name that I opened, but makes no folder. One that fails, or finds someone else's change,
  is tried again, and after a disk error even undoing the change needs a save that works. If none
  has by the end, the program exits with 1.
