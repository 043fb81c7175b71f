# Notes

## Open questions
- **What shape is a pot between its foot and its rim?** The spec gives three measures, so the wall
  is taken to be straight. A pot that bulges past that line needs a wider foot entered, or it gets
  less than the gap.
- **What shape is the kiln?** It's taken to be round, with round shelves, and half shelves that
  cover its left or its right side.
- **May the potter put a pot outside its glaze's range?** The spec only forbids suggesting that. So
  it's allowed by hand, and the pot is marked on the screen and in the printed plan.

## Rules that must always hold
1. My pots keep the gap that I chose from each other, the posts, the shelves above and the lid.
2. The plan never calls for a shelf or a post that I don't own.
3. Every shelf stands level on its posts, and every pot is wholly on its shelf.
4. A suggestion never puts any part of a pot in a zone outside its glaze's range, not even by
   lifting another pot's shelf.
5. The printed plan runs from the bottom shelf up, and has every pot exactly once.
6. I don't lose my work: a refused change alters nothing, and a file that can't be read, or that
   someone else has changed, isn't overwritten.
