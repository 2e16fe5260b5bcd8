# Notes

## Open questions
SPEC.md is a short brief, so these were decided here, and the owner may want them otherwise.
- **How does a game end?** You rent the house by the summer. You win by saving enough to buy it
  while the grove is healthy, and you lose if you can't pay the rent.
- **Is a game saved?** No, since the brief asks for no files. The same seed and the same lines
  give the same game.
- **Do eggs count as worms that need warmth?** No. The egg seller incubates them, so they hatch on
  exactly the date that you choose.

## Rules that must always hold
1. A worm grows only by the leaves that it eats itself, and gets through a molt only by the warmth
   of its own room. The calendar alone does nothing for it.
2. Splitting, merging or sorting trays never changes how many worms I have, or how old any is.
3. A molting worm eats nothing.
4. Every leaf that my worms eat came off one of my trees, and a tree loses just what I pick.
5. Leaving more on a tree never leaves it worse off, and a tree that keeps half its leaves is safe.
6. Every worm that hatches is accounted for, and each cocoon is graded and paid for once.
7. A command that's refused changes nothing, and I never spend money that I don't have.
