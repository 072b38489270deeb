# Notes

## Open questions
- **What if the pins don't fit the new grid?** Moving a pinned button to an added page would defeat
  the pin, so the refit is refused, and she can choose between fewer pins and a larger grid.
- **Is "the same position" the old one?** A grid of another size has no such cell. A pinned button
  gets one new cell near its old place, and has that cell on every page.
- **How short is "a way home"?** It's taken to be one press of a button that says nothing.

## Rules that must always hold
1. Everything that I could say before, I can still say, with exactly the same words and symbol.
2. A button that I pinned stays on its pages, and is in the same place on every one.
3. From any page, one press takes me home.
4. The buttons that I use most stay on their page, near where they were.
5. The presses that I'm shown for a phrase are the fewest that it really takes from home.
6. My old file is never changed, a damaged file is never refitted, and the new file holds exactly
   the board that was reported.
