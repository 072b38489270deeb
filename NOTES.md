# Notes

## Open questions
- **Should a passed-over link stay passed over in a later refit?** A placeholder on the home page
  that opens Home may move to an added page like any other button. She can then go home by it, so
  the next refit may choose it over "🏠 Home page", if both are on every page besides home or if a
  link like "🏠 Home page" opens another page. The ticket leaves that choice as it was, so this is
  the one case where a second refit to the same grid can change the board.

## Rules that must always hold
1. Everything that I could say before, I can still say, with exactly the same words and symbol.
2. A button that I pinned stays on its pages, and is in the same place on every one. A "Back" that
   I pinned is in the same place on every page, wherever it leads, unless one page has two.
3. From any page, one press takes me home, on the same button in the same place.
4. The buttons that I use most stay on their page, near where they were. With `--branch` they go by
   weight, and a button is never deeper than one that ranks below it.
5. The presses that I'm shown for a phrase are the fewest that it really takes from home.
6. A refit spares my old board's file, even with `--replace`, and even if I pipe it in. A damaged
   file is never refitted, and the new file holds exactly the board that was reported.
7. My counts of use are kept, each link opens the page that it did, and I'm given no new phrase.
8. If a refit is refused, the reason that I'm given is true.
9. Nobody else on the computer can read my new board until I let them, whatever file it replaced.
10. My board keeps every phrase whole, however the report shortens it.
11. Pressing a phrase's route from home says that phrase, in the presses that I'm shown.
12. No other way of branching a page has a smaller total of weight times level.
13. After any run, even one that's cut short, NEW is either just as it was or the whole new board.
14. Without `--replace`, no file is ever replaced.
15. However long a picture's name is, I'm shown how my words begin.
16. The home button is "🏠 Home page", or a link that I could already go home by from another page.
17. A save never removes a hidden file that another run is still saving, or its own old board.

## Other rules
- A press is one link or one phrase, counted from the home page. A phrase is its words and its symbol.
- The report measures a phrase as it's shown, so a line break or a tab, shown as "�", takes a column.
  A phrase has words unless they're empty, so even a space gets its long symbol cut first.
- A pin's one position is a cell of the new grid. A way home is one press that says nothing.
- Nearness is measured on the screen, between the centers of cells. Pins and the home button get
  their cells first. One of them is kept from a nearer cell only by others on its pages that have
  no free cell to go to, or would lose as much as it gained. The other buttons move as little as
  they can in all. A move counts by the square of its distance. The most used of the pins, or of a
  new page's other buttons, counts 2,001 times as much as an unused one, and the rest in proportion.
- A button with several copies on a page aims for the most used one. A pin or the home button aims
  for its place on the page where it's used most. A tie goes to the earlier.
- Look-alike links that are one pin count with all their uses, and aim for their place as one button.
- Links compete with phrases by their own counts of use. A tie goes to the earlier in reading order.
- A page's added pages are named "Food 2", "Food 3" and so on, skipping any name that a page has,
  or whose link would look like one of her buttons.
- Without `--branch` they form a chain. The link to the next has "⏩" and its name, and takes the
  last free cell. It isn't labeled "More", which is a word that she may say. There's no limit on a
  chain's length, or on the presses that a phrase takes.
- A page's pins are repeated on its added pages, unless with the home button they'd fill over half.
- The home button is her own link to home that's on the most other pages, whether or not she can
  reach them all, and then the most used. A link is passed over unless some page that she can reach,
  besides home, has it. So is one whose label opens another page elsewhere, as "Back" may. If some
  page besides home lacks the link, it's also passed over if she can say that label, or if it's
  blank, as README.md defines that. If that leaves none, "🏠 Home page" is added near the bottom
  left. Her other links to home are ordinary buttons, or pins if she pinned them.
- If she has pinned the home button and a link like it that opens another page, that link's page is
  given the home button too, so they stay separate pins. If only the home page has that link they're
  one pin, and its added pages have just the home button.
- A button that the refit adds or repeats starts with no uses.
- Copies of one button on a page become one, with all their uses.
- A page that couldn't be reached is refitted too, and stays out of reach.
- A later refit treats added pages like any others, and doesn't fold them back. So to try another
  grid, start from the original file. A second refit to the same grid changes nothing, except as the
  open question says.
- A refit is refused if a page has no room for its pins, the home button and a link onward; if the
  pins and the home button can't each have one position; if the search for those gives up, after
  100,000 retries; or if copies of a button add up to more uses than a file can hold.
- The search gives up only on a tangle, in which each pin shares pages with at least as many others
  of the tangle as the grid has cells, counting the home button. Such a board might still fit.

### With `--branch`
- The route to a page or a phrase is the fewest presses from home that open or say it. Of equally
  short ones, it's the one whose first differing press comes first in reading order.
- A phrase weighs its uses on its page. A link weighs its own uses or, if that's more, the uses of
  the phrases, pinned or not, on all the pages whose routes on the old board press it on that page.
- On a page that overflows and its added pages, weight replaces uses in ranking and nearness. A tie
  in rank goes to the button whose first copy is earlier in reading order.
- Every cell that no pin or home button has can hold one of the old page's other buttons, or a link
  to an added page. Exactly one link opens each added page.
- A button's level is the number of added links between its old page and it. A page's levels have
  the least total of weight times level, and of those, the least total of levels. Any tie that's
  left always goes the same way.
- Pages are filled from the deepest level up, one after another, with that level's buttons and added
  links in the reading order of their old places.
- An added link's lead is the highest ranked of the old page's buttons behind it, at any depth. The
  link has its lead's old place, weighs as much as all those buttons, and is placed by nearness.
- Added pages are named and saved level by level from the top, and within a level in the order that
  they were filled. A name that's skipped for one of them isn't given to a later one.
- An added link has "⏩", its page's name, ": " and its lead's symbol and words, which are cut as in
  the report. So if either is cut, a line break or a tab in them becomes "�".

### With `--replace`
- NEW is looked at last, so a refusal or a bad input is reported even if NEW couldn't be replaced.
- A read-only file is replaced too. The new board belongs to whoever ran the refit.
- If the old board is piped in, a file of the same size that can't be read isn't replaced, since it
  may be the old board.
- If NEW is a symbolic link, the file that it leads to is replaced or created, and the link stays.
- A pipe or a device can't be replaced, and nor can a name such as /dev/stdout, wherever it leads.
- The board is saved before the report is printed, so it stays if the report can't be written.
- Of runs that replace one file at once, the last to finish wins. If a run without the option is
  saving to NEW just then, the one with it may stop with "it's busy", and exit code 3.

### Hidden files
- A leftover is known by its name alone: an ordinary file beside NEW, or beside the file that NEW
  leads to, with exactly a name that a save to it would use. Other names' leftovers stay.
- Leftovers are removed after the save, so a run that fails may leave them.
- A refit to NEW from one of NEW's own leftovers always stops with exit code 3, and saves nothing. A
  leftover is recognized as the old board in the same ways as NEW is, so piping it in is no different.
  Only that run spares it, and any other save to NEW still removes it.
