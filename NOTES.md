# Notes

There are no open questions about the spec.

## Rules that must always hold
1. Everything that I could say before, I can still say, with exactly the same words and symbol,
   however the report shortens it. My counts of use are kept, each link opens the page that it did,
   and I'm given no new phrase.
2. A button that I pinned stays on its pages, and is in the same place on every one. A "Back" that
   I pinned is in the same place on every page, wherever it leads, unless one page has two.
3. From any page, one press takes me home, on the same button in the same place. It's "🏠 Home
   page", or a link that I could already go home by from another page.
4. The buttons that I use most stay on their page, near where they were. With `--branch` they go by
   weight: a button is never deeper than one that ranks below it, and no other way of branching a
   page has a smaller total of weight times level.
5. The presses that I'm shown for a phrase are the fewest that it really takes from home, and
   pressing its route says it in just that many.
6. However long a picture's name is, I'm shown how my words begin.
7. No file is replaced without `--replace`. Even with it, a save never replaces or removes the file
   that my old board came from, even if I pipe it in, or a hidden file that another run is saving.
8. After any run, even one that's cut short, NEW is either just as it was or the whole new board,
   exactly as it's reported.
9. A damaged file is never refitted, and if a refit is refused, the reason that I'm given is true.
10. Nobody else on the computer can read my new board until I let them, whatever file it replaced.

## Other rules
### Presses and the report
- A press is one link or one phrase. A phrase is its words and its symbol. A way home says nothing.
- The route to a page or a phrase is the fewest presses from home that open or say it. Of equally
  short ones, it's the one whose first differing press comes first in reading order.
- The report measures a phrase as it's shown, so a line break or a tab, shown as "�", takes a column.
  A phrase has words unless they're empty, so even a space gets its long symbol cut first.

### The home button
- It's her own link to home that's on the most other pages, whether or not she can reach them all,
  and then the most used. Besides the links that README.md calls unsuitable, one is passed over if
  its label opens another page elsewhere, as "Back" may, or if she can say its label and some page
  besides home lacks it. Her other links to home are ordinary buttons, or pins if she pinned them.
- If "🏠 Home page" is added, it aims for the bottom left.
- Each refit chooses it from the board that it's given, so a later one may choose a passed-over link.
- If she has pinned the home button and a link like it that opens another page, that link's page is
  given the home button too, so they stay separate pins. If only the home page has that link they're
  one pin, and its added pages have just the home button.

### Where buttons go
- Nearness is measured on the screen, between the centers of cells. Pins and the home button get
  their cells first. One of them is kept from a nearer cell only by others on its pages that have
  no free cell to go to, or would lose as much as it gained. The other buttons move as little as
  they can in all. A move counts by the square of its distance. The most used of the pins, or of a
  new page's other buttons, counts 2,001 times as much as an unused one, and the rest in proportion.
- Copies of one button on a page become one, with all their uses, which aims for the most used copy.
  A pin or the home button aims for its place on the page where it's used most, and look-alike links
  that are one pin count and aim as one button. A tie goes to the earlier.
- Links compete with phrases for a page's cells by their own counts of use. A tie goes to the earlier
  in reading order.
- The search for the pins' positions gives up after 100,000 retries, and only on a tangle, in which
  each pin shares pages with at least as many others of the tangle as the grid has cells, counting
  the home button.

### Added pages
- A page's added pages are named "Food 2", "Food 3" and so on, skipping any name that a page has,
  or whose link would look like one of her buttons.
- In a chain, the link to the next has "⏩" and its name, and takes the last free cell. It isn't
  labeled "More", which is a word that she may say.
- A page's pins are repeated on its added pages, unless with the home button they'd fill over half.
- A button that the refit adds or repeats starts with no uses.
- A page that couldn't be reached is refitted too, and stays out of reach.
- A later refit treats added pages like any others, and doesn't fold them back. So a second refit to
  the same grid changes nothing, unless it chooses another home button.

### With `--branch`
- A phrase weighs its uses on its page. The phrases that a link leads to are those, pinned or not, on
  all the pages whose routes on the old board press it on that page.
- On a page that overflows and its added pages, weight replaces uses in ranking and nearness. A tie
  in rank goes to the button whose first copy is earlier in reading order.
- Every cell that no pin or home button has can hold one of the old page's other buttons, or a link
  to an added page. Exactly one link opens each added page.
- If two choices of levels tie in both of their totals, the tie always goes the same way.
- Pages are filled from the deepest level up, one after another, with that level's buttons and added
  links in the reading order of their old places.
- An added link's lead is the highest ranked of the old page's buttons behind it, at any depth. The
  link has its lead's old place, weighs as much as all those buttons, and is placed by nearness.
- Added pages are named and saved level by level from the top, and within a level in the order that
  they were filled. A name that's skipped for one of them isn't given to a later one.
- The lead's symbol and words on an added link are cut as in the report. So if either is cut, a line
  break or a tab in them becomes "�".

### With `--replace`
- NEW is looked at last, so a refusal or a bad input is reported even if NEW couldn't be replaced.
- A read-only file is replaced too. The new board belongs to whoever ran the refit.
- If the old board is piped in, a file of the same size that can't be read isn't replaced, since it
  may be the old board.
- If NEW is a symbolic link, the file that it leads to is replaced or created, and the link stays.
- A pipe or a device can't be replaced, and nor can a name such as /dev/stdout, wherever it leads.
- The board is saved before the report is printed, so it stays if the report can't be written.
- Of runs that replace one file at once, the last to finish wins. If a run without the option is
  saving to NEW just then, the one with it may stop with "it's busy", and exit code 3.

### Hidden files
- A leftover is known by its name alone: an ordinary file beside NEW, or beside the file that NEW
  leads to, with exactly a name that a save to it would use. Other names' leftovers stay.
- Leftovers are removed after the save, so a run that fails may leave them.
- A leftover is recognized as the old board in the same ways as NEW is, so piping it in is no
  different. Only the run that reads it spares it, and any other save to NEW still removes it.
