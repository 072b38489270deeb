# Reviews

## 2027-01-09, at 115fb6e
One small bug. I saw no panic, and no lost phrase or count.

### What I tried
- 20,000 odd boards, with and without `--branch`: look-alike links, copies, blank labels, repeated
  page names, ties and pages out of reach. A separate reader checked their phrases, counts and
  routes. A second refit to the same grid changed nothing. On about 5,500 of them, it also checked
  a chain's ranks, its nearness by brute force, and a branch's totals by Huffman's method.
- Full 32x32 pages, 900 pins on a page, 30,000 pins in all, 70,000 pages and the largest counts of
  use. Each took under a second.
- The example cut short at every byte, 4,000 changed copies with a right checksum, bad JSON and bad
  grids. Emoji, accents, other scripts and control characters in the report, around 40 columns.
- `--replace` with NEW as the old board by hard and symbolic links, `..` and /proc, and as a folder,
  a device, a loop of links and a name of 255 bytes. A kill just before the rename, disk errors, a
  full output, and 200 rounds of four runs at once.
- Not tried: FAT, shared folders, a real power cut, and any user but root.

### Bug: the way home can still be invisible
Pack this, and refit it with `--grid 1x3`, with or without `--branch`:

    {"pages": [
      {"name": "Home", "grid": "1x3", "buttons": [
        {"row": 1, "column": 1, "words": "Food", "opens": "Food"},
        {"row": 1, "column": 2, "words": "People", "opens": "People"}]},
      {"name": "Food", "grid": "1x3", "buttons": [
        {"row": 1, "column": 1, "words": "\u200e", "opens": "Home"}]},
      {"name": "People", "grid": "1x3", "buttons": [{"row": 1, "column": 2, "words": "Mum"}]}]}

**Right answer:** People gets "🏠 Home page", as it does if those words are a space or `\u200b`.
README.md says that every page has a way home that shows something, unless she already had the same
blank one on every page besides home. Here People had none.

**What it did:** it exits with 0 and no warning, and People's only way home shows nothing. `show`
draws that page as `[]  Mum  .`. The same goes for `\u3164` (Hangul filler) and `\u2800` (Braille
blank), which people paste to make an empty label, and for `\u00ad` and `\ufe0f`. NOTES.md's list
of what's blank doesn't have these, so that line allows it, though README.md doesn't.

### For the owner to decide
The first three meet rule 6, "my old file is never changed". Each exits with 0 and no warning.
1. **A piped board can be replaced.** `cat old.board | talkboard refit /dev/stdin old.board --grid
   3x4 --replace` overwrites the original, and so does `<(cat old.board)`. With `< old.board` it's
   refused. The ticket allows this, so it turns on the open question in NOTES.md.
2. **So can one that's moved.** I renamed an old board of 8,000 pages to NEW while it was being
   refitted with `--replace`, and it was overwritten.
3. **A killed run's hidden file is deleted even if it's the input.** I refitted the leftover
   `.try.board.….saving~` to `try.board`, as someone rescuing it might, and it was gone afterward.
4. **Exit code 3 doesn't always mean that NEW is as it was.** If the disk fails just after the
   rename (I made the folder's sync fail), the message is `"try.board": the system reported an
   error`, and there's no report. But NEW is already the whole new board, and the earlier try is gone.
5. **A long picture name hides the words.** With symbols such as
   `pictures/arasaac/food-and-drink/color/1.png`, the 40 columns are all symbol. No line of the
   report shows its phrase's words, and nor does a `--branch` link, which she has to read.
6. **`--branch` can cost her presses.** Its average was worse than the chain's on 99 of about 5,500
   random boards, as in 1.50 against 1.25. One cause is that a link weighs the pinned phrases behind
   it, though she says those without pressing it. Take a home page with a pinned "yes" (100 uses),
   "a" (50), "b" (40) and a link to a page with "yes" (900) and "c" (1). On 1x3 the link stays, and
   "a" moves off the page.
7. **Without `--branch`, a link with no counted uses goes last,** whatever is behind it. On a full
   3x4 page refitted to 2x2, a phrase with 5,000 uses behind such a link went from 2 presses to 6.
8. **"Back" can become the home button.** If only Food has "Back", which opens Home, then Drinks,
   which is opened from Food, is given a "Back" that skips Food.

Earlier tickets settled these, and they're still so:
- The search gives up on some boards that fit. It did on 4 of 10 with 120 pins over 300 pages, from
  3x4 to 4x3, though each pin already had one cell.
- A full 7x12 page with two pins makes a chain of 40 presses on 2x3.
- With `--branch`, a page of 12 phrases with similar uses has only links on 2x2.
- One page with two pinned "Back" links lets every "Back" move, even if that page is out of reach.
