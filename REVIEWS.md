# Reviews

## 2027-01-09, at 115fb6e
One small bug. I saw no panic, and no lost phrase or count.

### What I tried
- 20,000 odd boards, with and without `--branch`: look-alike links, copies, blank labels, repeated
  page names, ties and pages out of reach. A separate reader checked their phrases, counts and
  routes. A second refit to the same grid changed nothing. On about 5,500 of them, it also checked
  a chain's ranks, its nearness by brute force, and a branch's totals by Huffman's method.
- Full 32x32 pages, 900 pins on a page, 30,000 pins in all, 70,000 pages and the largest counts of
  use. Each took under a second.
- The example cut short at every byte, 4,000 changed copies with a right checksum, bad JSON and bad
  grids. Emoji, accents, other scripts and control characters in the report, around 40 columns.
- `--replace` with NEW as the old board by hard and symbolic links, `..` and /proc, and as a folder,
  a device, a loop of links and a name of 255 bytes. A kill just before the rename, disk errors, a
  full output, and 200 rounds of four runs at once.
- Not tried: FAT, shared folders, a real power cut, and any user but root.

### Bug: the way home can still be invisible
Pack this, and refit it with `--grid 1x3`, with or without `--branch`:

    {"pages": [
      {"name": "Home", "grid": "1x3", "buttons": [
        {"row": 1, "column": 1, "words": "Food", "opens": "Food"},
        {"row": 1, "column": 2, "words": "People", "opens": "People"}]},
      {"name": "Food", "grid": "1x3", "buttons": [
        {"row": 1, "column": 1, "words": "\u200e", "opens": "Home"}]},
      {"name": "People", "grid": "1x3", "buttons": [{"row": 1, "column": 2, "words": "Mum"}]}]}

**Right answer:** People gets "🏠 Home page", as it does if those words are a space or `\u200b`.
README.md says that every page has a way home that shows something, unless she already had the same
blank one on every page besides home. Here People had none.

**What it did:** it exits with 0 and no warning, and People's only way home shows nothing. `show`
draws that page as `[]  Mum  .`. The same goes for `\u3164` (Hangul filler) and `\u2800` (Braille
blank), which people paste to make an empty label, and for `\u00ad` and `\ufe0f`. NOTES.md's list
of what's blank doesn't have these, so that line allows it, though README.md doesn't.

### For the owner to decide
The first three meet rule 6, "my old file is never changed". Each exits with 0 and no warning.
1. **A piped board can be replaced.** `cat old.board | talkboard refit /dev/stdin old.board --grid
   3x4 --replace` overwrites the original, and so does `<(cat old.board)`. With `< old.board` it's
   refused. The ticket allows this, so it turns on the open question in NOTES.md.
2. **So can one that's moved.** I renamed an old board of 8,000 pages to NEW while it was being
   refitted with `--replace`, and it was overwritten.
3. **A killed run's hidden file is deleted even if it's the input.** I refitted the leftover
   `.try.board.….saving~` to `try.board`, as someone rescuing it might, and it was gone afterward.
4. **Exit code 3 doesn't always mean that NEW is as it was.** If the disk fails just after the
   rename (I made the folder's sync fail), the message is `"try.board": the system reported an
   error`, and there's no report. But NEW is already the whole new board, and the earlier try is gone.
5. **A long picture name hides the words.** With symbols such as
   `pictures/arasaac/food-and-drink/color/1.png`, the 40 columns are all symbol. No line of the
   report shows its phrase's words, and nor does a `--branch` link, which she has to read.
6. **`--branch` can cost her presses.** Its average was worse than the chain's on 99 of about 5,500
   random boards, as in 1.50 against 1.25. One cause is that a link weighs the pinned phrases behind
   it, though she says those without pressing it. Take a home page with a pinned "yes" (100 uses),
   "a" (50), "b" (40) and a link to a page with "yes" (900) and "c" (1). On 1x3 the link stays, and
   "a" moves off the page.
7. **Without `--branch`, a link with no counted uses goes last,** whatever is behind it. On a full
   3x4 page refitted to 2x2, a phrase with 5,000 uses behind such a link went from 2 presses to 6.
8. **"Back" can become the home button.** If only Food has "Back", which opens Home, then Drinks,
   which is opened from Food, is given a "Back" that skips Food.

Earlier tickets settled these, and they're still so:
- The search gives up on some boards that fit. It did on 4 of 10 with 120 pins over 300 pages, from
  3x4 to 4x3, though each pin already had one cell.
- A full 7x12 page with two pins makes a chain of 40 presses on 2x3.
- With `--branch`, a page of 12 phrases with similar uses has only links on 2x2.
- One page with two pinned "Back" links lets every "Back" move, even if that page is out of reach.

## 2027-01-09, at abfab76
The code is as it was for the review above, so I looked where that didn't. One more small bug. I saw
no panic, no lost phrase or count, and no wrong number or route in a report.

### What I tried
- 48,000 random boards written straight in the binary format, each refitted three times in turn to
  other grids, mixing chains and branches. They had pins that are on no page, and names and labels
  like those that a refit adds. A separate model checked the choice of home button, refusals for a
  crowded page, weights, ranks, leads, ties between routes, the averages, and nearness on branches.
- NOTES.md's rule for the nearness of pins, look-alike links included, on 59,000 more refits.
- Tangles of pins on up to 20,000 pages, 60,000 pages with a pin each, and full 32x32 pages of tied
  uses. Each took under a second.
- A kill, Ctrl-C, SIGTERM or an error at each system call from the read on, in 696 runs with and
  without `--replace`. NEW was always as it was, or the whole new board.
- File permissions, with root's right to ignore them dropped: a read-only NEW, and folders that
  can't be written or listed. Also chains of links, linked folders, /dev/fd, a trailing slash, a
  name that isn't UTF-8, closed outputs, a limit on file size, and two boards in one file.
- Odd JSON for `pack`. Trailing spaces, Devanagari, Thai, keycaps and flags in the report's cut.
- Not tried: FAT, shared folders, a real power cut, and a second user.

### Bug: a hidden copy of her board can stay for good
Cut a run short while another is saving to the same name. Here strace only sets the timing:

    run='tmp/main refit old.board try.board --grid 3x4 --replace'
    strace -o /dev/null -e inject=fsync:delay_enter=2s:when=1 $run &
    sleep 1; strace -o /dev/null -e inject=fsync:signal=INT:when=1 $run
    wait; $run; $run; ls -A

**Right answer:** no hidden file is left. README.md says that a run that's cut short may leave one,
"which the next save to that name removes", and NOTES.md allows runs that replace one file at once.

**What it did:** the later runs exit with 0, and the hidden file `.try.board.…-2.saving~` is still
there. It's a whole board that `show` reads, though only its owner can. It also outlasts deleting
try.board and saving to that name with `pack`, or without `--replace`. With no strace, starting two
runs together and interrupting both left one on the tenth try.

### For the owner to decide
1. **A blank link can beat a visible "🏠 Home".** Pack this, and refit it to 1x3:

       {"pages": [
         {"name": "Home", "grid": "1x1", "buttons": [
           {"row": 1, "column": 1, "words": "Food", "opens": "Food"}]},
         {"name": "Food", "grid": "1x5", "buttons": [
           {"row": 1, "column": 1, "words": "tea"},
           {"row": 1, "column": 2, "words": "toast"},
           {"row": 1, "column": 3, "words": "soup"},
           {"row": 1, "column": 4, "words": "Home", "symbol": "🏠", "opens": "Home"},
           {"row": 1, "column": 5, "words": "", "opens": "Home"}]}]}

   Food becomes `tea  [⏩ Food 2]  []`, and her "🏠 Home" moves to Food 3. So Food loses the way home
   that she could see, with no warning. README.md allows it, since every page besides home had the
   blank link. But they all had the visible one too, and NOTES.md doesn't say which wins a tie.
2. **Swapping the two names destroys the original.** `refit try.board old.board --grid 3x4
   --replace` exits with 0, and a later refit doesn't fold the added pages back. The ticket allows it.
3. **A page can get two "🏠 Home page" buttons that do different things.** If hers opens another page
   or speaks, and she has no other link to home, the added one looks exactly the same:
   `[🏠 Home page]  [🏠 Home page]  x`. Putting a refitted board under a new home page would do that.
4. **A link that she has never gone home by can become the home button.** A placeholder "🎮 Games" on
   the home page that opens Home did, and so did "Delete" on a page that's out of reach. Each was the
   only link to home, and the other pages got it in place of "🏠 Home page".
5. **A board can be refused that another home button would fit,** as README.md's first limit on
   refusals allows. On 1x3, page A has "yes", "no" and a link home, "Start", all pinned. B and C each
   have a phrase and "🏠 Home". A is said to need 4 cells, though all fit with "Start" as the home
   button. The message doesn't say which button it chose. A crowded page that's out of reach also
   stops the whole refit.
6. **A chain's link takes the corner from her most used button.** On a full 3x4 page refitted to 2x2,
   "help" (5,000 uses, against 5 for each other button) goes from the bottom right to the top right.
7. **A pin for a link to a missing page is accepted.** `pack` can't write one, but another program
   might. If it matches a link that the refit adds, such as "⏩ Home 2", that link comes out pinned.
