# talkboard

A talking board is a set of linked pages of buttons that speak. This command is for a teenager who
talks with one, and now wants fewer, larger buttons on each page. It refits her board to a new grid,
and shows how many presses each phrase takes before and after.

Her most used buttons stay near their old places, and the rest move to added pages. She can still
say everything that she could, each pinned button has one position on all of its pages, and every
page has a way home.

## Refitting a board

Build the command, make a board from the example, and refit it to 3 rows of 4 buttons:

    stet build
    tmp/main pack examples/maya.json tmp/old.board
    tmp/main refit tmp/old.board tmp/new.board --grid 3x4

`refit BOARD NEW` writes the new board to NEW, and leaves the old one alone. A grid is ROWSxCOLUMNS,
with sides of up to 32, and a new one needs at least 3 cells. The report has a line for each phrase,
with the presses that it takes from the home page. Here are a few of them:

    Phrase                      Uses  Before  After  Change
    👍 yes                      1250       1      1
    💧 water                     240       2      2
    😔 sorry                      35       1      3      +2

    Pages: 4 before, 7 after.
    Average presses, weighted by use: 1.26 before, 1.44 after.

`show` draws a board's pages:

    tmp/main show tmp/new.board

This is one of them. A link is in brackets, and a pinned button has a star:

    Food (3x4)
    👍 yes*    💧 water     🍜 noodles    👎 no*
    🍵 tea     🍕 pizza     🍞 toast      🆘 help*
    [🏠 Home]  ✋ I'm full  🍫 chocolate  [⏩ Food 2]

The **home button**, which every page but home gets, is a link that she could already go home by
from a page that she can reach. If she has no suitable one, it's "🏠 Home page". A blank link isn't
suitable, unless every page besides home has it already.

**Pinned links** with the same words and symbol are one pin. So a pinned "Back" has one position on
every page, though each copy opens its own page and keeps its own count of uses. A phrase, or a link
that isn't pinned, never joins them.

[NOTES.md](NOTES.md) has the rest of the layout's rules, and [FORMAT.md](FORMAT.md) describes the
binary file.

## Branching: `--branch`

A page's added pages form a chain, which can get long. With `--branch`, a page can open several
added pages, and those can open more:

    tmp/main refit tmp/old.board tmp/branched.board --grid 3x4 --branch

The report then also has each phrase's route, which is the cells to press on the new board, by row
and column from 1. A route is never cut, and a phrase that's out of reach has "-":

    Phrase                      Uses  Before  After  Change  Route
    👍 yes                      1250       1      1          r1c1
    💧 water                     240       2      2          r1c3 r1c2
    😔 sorry                      35       1      3      +2  r2c1 r2c3 r1c2

Buttons rank by weight. A button's weight is its uses, but a link weighs the uses of the phrases
that it leads to if that's more. Each added link shows the highest ranked button behind it, as in
"⏩ Food 2: 🍨 ice cream". A button's level is the number of added links between its old page and
it, and each page gets the least total of weight times level. Pins, the home button, the pages that
fit and the refusals are the same as without the option.

## Trying another grid: `--replace`

`refit` refuses a name that's in use. To try another grid under the same name, start from the
original board again, and add `--replace`:

    tmp/main refit tmp/old.board tmp/new.board --grid 2x3 --replace

That replaces the file at NEW, whatever it held, with no question and no backup. The board and the
report are the same as for an unused name. NEW is left as it was if the refit is refused, if the
input is bad, or if NEW can't be replaced, as when it's a folder. Only `refit` takes the option.

The board that's being refitted is never replaced, under any of its names. But **swapping the two
names replaces the original**, since `refit try.board old.board --replace` refits try.board, and
old.board is then just a file at NEW.

## Making a board: `pack`

`pack` makes a board from a description in JSON, such as [the example](examples/maya.json) or this:

    {"pages": [
      {"name": "Home", "grid": "1x2", "buttons": [
        {"row": 1, "column": 1, "words": "yes", "symbol": "👍", "uses": 90, "pinned": true},
        {"row": 1, "column": 2, "words": "Food", "opens": "Food"}]},
      {"name": "Food", "grid": "1x2", "buttons": [{"row": 1, "column": 2, "words": "tea"}]}]}

`pages` lists at least one page, and the first is home. Each page has a `name` that no other has, a
`grid`, and a list of `buttons`, which have these fields. Any other field is refused.

| Field | What it holds | If it's left out |
|-|-|-|
| `row`, `column` | The button's cell, counted from 1. No two buttons share a cell. | It's required. |
| `words` | What the button says or, on a link, shows. | It's required. |
| `symbol` | An emoji, or the name of a picture on her device. | There's no symbol. |
| `uses` | How often she has pressed it there, up to 4,294,967,295. | It's 0. |
| `pinned` | `true` pins the button, on every page that has it. | It's `false`. |
| `opens` | The name of the page that it opens. | It says its words. |

## Files and exit codes

A board that `refit` or `pack` writes can be read and written by its owner alone (mode 0600), from
the moment that it's created, whatever the old file or the one that it replaces allowed. To share it,
use `chmod`. A run that's cut short leaves NEW as it was, or the whole new board.

| Exit code | What it means |
|-|-|
| 1 | The board can't be fitted to the grid, and the message says why. |
| 2 | The command line or the input is bad. |
| 3 | NEW or the output can't be written, as when NEW is the old board, or exists and there's no `--replace`. |

## What is proved, and what is only tested

### Checked on every refit
Each new board is checked before it's saved, with or without `--branch`. It's proved that `refit`
saves only a board that passed the check, and that passing means all of these. It's only tested that
every new board passes. If one didn't, the program would crash and write nothing.
- Every phrase that she could reach is still reachable, with exactly the same words and symbol,
  and no other phrase is.
- Each old page's buttons are all on that page or on the pages that were added for it, with the same
  counts of use. Links lead from it to all of those pages, in a chain unless it's branched. A link
  still opens the same page. The only new buttons are unused links to home or to those added pages.
- Each pinned button is still pinned, is still on its pages, and has one position on all of them.
  Pinned links with the same words and symbol share one position, unless a page of the new board has
  two of them that open different pages.
- Every page but home has a button that opens the home page. It's the same button on all of them,
  and has one position. The check doesn't cover its label, so it may be one that she can't see.
- Every page has the new grid.

### Proved for every board
- The report's table has exactly one line for each phrase on the old board. It gives the phrase, its
  uses, the fewest presses that say it from home before and after, and the difference. A "-" means
  that the phrase is out of reach. Measuring and cutting wide phrases, lining up the columns, the
  order of the lines, and the page counts and averages below them are only tested.
- Pressing a route in the report, from home on the new board, says that line's phrase and nothing
  else, in the presses under "After". The choice among equally short routes is only tested.
- With `--branch`, the levels that are chosen for a page's buttons fit its cells, and have the least
  total of weight times level. In a tie, they have the least total of levels. No button is deeper
  than one that ranks below it. Only that choice is proved. Weighing the buttons, ranking those of
  equal weight, counting the free cells and building the pages from the levels are only tested.
- The button that's chosen as the home button is "🏠 Home page", or a link to home that's on some
  page that she can reach, besides home. The choice among those, and that the pages are given the
  one that was chosen, are only tested.
- `refit` prints its report only after it has saved. If it succeeds, it prints nothing else to
  standard output, and the report is about the very boards that it read and saved.
- The bytes that are saved read back as exactly that board.
- A file is read as a board only if its signature and its checksum are right.
- Only `refit --replace` asks to replace a file, and only the one at NEW. Every other save asks for
  a name that isn't in use. The saving itself is done by a library, and is only tested.
- Before it replaces NEW, `refit` checks that the name you gave for the old board doesn't lead to
  that same file. Unless that name leads to an ordinary file, it also checks that NEW doesn't hold
  the bytes that were read. That other files are still replaced is only tested.
- Apart from what that library does as it saves, a file is removed only after a save has succeeded,
  and only if it was found as a hidden file of NEW. `refit` first makes those same checks that it
  isn't the old board. Finding those files, telling which are still being saved, and keeping the
  library from removing a leftover that's being refitted are only tested.
- If a refit is refused, the reason is true: a page needs more cells than the grid has, the pins and
  the home button can't each have one position, or a button's copies have more uses than a file can
  hold. This has three limits:
  - It's true for the home button that was chosen, and choosing that is only tested.
  - The proof assumes that the home button needs a position apart from the home page's pins if that
    page has any other buttons, since they might move to an added page.
  - The search for pins' positions may also give up and say so, even on a board that would fit.
    Nothing is proved about when it does.
- Only the code in src/disk can read or change files, and only the command itself can call it. The
  compiler checks that.

### Only tested
Refits of random boards are compared with a plain model of the rules, to test these:
- A refit succeeds unless it has one of those reasons, and doesn't give up on small boards. Nor
  does it give up on dozens of pins, if they're not in a tangle.
- The right button leads home, and each page has the right buttons, so the most used ones stay. If
  one button already leads home from every page, she can reach one of those, and no link like it
  goes elsewhere, no page is given another. Every page has a way home that isn't blank, unless
  she already had the same blank one on every page besides home, and could reach one of those.
- No other arrangement of a page's ordinary buttons moves them less. A pin or the home button gets a
  nearer cell whenever those in its way can move aside for less than it gains. If they all meet on
  one page they have the best arrangement, and otherwise there may be a better one.
- With `--branch`, each button has the right weight and route, and the saved pages have the least
  totals. Each added page has the right buttons, its name and its one link, and nearness goes by
  weight. Refusals, pins, the home button and the pages that fit are as without the option.

Other tests check that damage changes the checksum, that the file matches FORMAT.md, that a crash or
a power cut leaves NEW as it was or the whole new board, that `--replace` leaves no other file behind
and spares folders, pipes and devices, and that the new file is private. The command line, the
wording of messages, and what `pack` and `show` make are only tested too.

## Rare cases and limits

### Long phrases
In the report, a phrase whose symbol and words are wider than 40 terminal columns is cut, between
whole characters, to at most 39 and then "…". If it has words, a symbol that's wider than 10 columns
is cut first, to at most 9 and "…", as in `pictures/… water`, and that may be enough. The phrase
still has its own line. The board file and `show` keep her buttons whole.

### Branches
- Each page is branched by itself, so the whole board's average isn't always the lowest possible,
  and can even be worse than a chain's.
- If a full page's buttons weigh about the same, it may be left with only pins, the home button and
  added links, so that even its most used button moves.

### The home button and pins
- "Back" can become the home button, if every "Back" that she has opens the home page. A page that's
  given it may then skip the page that she came from.
- If a button of hers looks like "🏠 Home page" but speaks or opens another page, the added one looks
  just the same. So a page can get two that do different things.
- A blank link that's on every page besides home can be chosen over one that she can see.
- A link is blank if its words and symbol have nothing but spaces of any kind, tabs, line breaks,
  control characters, the Braille blank (U+2800) and Unicode's default ignorable characters, such as
  U+00AD, U+200B, U+200E, U+3164 and U+FE0F. Any other character counts as visible, even if her
  device draws nothing for it, and so does the name of a picture that's empty or missing.
- If some page has two pinned links that look alike and open different pages, all links with those
  words and that symbol stay separate pins, and may get different positions.

### Recognizing the old board
- If the old board comes from anything but an ordinary file, such as a pipe, then any file that holds
  exactly the bytes that were read counts as that board. So a file isn't recognized if its bytes
  were changed on the way into the pipe, as by unzipping.
- A copy of a board that's read from its own file is replaced like any other file.
- NEW is looked at once, just before the save. So the old board isn't protected if it's moved to NEW
  after that, or if it's moved there during the run and another file takes its old name.

### Saves that go wrong
- If the disk fails just after the new file is renamed into place, the exit code is 3 and there's no
  report, though NEW is the whole new board.
- On a disk with no journal, such as a FAT memory stick, a power cut or pulling it out during the
  save can lose both versions. A disk that has no permissions can't keep a board private either, and
  `--replace` warns of that.
- A run that's cut short may leave a hidden file beside NEW, such as `.try.board.….saving~`. The next
  `refit` or `pack` that saves to that name removes all such files, except those that other runs are
  still saving. If it can't, as in a folder that it can't list or on a disk that has no locks, the
  save still succeeds.
- To rescue such a leftover, refit it to another name. Refitting it to the name that it was meant for
  ends with exit code 3, saves nothing and leaves it alone.
