# The board file

A *varint* is an unsigned LEB128 number. A *text* is a varint, and then that many bytes of UTF-8.
A *u32* is four bytes, with the highest first.

| Part | Its bytes, in order |
|-|-|
| file | `TALK1`; the CRC-32 of all that follows it (u32); the pins; the pages |
| pins | a count (varint); that many buttons |
| pages | a count (varint), at least 1; that many pages, of which the first is home |
| page | its name (text); its rows and its columns (a byte each, 1 to 32); its cells, row by row |
| cell | 0 if it's empty. Or 1; the count of uses (u32); a button |
| button | its words (text); its symbol (text); an action |
| action | 0 to say the words. Or 1, and the page to open (varint), counted from 0 |

A symbol is an emoji, or the name of a picture on her device. Buttons with the same words, symbol
and action are the same button, so one that's among the pins is pinned on every page that has it.

Every link on a page has to open a page that's there. The pins aren't checked in that way, so a pin
for a link to a missing page is accepted, and pins any link that a refit adds just like it.
