# Notes

## Rules that must always hold
These are in the librarian's words. Where a rule has a known limit, it names the part of [README.md's limits](README.md#limits-and-what-to-do-about-them) that gives it.

1. A book is never called missing while it's on loan or set aside, or before every shelf that it belongs on has been scanned. A scan doesn't count if it began before the book was last cataloged, returned, checked in or read, or was known to have left a place. For the limits, see "A book can seem missing when it isn't".
2. The moves on a scanned shelf's list put that shelf in order. I'm never asked to move more books than that takes, and never to swap copies with equal call numbers. For the limits, see "A list can put a book in the wrong spot".
3. Overlapping sweeps and repeated reads never count a book twice, and never pass over a part of the shelf that I didn't sweep. The limit is two books that a reader moves together, under "A book can seem missing when it isn't".
4. A loan, a return, a sweep or a change to a place that the server has confirmed is never lost. The limits are a book that two sweeps both read, under "A book can seem missing when it isn't", and "Saved data needs care".
5. Once a pass has shown a book back in order, its having been on a list makes no difference to any later answer, however that pass was cut into pieces. The limit is a loan between two pieces, under "A shelf can need more sweeping than you'd expect".
6. Following a report never makes a book seem missing, with one scanner or two, whether I make its moves at once or one at a time. The limits are a move along a shelf during its sweep, and fetching a copy from a shelf whose range holds it too, both under "A book can seem missing when it isn't".
7. A book is in one place or on one shelf at most.
8. A book that's gone from a place is called missing once I've swept that place and then scanned all the shelves that it belongs on.
9. `CHECKIN` ends the loans that the report lists as `check-in`, and no others. It takes no book off its shelf or out of its place, and costs no shelf its scan.
10. Two ways to write one decimal sort alike. An author mark's digits are a decimal, so `B20` sorts as `B2` does.
11. `SHELVES` and a shelf's report always agree.

## Other rules
A book is *listed* from when a shelf's list has a move for it along that shelf, until that move is over.

### Ranges
- Shelves' ranges may overlap, as when copies run over from one to the next. Such a book may stand on either. One that's on neither is sent to the shelf whose range begins first.
- A sweep that's under way on a shelf gets `ERR stale` if a change of range, or removing another shelf, forgets that shelf's scan.
- A saved range that runs backward once its zeros are ignored, such as `1.1 Z | 1.10 A`, holds no book.

### Reads and sweeps
- A read is ignored if the desk, or a sweep that ends first, accounts for that book between the read and `DONE`. A shelf's sweep that's left with fewer than two reads gets `ERR stale`. `PUT` accounts for a book, and so does removing the shelf where it was `found`. `CHECKIN`, removing its place, and sweeping its shelf or place without it don't, since nobody has it in their hands.
- An overlap of two or more books that are all listed, and that doesn't go on to another, is a contradiction, so the earlier sweep is forgotten. A book that was merely outside the shelf's range never counts as listed. In older data it may, once the range holds it, until a pass has shown it in order.
- On a shelf that's swept again in pieces, two pieces that share only one book leave that spot as old as the scan before, until a sweep reads that book with both of its neighbors. In older data that time may have spread to the books beside it, until the next pass.
- A shelf stays `partial` even if the desk takes so many of its books that it has no `swept` line.
- A sweep gets `ERR full` if the shelf's unjoined sweeps would hold over 1,000 books, or over 2,000 would be `found` on it. A sweep of the whole shelf clears both.

### Where a book is
- A book stays `found` where it was last read until a sweep shows it gone from a `scanned` shelf that had it, or the whole shelf has been swept without it since that read.
- A lent book has a `check-in` line on the shelf where it would be `found` if it weren't on loan. Those whose sweeps have been forgotten come after the rest, in call number order.
- A book is `unknown` if it wasn't in the catalog when it was read. It has that line until a sweep passes its spot without it, except while its id is in the catalog.

### Books that she may have moved
- When a sweep shows a book gone that a report may have had her move, no scan that began before that sweep counts toward calling it missing. That covers a listed book, and one that she may have taken to another shelf, because it's outside its shelf's range or has crossed that range in a change and hasn't been in a whole scan there since. For that second kind, any other shelf's scan also has to begin after the sweep has ended.
- A listed book's move is over once it's read on another shelf, or once a later sweep has read it in order and the shelf is then `scanned`, with the book not on the new list. A change of range doesn't end it. What counts as reading it in order depends on the sweep:
  - For the sweep that gets `OK scanned`, it's enough that the book is left off the list.
  - An earlier piece is judged by the whole scan. A book that's out of order with the listed one counts against it, unless that book is also out of order with one that stays and wasn't listed. It wasn't read in order if it only became so when others left the shelf afterward.
  - Older data doesn't say whether a listed book has been read since. It's taken to have been, and is judged at the next sweep that finds or leaves the shelf `scanned`.

### Places
- A new call number leaves a book in its place. If it comes in the middle of that place's sweep, a book that was already there stays just if the sweep reads it, before or after, and an earlier read doesn't put any other there.
- A lent book that was read at a place takes up room there, and an `unknown` one doesn't. A book that's already in a full place can be put or returned there again.
- A place's sweep gets `ERR full` if it reads over 1,000 ids, or if the books put there meanwhile would take the place over 1,000.
- A sweep whose place is removed gets `ERR no_place`, or `ERR stale` if it has been added again.
- `RETURN id place` gets `ERR bad`, and returns nothing, if no place could have that name.
