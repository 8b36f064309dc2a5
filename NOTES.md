# Notes

## Open questions
- **Should zeros at the end of an author mark count?** The ticket on zeros only speaks of the digits after a number's point. But README.md calls an author mark's digits a decimal, so rule 14 covers them, and `B20` sorts as `B2` does.

## Rules that must always hold
1. A book that's on loan is never called missing.
2. A book is never called missing before its proper place has been scanned. A scan from before it was returned, cataloged or last read doesn't count.
3. I'm never asked to move more books than a scanned shelf needs, and never to swap copies with equal call numbers.
4. When I've made the moves on one shelf's list, that shelf is in order.
5. Overlapping sweeps and repeated reads never count a book twice, and never pass over a part of the shelf that I didn't sweep.
6. A loan, a return or a sweep that the server has confirmed is never lost.
7. Once a pass has shown a book back in order, its having been on a list makes no difference to any later answer, however that pass was cut into pieces.
8. Following a report never makes a book seem missing, with one scanner or two. Moves along a shelf may be made at once or one at a time, between that shelf's sweeps. The owner has left one exception, which is fetching a copy from a shelf whose range holds it too.
9. A book is never called missing while it's set aside, or because of a scan that began before it was known to have left its place.
10. A book is in one place or on one shelf at most, and a confirmed change to a place is never lost.
11. A book that's gone from a place is called missing once I've swept that place and then scanned all the shelves that it belongs on.
12. `CHECKIN` ends the loans that the report lists as `check-in`, and no others.
13. `CHECKIN` takes no book off its shelf or out of its place, and costs no shelf its scan.
14. Two ways to write one decimal sort alike.
15. `SHELVES` and a shelf's report always agree.

## Other rules
- A saved range that runs backward once its zeros are ignored, such as `1.1 Z | 1.10 A`, holds no book.
- Shelves' ranges may overlap, as when copies run over from one to the next. Such a book may stand on either. One that's on neither is sent to the shelf whose range begins first.
- A book that's in no shelf's range is never called missing.
- Changing a shelf's range or removing it forgets its scan, and those of the shelves that overlapped its old range. A sweep that's under way on one of them gets `ERR stale`.
- A loan, a `RETURN`, a new call number or being set aside takes a book off its shelf until it's next read there. A scan never ends a loan.
- A read is ignored if the desk, or a sweep that ends first, accounts for that book between the read and `DONE`. `PUT` counts as that, and so does removing the shelf where it was `found`. A shelf's sweep that's left with fewer than two reads gets `ERR stale`.
- `CHECKIN` doesn't account for a book, since nobody has it in their hands. A sweep that's under way goes on, and decides where the book is as it would for any other.
- A check-in is a return for rule 2, so a scan from before `CHECKIN` doesn't count toward calling one of its books missing.
- A lent book has a `check-in` line on the shelf where it would be `found` if it weren't on loan. Those whose sweeps have been forgotten come after the rest, in call number order.
- A shelf stays `partial` even if the desk takes so many of its books that it has no `swept` line.
- A book is `unknown` if it wasn't in the catalog when it was read. It's listed until a sweep passes its place without it, except while its id is in the catalog.
- The desk is always believed, so lending a book that's on loan, or returning one that isn't, is accepted.
- A book stays `found` where it was last read until a sweep shows it gone from a `scanned` shelf that had it, or the whole shelf has been swept without it since that read.
- If she may have moved that book as a report told her, scans that began before the sweep that showed it gone don't count toward calling it missing. That covers a book that has been on the move list, or left on the wrong shelf by a change of range, until it's read on another shelf or its move is over.
- If a report may have had her take it to another shelf, any other shelf's scan only counts if it began after that sweep had ended. That covers a book that's outside its shelf's range, or that was until a change of range and hasn't been in a whole scan there since.
- A move is over once a later sweep has read the book in order and the shelf is then `scanned`, with the book not on the new list. The sweep that gets `OK scanned` ends the move of any book that it reads and leaves off the list.
- For an earlier piece, "in order" is judged by the whole scan. A book that's out of order with the listed one counts against it, unless that book is also out of order with one that stays and wasn't listed. Nor was it read in order if it only became so when others left the shelf afterward.
- In data saved before that was recorded, a listed book is taken to have been read since it was listed, and is judged by its shelf's scan at the next sweep that finds or leaves the shelf `scanned`.
- A sweep that overlaps an earlier one by two or more books, all of which were to be moved along that shelf, contradicts it, so the earlier one is forgotten. A change of range doesn't end such a move, and a book that was merely outside the range never counts as one. In older data it may, once the range holds it, until a pass has shown it in order.
- On a shelf that's swept again in pieces, two pieces that share only one book leave that spot as old as the scan before, until a sweep reads that book with both of its neighbors. In older data that time may have spread to the books beside it, until the next pass.
- A sweep gets `ERR full` if the shelf's unjoined sweeps would hold over 1,000 books, or over 2,000 would be `found` on it. A sweep of the whole shelf clears both.
- `DONE` can't be a book's id.
- Removing a place, or sweeping a place or a shelf without a book, doesn't account for that book. So a read of it in a sweep that's under way elsewhere still counts.
- A new call number in the middle of a place's sweep doesn't put a book there. One that was already there stays just if the sweep reads it, before or after.
- A lent book that was read at a place takes up room there, and an `unknown` one doesn't. A book that's already in a full place can be put or returned there again.
- A place's sweep gets `ERR full` if it reads over 1,000 ids, or if the books put there meanwhile would take the place over 1,000.
- `SWEEP`, `REPORT`, `CHECKIN` and `REMOVE` get `ERR no_shelf` for a name that's neither a shelf's nor a place's. A sweep whose place is removed gets `ERR no_place`, or `ERR stale` if it has been added again.
- `RETURN id place` gets `ERR bad`, and returns nothing, if no place could have that name.
