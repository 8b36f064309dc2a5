# Notes

## Open questions
- **When has a book's proper place been scanned?** The spec doesn't say. Having read a book on each side of it isn't enough, since one misplaced book at the end of a sweep would make everything up to its call number look scanned. So each shelf is given a range of call numbers, the scanner reads a mark at each end of it, and a place counts as scanned once the sweeps join up from one end to the other.
- **How long does reshelving take?** The spec doesn't say, so there's no period of grace. A book that's still on the returns trolley when its shelf is scanned seems missing, until a scanner or the desk next reads it.
- **Is it enough to keep rules 2 to 5 for a shelf as it was swept?** If a reader moves two books from where one sweep ended to where the next begins, the reads are just those of a shelf whose books in between were stolen, so those seem missing until it's swept again.
- **Does rule 4 cover several lists at once?** It's taken to be about one. Each move list is worked out by itself, so if two shelves' lists send books to the same spot, they may end up out of order there, which the next scan shows.

## Rules that must always hold
1. A book that's on loan is never called missing.
2. A book is never called missing before its proper place has been scanned. A scan from before it was returned, cataloged or last read doesn't count.
3. I'm never asked to move more books than a scanned shelf needs, and never to swap copies with equal call numbers.
4. When I've made the moves on the list, the shelf is in order.
5. Overlapping sweeps and repeated reads never count a book twice, and never pass over a part of the shelf that I didn't sweep.
6. A loan, a return or a sweep that the server has confirmed is never lost.

## Other rules
- Shelves' ranges may overlap, as when copies run over from one to the next. Such a book may stand on either. One that's on neither is sent to the shelf whose range begins first.
- A book that's in no shelf's range is never called missing.
- Changing a shelf's range or removing it forgets its scan, and those of the shelves that overlapped its old range. A sweep that's under way on one of them gets `ERR stale`.
- A loan, a return or a new call number takes a book off its shelf until it's next read. A scan never ends a loan.
- A read is ignored if the desk, or a sweep that ends first, accounts for that book between the read and `DONE`.
- The desk is always believed, so lending a book that's on loan, or returning one that isn't, is accepted.
- A book stays `found` where it was last read until that shelf has been scanned from end to end without it.
- If that book has been on the move list since it was read, scans that began before the sweep that showed it gone don't count toward calling it missing, since it may have been moved after them.
- A sweep that meets an earlier one only at books that were to be moved along that shelf contradicts it, so the earlier one is forgotten.
- On a shelf that's swept again in pieces, two pieces that share only one book leave that spot as old as the scan before, until a later sweep passes it with two books or an end on each side.
- A sweep gets `ERR full` if the shelf's unjoined sweeps would hold over 1,000 books, or over 2,000 would be `found` on it. A sweep of the whole shelf clears both.
- `DONE` can't be a book's id.
