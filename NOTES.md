# Notes

## Open questions
- **When has a book's proper place been scanned?** The spec doesn't say. Having read a book on each side of it isn't enough, since one misplaced book at the end of a sweep would make everything up to its call number look scanned. So each shelf is given a range of call numbers, the scanner reads a mark at each end of it, and a place counts as scanned once the sweeps join up from one end to the other.
- **How long does reshelving take?** The spec doesn't say, so there's no period of grace. A book that's still on the returns trolley when its shelf is scanned seems missing, until a scanner or the desk next reads it. The alternative is to wait a set time after a return, or for a second scan.
- **Is it enough to keep rules 2 to 5 for a shelf as it was swept?** If a reader moves two books from where one sweep ended to where the next begins, the reads are just those of a shelf whose books in between were stolen, so those seem missing until it's swept again. The alternative is to call a book missing only after its shelf is swept in one go.
- **Does rule 4 cover several lists at once?** It's taken to be about one. Each move list is worked out by itself, so if two shelves' lists send books to the same spot, they may end up out of order there, which the next scan shows. The alternative is to give a book from another shelf no exact place, and leave her to find it by its call number.
- **May two scanners sweep one shelf at the same time?** There's only one librarian, so the sweep that ends second is refused and has to be made again. Accepting it where the two agree would need a change to the saved data.
- **Are there Library of Congress numbers with a prefix?** In `REF QA76`, the `QA76` is taken for an author mark, as the `B23` of `FIC B23` is, so it sorts before `REF QA9`. Written as `REF QA 76`, it sorts properly. The alternative is a list of the library's prefixes.

## Rules that must always hold
1. A book that's on loan is never called missing.
2. A book is never called missing before its proper place has been scanned. A scan from before it was returned, cataloged or last read doesn't count.
3. I'm never asked to move more books than a scanned shelf needs, and never to swap copies with equal call numbers.
4. When I've made the moves on the list, the shelf is in order.
5. Overlapping sweeps and repeated reads never count a book twice, and never pass over a part of the shelf that I didn't sweep.
6. A loan, a return or a sweep that the server has confirmed is never lost.

## Other rules
- Shelves' ranges may overlap, as when copies run over from one to the next. Such a book may stand on either. One that's on neither is sent to the shelf whose range begins first.
- A book that's in no shelf's range is never called missing.
- Changing a shelf's range or removing it forgets its scan, and those of the shelves that overlapped its old range. A sweep that's under way on one of them gets `ERR stale`.
- A loan, a return or a new call number takes a book off its shelf until it's next read. A scan never ends a loan.
- A read is ignored if the desk, or a sweep that ends first, accounts for that book between the read and `DONE`. Removing the shelf where it was `found` counts as that too. A sweep that's left with fewer than two reads gets `ERR stale`.
- A book is `unknown` if it wasn't in the catalog when it was read. It's listed until a sweep passes its place without it, except while its id is in the catalog.
- The desk is always believed, so lending a book that's on loan, or returning one that isn't, is accepted.
- A book stays `found` where it was last read until a sweep shows it gone from a `scanned` shelf that had it, or the whole shelf has been swept without it since that read.
- If she may have moved that book as a report told her, scans that began before the sweep that showed it gone don't count toward calling it missing. That covers a book that has been on the move list, or left on the wrong shelf by a change of range, until it's read on another shelf or by a sweep that gets `OK scanned`.
- A sweep that meets an earlier one only at books that were to be moved along that shelf contradicts it, so the earlier one is forgotten.
- On a shelf that's swept again in pieces, two pieces that share only one book leave that spot as old as the scan before, until a later sweep passes it with two books or an end on each side.
- A sweep gets `ERR full` if the shelf's unjoined sweeps would hold over 1,000 books, or over 2,000 would be `found` on it. A sweep of the whole shelf clears both.
- `DONE` can't be a book's id.
