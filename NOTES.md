# Notes

## Open questions
- **When has a book's proper place been scanned?** The spec doesn't say. Having read a book on each side of it isn't enough, since one misplaced book at the end of a sweep would make everything up to its call number look scanned. So each shelf is given a range of call numbers, the scanner reads a mark at each end of it, and a place counts as scanned once the sweeps join up from one end to the other.
- **How long does reshelving take?** The spec doesn't say, so there's no period of grace. A book that's still on the returns trolley when its shelf is scanned seems missing, until a scanner or the desk next reads it.

## Rules that must always hold
1. A book that's on loan is never called missing.
2. A book is never called missing before its proper place has been scanned. A scan from before it was returned, cataloged or last read doesn't count.
3. I'm never asked to move more books than a scanned shelf needs, and never to swap copies with equal call numbers.
4. When I've made the moves on the list, the shelf is in order.
5. Overlapping sweeps and repeated reads never count a book twice, and never pass over a part of the shelf that I didn't sweep.
6. A loan, a return or a sweep that the server has confirmed is never lost.
