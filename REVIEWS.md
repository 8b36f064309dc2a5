# Reviews

## 2027-01-09, at 5ad2863
I read the code and its claims, and drove the built server over TCP. I found three bugs. None loses a loan or a return.

These showed nothing wrong:
- About 38,000 random histories of loans, thefts, misplaced books, check-ins and sweeps in pieces, compared with a model of one real shelf. They leave out pieces that share just one book, and don't judge a pass that began with a move list.
- Kills while eight callers were writing, a journal cut short, a second server through a link to the data, wrong tokens, and lines and sweeps that were cut off.
- Dewey, Library of Congress and fiction labels, and titles in other scripts.
- 200 shuffled shelves of 999 books, with sweeps that took 1,000 books from all of them. No request that I timed took a second.

Each case below starts on a fresh server with `SHELF A 100 | 199`, `SHELF B 200 | 299`, `PLACE cart`, the books `BOOK b1 101 | T1` to `BOOK b7 107 | T7`, and `BOOK c1 201 | C1`.

### Bugs, worst first
**1. With two scanners, a book that she has moved as told is called missing.**
1. Sweep A with `[ b1 c1 b2 b3 b4 b5 b6 b7 ]`. `REPORT A` says to move c1 to B.
2. Scanner 1 sends `SWEEP B` and `[`, and pauses. She moves c1 to B, behind that scanner.
3. A second later, scanner 2 sweeps A with `[ b1 b2 b3 b4 b5 b6 b7 ]`, which gets `OK scanned`.
4. Scanner 1 sends `]` and `DONE`. Ask for `MISSING`.

It should list nothing, and c1 should be `unscanned`. B's sweep began before A's, and NOTES.md says of such a book that "scans that began before the sweep that showed it gone don't count toward calling it missing". The program lists `missing c1 | 201 | C1`, while c1 stands in its proper place. It gives the right answer if any unrelated change, such as `BOOK z 900 | Z`, comes between steps 2 and 3.

**2. A shelf that's swept again in pieces, out of order, doesn't show its missing books, even after the sweep that should cure that.**
1. Sweep A with `[ b1 b2 b3 b4 b5 b6 b7 ]`. Send `BOOK b8 108 | T8`, for a book that never reaches the shelf.
2. Sweep A with `[ b1 b2 b3 b4`, then `b4 b5 b6 b7 ]`, then `b3 b4 b5`. Each gets `OK scanned`, and b8 is still `unscanned`.
3. Sweep A with `b2 b3 b4 b5 b6`. Ask for `MISSING`.

It should list `missing b8 | 108 | T8`. NOTES.md says that the spot where two pieces share one book, here b4, is only old "until a later sweep passes it with two books or an end on each side", as step 3 does. The program lists nothing, and shows A as `scanned` with no hint of which part to sweep. Without the sweep `b3 b4 b5`, step 3 does make b8 missing, so sweeping more made the answer worse.

README.md promises more than NOTES.md here: pieces may come "in any order" if they overlap by two books, as the middle piece does with each of the others. From left to right, the same three pieces make b8 missing after step 2.

**3. When the desk leaves one book of a partial sweep, `SHELVES` and `REPORT` disagree, and that book's `check-in` line goes.** This one is small.
1. Lend b1 and b2. Sweep A with `b1 b2`. `REPORT A` has a `check-in` line for each.
2. Send `RETURN b1`, `SHELVES`, `REPORT A` and `CHECKIN A`.

README.md says that a report's first line is "as in `SHELVES`". But `SHELVES` has `partial A`, and the report begins `unscanned A`. The report also has no line at all for b2, though b2 belongs on A and is on loan, and `CHECKIN A` gets `OK returned 0`. I'd expect `check-in b2` and `OK returned 1`, since nothing has happened to b2, and neither README.md nor NOTES.md says that a return makes the server forget a sweep.

### For the owner to decide
README.md or NOTES.md allows each of these. I tried them, and each could mislead her.
- **The sweep that ends first wins, even if its read is the older.** Scanner 1 reads b2 on A. She puts b2 on the cart, where scanner 2 reads it. Scanner 1 ends, and then scanner 2, and both get `OK scanned`. The cart's list is empty, b2 is `found` on A, and A's next scan calls it missing. That sits badly with rule 6, that a confirmed sweep is never lost. Should the later read win?
- **A move in the middle of a sweep can make a book missing.** With c1 on A's move list, begin a sweep of A. Scan B with another scanner, move c1 there, and finish A without it. c1 is `missing`. Rule 8 only covers moves between sweeps.
- **Correcting a call number can make a book missing.** Scan A, send `BOOK b3 204 | T3`, and scan B. b3 is `missing`, though it was last read on A and no report told her to move it. Should it get a `move` line instead?
- **A mistyped place is a plain return.** `RETURN b1 crat` gets `OK unplaced`, and A's next scan calls b1 missing while it's on the cart.
- **Two shelves' lists can leave a shelf out of order.** Sweep A with `[ b1 b4 b5 b2 ]`, and B with b3 on it. Both b2 and b3 are sent to "after b1", so following A's list and then B's gives `b1 b3 b2`.
- **Two books that a reader moves together fool a join.** `[ b1 b2 b3` and then `b2 b3 b7 ]` make b4, b5 and b6 missing, though nobody swept them.
- **Biographies under `92` also belong among the 000s.** With `SHELF gen 000 | 099` and `SHELF bio 92 A | 92 Z`, the shelving list sends `92 LIN` to gen, since 92 and 092 are the same number and gen's range begins first.
- **Changing a range drops the `check-in` lines.** Lend b2, scan A with it, and send `SHELF A 100 | 198`. `CHECKIN A` returns nothing, and b2 stays on loan until it's read again.

The open question in NOTES.md behaves as it says there, and only delays a `missing` by one scan.
