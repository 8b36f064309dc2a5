# Reviews
Each review describes the commit that it names. README.md has the limits that remain today.

## 2027-01-09, at 5ad2863
I read the code and its claims, and drove the built server over TCP. I found three bugs. None loses a loan or a return.

These showed nothing wrong:
- About 38,000 random histories of loans, thefts, misplaced books, check-ins and sweeps in pieces, compared with a model of one real shelf. They leave out pieces that share just one book, and don't judge a pass that began with a move list.
- Kills while eight callers were writing, a journal cut short, a second server through a link to the data, wrong tokens, and lines and sweeps that were cut off.
- Dewey, Library of Congress and fiction labels, and titles in other scripts.
- 200 shuffled shelves of 999 books, with sweeps that took 1,000 books from all of them. No request that I timed took a second.

Each case below starts on a fresh server with `SHELF A 100 | 199`, `SHELF B 200 | 299`, `PLACE cart`, the books `BOOK b1 101 | T1` to `BOOK b7 107 | T7`, and `BOOK c1 201 | C1`.

### Bugs, worst first
**1. With two scanners, a book that she has moved as told is called missing.**
1. Sweep A with `[ b1 c1 b2 b3 b4 b5 b6 b7 ]`. `REPORT A` says to move c1 to B.
2. Scanner 1 sends `SWEEP B` and `[`, and pauses. She moves c1 to B, behind that scanner.
3. A second later, scanner 2 sweeps A with `[ b1 b2 b3 b4 b5 b6 b7 ]`, which gets `OK scanned`.
4. Scanner 1 sends `]` and `DONE`. Ask for `MISSING`.

It should list nothing, and c1 should be `unscanned`. B's sweep began before A's, and NOTES.md says of such a book that "scans that began before the sweep that showed it gone don't count toward calling it missing". The program lists `missing c1 | 201 | C1`, while c1 stands in its proper place. It gives the right answer if any unrelated change, such as `BOOK z 900 | Z`, comes between steps 2 and 3.

**2. A shelf that's swept again in pieces, out of order, doesn't show its missing books, even after the sweep that should cure that.**
1. Sweep A with `[ b1 b2 b3 b4 b5 b6 b7 ]`. Send `BOOK b8 108 | T8`, for a book that never reaches the shelf.
2. Sweep A with `[ b1 b2 b3 b4`, then `b4 b5 b6 b7 ]`, then `b3 b4 b5`. Each gets `OK scanned`, and b8 is still `unscanned`.
3. Sweep A with `b2 b3 b4 b5 b6`. Ask for `MISSING`.

It should list `missing b8 | 108 | T8`. NOTES.md says that the spot where two pieces share one book, here b4, is only old "until a later sweep passes it with two books or an end on each side", as step 3 does. The program lists nothing, and shows A as `scanned` with no hint of which part to sweep. Without the sweep `b3 b4 b5`, step 3 does make b8 missing, so sweeping more made the answer worse.

README.md promises more than NOTES.md here: pieces may come "in any order" if they overlap by two books, as the middle piece does with each of the others. From left to right, the same three pieces make b8 missing after step 2.

**3. When the desk leaves one book of a partial sweep, `SHELVES` and `REPORT` disagree, and that book's `check-in` line goes.** This one is small.
1. Lend b1 and b2. Sweep A with `b1 b2`. `REPORT A` has a `check-in` line for each.
2. Send `RETURN b1`, `SHELVES`, `REPORT A` and `CHECKIN A`.

README.md says that a report's first line is "as in `SHELVES`". But `SHELVES` has `partial A`, and the report begins `unscanned A`. The report also has no line at all for b2, though b2 belongs on A and is on loan, and `CHECKIN A` gets `OK returned 0`. I'd expect `check-in b2` and `OK returned 1`, since nothing has happened to b2, and neither README.md nor NOTES.md says that a return makes the server forget a sweep.

### For the owner to decide
README.md or NOTES.md allows each of these. I tried them, and each could mislead her.
- **The sweep that ends first wins, even if its read is the older.** Scanner 1 reads b2 on A. She puts b2 on the cart, where scanner 2 reads it. Scanner 1 ends, and then scanner 2, and both get `OK scanned`. The cart's list is empty, b2 is `found` on A, and A's next scan calls it missing. That sits badly with rule 6, that a confirmed sweep is never lost. Should the later read win?
- **A move in the middle of a sweep can make a book missing.** With c1 on A's move list, begin a sweep of A. Scan B with another scanner, move c1 there, and finish A without it. c1 is `missing`. Rule 8 only covers moves between sweeps.
- **Correcting a call number can make a book missing.** Scan A, send `BOOK b3 204 | T3`, and scan B. b3 is `missing`, though it was last read on A and no report told her to move it. Should it get a `move` line instead?
- **A mistyped place is a plain return.** `RETURN b1 crat` gets `OK unplaced`, and A's next scan calls b1 missing while it's on the cart.
- **Two shelves' lists can leave a shelf out of order.** Sweep A with `[ b1 b4 b5 b2 ]`, and B with b3 on it. Both b2 and b3 are sent to "after b1", so following A's list and then B's gives `b1 b3 b2`.
- **Two books that a reader moves together fool a join.** `[ b1 b2 b3` and then `b2 b3 b7 ]` make b4, b5 and b6 missing, though nobody swept them.
- **Biographies under `92` also belong among the 000s.** With `SHELF gen 000 | 099` and `SHELF bio 92 A | 92 Z`, the shelving list sends `92 LIN` to gen, since 92 and 092 are the same number and gen's range begins first.
- **Changing a range drops the `check-in` lines.** Lend b2, scan A with it, and send `SHELF A 100 | 198`. `CHECKIN A` returns nothing, and b2 stays on loan until it's read again.

The open question in NOTES.md behaves as it says there, and only delays a `missing` by one scan.

## 2027-01-09, a second review, at 2fdcadd
I looked where the first one didn't: several shelves at once, passes after a move list or a change of range, the ways to write a number, and data from older releases. I found three more bugs, numbered on from those above. None loses a loan or a return, or calls a book missing that isn't.

These showed nothing wrong, apart from what's listed below:
- About 21,000 random histories with one scanner, three shelves whose ranges overlap and change, two places, and a librarian who follows her lists. They checked that no book is wrongly missing, that the lists are shortest, that `CHECKIN` ends the right loans, and that full passes find every stolen book. They let off a book that's out of place and hasn't been read there, and a join on books that a reader moved.
- About 5,000 passes after a move list, each made both in one go and in two pieces. The two differ in about one in twenty. NOTES.md allows the six that I read, where the listed book is still out of order with a neighbor.
- Data from four older builds, 60 histories each, which gave the same answers after the upgrade. An older build refuses data that it can't keep.
- Flipped bits in the data, files that were removed, and a write that fails.
- A sweep that took three minutes, 30,000 books sent on one connection, and 40 callers asking for `MISSING` at once.

Each case starts on a fresh server, set up as in the first review.

### Bugs, worst first
**4. After she corrects a shelf's range, that shelf can't be scanned in pieces, and each piece throws away the one before.**
1. Send `BOOK b8 108 | T8`, for a book that never reaches the shelf. Sweep A with `[ b1 b2 b3 b4 b5 b6 b7 ]`. The report has no moves.
2. Send `SHELF A 200 | 299` by mistake, and at once `SHELF A 100 | 199`.
3. Sweep A with `[ b1 b2 b3 b4 b5`, and then `b4 b5 b6 b7 ]`. Ask for `REPORT A`.

The second piece should get `OK scanned`, and the report should have `missing b8`. README.md says that pieces join if they overlap by two books, except "books that you've been told to move along that shelf", and no report has listed b4 or b5. The program replies `OK partial`, and the report has `partial A`, `swept b4 to ]` and `unscanned b8`, so the first piece is gone. Repeating the pass gives the same, and so do two pieces that share all seven books. It took a sweep of the whole shelf in one go to cure it, and nothing tells her that. With `SHELF A 100 | 198` as the mistake, step 3 works.

It needs no typing slip. Send `SHELF A 100 | 103` and scan A, so that b4 to b7 get `move … | no shelf`. Widen the range with `SHELF A 100 | 199`, and step 3 fails in the same way, though those moves were never along the shelf.

**5. A range that begins `500.00` doesn't hold the books at 500.**
1. Send `SHELF C 500.00 | 599.99`, as a sign on the shelf might have it.
2. Send `BOOK s1 500 BRY | S1`, `BOOK s2 500 SAG | S2` and `BOOK s3 510 EUC | S3`.
3. Sweep C with `[ s1 s3 ]`. Ask for `REPORT C` and `MISSING`.

There should be no move, and s2 should be missing, as with `SHELF C 500 | 599.99`. README.md says that call numbers are compared a number at a time, and 500.00 is the number 500. The program lists `move s1 | 500 BRY | S1 | no shelf` for a book that's in its proper place. s2 is in neither list, and `FIND` calls it `no-shelf`. In the same way, a shelf with `110.10 ADA` and then `110.1 ZIM` gets a needless move.

**6. If the desk lends a book between two pieces, where the pass was cut decides whether another book is missing.** This one is small. It breaks rule 7.
1. Add the books b8 to b11, as 108 to 111. Sweep A with `[ b1 b2 b3 b10 b4 b5 b6 b7 b8 b9 b11 ]`. The report says to move b10 after b9, and she does. A reader then leaves b1, b2 and b3 just after it.
2. Sweep A with `b8 b9 b10 b1 b2 b3 b11 ]`, send `LOAN b1`, and sweep A with `[ b4 b5 b6 b7 b8 b9`. The report now lists moves for just b2 and b3.
3. b10 is stolen. Sweep A with `[ b4 b5 b6 b7`, and then `b6 b7 b8 b9 b2 b3 b11 ]`. Send `FIND b10`.

It should be `missing`. Step 2 showed it back in order, with or without b1, and NOTES.md says that for an earlier piece, "in order" is judged by the whole scan. The program says `unscanned`. It says `missing` if step 2's pieces overlap at `b7 b8`, if they're one sweep, or if the loan comes after both.

### For the owner to decide
Nothing rules these out. I tried them, and each could mislead her.
- **An overlap can fail on moves that she hasn't seen.** Scan A with `[ b1 b2 b3 ]`. Later, sweep `[ b1 b5 b6 b7 b2 b3` and go straight on with `b2 b3 b4 ]`. The first piece put b2 and b3 on the move list, so A is `partial` and that piece is forgotten, though she never asked for a report. One random history met this.
- **Sweeping a book that has turned up at a shelf's end costs the shelf its scan.** After `[ b1 b2 b4 b5 b6 ]`, b3 and b7 are missing. She finds b7, shelves it and sweeps `b5 b6 b7 ]`. A is `partial`, and b3 is only `unscanned`. A short sweep from right to left costs the scan too.
- **Fetching a copy from a shelf that shares its range makes it missing.** Send `SHELF B 107 | 299`, scan A with b7 on it, and then B. B's report has `found b7 | 107 | T7 | on A`, just as for a book on the wrong shelf. If she fetches it and scans A, it's `missing`.
- **Cataloging an `unknown` book takes it off the cart.** Sweep the cart with `u1`, and send `BOOK u1 108 | U`. It's on no list for the cart, and A's next scan calls it missing.
- **A sweep under the wrong name is believed.** `SWEEP A` with B's reads, `[ c1 ]`, gets `OK scanned`, and all of A's books are missing until A is swept again.
- **Two kinds of label sort wrongly.** Dewey with a catalog record's slash puts `113/.6` before `113/.54`, though `113'.54` works. A label that's only an author mark puts `S64` before `S527`. Each gets a needless move.
- **Swapping the data folder for a copy while the server runs isn't always noticed at once.** In 13 of 40 tries the next `LOAN` got `OK`, and wasn't there after a restart on the copy. The others got `ERR down`.
