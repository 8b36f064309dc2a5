# Reading the Library Shelves

A TCP server that collects a librarian's shelf scans, and the desk's loans and returns. It tells her the fewest books to move, where each belongs, and which books seem truly missing and which are just set aside, or on shelves that she hasn't scanned yet.

    stet build
    tmp/main --listen 127.0.0.1:7070 --data data

In another terminal, set up two shelves, lend a book, and scan the first shelf in two sweeps:

    exec 3<> /dev/tcp/127.0.0.1/7070   # in bash
    printf '%s\n' 'SHELF A1 500 | 599' 'SHELF A2 600 | 699' \
      'BOOK b1 510 EUC | Elements' 'BOOK b2 520 SAG | Cosmos' 'BOOK b3 530 FEY | Six Easy Pieces' \
      'BOOK b4 576.8 DAR | On the Origin of Species' 'BOOK b5 577 CAR | Silent Spring' \
      'BOOK b6 598 MAC | H is for Hawk' 'BOOK b7 641.5 NOS | Salt, Fat, Acid, Heat' 'LOAN b3' \
      'SWEEP A1' [ b6 b1 b1 b2 DONE \
      'SWEEP A1' b1 b2 b5 ] DONE \
      'REPORT A1' 'FIND b7' >&3
    head -n 21 <&3 | tail -n 7

That prints:

    OK 4
    scanned A1 | 500 | 599
    move b6 | 598 MAC | H is for Hawk | to A1 after b5 | 577 CAR | Silent Spring
    on-loan b3 | 530 FEY | Six Easy Pieces
    missing b4 | 576.8 DAR | On the Origin of Species
    OK 1
    unscanned b7 | 641.5 NOS | Salt, Fat, Acid, Heat

Now a day with the returns trolley. In the morning, one book comes back and another goes on display. She scans the shelf, where neither is called missing, and asks for her shelving list. Once she has emptied the trolley, she sweeps it with no reads:

    printf '%s\n' 'PLACE trolley' 'PLACE display' 'RETURN b3 trolley' 'PUT b6 display' \
      'SWEEP A1' [ b1 b2 b4 b5 ] DONE 'REPORT A1' 'REPORT trolley' \
      'SWEEP trolley' DONE 'FIND b3' >&3
    head -n 17 <&3 | tail -n 11

That prints the following, and b3 is `found` once a sweep reads it on its shelf:

    OK 3
    scanned A1 | 500 | 599
    aside b3 | 530 FEY | Six Easy Pieces | at trolley
    aside b6 | 598 MAC | H is for Hawk | at display
    OK 2
    place trolley | 1
    here b3 | 530 FEY | Six Easy Pieces | for A1
    OK
    OK scanned
    OK 1
    unscanned b3 | 530 FEY | Six Easy Pieces

Now the book drop. Two books go out and come back through it. She empties it onto the trolley, sweeps that, and checks them both in with one command:

    printf '%s\n' 'LOAN b1' 'LOAN b5' 'SWEEP trolley' b5 b1 DONE \
      'REPORT trolley' 'CHECKIN trolley' 'REPORT trolley' >&3
    head -n 13 <&3 | tail -n 9

That prints:

    OK 3
    place trolley | 0
    check-in b5 | 577 CAR | Silent Spring
    check-in b1 | 510 EUC | Elements
    OK returned 2
    OK 3
    place trolley | 2
    here b1 | 510 EUC | Elements | for A1
    here b5 | 577 CAR | Silent Spring | for A1

To listen where other machines can connect, set `TOKENS=desk:TOKEN,scanner:TOKEN`, with tokens from `openssl rand -hex 16`. Each connection then begins with the line `TOKEN token`. Any token may do everything, and nothing is encrypted, so keep it on the staff's own network.

## The protocol
A request is one line. The reply is `OK` or `ERR word`, and a listing is `OK n` followed by n lines.

| Request | What it does |
|-|-|
| `BOOK id call number \| title` | Adds a copy to the catalog, or corrects its entry |
| `WITHDRAW id` | Removes it |
| `LOAN id`, `RETURN id` | Records a loan or a return, even if the book is already on loan or already back |
| `PUT id place` | Sets a book aside, unless it's on loan |
| `RETURN id place` | Records a return and sets the book aside. If the place is full or doesn't exist, it's a plain return, and gets `OK unplaced` |
| `CHECKIN name` | Returns every book that a shelf's or a place's report lists as `check-in`, leaves them where they are, and gets `OK returned n` |
| `SHELF name first \| last` | Adds a shelf or changes its range, which runs from `first` through every call number that begins with `last` |
| `PLACE name` | Adds a place, such as the trolley, a display or the repair shelf |
| `REMOVE name` | Removes a shelf or a place |
| `SWEEP name` | Begins a sweep of either |
| `REPORT name` | Lists what to do about one shelf or place |
| `MISSING` | Lists every book that seems missing |
| `SHELVES` | Lists each shelf as `unscanned`, `partial` or `scanned` |
| `PLACES` | Lists each place as `place name \| n`, where n books are `aside` there |
| `FIND id` | Lists one book as `on-loan`, `found`, `aside`, `missing`, `unscanned` or `no-shelf` |

Ids and names have up to 32 letters, digits, dots, dashes and underscores. `DONE` can't be an id, and a shelf and a place can't share a name. A call number has up to 64 ASCII characters and a title 300 bytes, and neither may have a `|`. There's room for 200,000 books, 5,000 shelves and 100 places, with 1,000 books on a shelf or in a place.

The error words are in src/rejection.stet, apart from `token`, `long` (a line over 1,024 bytes), `busy` (try again) and `down` (the change may or may not have been saved). `SWEEP`, `REPORT`, `CHECKIN` and `REMOVE` get `ERR no_shelf` for a name that's neither a shelf's nor a place's. The server closes the connection after `unknown`, `token`, `long`, `down` or a refused read, and after ten minutes of silence. Any change but a sweep is safe to send again, though `CHECKIN` goes by the report as it is then.

### Sweeps
After `SWEEP`, the scanner sends one read on each line as it goes, from left to right, and then `DONE`. Reads get no reply, and `DONE` gets `OK scanned` or `OK partial`. A read is a book's id, or `[` or `]` from a sticker at the shelf's left or right end. Only the first read of each counts. A sweep needs two different reads, and is dropped if it's cut off. It's taken to happen as it's sent, so sweep again instead of replaying a stored one. Sweep again after `ERR stale` too. If two sweeps of one shelf are under way at once, the one that ends second gets that. So does one whose shelf loses its scan to a change of range.

A shelf can be swept in pieces, in any order. **Overlap them by at least two books.** One isn't enough, since it may have been moved in between, and nor are books that you've been told to move along that shelf, unless the overlap goes on to another. Those are as good as any again once they've been read in order, by any piece, and the shelf is `scanned`. If two pieces share just one book, sweep that book with its two neighbors. If a sweep contradicts an earlier one, the earlier one is forgotten.

**If you skip a book and back up for it,** it seems out of order, since only first reads count. Finish the sweep, and then sweep that spot again, from two books before the ones that were read out of turn to two books after them. The shelf keeps its scan, and the needless move goes. Use books that were in that scan and aren't on the move list, and an end's sticker can be one of the two. If the shelf's first or last book was read out of turn, there aren't two on that side, so sweep the whole shelf again.

### A shelf's report
| Line | Meaning |
|-|-|
| `scanned A1 \| first \| last` | The first line, as in `SHELVES` |
| `swept b1 to b9` | A part that's done, on a `partial` shelf |
| `move BOOK \| to A1 after BOOK` | Put it just to the right of that one. The destination may also be `to A1 at left end`, just `to A2` if that shelf isn't scanned, or `no shelf` |
| `check-in BOOK` | It was last read here but is still on loan, so send `CHECKIN`. It's then `found` where it was read, and may need moving |
| `unknown id` | Take it to the desk, since it isn't in the catalog |
| `missing BOOK`, `unscanned BOOK`, `on-loan BOOK`, `found BOOK \| on A2`, `aside BOOK \| at trolley` | It belongs here and wasn't read here |

`BOOK` stands for `id | call number | title`. Make the moves in the order listed. You can sweep between them, and carry a book to another shelf even while either is being swept. But once a sweep gets `OK scanned`, or you've checked books in there, ask for the report again. Skip a move if the book is already in order, as it may be after others have been lent, since a sweep that reads it there counts the move as made. Until a shelf is `scanned`, only the books from other shelves are listed, since the fewest moves for a part may be too many for the whole.

A book is `missing` when it isn't on loan, set aside or found anywhere, and every shelf whose range holds it has been swept from end to end, in one go or in pieces, since it was last read, returned or cataloged, or left a place. If a report may have had you take it to another shelf, that shelf's scan has to begin after the sweep that showed it gone has ended. There's no period of grace after a plain return, so return a book to the trolley, or it seems missing if its shelf is scanned first.

### Places
A place holds books in no order, and has no range. A book is set aside there by `PUT`, by `RETURN id place` or by being read there, and leaves its shelf as a lent one does. It leaves the place when it's lent, plainly returned, withdrawn, put elsewhere or read elsewhere, or when the place is removed. A new call number leaves it there.

**A book that's taken from a place stays `aside` until the place is swept,** unless the desk or a scanner meets it first. So sweep the trolley once you've emptied it, and the others now and then. A book that has gone is then `unscanned`, and is `missing` once every shelf that it belongs on has been scanned by sweeps that began after that.

A sweep of a place always covers all of it, in any order, and gets `OK scanned`. No reads at all says that it's empty, and a `[` or `]` gets `ERR bad`. Each book that's read is now there, though a loan still stands. Any other has left, unless it was put there after the sweep began. Repeated reads, a sweep that's cut off and two at once are treated as on a shelf.

A place's report is a shelving list:

| Line | Meaning |
|-|-|
| `place trolley \| n` | The first line, as in `PLACES` |
| `here BOOK \| for A1`, `here BOOK \| no shelf` | It's aside here, and goes to that shelf. These are in call number order, and then in byte order of id |
| `check-in BOOK`, `unknown id` | `CHECKIN` puts a lent one on the list above, and an unknown one goes to the desk. These come last, in the order read |

### Call number order
Call numbers are compared a word or a number at a time, ignoring case and punctuation, and numbers come before words. That suits Dewey (`92` < `510.12` < `510.2 ADA`), Library of Congress (`QA9` < `QA76 .B123` < `QA76 .B23`) and labels such as `FIC AUS`. Digits right after the letters of an author mark are a decimal, so write volumes as `v.2` and `v.10`, and a class after a prefix as `REF QA 76`.

Zeros at the end of a decimal make no difference to its order, so `500.00` is `500`, though labels are shown as written. In a range's last call number they still set how far it reaches: `510.10` takes in `510.1 ZIM` and `510.105`, and not `510.11`.

## Limits, and what to do about them
**A book can seem missing when it isn't.** Sweeping the shelf or place where it stands puts that right.
- A book that's moved along its shelf during a sweep may end up behind the scanner. Make those moves between sweeps.
- If two sweeps that are under way both read a book, the one that ends first wins, even if its read is the older. Finish a sweep before you carry off a book that it has read, or sweep the book's new shelf or place again.
- A `found` line may name a shelf whose range holds the book too. Leave that copy where it is, or sweep it on its new shelf once you've fetched it.
- A new call number takes a book off its shelf, with no `move` line. Fetch it as you correct it, and `PUT` it on the trolley.
- A return to a mistyped place is a plain return. After `OK unplaced`, send `PUT`.
- Cataloging an `unknown` book doesn't put it in the place where it was read. Send `PUT`, or sweep that place again.
- A sweep under the wrong shelf's name is believed. Sweep both shelves again.
- Two books that a reader moves together, from just where one sweep ended to just where the next begins, fool the join, and the books in between seem missing. Sweep the shelf in one go.

**A shelf can need more sweeping than you'd expect.**
- An overlap fails if its books have just come onto the move list, even if you haven't asked for the report. If the last piece gets `OK partial`, sweep what the `swept` lines leave out, with a longer overlap.
- A short sweep of a book that has turned up at a shelf's end costs the shelf its scan, and so does one from right to left. Sweep the whole shelf, from the left.
- If the desk lends a book between two pieces of a pass, a book that you've put back in order may still count as due to be moved. If it's then stolen, it's `unscanned` until one more pass.

**A list can put a book in the wrong spot.**
- Each shelf's list is worked out by itself, so two that send books to one spot may leave them out of order. Scan that shelf again afterward.
- Biographies under `92` also belong among the 000s, since 92 is 092. Catalog them as `B LIN`.
- A catalog record's slash splits a Dewey number, so write `113/.6` as `113.6`. A label that's only an author mark is read as a class, which puts `S64` before `S527`, so write `FIC S64`.

**Saved data needs care.** Stop the server before you swap its data folder for a copy, or the next change may get `OK` and not be in the copy. Take a backup before an upgrade too, since an older release can't open what this one has saved.

## What's proved
These rules are about the server's records. A shelf's *scan* is what it has saved from that shelf's sweeps. Time is counted in saved changes, so two sweeps that begin with no change saved between them count as beginning together.

**Missing books**
- No reply calls a book missing while it's on loan, set aside or found on a shelf, or if it belongs on no shelf.
- A book isn't called missing until every shelf that it belongs on counts as swept from end to end since it was last read, lent, returned, checked in, set aside, added or relabeled, or left a place.
- When a sweep shows a book gone from a shelf whose range doesn't hold it, no other shelf's scan counts against it unless it began after that sweep ended. The same goes for a book that's recorded as having crossed that range when it changed.
- Lending a book, returning it with `RETURN`, setting it aside or giving it a new call number takes it off its shelf.
- Only `LOAN` starts a loan, and only `RETURN`, `CHECKIN` or `WITHDRAW` ends one. A well-formed `LOAN` or `RETURN` is never rejected for a book in the catalog.

**Sweeps**
- A spot on a shelf only counts as swept if one sweep read a book or a sticker on one side of it, and next read one on the other. It never counts as swept later than that sweep began. This takes each book to stay on its side of the spot, which is why a reader who moves two can fool a join.
- One shared book never joins two sweeps. A join only puts a book between two neighbors if one of the parts being joined had all three side by side, at least as recently.
- Changing a shelf's range or removing it forgets its scan, and the scans of all shelves that shared its old range. A sweep that was under way on any of them is refused.
- Once a sweep is saved, any other that was under way on that shelf or place is refused.
- A shelf's report begins with the line that `SHELVES` has for it.
- A sweep keeps its reads in the order they came, without the repeats. Joining sweeps never counts a book twice.

**Places**
- A book is in one place or on one shelf at most, and no name is both a shelf's and a place's.
- After an accepted `PUT`, or a `RETURN id place` that doesn't get `OK unplaced`, the book is in that place. It only leaves if it's lent, returned, withdrawn, put elsewhere or read elsewhere, or if the place is removed or swept without it.
- After a place's sweep, each cataloged book that it read is there, unless the read was out of date. A book that was there before the sweep began, and wasn't read, has left as of `DONE`. No other book's place changes, nor any loan. A read goes out of date when, for instance, the desk handles the book, or another sweep that read it ends first, even one that read it earlier.
- Adding, sweeping or removing a place costs no shelf its scan.

**Checking in**
- `CHECKIN` is accepted for any shelf or place. It ends the loans of the books that its report would give a `check-in` line, and no others. On a shelf, those are just the lent books that are recorded as being there, whatever has become of their sweeps.
- It leaves every book on its shelf or in its place, and changes no shelf's or place's scan.

**Moves**
- On a `scanned` shelf, making the listed moves in order leaves just the books that belong there, in order, and no shorter list could. So a shelf that's in order gets no moves, however its equal call numbers stand. This goes by the scan, without the books that have left since, are on loan or are unknown.
- Each move gets its own line, in that order. A move along the shelf says where the book goes, and a `move` line only sends a book to a shelf whose range holds it.
- Once a book is recorded as out of order at its last read, the server expects that she may move it along the shelf, even if its `move` line has gone. No sweep ends that, unless it reads the book or takes it off that shelf's record.
- The rule for whether listed books are back in order accepts them all if the whole shelf is in order. It never accepts one that still has to get past a book of that shelf which is in order with all the unlisted ones.

**Saving**
- A command, or a sweep's `DONE`, only gets its `OK` after the change has been made and the store has accepted it. The server makes changes in no other way.

The proofs take the store's word for what it does. The seven rules in src/state_rules.stet are proved for every request, and also checked at each save. Some proofs rely on `is_valid` there, which is proved of a new store and of every change, but isn't checked of the data on disk.

## What's only tested
- The order of call numbers, however their decimals are written, and which range holds one. The claims rely on the code for both.
- That older data opens with its call numbers in today's order, which test/older_data.py checks.
- Parsing requests, giving each sweep and read its time, the wording of replies and putting a report's parts together.
- That a shelf's scan has all the books that were read there, in the order read. The proved move list is only as right as that scan.
- That a book which really is missing gets listed. The rule for one book is proved, given when each shelf was last swept from end to end. But it's only tested that sweeping a shelf again brings that time forward, with the pieces in any order, and that `MISSING` and a report go through every book.
- That a good sweep is accepted, that overlapping sweeps do join, whatever ranges the shelf has had, and that the desk doesn't undo a scan.
- That a book is `found` while it stands where it was read, and stops being so once its shelf is scanned without it.
- That following the move list, or fetching a book from the wrong shelf, never makes a book seem missing or fools a join, with one scanner or two, apart from the limits above.
- That a move is over once a pass has shown the book back in order, however the pass was cut, and that a book is recorded as out of order, or as having crossed a range, when it should be.
- That a book from another shelf is sent to one if it has one, its exact place there, and the list for a `partial` shelf.
- That a `PUT`, a return to a place or a place's sweep is accepted just when it should be, the limits on places, and what `PLACES` and a shelving list say.
- That a book that's gone from a place is in the end listed as missing, which takes several of the steps above.
- The number in `CHECKIN`'s reply, that just the lent books that were read at a place get a `check-in` line there, and that they're then treated like any others.
- That confirmed changes survive a crash or a power failure.

src/reports.tests checks the reports after every event in a simulated library. There the desk acts during sweeps, books are relabeled, withdrawn and stolen, ranges change, places are filled, swept and removed, readers misplace any book, and the librarian uses two scanners, checks books in, fetches books and follows her lists, at once or a move at a time, and carries books from shelf to shelf in the middle of sweeps. It lets off a shelf where a sweep began or ended on two moved books, at least one of them by a reader, until that shelf is swept in one go. test/largest.py runs the built server at its limits, where it takes about 300 MB and `MISSING` takes a few seconds. With the longest call numbers that can be 20 seconds, and each `MISSING` that lists the whole catalog holds about 150 MB more.
