# Reading the Library Shelves

A TCP server that collects a librarian's shelf scans, and the desk's loans and returns. It tells her the fewest books to move, where each belongs, and which books seem truly missing and which are just on shelves that she hasn't scanned yet.

    stet build
    tmp/main --listen 127.0.0.1:7070 --data data

In another terminal, set up two shelves, lend a book, and scan the first shelf in two sweeps:

    exec 3<> /dev/tcp/127.0.0.1/7070   # in bash
    printf '%s\n' 'SHELF A1 500 | 599' 'SHELF A2 600 | 699' \
      'BOOK b1 510 EUC | Elements' 'BOOK b2 520 SAG | Cosmos' 'BOOK b3 530 FEY | Six Easy Pieces' \
      'BOOK b4 576.8 DAR | On the Origin of Species' 'BOOK b5 577 CAR | Silent Spring' \
      'BOOK b6 598 MAC | H is for Hawk' 'BOOK b7 641.5 NOS | Salt, Fat, Acid, Heat' 'LOAN b3' \
      'SWEEP A1' [ b6 b1 b1 b2 DONE \
      'SWEEP A1' b1 b2 b5 ] DONE \
      'REPORT A1' 'FIND b7' >&3
    head -n 21 <&3 | tail -n 7

That prints:

    OK 4
    scanned A1 | 500 | 599
    move b6 | 598 MAC | H is for Hawk | to A1 after b5 | 577 CAR | Silent Spring
    on-loan b3 | 530 FEY | Six Easy Pieces
    missing b4 | 576.8 DAR | On the Origin of Species
    OK 1
    unscanned b7 | 641.5 NOS | Salt, Fat, Acid, Heat

To listen where other machines can connect, set `TOKENS=desk:TOKEN,scanner:TOKEN`, with tokens from `openssl rand -hex 16`. Each connection then begins with the line `TOKEN token`. Any token may do everything, and nothing is encrypted, so keep it on the staff's own network.

## The protocol
A request is one line. The reply is `OK` or `ERR word`, and a listing is `OK n` followed by n lines.

| Request | What it does |
|-|-|
| `BOOK id call number \| title` | Adds a copy to the catalog, or corrects its entry |
| `WITHDRAW id` | Removes it |
| `LOAN id`, `RETURN id` | Records a loan or a return |
| `SHELF name first \| last` | Adds a shelf or changes its range, which runs from `first` through every call number that begins with `last` |
| `REMOVE name` | Removes a shelf |
| `SWEEP name` | Begins a sweep |
| `REPORT name` | Lists what to do about one shelf |
| `MISSING` | Lists every book that seems missing |
| `SHELVES` | Lists each shelf as `unscanned`, `partial` or `scanned` |
| `FIND id` | Lists one book as `on-loan`, `found`, `missing`, `unscanned` or `no-shelf` |

Ids and shelf names have up to 32 letters, digits, dots, dashes and underscores. A call number has up to 64 ASCII characters and a title 300 bytes, and neither may have a `|`. There's room for 200,000 books and 5,000 shelves, with 1,000 books on a shelf.

The error words are in src/rejection.stet, apart from `token`, `long` (a line over 1,024 bytes), `busy` (try again) and `down` (the change may or may not have been saved). The server closes the connection after `unknown`, `token`, `long`, `down` or a refused read, and after ten minutes of silence. Any change but a sweep is safe to send again.

### Sweeps
After `SWEEP`, the scanner sends one read on each line as it goes, from left to right, and then `DONE`. Reads get no reply, and `DONE` gets `OK scanned` or `OK partial`. A read is a book's id, or `[` or `]` from a sticker at the shelf's left or right end. Only the first read of each counts. A sweep needs two different reads, and is dropped if it's cut off. It's taken to happen as it's sent, so sweep again instead of replaying a stored one.

A shelf can be swept in pieces, in any order. **Overlap them by at least two books.** One isn't enough, since it may have been moved in between, and nor are books that you've been told to move along that shelf, unless the overlap goes on to another. Two that a reader moves together, from just where one sweep ended to just where the next begins, do fool the join, and the books in between seem missing until the shelf is swept again. If a sweep contradicts an earlier one, the earlier one is forgotten.

### A shelf's report
| Line | Meaning |
|-|-|
| `scanned A1 \| first \| last` | The first line, as in `SHELVES` |
| `swept b1 to b9` | A part that's done, on a `partial` shelf |
| `move BOOK \| to A1 after BOOK` | Put it just to the right of that one. The place may also be `to A1 at left end`, just `to A2` if that shelf isn't scanned, or `no shelf` |
| `check-in BOOK`, `unknown id` | Take it to the desk, since it's still on loan or isn't in the catalog |
| `missing BOOK`, `unscanned BOOK`, `on-loan BOOK`, `found BOOK \| on A2` | It belongs here and wasn't read here |

`BOOK` stands for `id | call number | title`. Make the moves in the order listed. Until a shelf is `scanned`, only the books from other shelves are listed, since the fewest moves for a part may be too many for the whole.

A book is `missing` when it isn't on loan or found anywhere, and every shelf whose range holds it has been swept from end to end since it was last read, returned or cataloged.

### Call number order
Call numbers are compared a word or a number at a time, ignoring case and punctuation, and numbers come before words. That suits Dewey (`92` < `510.12` < `510.2 ADA`), Library of Congress (`QA9` < `QA76 .B123` < `QA76 .B23`) and labels such as `FIC AUS`. Digits right after the letters of an author mark are a decimal, so write volumes as `v.2` and `v.10`.

## What's proved
- Given a shelf's books from left to right, each one either stays or moves. Those that stay belong there and are in order, and no other choice leaves fewer to move. A shelf that's in order gets no moves, however its equal call numbers stand.
- Putting a book in the place that's chosen for it keeps an ordered row in order.
- Given a book's record and the shelves' scan times, it's never called missing while on loan, or unless every shelf that it belongs on has been scanned since it was last accounted for. If they all have, and it's neither lent nor found, it is called missing.
- A shelf only has a scan time if an unbroken chain of neighboring reads runs from one end to the other, with none older than that time. Joining sweeps never makes up a link in that chain, or makes one seem more recent.
- An accepted read goes at the end of its sweep unless it repeats an earlier one, so no book is in a sweep twice.

The rest is only tested. That includes the order of call numbers and which range holds one, that overlapping sweeps do join, closing the gap that a lent book leaves, keeping each book's record up to date, the protocol and the wording of reports, and that confirmed changes survive a crash. src/reports.tests checks the reports against a simulated library, and test/largest.py runs the built server at its limits, where it takes about 300 MB and `MISSING` takes a few seconds.
