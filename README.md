# Reading the Library Shelves

This is a server for a small library, whose librarian checks the shelves in spare moments. She sweeps a handheld scanner along the spines, and it sends the books' ids over TCP in the order that they stand. The desk sends loans and returns. The server then tells her the fewest books to move and where each one goes. It also tells her which books seem truly missing, apart from those that are on loan, set aside or on a shelf that she hasn't scanned yet.

This page shows [how to check a shelf](#checking-a-shelf), and says [what's proved](#whats-proved) and [what's only tested](#whats-only-tested). After those come [the protocol](#the-protocol) and [the limits](#limits-and-what-to-do-about-them), for looking things up. NOTES.md has the finer rules.

## Checking a shelf
Build the server and start it. It keeps what it's told in the folder `data`.

    stet build
    tmp/main --listen 127.0.0.1:7070 --data data

In another terminal that runs bash, define a function that sends each of its arguments as a line, and prints the replies:

    send() {
      { printf '%s\n' "$@" >&3; while read -t 1 -r reply <&3; do echo "$reply"; done; } \
        3<> /dev/tcp/127.0.0.1/7070
    }

Set up a shelf for the call numbers 500 to 599, catalog six books, and lend one of them. Each line gets `OK`.

    send 'SHELF A1 500 | 599' \
      'BOOK b1 510 EUC | Elements' 'BOOK b2 520 SAG | Cosmos' \
      'BOOK b3 530 FEY | Six Easy Pieces' 'BOOK b4 576.8 DAR | On the Origin of Species' \
      'BOOK b5 577 CAR | Silent Spring' 'BOOK b6 598 MAC | H is for Hawk' \
      'LOAN b3'

Now play the scanner. The shelf has a `[` sticker at its left end and a `]` at its right, and she covers it in two sweeps that overlap by two books. Then she asks for its report:

    send 'SWEEP A1' [ b6 b1 b2 DONE 'SWEEP A1' b1 b2 b5 ] DONE 'REPORT A1'

That prints:

    OK
    OK partial
    OK
    OK scanned
    OK 4
    scanned A1 | 500 | 599
    move b6 | 598 MAC | H is for Hawk | to A1 after b5 | 577 CAR | Silent Spring
    on-loan b3 | 530 FEY | Six Easy Pieces
    missing b4 | 576.8 DAR | On the Origin of Species

The second sweep joined the first, so the whole shelf is `scanned`. One move puts it in order. Neither b3 nor b4 was there, but b3 is on loan, so only b4 is missing.

The server also knows about *places*, which hold books in no order, as a returns trolley or a display does. Here b3 turns up in the book drop. She sweeps it on the trolley, checks in what she read there, and asks for her shelving list:

    send 'PLACE trolley' 'SWEEP trolley' b3 DONE 'CHECKIN trolley' 'REPORT trolley'

That prints:

    OK
    OK
    OK scanned
    OK returned 1
    OK 2
    place trolley | 1
    here b3 | 530 FEY | Six Easy Pieces | for A1

## What's proved
`stet prove` shows that these hold for every request. They're about the server's records, which are only as true as what the desk and the scanner send. A shelf's *scan* is what the server has saved from that shelf's sweeps.

**Missing books**
- No reply calls a book missing while it's on loan, set aside or found on a shelf, or if it belongs on no shelf.
- A book isn't called missing until every shelf that it belongs on counts as swept from end to end since the book was last read, lent, returned, checked in, set aside, added or relabeled, or left a place.
- If a sweep shows a book gone from a shelf whose range doesn't hold it, another shelf's scan only counts against it if that scan began after the sweep ended.

**Moves**
- On a `scanned` shelf, making the listed moves in order leaves just the books that belong there, in order, and no shorter list could. So copies with equal call numbers may stand in either order. This goes by the scan, without the books that have left since, are on loan or are unknown.
- Each move gets its own line, in that order, and a book is only sent to a shelf whose range holds it.

**Sweeps**
- A spot on a shelf only counts as swept if one sweep read something on one side of it, and next read something on the other. This takes each book to stay on its side of the spot.
- Repeated reads are dropped, joining sweeps never counts a book twice, and one shared book never joins two sweeps.
- Once a sweep is saved, any other that was under way on that shelf or place is refused.
- Changing a shelf's range or removing it forgets its scan, and the scans of all the shelves that shared its old range.
- A shelf's report begins with the line that `SHELVES` has for it.

**Loans and places**
- Only `LOAN` starts a loan, and only `RETURN`, `CHECKIN` or `WITHDRAW` ends one. A well-formed `LOAN` or `RETURN` is never rejected for a book in the catalog.
- `CHECKIN` ends the loans of the books that have a `check-in` line in that report, and no others. It leaves every book where it was.
- A book is in one place or on one shelf at most. After an accepted `PUT` it's in that place, and it only leaves if it's lent, returned, withdrawn, put elsewhere or read elsewhere, or if the place is removed or swept without it.
- After a place's sweep, each cataloged book that it read is there, unless that read was out of date, as it is if the desk has had the book since. One that was there before the sweep began, and wasn't read, has left.
- Checking books in costs no shelf its scan, and nor does adding, sweeping or removing a place.

**Saving**
- A command, or a sweep's `DONE`, only gets its `OK` after the store has accepted the change.

The proofs count time in saved changes, so two sweeps that begin with no change between them begin together. They take the store's word for what it does, and some assume that the data on disk is as this program left it.

## What's only tested
`stet test --scripts` checks these on examples and on generated histories, so a rare case could still go wrong.

- Call numbers sort as described below, and each range holds the right ones. The proofs rely on the code for both.
- Requests are parsed, reads get the right times, and replies are worded and put together as described below.
- A good sweep is accepted, overlapping sweeps join in any order, and a scan has all the books that were read, in the order read. The proved move list is only as right as that scan.
- A book that really is missing does get called missing, even if it went from a place. A book stays `found` while it stands where it was read.
- Following a report never makes a book seem missing or fools a join, and a move is over once the book has been read back in order, apart from the limits below.
- A book from another shelf is sent to the right spot there, and a `partial` shelf gets the right list.
- Places accept and refuse books when they should, and their lists and counts are right, as is the number in `CHECKIN`'s reply.
- Confirmed changes survive a crash or a power failure, and data from earlier releases still opens.

Many of those are checked after every event in a simulated library, where readers misplace and steal books while the desk and two scanners work. Another test runs the built server at its largest sizes.

## The protocol
A request is one line. The reply is `OK` or `ERR word`, and a listing is `OK n` followed by n lines.

| Request | What it does |
|-|-|
| `BOOK id call number \| title` | Adds a copy to the catalog, or corrects its entry |
| `WITHDRAW id` | Removes it |
| `LOAN id`, `RETURN id` | Records a loan or a return, even if the book is already on loan or already back |
| `PUT id place` | Sets a book aside, unless it's on loan |
| `RETURN id place` | Records a return and sets the book aside. If the place is full or doesn't exist, it's a plain return, and gets `OK unplaced` |
| `CHECKIN name` | Returns every book that a shelf's or a place's report lists as `check-in`, and gets `OK returned n` |
| `SHELF name first \| last` | Adds a shelf or changes its range, which runs from `first` through every call number that begins with `last` |
| `PLACE name` | Adds a place |
| `REMOVE name` | Removes a shelf or a place |
| `SWEEP name` | Begins a sweep of either |
| `REPORT name` | Lists what to do about either |
| `MISSING` | Lists every book that seems missing |
| `SHELVES` | Lists each shelf as `unscanned`, `partial` or `scanned` |
| `PLACES` | Lists each place as `place name \| n`, where n books are `aside` there |
| `FIND id` | Lists one book as `on-loan`, `found`, `aside`, `missing`, `unscanned` or `no-shelf` |

A loan, a `RETURN`, a `PUT` or a new call number takes a book off its shelf until it's next read there. Any change but a sweep is safe to send again, though `CHECKIN` goes by the report as it is then.

Ids and names have up to 32 letters, digits, dots, dashes and underscores, and `DONE` can't be an id. A call number has up to 64 ASCII characters and a title 300 bytes, and neither may have a `|`.

### Sweeps
After `SWEEP`, the scanner sends one read on each line as it goes, and then `DONE`. Reads get no reply, and only the first read of each book or sticker counts. A sweep that's cut off is dropped. A sweep is taken to happen as it's sent, so sweep again instead of replaying a stored one.

A shelf is swept from left to right, with `[` and `]` at its ends, and a sweep needs two different reads. `DONE` gets `OK scanned` or `OK partial`. You can sweep a shelf in pieces, in any order, but **overlap them by at least two books,** since one may have been moved in between. If a sweep contradicts an earlier one, the earlier one is forgotten.

A place is swept all at once, in any order, and gets `OK scanned`. A sweep with no reads says that it's empty. A book that's put there during the sweep stays, whether or not it's read.

### A shelf's report
`BOOK` stands for `id | call number | title`.

| Line | Meaning |
|-|-|
| `scanned A1 \| first \| last` | The first line, as in `SHELVES` |
| `swept b1 to b9` | A part that's done, on a `partial` shelf |
| `move BOOK \| to A1 after BOOK` | Put it just to the right of that one. The destination may also be `to A1 at left end`, just `to A2` if that shelf isn't scanned, or `no shelf` |
| `check-in BOOK` | It was last read here but is still on loan, so send `CHECKIN`. It's then `found` here, and may need moving |
| `unknown id` | Take it to the desk, since it isn't in the catalog |
| `missing BOOK`, `unscanned BOOK`, `on-loan BOOK`, `found BOOK \| on A2`, `aside BOOK \| at trolley` | It belongs here and wasn't read here |

Make the moves in the order listed, and skip one if the book is already in order. You can sweep between them, but ask for the report again after `OK scanned` or a `CHECKIN`. Until a shelf is `scanned`, only the books from other shelves get moves.

### A place's report
| Line | Meaning |
|-|-|
| `place trolley \| n` | The first line, as in `PLACES` |
| `here BOOK \| for A1`, `here BOOK \| no shelf` | It's aside here, and goes to that shelf. These are in call number order, and then in byte order of id |
| `check-in BOOK`, `unknown id` | `CHECKIN` puts a lent one on the list above, and an unknown one goes to the desk. These come last, in the order read |

### Call number order
Call numbers are compared a word or a number at a time, ignoring case and punctuation, and numbers come before words. That suits Dewey (`92` < `510.12` < `510.2 ADA`), Library of Congress (`QA9` < `QA76 .B123` < `QA76 .B23`) and labels such as `FIC AUS`. Digits right after the letters of an author mark are a decimal, so write volumes as `v.2` and `v.10`, and a class after a prefix as `REF QA 76`.

Zeros at the end of a decimal make no difference to its order, though labels are shown as written. In a range's last call number they still set how far it reaches, so `510.10` takes in `510.105` but not `510.11`.

### Errors
| Word | Meaning |
|-|-|
| `unknown` | There's no such command |
| `bad` | An argument or a read is malformed, a shelf's sweep is too short or runs past an end, or a place's sweep reads `[` or `]` |
| `no_book`, `no_shelf`, `no_place` | There's no such thing. A request that takes a shelf or a place gets `no_shelf` |
| `on_loan` | The book can't be set aside until it's returned |
| `taken` | A shelf and a place would have the same name |
| `stale` | Sweep again, since another sweep, a change of range or the desk has put this one out of date |
| `full` | There's no more room |
| `long` | The line is over 1,024 bytes |
| `token` | The token is wrong or wasn't sent |
| `busy` | Try again |
| `down` | The change may or may not have been saved |

The server closes the connection after `unknown`, `token`, `long`, `down` or a refused read, and after ten minutes of silence.

### Connecting from other machines
Set `TOKENS=desk:TOKEN,scanner:TOKEN`, with tokens from `openssl rand -hex 16`. Each connection then begins with the line `TOKEN token`. Any token may do everything, and nothing is encrypted, so keep the server on the staff's own network.

## Limits, and what to do about them
### A book can seem missing when it isn't
Sweeping the shelf or place where it stands puts that right.

| When | What to do |
|-|-|
| A book is returned, and its shelf is scanned before it's back there | Return it to the trolley, with `RETURN id place` |
| A return names a mistyped place, and gets `OK unplaced` | Send `PUT` |
| You catalog an `unknown` book, which doesn't put it in the place where it was read | Send `PUT`, or sweep that place again |
| You correct a call number, which takes the book off its shelf with no `move` line | Fetch it as you correct it, and `PUT` it on the trolley |
| You move a book along its shelf during a sweep, and it ends up behind the scanner | Make those moves between sweeps. You can carry a book to another shelf at any time |
| You fetch a `found` copy from a shelf whose range holds it too | Leave it where it is, or sweep it on its new shelf |
| Two sweeps that are under way both read a book. The one that ends first wins, even if its read is the older | Finish a sweep before you carry off a book that it has read |
| A sweep is sent under the wrong shelf's name | Sweep both shelves again |
| A reader moves two books together, from where one sweep ended to where the next begins, which fools the join | Sweep the shelf in one go |

### A shelf can need more sweeping than you'd expect
| When | What to do |
|-|-|
| Two pieces share just one book | Sweep that book with its two neighbors |
| An overlap has only books that are to be moved along the shelf, even if you haven't asked for the report | Sweep what the `swept` lines leave out, with a longer overlap |
| A short sweep goes from right to left, or reads a book that has turned up at the shelf's end, and costs the shelf its scan | Sweep the whole shelf, from the left |
| The desk lends a book between two pieces, so a book that you've put back in order still counts as having a move. If it's then stolen, it's only `unscanned` | Sweep the shelf once more |

### A book can stay aside when it has gone
A book that's taken from a place stays `aside` until the place is swept, unless the desk or a scanner meets it first. So sweep the trolley once you've emptied it, and the other places now and then.

### A list can put a book in the wrong spot
| When | What to do |
|-|-|
| You skip a book and back up for it, so it seems out of order | Finish the sweep. Then sweep that spot again, with two books on each side that were in the scan and have no move. A sticker can be one of the two. If there aren't two, sweep the whole shelf |
| Two shelves' lists send books to one spot, and leave them out of order | Scan that shelf again afterward |
| Biographies under `92` are also sent to the 000s, since 92 is 092 | Catalog them as `B LIN` |
| A catalog record's slash splits a Dewey number | Write `113/.6` as `113.6` |
| A label that's only an author mark is read as a class, which puts `S64` before `S527` | Write `FIC S64` |

### Saved data needs care
Stop the server before you swap its data folder for a copy, or the next change may get `OK` and not be in the copy. Take a backup before an upgrade too, since an older release may not open what a newer one has saved.

### Room is limited
There's room for 200,000 books, 5,000 shelves and 100 places, with 1,000 books on a shelf or in a place. When it's full, the server takes about 300 MB and `MISSING` takes a few seconds. With the longest call numbers that can be 20 seconds, and each `MISSING` that lists the whole catalog holds about 150 MB more.
