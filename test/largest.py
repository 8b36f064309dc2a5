#!/usr/bin/env python3
# Runs the built server with a full catalog, the longest shelf and full places, and kills it to
# check that nothing confirmed is lost.
import time
from concurrent.futures import ThreadPoolExecutor
from contextlib import contextmanager

from client import connect, server, talk

BOOKS, SHELVES, LONGEST = 200_000, 5_000, 1_000
PER_SHELF = BOOKS // SHELVES
PLACES, PER_PLACE = 100, 1_000
CLIENTS = 100


@contextmanager
def timed(job):
    start = time.monotonic()
    yield
    print(f"{job}: {time.monotonic() - start:.2f} s", flush=True)


def talk_at_once(requests):
    """Shares the requests, each a list of lines, among many clients, and returns their replies."""
    shares = [[line for lines in requests[i::CLIENTS] for line in lines] for i in range(CLIENTS)]
    # They all connect first, since an overloaded server turns newcomers away.
    connections = [connect() for _ in shares]
    with ThreadPoolExecutor(CLIENTS) as pool:
        return [reply for replies in pool.map(talk, shares, connections) for reply in replies]


def book(n):
    return f"{n:032}"


def entry(n):
    return f"{book(n)} | {n} | {'t' * 300}"


def sweep(shelf, books):
    return [f"SWEEP s{shelf}", "[", *map(book, books), "]", "DONE"]


def books_for(place):
    """Returns the books for a place, each from a different shelf."""
    return range(place, BOOKS, BOOKS // PER_PLACE)


def sweep_place(place, books):
    return [f"SWEEP p{place:02}", *map(book, books), "DONE"]


with server():
    with timed("catalog"):
        books = [[f"BOOK {book(n)} {n} | {'t' * 300}"] for n in range(BOOKS)]
        assert talk_at_once(books) == ["OK"] * BOOKS
        shelves = [
            [f"SHELF s{s} {s * PER_SHELF} | {(s + 1) * PER_SHELF - 1}"] for s in range(SHELVES)
        ]
        assert talk_at_once(shelves) == ["OK"] * SHELVES
        assert talk(["BOOK extra 1 | Extra", "SHELF extra 1 | 2"]) == ["ERR full"] * 2

    with timed("nothing scanned"):
        with ThreadPoolExecutor(1) as pool:
            listing = pool.submit(talk, ["MISSING"])
            time.sleep(0.2)
            with timed("a return during that listing"):
                assert talk([f"RETURN {book(0)}"]) == ["OK"]
            assert listing.result() == ["OK 0"]

    with timed("every shelf empty"):
        assert talk_at_once([sweep(s, []) for s in range(SHELVES)]) == ["OK", "OK scanned"] * SHELVES
        assert talk(["MISSING"]) == [f"OK {BOOKS}"] + [f"missing {entry(n)}" for n in range(BOOKS)]

    with timed("every shelf without its first book"):
        sweeps = [sweep(s, range(s * PER_SHELF + 1, (s + 1) * PER_SHELF)) for s in range(SHELVES)]
        assert talk_at_once(sweeps) == ["OK", "OK scanned"] * SHELVES
        assert talk([f"LOAN {book(0)}"]) == ["OK"]

with server():
    with timed("after a kill"):
        lost = [f"missing {entry(s * PER_SHELF)}" for s in range(1, SHELVES)]
        assert talk(["MISSING"]) == [f"OK {len(lost)}"] + lost
        assert len(talk(["SHELVES"])) == 1 + SHELVES

    with timed("the longest shelf, with each book from a different one"):
        strays = [s * PER_SHELF + 1 for s in range(1, LONGEST + 1)]
        assert talk(sweep(0, strays)) == ["OK", "OK scanned"]
        moves = [line for line in talk(["REPORT s0"]) if line.startswith("move")]
        assert moves == [f"move {entry(n)} | to s{n // PER_SHELF} at left end" for n in strays]

    with timed("the longest shelf, backward, with the whole catalog in its range"):
        assert talk([f"SHELF s0 0 | {BOOKS}"]) == ["OK"]
        assert talk(sweep(0, range(LONGEST, 0, -1))) == ["OK", "OK scanned"]
        assert sum(line.startswith("move") for line in talk(["REPORT s0"])) == LONGEST - 1
        assert talk(sweep(0, range(LONGEST + 1))) == ["OK", "ERR full"]

    with timed("every place full"):
        assert talk([f"RETURN {book(0)}"]) == ["OK"]
        assert talk([f"PLACE p{p:02}" for p in range(PLACES + 1)]) == ["OK"] * PLACES + ["ERR full"]
        for p in range(PLACES):
            assert talk(sweep_place(p, reversed(books_for(p)))) == ["OK", "OK scanned"]

    with timed("a put and a return to a full place"):
        extra, inside = book(BOOKS - 1), book(books_for(0)[-1])
        replies = talk([f"PUT {extra} p00", f"RETURN {extra} p00", f"PUT {inside} p00"])
        assert replies == ["ERR full", "OK unplaced", "OK"]

with server() as process:
    with timed("every place, after a kill"):
        assert talk(["PLACES"])[1:] == [f"place p{p:02} | {PER_PLACE}" for p in range(PLACES)]

    with timed("a full shelving list"):
        assert talk([f"SHELF s0 0 | {PER_SHELF - 1}"]) == ["OK"]
        here = [f"here {entry(n)} | for s{n // PER_SHELF}" for n in books_for(1)]
        assert talk(["REPORT p01"])[2:] == here

    with timed("a full place emptied, and another removed"):
        assert talk(sweep_place(0, []) + ["REMOVE p01"]) == ["OK", "OK scanned", "OK"]
        found = talk([f"FIND {book(n)}" for n in range(3)])[1::2]
        assert [line.split()[0] for line in found] == ["unscanned", "unscanned", "aside"]

    lent = range(LONGEST, 0, -1)
    assert talk([f"SHELF s0 0 | {BOOKS}"]) == ["OK"]
    for name, reads in [("p00", sweep_place(0, lent)), ("s0", sweep(0, lent))]:
        assert talk_at_once([[f"LOAN {book(n)}"] for n in lent]) == ["OK"] * LONGEST
        assert talk(reads) == ["OK", "OK scanned"]
        with timed(f"all of {name} checked in"):
            assert talk([f"CHECKIN {name}"] * 2) == [f"OK returned {LONGEST}", "OK returned 0"]
    assert sum(line.startswith("move") for line in talk(["REPORT s0"])) == LONGEST - 1

    # Each sweep contradicts the one before, and then a new range forgets the last.
    lent = range(1, 2 * LONGEST + 1)
    assert talk_at_once([[f"LOAN {book(n)}"] for n in lent]) == ["OK"] * len(lent)
    for part in lent[LONGEST:], lent[:LONGEST]:
        assert talk(["SWEEP s0", "[", *map(book, reversed(part)), "DONE"]) == ["OK", "OK partial"]
    with timed("the most books that a shelf can have, checked in without their sweeps"):
        assert talk(["SHELF s0 0 | 0"]) == ["OK"]
        listed = [line for line in talk(["REPORT s0"]) if line.startswith("check-in")]
        assert listed == [f"check-in {entry(n)}" for n in lent]
        assert talk(["CHECKIN s0"]) == [f"OK returned {len(lent)}"]

    process.terminate()
    assert process.wait(10) == 0, "the server didn't stop cleanly"
