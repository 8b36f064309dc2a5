#!/usr/bin/env python3
# Opens data that an earlier release saved, with books in each MoveStatus. Shelves A to E each have
# ten books, a1 to a10 and so on. That release scanned A, B and C as [ 1 2 5 6 7 8 9 3 4 10 ], which
# listed the third and fourth books, and then took what the comments below say.
from client import server, sweep, talk, unpack_data


def standing(book):
    return talk([f"FIND {book}"])[1].split()[0]


unpack_data("older_moves.zip")

with server():
    # a5 to a9 were lent. a3 and a4 haven't been read since, so they still spoil an overlap.
    assert sweep("A", "[ a1 a2") == "OK scanned"
    assert talk(["RETURN a2"]) == ["OK"]
    assert sweep("A", "[ a1 a2 a3 a4") == "OK partial"

    # B was swept as [ b1 b2 b3 b4 b5 b6, so the rest of that pass ends both moves.
    assert sweep("B", "b5 b6 b7 b8 b9 b10 ]") == "OK scanned"
    assert sweep("B", "[ b1 b2 b4") == "OK partial"
    assert sweep("B", "b2 b4 b5 b6 b7 b8 b9 b10 ]") == "OK scanned"
    assert standing("b3") == "missing"

    # c9 was returned, and C was swept as c9 c3 c4 c10 ], which doesn't end them.
    assert sweep("C", "[ c1 c2 c3 c4") == "OK partial"

    # d1 was put in the cart, D was scanned without it, and then the cart was swept without it.
    assert standing("d1") == "unscanned"

    # E was scanned in order, and then its range left out e1 and e2 for a while.
    assert sweep("E", "[ e1 e3 e4") == "OK partial"
    assert sweep("E", "e3 e4 e5 e6 e7 e8 e9 e10 ]") == "OK scanned"
    assert standing("e2") == "unscanned"
