#!/usr/bin/env python3
# Opens data that was saved while the zeros at the end of a decimal still counted. That release took
# the shelves and books that the reports below show, and these sweeps:
#   C: [ s1 s3 s4 s5 ]
#   D: [ d1 d2 d3 d4 d5 d6 ], and then d3 d4 d5 d6 ]
#   E: [ e1 ]
from client import server, sweep, talk, unpack_data


def check_c_and_e():
    assert talk(["REPORT C"])[1:] == ["scanned C | 500.00 | 510.10", "missing s2 | 500.0 SAG | S2"]
    assert talk(["FIND s6"])[1:] == ["no-shelf s6 | 510.11 | S6"]

    # This range now runs backward.
    assert talk(["REPORT E"])[1:] == [
        "scanned E | 700.1 ZIM | 700.10 ADA",
        "move e1 | 700.10 ABE | E1 | no shelf",
    ]


unpack_data("older_data.zip")

with server():
    check_c_and_e()

    # The older release listed no move here. She makes this one, and then sweeps where it stood.
    assert talk(["REPORT D"])[2:] == ["move d2 | 610.1 ZIM | D2 | to D after d5 | 610.10 COX | D5"]
    assert sweep("D", "[ d1 d3 d4") == "OK scanned"
    assert talk(["FIND d2"])[1:] == ["unscanned d2 | 610.1 ZIM | D2"]

    # Sending an entry or a range again changes nothing.
    assert talk(["BOOK s3 510.10 ADA | S3", "SHELF C 500.00 | 510.10"]) == ["OK", "OK"]

with server():
    check_c_and_e()
    assert talk(["FIND s3"])[1:] == ["found s3 | 510.10 ADA | S3 | on C"]
    assert talk(["SHELF E 700.1 | 700.1"]) == ["OK"]
    assert sweep("E", "[ e1 ]") == "OK scanned"
    assert talk(["REPORT E"])[1:] == ["scanned E | 700.1 | 700.1"]
