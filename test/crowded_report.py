#!/usr/bin/env python3
"""Reads a small contract's report while a crowd of strangers waits for a large one's.
One reader arrives with the crowd, and another once it's queued. The large one's forecast has to wait
behind that crowd.

It counts how many of the crowd are served first, which a slow machine doesn't change.
"""
from concurrent.futures import FIRST_COMPLETED, ThreadPoolExecutor, as_completed, wait
from itertools import islice

from service import call, enter, running

CROWD = 96


def enter_job(lines, bids):
    codes = [f"{n}" for n in range(lines)]
    items = [{"code": code, "description": "Work", "unit": "EA", "quantity": 1} for code in codes]
    job = enter("/contracts", {"agency": "State", "number": f"{lines}", "title": "Road", "items": items})
    for bidder in range(bids):
        prices = [{"code": code, "unit_price": 1} for code in codes]
        enter(f"{job}/bids", {"bidder": f"Firm {bidder}", "is_winner": bidder == 0, "prices": prices})
    return job


with running():
    large, small = enter_job(lines=1000, bids=10), enter_job(lines=1, bids=1)
    expected = call("GET", f"{large}/report")

    # This reader comes while the server is still letting the crowd in, so it may wait for some.
    with ThreadPoolExecutor(CROWD) as pool:
        crowd = [pool.submit(call, "GET", f"{large}/report") for _ in range(CROWD)]
        wait(crowd, return_when=FIRST_COMPLETED)
        call("GET", f"{small}/report")
        served_first = sum(reader.done() for reader in crowd)

    assert all(reader.result() == expected for reader in crowd)
    assert served_first < CROWD // 2, f"{served_first} of {CROWD} were served before an early reader"

    with ThreadPoolExecutor(CROWD) as pool:
        crowd = [pool.submit(call, "GET", f"{large}/report") for _ in range(CROWD)]

        # The server takes a while to let in such a burst, and not in order. Until it has, part of
        # the crowd isn't in the contract's queue yet, and a newcomer waits to be let in too.
        list(islice(as_completed(crowd), CROWD // 3))
        before = sum(reader.done() for reader in crowd)
        call("GET", f"{small}/report")
        served_first = sum(reader.done() for reader in crowd) - before
        call("GET", f"{large}/forecast")
        still_waiting = sum(not reader.done() for reader in crowd)

    assert all(reader.result() == expected for reader in crowd)
    assert served_first <= CROWD // 6, f"{served_first} of {CROWD} were served first"
    assert still_waiting <= CROWD // 6, f"the forecast went ahead of {still_waiting} of {CROWD}"
