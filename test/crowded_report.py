#!/usr/bin/env python3
"""Reads a small contract's report while a crowd of strangers waits for a large one's.

It counts how many of the crowd are served first, which a slow machine doesn't change.
"""
from concurrent.futures import FIRST_COMPLETED, ThreadPoolExecutor, wait

from service import call, enter, running

CROWD = 96


def enter_job(lines, bids):
    codes = [f"{n}" for n in range(lines)]
    items = [{"code": code, "description": "Work", "unit": "EA", "quantity": 1} for code in codes]
    job = enter("/contracts", {"agency": "State", "number": f"{lines}", "title": "Road", "items": items})
    for bidder in range(bids):
        prices = [{"code": code, "unit_price": 1} for code in codes]
        enter(f"{job}/bids", {"bidder": f"Firm {bidder}", "is_winner": bidder == 0, "prices": prices})
    return job


with running():
    large, small = enter_job(lines=1000, bids=10), enter_job(lines=1, bids=1)
    expected = call("GET", f"{large}/report")
    with ThreadPoolExecutor(CROWD) as pool:
        crowd = [pool.submit(call, "GET", f"{large}/report") for _ in range(CROWD)]
        wait(crowd, return_when=FIRST_COMPLETED)
        before = sum(reader.done() for reader in crowd)
        call("GET", f"{small}/report")
        served_first = sum(reader.done() for reader in crowd) - before

    assert all(reader.result() == expected for reader in crowd)
    assert served_first <= CROWD // 6, f"{served_first} of {CROWD} were served first"
