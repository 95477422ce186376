#!/usr/bin/env python3
"""Enters a contract with the most lines and bids allowed, and checks its report in whole numbers.

The bids end up in reverse order, so the report also has the most upsets that it can. PAYMENTS says
how many payments to enter. The limit is 300, which takes minutes.
"""
import json
import os
import time
from concurrent.futures import ThreadPoolExecutor
from decimal import Decimal

from service import call, enter, running

LINES, BIDS = 3000, 50
PAYMENTS = int(os.environ.get("PAYMENTS", 3))
CODES = [f"{n:040}" for n in range(LINES)]


def sheet(codes):
    items = [{"code": c, "description": "🚧" * 500, "unit": "🚧" * 200, "quantity": 1} for c in codes]
    return {"agency": "State", "number": "1", "title": "Everything", "items": items}


def price(bidder, line):
    """A later bidder is dearer on the first line, and cheaper on all the others, which grow."""
    return LINES * (bidder + 1) if line == 0 else 100 - bidder


def bid(bidder):
    prices = [{"code": c, "unit_price": price(bidder, line)} for line, c in enumerate(CODES)]
    return {"bidder": f"Firm {bidder}", "is_winner": bidder == 0, "prices": prices}


def payment(number):
    """Pays for one of each line but the first, at a dollar over the winner's price."""
    lines = [{"code": c, "quantity": 1, "amount": 101} for c in CODES[1:]]
    return {"number": number, "date": "2027-01-01", "is_final": number == PAYMENTS, "lines": lines}


def enter_contract():
    call("POST", "/contracts", sheet(CODES + ["one too many"]), 409)
    job = enter("/contracts", sheet(CODES))
    for bidder in range(BIDS):
        call("POST", f"{job}/bids", bid(bidder), 201)
    call("POST", f"{job}/bids", bid(BIDS), 409)
    for number in range(1, PAYMENTS + 1):
        call("POST", f"{job}/payments", payment(number), 201)
    call("POST", f"{job}/payments", payment(301), 400)
    call("PUT", job, sheet(CODES), 204)
    return job


def check(report):
    grown = LINES - 1
    assert report["award"] == LINES + 100 * grown
    assert report["paid"] == 101 * grown * PAYMENTS
    assert report["overrun_parts"] == {
        "quantity": 100 * grown * (PAYMENTS - 1) - LINES,
        "price": grown * PAYMENTS,
        "new_work": 0,
    }
    assert report["verdict"] == "another_is_lower"
    for bidder, standing in enumerate(report["bids"]):
        assert standing["as_built"] == (100 - bidder) * grown * PAYMENTS
        assert (standing["rank_as_bid"], standing["rank_as_built"]) == (bidder + 1, BIDS - bidder)
    assert len(report["upsets"]) == BIDS * (BIDS - 1) // 2


def main():
    start = time.monotonic()
    job = enter_contract()
    entered = time.monotonic()
    text = call("GET", f"{job}/report")
    print(f"entered in {entered - start:.1f} s")
    print(f"{len(text) >> 20} MiB report in {time.monotonic() - entered:.1f} s")
    check(json.loads(text, parse_float=Decimal))

    with ThreadPoolExecutor(8) as readers:
        assert all(readers.map(lambda _: call("GET", f"{job}/report") == text, range(8)))


with running():
    main()
