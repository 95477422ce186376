#!/usr/bin/env python3
"""Enters a contract with the most lines and bids allowed, and checks its report in whole numbers.

The bids end up in reverse order, so the report also has the most upsets that it can. PAYMENTS says
how many payments to enter, and ORDERS how many change orders. The limits are 300 and 1,000, which
take minutes. It also checks the forecast before any work, and again before the final payment.
"""
import json
import os
import time
from concurrent.futures import ThreadPoolExecutor
from decimal import Decimal

from service import call, enter, running

LINES, BIDS = 3000, 50
PAYMENTS = int(os.environ.get("PAYMENTS", 3))
ORDERS = int(os.environ.get("ORDERS", 3))
CODES = [f"{n:040}" for n in range(LINES)]


def sheet(codes):
    items = [{"code": c, "description": "🚧" * 500, "unit": "🚧" * 200, "quantity": 1} for c in codes]
    return {"agency": "State", "number": "1", "title": "Everything", "items": items}


def price(bidder, line):
    """A later bidder is dearer on the first line, and cheaper on all the others, which grow."""
    return LINES * (bidder + 1) if line == 0 else 100 - bidder


def bid(bidder):
    prices = [{"code": c, "unit_price": price(bidder, line)} for line, c in enumerate(CODES)]
    return {"bidder": f"Firm {bidder}", "is_winner": bidder == 0, "prices": prices}


def payment(number):
    """Pays for one of each line but the first, at a dollar over the winner's price."""
    lines = [{"code": c, "quantity": 1, "amount": 101} for c in CODES[1:]]
    return {"number": number, "date": "2027-01-01", "is_final": number == PAYMENTS, "lines": lines}


def order(number):
    """Each reprices all the lines that grow, and the last authorizes all that will be paid."""
    change = {"quantity_change": PAYMENTS - 1, "unit_price": 101} if number == ORDERS else {"unit_price": 200}
    changed = [{"code": c, **change} for c in CODES[1:]] + [{"code": CODES[0], "quantity_change": -1}]
    return {"number": number, "date": "2027-01-01", "reason": "Growth", "changed": changed}


def read(job, kind):
    start = time.monotonic()
    text = call("GET", f"{job}/{kind}")
    print(f"{len(text) >> 20} MiB {kind} in {time.monotonic() - start:.1f} s")
    return text


def parse(text):
    return json.loads(text, parse_float=Decimal)


def enter_contract():
    call("POST", "/contracts", sheet(CODES + ["one too many"]), 409)
    job = enter("/contracts", sheet(CODES))
    for bidder in range(BIDS):
        call("POST", f"{job}/bids", bid(bidder), 201)
    call("POST", f"{job}/bids", bid(BIDS), 409)
    return job


def enter_work(job):
    """Returns the forecast from just before the final payment."""
    for number in range(ORDERS, 0, -1):
        call("POST", f"{job}/change-orders", order(number), 201)
    for number in range(1, PAYMENTS):
        call("POST", f"{job}/payments", payment(number), 201)
    forecast = parse(read(job, "forecast"))
    call("POST", f"{job}/payments", payment(PAYMENTS), 201)
    call("POST", f"{job}/payments", payment(301), 400)
    return forecast


def correct_documents(job):
    """Sends each kind again unchanged, which is taken once for each version."""
    for path, body in [
        (job, sheet(CODES)),
        (f"{job}/bids/1", bid(0)),
        (f"{job}/change-orders/1", {**order(ORDERS), "added": []}),
        (f"{job}/payments/1", payment(1)),
    ]:
        for status in [204, 409]:
            call("PUT", path, {**body, "version": 1}, status)


def check_tipping_points(forecast):
    """Every rival is as many dollars behind as it saves on one more of any line but the first."""
    points = [line.get("tipping_point") for line in forecast["lines"]]
    assert points == [None] + [{"bidder": "Firm 1", "growth": 1}] * (LINES - 1)


def check(report):
    grown = LINES - 1
    assert report["award"] == LINES + 100 * grown
    assert report["paid"] == 101 * grown * PAYMENTS
    assert report["overrun_parts"] == {
        "quantity": 100 * grown * (PAYMENTS - 1) - LINES,
        "price": grown * PAYMENTS,
        "new_work": 0,
    }
    assert report["verdict"] == "another_is_lower" and report["paid_left_out"] == 0
    for bidder, standing in enumerate(report["bids"]):
        assert standing["as_built"] == (100 - bidder) * grown * PAYMENTS
        assert (standing["rank_as_bid"], standing["rank_as_built"]) == (bidder + 1, BIDS - bidder)
    assert len(report["upsets"]) == BIDS * (BIDS - 1) // 2


def main():
    start = time.monotonic()
    job = enter_contract()
    check_tipping_points(parse(read(job, "forecast")))
    forecast = enter_work(job)
    correct_documents(job)
    print(f"entered in {time.monotonic() - start:.1f} s")
    text = read(job, "report")
    report = parse(text)
    check(report)
    assert forecast["expected"] == report and forecast["remaining_cost"] == 101 * (LINES - 1)

    with ThreadPoolExecutor(8) as readers:
        assert all(readers.map(lambda _: call("GET", f"{job}/report") == text, range(8)))


with running():
    main()
