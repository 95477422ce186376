#!/usr/bin/env python3
"""Counts the rows that Postgres reads for a contract that's newer than its statistics.

Postgres expects such a contract to have one row in each table, so it may choose a plan that reads
all of them again for each line. Every contract starts out like that. Unlike a time, the count is
the same on any machine.
"""
import json
import os
import shutil
import subprocess
import sys
import time

from service import call, enter, running

ITEMS = [f"item {n}" for n in range(300)]
ADDED = [f"added {n}" for n in range(300)]
BIDS = PAYMENTS = ORDERS = 20
TABLES = "contract line bid bid_price change_order line_change payment payment_line link".split()

# No request may read more than three times as many rows as the contract has. Besides its prices and
# payments, each item has a line, a change, an added line and a link.
MAX_READ = 3 * len(ITEMS) * (4 + BIDS + PAYMENTS)


def sql(statement):
    command = ["psql", "-XAtq", "-c", statement, os.environ["DATABASE_URL"]]
    return subprocess.run(command, check=True, stdout=subprocess.PIPE, text=True).stdout.strip()


def rows_read():
    """Call this while the server is stopped, since a connection reports its counts as it ends."""
    others = """
        select count(*) from pg_stat_activity where datname = current_database()
            and backend_type = 'client backend' and pid <> pg_backend_pid()"""
    while sql(others) != "0":
        time.sleep(0.05)
    return int(sql("""
        select (select sum(seq_tup_read) from pg_stat_user_tables)
            + (select sum(idx_tup_read) from pg_stat_user_indexes)"""))


def line(code, description):
    return {"code": code, "description": description, "unit": "EA", "quantity": 1}


def sheet(number, description="Work"):
    items = [line(code, description) for code in ITEMS]
    return {"agency": "State", "number": f"{number}", "title": "Road", "items": items}


def bid(number):
    prices = [{"code": code, "unit_price": number} for code in ITEMS]
    return {"bidder": f"Firm {number}", "is_winner": number == 1, "prices": prices}


def payment(number):
    lines = [{"code": code, "quantity": 1, "amount": 1} for code in ITEMS]
    return {"number": number, "date": "2027-01-01", "is_final": False, "lines": lines}


def order(number, codes, description="Work"):
    added = [{**line(code, description), "unit_price": 1} for code in codes]
    changed = [{"code": code, "quantity_change": 1} for code in ITEMS]
    return {"number": number, "date": "2027-01-01", "reason": "Rain", "added": added, "changed": changed}


def proposal(number):
    return {"line": ADDED[number], "item": ITEMS[number], "reason": "Renamed"}


def enter_job(number, token):
    """Returns the paths of the contract, its change order and its links."""
    job = enter("/contracts", sheet(number))
    for each in range(1, BIDS + 1):
        enter(f"{job}/bids", bid(each))
    for each in range(1, PAYMENTS + 1):
        enter(f"{job}/payments", payment(each))
    linked_order = enter(f"{job}/change-orders", order(1, ADDED))
    links = [enter(f"{job}/links", proposal(each), token) for each in range(len(ADDED))]
    return job, linked_order, links


too_costly = []


def measure(method, path, body=None, expect=200):
    """Returns the path of whatever the request added."""
    before = rows_read()
    with running():
        text = call(method, path, body, expect)
    read = rows_read() - before
    if read > MAX_READ:
        too_costly.append(f"{method} {path} read {read} rows")
    return f"{path}/{json.loads(text)['id']}" if expect == 201 else None


def measure_document(path, body):
    document = measure("POST", path, body, 201)
    measure("GET", path)
    measure("GET", document)
    measure("PUT", document, {**body, "version": 1}, 204)
    measure("DELETE", document, expect=204)


def main():
    with running():
        for table in TABLES:
            sql(f"alter table {table} set (autovacuum_enabled = false)")
        account = enter("/accounts", {"name": "Ann", "role": "volunteer"})
        token = json.loads(call("POST", f"{account}/token", expect=201))["token"]
        enter_job(1, token)
        sql("analyze")
        job, linked_order, links = enter_job(2, token)

    measure("GET", f"{job}/report")
    measure_document("/contracts", sheet(3))
    measure_document(f"{job}/bids", bid(BIDS + 1))
    measure_document(f"{job}/payments", payment(PAYMENTS + 1))
    measure_document(f"{job}/change-orders", order(2, [f"more {code}" for code in ADDED]))
    for decision in ["approve", "revoke"]:
        measure("POST", f"{links[0]}/review", {"decision": decision, "version": 1}, 204)
    again = measure("POST", f"{job}/links", proposal(0), 201)
    measure("PUT", again, {"factor": 2, "reason": "Other units"}, 204)
    measure("POST", f"{again}/review", {"decision": "reject"}, 204)

    # Postgres looks for each line's links when it's described differently, or removed.
    sql("update link set status = 'rejected', reviewed_by = 1 where status = 'pending'")
    measure("PUT", job, {**sheet(2, "Other work"), "version": 1}, 204)
    measure("PUT", linked_order, {**order(1, ADDED, "Other work"), "version": 1}, 204)
    measure("DELETE", linked_order, expect=204)

    # A join would read all of these orders again for each change.
    with running():
        for number in range(1, ORDERS + 1):
            enter(f"{job}/change-orders", order(number, [ADDED[number]]))
    measure("GET", f"{job}/forecast")

    assert not too_costly, "\n".join([f"Each may read {MAX_READ} rows, but:", *too_costly])


if not shutil.which("psql"):
    with open(os.environ["SKIP_FILE"], "w") as reason:
        reason.write("psql isn't installed")
    sys.exit()
main()
