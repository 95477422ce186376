#!/usr/bin/env python3
"""Counts the rows that Postgres reads for a contract that's newer than its statistics.

Postgres expects such a contract to have one row in each table, so it may choose a plan that reads
all of them again for each line. Every contract starts out like that. Unlike a time, the count is
the same on any machine.
"""
import os
import shutil
import subprocess
import sys
import time

from service import call, enter, running

ITEMS = [f"item {n}" for n in range(300)]
BIDS = PAYMENTS = 20
TABLES = "contract line bid bid_price change_order line_change payment payment_line link".split()

# No request may read more than three times as many rows as the contract has.
MAX_READ = 3 * len(ITEMS) * (1 + BIDS + PAYMENTS)


def sql(statement):
    command = ["psql", "-XAtq", "-c", statement, os.environ["DATABASE_URL"]]
    return subprocess.run(command, check=True, stdout=subprocess.PIPE, text=True).stdout.strip()


def rows_read():
    """Call this while the server is stopped, since a connection reports its counts as it ends."""
    others = """
        select count(*) from pg_stat_activity where datname = current_database()
            and backend_type = 'client backend' and pid <> pg_backend_pid()"""
    while sql(others) != "0":
        time.sleep(0.05)
    return int(sql("""
        select (select sum(seq_tup_read) from pg_stat_user_tables)
            + (select sum(idx_tup_read) from pg_stat_user_indexes)"""))


def line(code):
    return {"code": code, "description": "Work", "unit": "EA", "quantity": 1}


def sheet(number):
    items = [line(code) for code in ITEMS]
    return {"agency": "State", "number": f"{number}", "title": "Road", "items": items}


def bid(number):
    prices = [{"code": code, "unit_price": number} for code in ITEMS]
    return {"bidder": f"Firm {number}", "is_winner": number == 1, "prices": prices}


def payment(number):
    lines = [{"code": code, "quantity": 1, "amount": 1} for code in ITEMS]
    return {"number": number, "date": "2027-01-01", "lines": lines}


def enter_job(number):
    job = enter("/contracts", sheet(number))
    for each in range(1, BIDS + 1):
        enter(f"{job}/bids", bid(each))
    for each in range(1, PAYMENTS + 1):
        enter(f"{job}/payments", payment(each))
    return job


def is_cheap(method, path, body=None, expect=200):
    before = rows_read()
    with running():
        call(method, path, body, expect)
    read = rows_read() - before
    print(f"{method} {path} read {read} rows, and may read {MAX_READ}")
    return read <= MAX_READ


def main():
    with running():
        for table in TABLES:
            sql(f"alter table {table} set (autovacuum_enabled = false)")
        for number in range(3):
            enter_job(number)
        sql("analyze")
        job = enter_job(3)

    assert is_cheap("GET", f"{job}/report")


if not shutil.which("psql"):
    with open(os.environ["SKIP_FILE"], "w") as reason:
        reason.write("psql isn't installed")
    sys.exit()
main()
