#!/usr/bin/env python3
"""Revokes the token of a volunteer whose writes never stop overlapping.

This needs a real Postgres under load, since statements take no time in a scene.
"""
import json
import threading
import uuid
from concurrent.futures import ThreadPoolExecutor

from service import call, enter, running, send

SENDERS = 6
ITEMS = [{"code": f"{n}", "description": "Junk", "unit": "EA", "quantity": 1} for n in range(1000)]

has_begun, is_over = threading.Event(), threading.Event()


def flood(token):
    while not is_over.is_set():
        sheet = {"agency": "Nowhere", "number": f"{uuid.uuid4()}", "title": "Junk", "items": ITEMS}
        status, _ = send("POST", "/contracts", sheet, token)
        if status == 401:
            return
        assert status == 201, status
        has_begun.set()


def count_contracts():
    count, path = 0, "/contracts"
    while True:
        page = json.loads(call("GET", path))
        count += len(page["items"])
        if not page.get("next"):
            return count
        path = f"/contracts?after={page['next']}"


with running():
    account = enter("/accounts", {"name": "Eve", "role": "volunteer"})
    token = json.loads(call("POST", f"{account}/token", expect=201))["token"]
    with ThreadPoolExecutor(SENDERS) as pool:
        senders = [pool.submit(flood, token) for _ in range(SENDERS)]
        try:
            assert has_begun.wait(60)
            call("DELETE", f"{account}/token", expect=204)
            when_revoked = count_contracts()
        finally:
            is_over.set()
    for sender in senders:
        sender.result()
    assert count_contracts() == when_revoked
