#!/usr/bin/env python3
"""Proposes the most links that may wait for review, and checks that a rejection makes room."""
from service import call, enter, running

MAX_PENDING = 3000
ROCK = {"code": "rock", "description": "Rock", "unit": "CY", "quantity": 10}
LEDGE = {"code": "ledge", "description": "Ledge", "unit": "TON", "quantity": 200, "unit_price": 275}
PROPOSAL = {"line": "ledge", "item": "rock", "reason": "Renamed"}

with running():
    job = enter("/contracts", {"agency": "State", "number": "1", "title": "Road", "items": [ROCK]})
    enter(f"{job}/change-orders", {"number": 1, "date": "2027-01-01", "reason": "Rain", "added": [LEDGE]})
    links = [enter(f"{job}/links", PROPOSAL) for _ in range(MAX_PENDING)]
    call("POST", f"{job}/links", PROPOSAL, 409)

    call("POST", f"{links[0]}/review", {"decision": "reject"}, 204)
    call("POST", f"{job}/links", PROPOSAL, 201)
    call("POST", f"{job}/links", PROPOSAL, 409)
