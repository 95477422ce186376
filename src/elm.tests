// Elm Street, a job for the server tests. Its winner bid low on pipe and high on rock. It also has
// a blank price, a credit and new work.
import server/scenarios { TestClient }
import ./scene { enter }

pub const contract: Str = """
  \{"agency": "Springfield", "number": "27-01", "title": "Elm Street", "items": [
    \{"code": "pipe", "description": "Storm pipe", "unit": "FT", "quantity": 1000},
    \{"code": "rock", "description": "Rock excavation", "unit": "CY", "quantity": 10},
    \{"code": "sign", "description": "Signs", "unit": "EA", "quantity": 4}]}
  """

pub const acme_bid: Str = """
  \{"bidder": "Acme", "is_winner": true, "prices": [\{"code": "pipe", "unit_price": 40},
    \{"code": "rock", "unit_price": 500}, \{"code": "sign", "unit_price": 100}]}
  """

// Bolt left the signs blank.
pub const bolt_bid: Str = """
  \{"bidder": "Bolt", "is_winner": false, "prices": [\{"code": "pipe", "unit_price": 50},
    \{"code": "rock", "unit_price": 80}]}
  """

// Enters Elm Street and its two bids, and returns its path.
pub fn awarded_job(client: TestClient) -> Text {
  job = enter(client, "/contracts", contract)
  for bid in [acme_bid, bolt_bid] { _ = enter(client, "{job}/bids", bid) }
  job
}

// Rock comes back under a new name, and a fence is added.
pub const ledge_order: Str = """
  \{"number": 1, "date": "2027-04-01", "reason": "Site conditions", "added": [
    \{"code": "ledge", "description": "Ledge", "unit": "CY", "quantity": 90, "unit_price": 550},
    \{"code": "fence", "description": "Fence", "unit": "LS", "quantity": 1, "unit_price": 3000}],
    "changed": [\{"code": "pipe", "quantity_change": -100}]}
  """

pub const first_payment: Str = """
  \{"number": 1, "date": "2027-04-30", "is_final": false, "lines": [
    \{"code": "pipe", "quantity": 950, "amount": 38000},
    \{"code": "rock", "quantity": 10, "amount": 5000}]}
  """

pub const final_payment: Str = """
  \{"number": 2, "date": "2027-05-31", "is_final": true, "lines": [
    \{"code": "pipe", "quantity": -50, "amount": -2000},
    \{"code": "sign", "quantity": 4, "amount": 400},
    \{"code": "ledge", "quantity": 90, "amount": 49500},
    \{"code": "fence", "quantity": 1, "amount": 3000}]}
  """

// Enters all of Elm Street's documents, and returns its path.
pub fn finished_job(client: TestClient) -> Text {
  job = awarded_job(client)
  _ = enter(client, "{job}/change-orders", ledge_order)
  for payment in [first_payment, final_payment] { _ = enter(client, "{job}/payments", payment) }
  job
}
