# Notes

## Rules that must always hold
1. The quantity, price and new-work parts of an overrun add up, to the cent, to the final cost minus
   the award.
2. Work that a bidder never priced is shown as unknown, and is left out of everyone's total.
3. A link that isn't approved changes nothing in a report or a forecast.
4. No payment is lost or counted twice, however lines are linked. Every cent of `paid` is either on a
   compared line or in `paid_left_out`.
5. Every bid is repriced at its own prices and the same quantities, and a cheaper bid always ranks
   ahead of a dearer one.
6. A contract that has a winner always has a report. A change that would take it out of range is
   refused, whether or not the job is finished.
7. A report gives a ranking as built, its upsets and an overrun if the job is finished, and never
   otherwise.
8. A forecast's `expected` is exactly the report that paying for the remaining work would give. Its
   final cost is what's been paid plus `remaining_cost`, to the cent, and a finished job's `expected`
   is its report.
9. Reading a report, a forecast or anything else saves nothing, and nobody sees a forecast without
   signing in.
10. A volunteer changes only what they entered, apart from the rejected and revoked links of a line
    that they remove.
11. Only its proposer corrects a link, and its line, item and proposer never change.
12. Only a reviewer approves a link, and never one that they proposed. From then on it keeps its
    approver, and the factor and reason of the version that they named.
13. A document's correction replaces only the version that it names, and any correction that's refused
    changes nothing.
14. Once the admin is told that a token is revoked or replaced, nothing more is saved with it. Its
    holder can't put that off by keeping busy.

## Other rules

### Accounts
- Volunteers are trusted. Their documents aren't reviewed, and they have no quota.
- Account 1 signs in with `ADMIN_TOKEN` alone. Its token can't be replaced or revoked by a request.
- One account's writes take turns, even on different contracts.

### Documents
- Codes are compared exactly. Agencies, contract numbers and bidders ignore case, by the database's
  locale, and nothing else. So a doubled space, or an accent that's encoded differently, makes a new
  name.
- A price of 0 is a price. Only an item that's left out of a bid is unpriced.
- Prices and paid amounts may be negative, and so may a payment's quantity, but a line's total
  quantity can't go below 0. So a credit has to be entered after the payment that it takes back.
- No payment is numbered after the final one.
- Only a change order adds a line, so a line that was renamed without one is entered as if it had one.
- A line can't be removed, or given another code, while a bid, a change order or a payment names it.

### Corrections
- An author may correct what a reviewer corrected, and stays its `entered_by` throughout.
- Someone who may not correct a record or approve a link gets 403, whichever version they name. That
  goes for correcting someone else's link even once it's no longer pending.
- A correction raises the version even if it changes nothing. A review doesn't, and nor does a change
  to another of the contract's documents.
- Each entry of a correction's `changed` is read as a new order's is. Without `quantity_change` it
  changes no quantity, and without `unit_price` no price, whatever the entry that it replaces did.
- There is no history. A correction doesn't keep the earlier version, and removing a line removes its
  rejected and revoked links.

### Links
- A link leads straight from an added line to a bid item, even if the line was renamed twice.
- Lines aren't merged. An added line counts toward at most one bid item, so one that replaces several
  stays new work.
- A link that's rejected or revoked is closed, and has to be proposed again.
- While a line has a pending or approved link, it can't be removed, and its description and unit can't
  change. So a pending link holds up such a correction until a reviewer decides it, and its proposer
  can't withdraw it.
- A link leaves out `approved_by` if it was never approved, or was revoked before approvers were
  recorded. A report never shows it.

### Reports
- A contract has a report and a forecast once its winning bid is entered. They follow each later
  correction, which can make a finished job unfinished again.
- A job is finished once the final payment and all those numbered before it, from 1, are entered.
- The award is the winner's unit prices times the estimated quantities, each line rounded to the
  cent. A different total printed on the award letter isn't recorded.
- The final cost is the sum of the payments' lines, entered before retainage. A change order only
  authorizes work, so it costs nothing until a payment has that work.
- A line's cost is rounded to the cent, with a half going away from zero. Linked quantities are
  added exactly, and then rounded once to four places.
- The ranking as bid covers the same lines as the ranking as built. So the winner may not be first
  in it, and the verdict can be `another_is_lower` though the ranking didn't change.
- Making or breaking a tie is a change in the ranking. An upset lists the 20 largest of its deciding
  lines, and counts them all.

### Forecasts
- The order that added a line prices it too. So a new price in a lower-numbered order doesn't count,
  and one in the same order does. Work that's been paid for is never repriced.
- The payment that a forecast supposes can be out of range by its amounts, its quantities or any bid's
  cost, and only the forecast is then refused. It needs no number, so a job that has all 300, or is
  missing one before its final payment, still has a forecast.
- For a tipping point, rivals' growths are compared after they're rounded up, and the first in `bids`
  gets a tie. It's left out if it would take the item, with its links, over a billion, but not for what
  the item would then cost.

### Limits
- A contract has at most 3,000 lines, 50 bids, 1,000 change orders, 300 payments and 3,000 pending
  links. A document's JSON is at most 16 MiB.
- A line's quantity is at most a billion, with 4 places. A unit price (5 places) or a paid amount is at
  most 10 billion, a factor (6 places) a million, and a line's cost in any bid a trillion.
- Two requests for a contract's report or forecast are worked on at a time. Another waits up to 25 s,
  and then gets 503.
