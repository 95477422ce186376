# Notes

## Open questions about the spec
1. May a link's correction name a `version`? The ticket says that it needs none, and not that one is
   checked, as it does of a rejection. So it's still refused with 400, like any other extra field.

## Rules that must always hold
1. The quantity, price and new-work parts of an overrun add up, to the cent, to the final cost minus
   the award.
2. Work that a bidder never priced is shown as unknown, and is left out of everyone's total.
3. A link that no reviewer has approved changes nothing in a report.
4. No payment is lost or counted twice, however lines are linked.
5. Every bid is repriced at its own prices and the same quantities, and a cheaper bid always ranks
   ahead of a dearer one.
6. Only a reviewer approves a link, and never one that they proposed.
7. Readers change nothing, and a volunteer changes only what they entered, apart from the rejected
   and revoked links of a line that they remove.
8. A contract that has a winner always has a report. A change that would take it out of range is
   refused.
9. Once the admin is told that a token is revoked or replaced, nothing more is saved with it. Its
   holder can't put that off by keeping busy.
10. Once a link has been approved, who approved it never changes.
11. A report gives a ranking as built, its upsets and an overrun if the job is finished, and never
    otherwise.
12. A forecast's `expected` is exactly the report that paying for the remaining work would give. Its
    final cost is what's been paid plus `remaining_cost`, to the cent, and a finished job's `expected`
    is its report.
13. A link that isn't approved changes nothing in a forecast.
14. A forecast saves nothing, and no reader sees a forecast's guesses without signing in.
15. Nobody but its proposer corrects a link.
16. A link's line, item and proposer never change.
17. A correction that's refused changes nothing.
18. An approved link's factor and reason are those of the version that its approver named.
19. No correction of a document replaces a version other than the one it names.
20. `paid_left_out` plus what was paid on compared lines is `paid`, to the cent.

## Other rules
- A contract's report is public once its winning bid is entered, and follows each later correction.
- The award is the winner's unit prices times the estimated quantities, each line rounded to the
  cent. A different total printed on the award letter isn't recorded.
- The final cost is the sum of the payments' lines, entered before retainage. A change order only
  authorizes work, so it costs nothing until a payment has that work.
- Volunteers are trusted. Their documents aren't reviewed, and they have no quota. An author may
  correct what a reviewer corrected, and stays its `entered_by` throughout.
- Someone who may not correct a document or approve a link gets 403, whichever version they name.
- A correction raises the version even if it changes nothing. A review doesn't, and nor does a change
  to another of the contract's documents.
- Each entry of a correction's `changed` is read as a new order's is. Without `quantity_change` it
  changes no quantity, and without `unit_price` no price, whatever the entry that it replaces did.
- Account 1 signs in with `ADMIN_TOKEN` alone. Its token can't be replaced or revoked by a request.
- Two requests for a contract's report or forecast are worked on at a time. Another waits up to 25 s,
  and then gets 503.
- One account's writes take turns, even on different contracts.
- A line's cost is rounded to the cent, with a half going away from zero. Linked quantities are
  added exactly, and then rounded once to four places.
- A price of 0 is a price. Only an item that's left out of a bid is unpriced.
- The ranking as bid covers the same lines as the ranking as built. So the winner may not be first
  in it, and the verdict can be `another_is_lower` though the ranking didn't change.
- Making or breaking a tie is a change in the ranking, unless no compared work was built. An upset
  lists the 20 largest of its deciding lines, and counts them all.
- A report is final once the final payment and all those numbered before it, from 1, are entered.
  Until then its figures are for the work paid so far. No payment is numbered after the final one.
  A correction can make a job unfinished again, and its results then go.
- The same changes are refused as out of range, whether or not the job is finished.
- Prices and paid amounts may be negative, and so may a payment's quantity, but a line's total
  quantity can't go below 0. So a correction has to be entered after the payment that it corrects.
- Codes are compared exactly. Agencies, contract numbers and bidders ignore case, by the database's
  locale, and nothing else. So a doubled space, or an accent that's encoded differently, makes a new
  name.
- Only a change order adds a line, so a line that was renamed without one is entered as if it had one.
- A link leads straight from an added line to a bid item, even if the line was renamed twice. One
  that's rejected or revoked is closed, and has to be proposed again.
- Anyone but its proposer gets 403 for correcting a link, even one that's no longer pending.
- Lines aren't merged. An added line counts toward at most one bid item, so one that replaces several
  stays new work.
- A link that is or was approved shows that account as `approved_by`, and `reviewed_by` is its latest
  reviewer. Any other link leaves `approved_by` out, as does one that was revoked before approvers
  were recorded. Reports don't show it.
- A line can't be removed while a bid, a change order or a payment names it. While it has a pending
  or approved link, it can't be removed, and its description and unit can't change. So a pending link
  holds up such a correction until a reviewer decides it, and its proposer can't withdraw it.
- Removing a line removes its rejected and revoked links, whoever proposed them. There is no fuller
  history.
- A correction replaces a document, or a link's factor and reason, and the earlier version isn't kept.
- A forecast needs a winner. It adds up all of a line's changes in quantity before it takes a negative
  total as 0, and never reprices work that's been paid for.
- A line's remaining work is at the price in the highest-numbered change order that prices it, or else
  the winner's. The order that added a line prices it too, so a new price in a lower-numbered order
  doesn't count, and one in the same order does.
- A forecast is refused with 409, naming a line, if its payment would be out of range by its amounts,
  its quantities or any bid's cost. That payment needs no number, so a job that has all 300, or is
  missing one before its final payment, still has a forecast. No document or link is refused on
  account of a forecast.
- A tipping point is in the forecast's own `lines`. Rivals' growths are compared after they're rounded
  up, and the first in `bids` gets a tie. It's left out if it would take the item, with its links, over
  a billion, but not for what the item would then cost.
- A contract has at most 3,000 lines, 50 bids, 1,000 change orders, 300 payments and 3,000 pending
  links. A line's quantity is at most a billion, with 4 places. A unit price (5 places) or a paid
  amount is at most 10 billion, a factor (6 places) a million, and a line's cost in any bid a trillion.
  A document's JSON is at most 16 MiB.
