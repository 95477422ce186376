# Would the Winner Still Win

An HTTP service on Postgres that follows public contracts from bid to final payment. It reprices
every bid at the quantities that were actually built, says whether the ranking changed and which
lines changed it, and splits the overrun into quantity, price and new work. While a job is running,
it forecasts that for the team.

## Running it

    stet build
    export ADMIN_TOKEN=$(openssl rand -hex 16)
    kit/bin/with-database tmp/main &

That serves http://127.0.0.1:8080 on a development database, and needs Postgres 14 or later to be
installed. In production, run the program by itself with `DATABASE_URL`, and set `HOST`, `PORT` and
`HOSTS` (the names that it answers to).

## An example

Acme wins by bidding low on pipe and high on rock. The rock then grows tenfold, under a new name.

    post() { curl -s "127.0.0.1:8080$2" -H "Authorization: Bearer $1" --json "$3"; }
    post $ADMIN_TOKEN /accounts '{"name": "Ann", "role": "volunteer"}'
    ann=$(post $ADMIN_TOKEN /accounts/2/token '' | jq -r .token)

    post $ann /contracts '{"agency": "Springfield", "number": "27-01", "title": "Elm Street", "items": [
      {"code": "pipe", "description": "Storm pipe", "unit": "FT", "quantity": 1000},
      {"code": "rock", "description": "Rock excavation", "unit": "CY", "quantity": 10}]}'
    post $ann /contracts/1/bids '{"bidder": "Acme", "is_winner": true, "prices": [
      {"code": "pipe", "unit_price": 40}, {"code": "rock", "unit_price": 500}]}'
    post $ann /contracts/1/bids '{"bidder": "Bolt", "prices": [
      {"code": "pipe", "unit_price": 50}, {"code": "rock", "unit_price": 80}]}'
    post $ann /contracts/1/change-orders '{"number": 1, "date": "2027-04-01", "reason": "Site conditions",
      "added": [{"code": "ledge", "description": "Ledge", "unit": "CY", "quantity": 100, "unit_price": 550}],
      "changed": [{"code": "rock", "quantity_change": -10}]}'
    post $ann /contracts/1/payments '{"number": 1, "date": "2027-05-31", "is_final": true, "lines": [
      {"code": "pipe", "quantity": 1000, "amount": 40000}, {"code": "ledge", "quantity": 100, "amount": 55000}]}'
    post $ann /contracts/1/links '{"line": "ledge", "item": "rock", "reason": "The same work, renamed"}'
    post $ADMIN_TOKEN /contracts/1/links/1/review '{"decision": "approve", "version": 1}'

    curl -s 127.0.0.1:8080/contracts/1/report | jq 'del(.lines)'

The verdict is `another_is_lower`: Bolt comes to 58,000 and Acme to 90,000, because of the line
`rock`. The overrun of 50,000 is 45,000 of quantity and 5,000 of price.

## Routes

Callers send a bearer token, and each role can do what the ones before it can: volunteer, reviewer,
admin. A write that's retried with the same `Idempotency-Key` header is done once. In the table,
DOCS is `bids`, `change-orders` or `payments`.

| Route | Who | What |
|-|-|-|
| `GET /contracts?agency=`, `/contracts/:id` | anyone | The contracts, or one with its items |
| `GET /contracts/:id/report` | anyone | The report |
| `GET /contracts/:id/forecast` | volunteer | The forecast |
| `GET /contracts/:id/DOCS`, `…/DOCS/:id` | anyone | The documents, or one in full |
| `POST /contracts`, `/contracts/:id/DOCS` | volunteer | Enters a document |
| `PUT` or `DELETE` on `/contracts/:id`, `…/DOCS/:id` | its author, or a reviewer | Replaces or removes it |
| `POST /contracts/:id/links` | volunteer | Proposes a link |
| `PUT /contracts/:id/links/:id` | its proposer alone | Corrects its `factor` and `reason`, while it's pending |
| `GET /links?status=&contract_id=` | volunteer | Links that are `pending`, `approved`, `rejected` or `revoked` |
| `POST /contracts/:id/links/:id/review` | reviewer | Decides to `approve`, `reject` or `revoke` |
| `GET` or `POST /accounts`, `POST` or `DELETE /accounts/:id/token` | admin | Accounts and their tokens |

Contracts, links and accounts are listed in pages. Pass a page's `next` as `?after=`. A link has the
accounts that it was `proposed_by`, `approved_by` and last `reviewed_by`.

A payment has its own period's quantities and amounts, not the totals to date. For a divided item,
link each of its parts. A link's `factor`, which is 1 if left out, is how many of the item's units
one unit of the line stands for. So it's 1 for "north pipe" and "south pipe", 3 from yards to feet,
and perhaps 0.6 and 0.4 for "furnish pipe" and "install pipe", which measure the same feet twice.

A document's correction replaces all of it, lists included. So it has to send every field, or it gets
400, and `field` names one that's missing. That goes for `is_winner`, `is_final`, `added` and `changed`
too, though a new document may leave them out, and they're then false or empty.

To correct a link, send both its `factor` and its `reason`, and nothing else. Even a `version` gets 400.
Its line and item stay. In the example, Ann could send this just before the review:

    curl -s -X PUT 127.0.0.1:8080/contracts/1/links/1 -H "Authorization: Bearer $ann" \
      --json '{"factor": 0.5, "reason": "Two tons to the yard"}'

**A link can only be corrected while it's pending.** After that it's refused with 409. A reviewer has
to revoke an approved link, and it's proposed again.

### Versions

Every contract, bid, change order, payment and link shows a `version`, wherever it's read or listed. It
starts at 1, and rises by 1 with each correction of that record. Reports and forecasts don't show it.

A document's correction has to send the version that it replaces, beside its other fields. An approval
has to send the one that its reviewer read, which after Ann's correction is 2. Each gets 400 with none,
and 409 with any but the current one. **After that 409, read the record again,** since someone has
changed it. Rejecting or revoking a link needs no version, but checks one that's sent.

## Reading a report

| Field | Meaning |
|-|-|
| `verdict` | `winner_is_lowest`, `tied`, `another_is_lower`, `nothing_to_compare`, or `too_early` until `is_final` |
| `paid_left_out` | How much of `paid` the verdict ignores: the total on the lines that aren't compared, with their approved links and any credits |
| `award`, `paid`, `overrun` | The winner's bid, all the payments, and the difference |
| `overrun_parts` | `quantity` is the change in quantities at the winner's bid prices, `price` is what was paid beyond those prices, and `new_work` is what was paid for work that the winner never priced |
| `bids` | Each bid's total and rank on the compared lines, `as_bid` and `as_built`. `whole_bid` has its other items too |
| `ranking_changed`, `upsets` | Each pair of bids whose order changed, with the fewest `lines` that would undo it, had they been built as estimated. |
| `lines` | Each line's quantities, links and share of the overrun. Its `costs` are in the order of `bids`, and if one is `unknown` the line isn't compared |

**Read `paid_left_out` beside the verdict,** which only covers work that every bidder priced. An item
that one of them left blank is left out, and so is new work. Work with only a pending link is still new
work, so it counts in `paid_left_out`. In the example, that's 55,000 of the 95,000 until the link is
approved, and the verdict until then is `winner_is_lowest`.

A finished job has `nothing_to_compare` if it has only one bid, or no compared item has a `built` above
0. Then `ranking_changed` is false and `upsets` is empty, though it still has its totals, ranks and
overrun.

Until `is_final` is true, a report leaves out its results: `ranking_changed`, `upsets`, `overrun`,
`overrun_parts`, each bid's `rank_as_built` and each line's `overrun_parts`. The rest is the facts so
far, so `built`, `as_built` and `paid_left_out` count only the work that has been paid for.

## Reading a forecast

In the example, ask for one just after the change order, before any payment or link:

    curl -s 127.0.0.1:8080/contracts/1/forecast -H "Authorization: Bearer $ann"

This leaves out the pipe, and most of `expected`:

    {"is_final": false, "paid": 0.00, "remaining_cost": 95000.00,
     "lines": [
       {"code": "rock", "authorized": 0.0000, "built": 0.0000, "remaining": 0.0000,
        "unit_price": 500.00000, "remaining_cost": 0.00, "warnings": [],
        "tipping_point": {"bidder": "Bolt", "growth": 23.8096}},
       {"code": "ledge", "authorized": 100.0000, "built": 0.0000, "remaining": 100.0000,
        "unit_price": 550.00000, "remaining_cost": 55000.00, "warnings": []}],
     "expected": {"verdict": "winner_is_lowest", "paid": 95000.00, "overrun": 50000.00}}

Acme is still lowest, but 24 more CY of rock would change that. Once the ledge is linked to the rock,
the expected verdict is `another_is_lower`, with nothing yet paid.

| Field | Meaning |
|-|-|
| `is_final`, `paid` | As in the report |
| `remaining_cost` | The total of the lines' |
| `expected` | The whole report, if the job were finished now by one more payment, of each line's `remaining` and `remaining_cost` |
| `lines` | Every bid item, and then every added line. Each stands alone, linked or not |

| A line's | Meaning |
|-|-|
| `authorized` | Its original quantity plus all the change orders' changes, or 0 if that's negative |
| `built`, `remaining` | What's been paid under its own code, and what's left of `authorized`. Nothing remains of a finished job |
| `unit_price` | The price in the highest-numbered change order that has one, or else the winner's. It's left out if there's none |
| `remaining_cost` | `remaining` at that price, or 0 with no price |
| `warnings` | `below_zero` if the authorized total was negative, `over_authorized` if more was built, and `no_price` if work remains that has no price |
| `tipping_point` | The rival that would catch up first if this item alone grew, and by what `growth`. It's only there while the job is unfinished and the winner is expected to be lowest, on a compared item that a rival bid lower |

**A forecast assumes that all authorized work gets built.** So work that's authorized under one code
and paid under another counts twice until the job is finished.

If that last payment would be out of range, the forecast is refused with 409, and `field` names a
line at fault.

## What's proved and what's tested

**Proved** of every report, given the lines, bids and links that were read from the database:
- It has all of its results if the job is finished, and none of them otherwise. Finding out whether
  the job is finished is only tested.
- An overrun's three parts add up exactly to what was paid minus the award. The quantity part is how
  much the winner's bid grew, and the new-work part is what was paid for work that it had no price for.
- Whatever the links are, `paid` is the sum of what was paid on every line, and `award` is the
  winner's bid.
- An item's built quantity is its own plus its approved links' at their factors, rounded once. Its
  payments are its own plus theirs. Every added line with no approved link is listed as new work.
- A bidder's cost is `unknown` just where they didn't price the item, and on all new work. Every
  other cost is at their own price, to the nearest cent.
- Every bid's compared totals use its own prices, the quantities that are shown, and just the items
  that all bidders priced.
- `paid_left_out` plus what was paid on the compared lines is exactly `paid`.
- A bid's rank is one more than the number of cheaper bids, and a finished job's `ranking_changed` is
  true just if some compared work was built, and two bids swapped places, or made or broke a tie.
- The verdict is true of the totals as built. It's withheld just if the job isn't final, or there's
  only one bid, or no compared item was built. With none built, there are no upsets either.
- Adding, removing or changing links that aren't approved leaves the whole report the same.
- A contract that has a winner has a report, as long as it passes the range check. It passes just if
  its items' quantities, with their links, and its bids' costs are within NOTES.md's limits.
- A change to a report's figures only succeeds if the range check has passed. That the check comes
  after the change, and so refuses one that goes out of range, is only tested.

**Proved** of every forecast, given the same, and each line's total change and latest ordered price:
- Each line's `authorized`, `built`, `remaining`, `unit_price` and `remaining_cost` are as above.
- `expected` is the report that the contract has once each line's remaining work is paid for. Its
  final cost is `paid` plus `remaining_cost`. A finished job that has a report has a forecast, and
  `expected` is that report.
- Adding, removing or changing links that aren't approved leaves the whole forecast the same.
- At bid prices, before costs are rounded, a tipping point's rival catches up at that growth, and
  nobody does at any less. Where the job is unfinished and the winner is expected to be lowest, a
  compared item lacks one only if nobody would catch up before it passed a billion. No other line
  has one.
- The forecast's route needs a token, and is one that the compiler doesn't let save anything.

**Proved** of the first check on each of these writes, given the record that was read:
- A document's correction passes just if the caller is its author or a reviewer, and names its version.
- A link's correction passes just if the caller is the proposer, and the link is pending.
- An approval passes just if the link is pending, someone else proposed it, and it names the link's
  version. A rejection or a revocation passes just if the link is pending or approved respectively,
  and it names that version or none.

A link is only corrected or reviewed once its check has passed. That each document's route makes its
check is only tested, as are finding the record and saving the change.

The proofs stop at the rows that go in and the record that comes out, and don't rule out a panic.
Those about linked quantities and the range rely on Postgres for two things: a contract's codes all
differ, and a line has at most one approved link.

**Checked by the compiler:** a route can only write once it has found the caller's token again, and
locked it against being revoked. It can only write a contract's documents or links once it holds the
contract's lock. It can only write a report's figures (items, prices, payments or a link's status)
inside the function that makes the range check. Deleting a whole bid or contract needs no check, and a
contract's own row can be written by its author without the lock, which is how it's added.

**Checked at run time.** The service makes that range check on each such write. Postgres checks that a
payment is entered once and none follows the final one, and that a contract has at most one winner. It
also checks that a link starts as a proposal from an added line to a bid item, that a reviewer who
didn't propose it is recorded as approving it, that this record never changes, and that a line has at
most one approved link. It keeps a link's line, item and proposer from ever changing. Its factor and
reason only change while it's pending, and with its next version. A document's own row only changes
into its next version.

**Only tested:**
- Which upsets there are and their deciding lines, and what's in each line's `linked` and
  `overrun_parts`. A plain model checks every field of the report, finished and unfinished, with
  fractions, credits, rounding, ties and the largest amounts.
- Reading a contract's rows, whether it's final, that a line's own total quantity is from 0 to a
  billion, and the JSON. A team makes thousands of random entries, corrections, deletions and reviews.
  After each, the status, the links and the published report have to match a plain model of the
  documents, which a refused request leaves as it was.
- A forecast's warnings, which of two tied rivals it names, when an unfinished job's is refused, and
  the statement that adds up the change orders and finds their latest prices. After each of those
  random changes, the forecast has to match a plain model too. The team then really pays for the
  remaining work, and the report has to be the expected one.
- That a correction is saved just if none was made since its copy was read, and that an approved link
  is the copy that its approver read, by drawing those steps in any order.
- That a document's correction is refused without any one of its fields.
- Who may use each route, and races and retries, in runs of the whole server. A script revokes a
  volunteer who is writing nonstop.
- That no request gets a 500, by a search of about 40,000 requests. It saves something through every
  route that writes, apart from the admin's. Those have their own random runs, which check which tokens
  work afterward.
- That Postgres reads at most three times a contract's rows for a request, even if the contract is
  newer than its statistics. That script needs `psql`.
- That a crowd for one contract's report doesn't hold up another's, and that its own forecast waits
  behind them. A reader who arrives just as the crowd does is answered before half of it is.
- The largest contract, of 3,000 lines and 50 bids, which a script enters. Its report takes about
  1.3 s in the development build that the script runs. After `stet build`, its report and its forecast
  each take about 0.4 s. A forecast also reads every change, so it takes 0.7 s if 100 orders each
  reprice every line, and 1.3 s if all 1,000 do, or longer until Postgres has statistics for them.
