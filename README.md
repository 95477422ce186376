# Would the Winner Still Win

A contractor can win a public job by pricing most items low and charging heavily for the few that
later grow. This service lets a civic group find out when that has happened.

Volunteers enter a contract's bids, change orders and payments. When work comes back under a new name,
they propose a *link* from the new line to the original item, and a reviewer approves it. The service
then publishes a *report*, which reprices every bid at the quantities that were built. It says whether
the ranking changed and which lines changed it, and it splits the overrun into quantity, price and new
work. While a job is still running, the team can ask for a *forecast* of that report.

It's an HTTP service that speaks JSON and keeps its data in Postgres.

## Running it

You need Stet and Postgres 14 or later, and the example also uses `curl` and `jq`. These commands build
the program, and start it at http://127.0.0.1:8080 on a development database:

    stet build
    export ADMIN_TOKEN=$(openssl rand -hex 16)
    kit/bin/with-database tmp/main &
    curl -s --retry 30 --retry-delay 1 --retry-connrefused -o /dev/null 127.0.0.1:8080/healthz

`ADMIN_TOKEN` is the first admin's token, and the program won't start unless it has at least 16 bytes.
In production, run the program by itself with `DATABASE_URL`, and set `HOST`, `PORT` and `HOSTS` (the
names that it answers to).

The first start on a new database logs two Postgres errors, 0A000 and 26000. They're harmless, and
don't come back.

**Stop the old build before you upgrade.** The new one changes the database as it starts. An older build
that's still running may then have its corrections refused, or accept what the new one wouldn't.

## An example

Run this in the same shell, while the database is still empty. The admin makes Ann a volunteer, and she
enters a contract. Acme won it by bidding low on pipe and high on rock. A change order then replaces
the rock with ten times as much "ledge".

    post() { curl -s "127.0.0.1:8080$2" -H "Authorization: Bearer $1" --json "$3" | jq -c; }
    post $ADMIN_TOKEN /accounts '{"name": "Ann", "role": "volunteer"}'
    ann=$(post $ADMIN_TOKEN /accounts/2/token '' | jq -r .token)

    post $ann /contracts '{"agency": "Springfield", "number": "27-01", "title": "Elm Street", "items": [
      {"code": "pipe", "description": "Storm pipe", "unit": "FT", "quantity": 1000},
      {"code": "rock", "description": "Rock excavation", "unit": "CY", "quantity": 10}]}'
    post $ann /contracts/1/bids '{"bidder": "Acme", "is_winner": true, "prices": [
      {"code": "pipe", "unit_price": 40}, {"code": "rock", "unit_price": 500}]}'
    post $ann /contracts/1/bids '{"bidder": "Bolt", "prices": [
      {"code": "pipe", "unit_price": 50}, {"code": "rock", "unit_price": 80}]}'
    post $ann /contracts/1/change-orders '{"number": 1, "date": "2027-04-01", "reason": "Site conditions",
      "added": [{"code": "ledge", "description": "Ledge", "unit": "CY", "quantity": 100, "unit_price": 550}],
      "changed": [{"code": "rock", "quantity_change": -10}]}'

Each new record's id is printed. Nothing has been paid yet, but Ann can ask where the job is heading:

    curl -s 127.0.0.1:8080/contracts/1/forecast -H "Authorization: Bearer $ann" |
      jq -c '(.expected | {verdict, paid, overrun}), .lines[1].tipping_point'

It says that Acme is still lowest, since nobody bid on ledge, but that 24 more CY of rock would change
that. Your `jq` may show the amounts with their cents.

    {"verdict":"winner_is_lowest","paid":95000,"overrun":50000}
    {"bidder":"Bolt","growth":23.8096}

Ann enters the final payment, and proposes that the ledge is really the rock. The admin approves that,
and anyone can then read the report:

    post $ann /contracts/1/payments '{"number": 1, "date": "2027-05-31", "is_final": true, "lines": [
      {"code": "pipe", "quantity": 1000, "amount": 40000}, {"code": "ledge", "quantity": 100, "amount": 55000}]}'
    post $ann /contracts/1/links '{"line": "ledge", "item": "rock", "reason": "The same work, renamed"}'
    post $ADMIN_TOKEN /contracts/1/links/1/review '{"decision": "approve", "version": 1}'
    curl -s 127.0.0.1:8080/contracts/1/report |
      jq -c '.verdict, (.bids[] | {bidder, as_bid, as_built}), .upsets[0].lines, .overrun_parts'

Bolt would have been 32,000 cheaper, because of the rock. Of the 50,000 overrun, 45,000 is quantity and
5,000 is price:

    "another_is_lower"
    {"bidder":"Acme","as_bid":45000,"as_built":90000}
    {"bidder":"Bolt","as_bid":50800,"as_built":58000}
    [{"code":"rock","swing":37800}]
    {"quantity":45000,"price":5000,"new_work":0}

## What you can rely on

These are proved, given the lines, bids and links that were read from the database:
- The three parts of an overrun add up exactly to what was paid minus the award.
- No payment is lost or counted twice, however lines are linked.
- Work that a bidder never priced is shown as unknown, and is left out of the comparison for everyone.
- Every bid is repriced at its own prices and the same quantities, and the verdict is true of those
  totals.
- A link that isn't approved changes nothing in a report or a forecast.
- A forecast expects exactly the report that paying for the remaining work would give.

Reading and saving those rows is only tested. So are which lines changed a ranking, and who may use
each route. [The last section](#whats-proved-and-whats-tested) has the details, and NOTES.md has the
rest of the rules and the limits on sizes.

Know these limits too:
- **One admin can pass the two-person review alone.** An admin can take anyone's token, by issuing a
  new one, and so propose a link as one person and approve it as another.
- **A forecast counts an advance twice.** Money that's paid with no quantity doesn't reduce the work
  that remains, and there is no warning.
- **A forecast assumes that all authorized work gets built.** So work that's authorized under one code
  and paid under another also counts twice, until the job is finished.
- **`/healthz` doesn't look at the database.** It answers 200 even while Postgres is unreachable.

## Routes

Callers send a bearer token. A reviewer can do all that a volunteer can, and an admin all that a
reviewer can. A write that's retried with the same `Idempotency-Key` header is done once. In the table,
DOCS is `bids`, `change-orders` or `payments`.

| Route | Who | What |
|-|-|-|
| `GET /contracts?agency=`, `/contracts/:id` | anyone | The contracts, or one with its items |
| `GET /contracts/:id/report` | anyone | The report |
| `GET /contracts/:id/forecast` | volunteer | The forecast |
| `GET /contracts/:id/DOCS`, `…/DOCS/:id` | anyone | The documents, or one in full |
| `POST /contracts`, `/contracts/:id/DOCS` | volunteer | Enters a document |
| `PUT` or `DELETE` on `/contracts/:id`, `…/DOCS/:id` | its author, or a reviewer | Replaces or removes it |
| `POST /contracts/:id/links` | volunteer | Proposes a link |
| `PUT /contracts/:id/links/:id` | its proposer alone | Corrects its `factor` and `reason`, while it's pending |
| `GET /links?status=&contract_id=` | volunteer | Links that are `pending`, `approved`, `rejected` or `revoked` |
| `POST /contracts/:id/links/:id/review` | reviewer | Decides to `approve`, `reject` or `revoke` |
| `GET` or `POST /accounts`, `POST` or `DELETE /accounts/:id/token` | admin | Accounts and their tokens |

Contracts, links and accounts are listed in pages. Pass a page's `next` as `?after=`. A link has the
accounts that it was `proposed_by`, `approved_by` and last `reviewed_by`.

A payment has its own period's quantities and amounts, not the totals to date. For a divided item,
link each of its parts. A link's `factor`, which is 1 if left out, is how many of the item's units
one unit of the line stands for. So it's 1 for "north pipe" and "south pipe", 3 from yards to feet,
and perhaps 0.6 and 0.4 for "furnish pipe" and "install pipe", which measure the same feet twice.

### Corrections

A document's correction replaces all of it, lists included. So it has to send every field, or it gets
400, and `field` names one that's missing. That goes for `is_winner`, `is_final`, `added` and `changed`
too, though a new document may leave them out, and they're then false or empty.

To correct a link, send both its `factor` and its `reason`, and nothing else. Even a `version` gets 400.
Its line and item stay. **A link can only be corrected while it's pending,** and after that it's refused
with 409. To change an approved link, a reviewer has to revoke it, and it's proposed again.

### Versions

Every contract, bid, change order, payment and link shows a `version`, wherever it's read or listed. It
starts at 1, and rises by 1 with each correction of that record. Reports and forecasts don't show it.

A document's correction has to send the version that it replaces, beside its other fields. An approval
has to send the one that its reviewer read. Each gets 400 with none, and 409 with any but the current
one. **After that 409, read the record again,** since someone has changed it. Rejecting or revoking a
link needs no version, but checks one that's sent.

## Reading a report

| Field | Meaning |
|-|-|
| `verdict` | `winner_is_lowest`, `tied`, `another_is_lower`, `nothing_to_compare`, or `too_early` until `is_final` |
| `paid_left_out` | How much of `paid` the verdict ignores: the total on the lines that aren't compared, with their approved links and any credits |
| `award`, `paid`, `overrun` | The winner's bid, all the payments, and the difference |
| `overrun_parts` | `quantity` is the change in quantities at the winner's bid prices, `price` is what was paid beyond those prices, and `new_work` is what was paid for work that the winner never priced |
| `bids` | Each bid's total and rank on the compared lines, `as_bid` and `as_built`. `whole_bid` has its other items too |
| `ranking_changed`, `upsets` | Each pair of bids whose order changed, with the fewest `lines` that would undo it, had they been built as estimated. |
| `lines` | Each line's quantities, links and share of the overrun. Its `costs` are in the order of `bids`, and if one is `unknown` the line isn't compared |

**Read `paid_left_out` beside the verdict,** which only covers work that every bidder priced. An item
that one of them left blank is left out, and so is new work. Work with only a pending link is still new
work, so it counts in `paid_left_out`. In the example, that's 55,000 of the 95,000 until the link is
approved, and the verdict until then is `winner_is_lowest`.

A finished job has `nothing_to_compare` if it has only one bid, or no compared item has a `built` above
0. Then `ranking_changed` is false and `upsets` is empty, though it still has its totals, ranks and
overrun.

Until `is_final` is true, a report leaves out its results: `ranking_changed`, `upsets`, `overrun`,
`overrun_parts`, each bid's `rank_as_built` and each line's `overrun_parts`. The rest is the facts so
far, so `built`, `as_built` and `paid_left_out` count only the work that has been paid for.

## Reading a forecast

| Field | Meaning |
|-|-|
| `is_final`, `paid` | As in the report |
| `remaining_cost` | The total of the lines' |
| `expected` | The whole report, if the job were finished now by one more payment, of each line's `remaining` and `remaining_cost` |
| `lines` | Every bid item, and then every added line. Each stands alone, linked or not |

| A line's | Meaning |
|-|-|
| `authorized` | Its original quantity plus all the change orders' changes, or 0 if that's negative |
| `built`, `remaining` | What's been paid under its own code, and what's left of `authorized`. Nothing remains of a finished job |
| `unit_price` | The price in the highest-numbered change order that has one, or else the winner's. It's left out if there's none |
| `remaining_cost` | `remaining` at that price, or 0 with no price |
| `warnings` | `below_zero` if the authorized total was negative, `over_authorized` if more was built, and `no_price` if work remains that has no price |
| `tipping_point` | The rival that would catch up first if this item alone grew, and by what `growth`. It's only there while the job is unfinished and the winner is expected to be lowest, on a compared item that a rival bid lower |

If that last payment would be out of range, the forecast is refused with 409, and `field` names a
line at fault.

## What's proved and what's tested

`stet prove` checks the proofs, and `stet test --scripts` runs the tests.

### Proved

The proofs start at the rows that were read, and stop at the record that comes out. They don't rule
out a panic. Those about linked quantities and the range rely on Postgres to keep a contract's codes
distinct, and to allow a line only one approved link.

Besides [the main rules](#what-you-can-rely-on), these hold of every **report**:
- A contract with a winner has a report, if its quantities and costs are within NOTES.md's limits.
- It has all of its results if the job is finished, and none of them otherwise.
- The award, each cost, each item's linked totals and the parts of the job's overrun follow their
  rules, to the last place. Every added line with no approved link is listed as new work.
- `paid_left_out` plus what was paid on the compared lines is exactly `paid`.
- A bid's rank is one more than the number of cheaper bids.
- The verdict is withheld just if the job is unfinished, there's only one bid, or no compared work was
  built. A finished job's `ranking_changed` is true just if some was built, and two bids swapped
  places, or made or broke a tie. With none built, there are no upsets.

These hold of every **forecast**, given each line's total change and latest ordered price:
- Each line's quantities, price and remaining cost are as its table above says, and the final cost is
  `paid` plus `remaining_cost`.
- A finished job that has a report has a forecast, which expects that report.
- A tipping point's rival catches up at that growth, and nobody does at any less, at bid prices before
  rounding. Where its table above calls for one, it's only left out if nobody catches up before the
  item passes a billion.
- Its route needs a token, and can't save anything.

These hold of the checks on **writes**, given the record that was read:
- Only a document's author or a reviewer passes the check to correct or delete it, and a correction
  has to name its version.
- A link is only corrected by its proposer, while it's pending. It's only approved while it's pending,
  by someone else who names its version. Only a pending link is rejected, and only an approved one
  revoked.
- A change to a report's figures only succeeds if the range check has passed. That check passes just
  if the items' quantities, with their links, and the bids' costs are within NOTES.md's limits.

### Enforced by the compiler and by Postgres

The compiler only lets a route write once it has locked the caller's token against being revoked. To
write an existing contract's documents or links, it needs that contract's lock too, though an author
can write the contract's own row without it. Items, prices, payments and a link's status can only be
written inside the function that makes the range check. Deleting a whole bid or contract needs no such
check.

Postgres checks that a payment is entered once, that none follows the final one, that a contract has
at most one winner, and that a document's own row only changes into its next version. It also checks
the rules in src/link_rules.stet, such as that a link is approved by a reviewer who didn't propose it.

### Only tested

- **The rest of a report and a forecast** is compared with plain models. That covers the upsets and
  their lines, each line's `linked` and `overrun_parts`, a forecast's warnings, which of two tied
  rivals it names, and when an unfinished job's forecast is refused.
- **Reading and saving rows** is tested by thousands of random entries, corrections, deletions and
  reviews, each checked against a plain model. That covers whether a job is finished, adding up its
  change orders, the JSON, and that the range check comes after the change.
- **Corrections and approvals** are sent in random orders, from old copies and with fields missing.
  That each document's route makes its check is only tested.
- **Access, races, retries and upgrades** are tested in runs of the whole server, and a search of
  about 40,000 requests finds no 500.
- **Size and load** are tested by the scripts in test/. They check that a crowd for one contract
  doesn't hold up another, that a busy volunteer can be revoked, and that Postgres doesn't read a
  contract's rows over and over. With the most lines and bids, 3,000 and 50, a report or a forecast
  takes about 0.4 s after `stet build`. A forecast takes about 1.3 s if all 1,000 orders each reprice
  every line, or longer until Postgres has statistics for them.
