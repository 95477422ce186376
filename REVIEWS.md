# Reviews

## 2027-01-08, of a0db1ad

No bug was found. All of this was tried on the built program, with Postgres 15.

- 500 random contracts, with credits, ties, blank prices, fractions, documents out of order and
  corrected links. Their totals, overrun parts, upsets, remaining work and tipping points matched a
  model that was written for this review.
- A link's correction by each kind of caller, with odd numbers and fields, and retried with a key.
  Odd codes, dates, ids and pages, another contract's documents, and amounts at their limits.
- 150 races of a correction with two approvals, and about 20,000 mixed requests from 12 callers at
  once. None gave a 500.
- Killing the server while payments were being entered. After a restart it had every payment that it
  had accepted, and no part of another. A revoked token stayed revoked, and a retry was done once.
- 3,000 lines with 50 bids, 300 full payments and 1,000 full change orders, and another contract with
  3,000 links. A crowd of 64 for a large report didn't hold up a small one.

### For the owner to decide
These follow README.md and NOTES.md, but could hurt a user. The first three start from this job, with
Ann's link from ledge to rock. Acme won at 40 for 1,000 FT of pipe and 500 for 10 CY of rock, and Bolt
bid 50 and 80. The final payment has all the pipe, no rock, and 200 TON of ledge.

1. **A reviewer can approve a factor that they never saw.** Ann's link has a factor of 0.5, which gives
   `another_is_lower`. She corrects it to 0.1 just before Rita approves it, and both get 204. The public
   report says `winner_is_lowest`, and the link shows Rita as its approver. Ann can then replace the
   reason too, and nothing records either change. SPEC.md says that unreviewed links never affect a
   ranking, so this matters most. It's open question 2 in NOTES.md.
2. **One incomplete bid can reverse the verdict between two complete ones.** With the link approved at
   0.5, Bolt is at 58,000 and Acme at 90,000. Any volunteer then enters a third bid, with pipe at 60 and
   no price for rock. Rock is left out for everyone, as SPEC.md asks, and the verdict becomes
   `winner_is_lowest`. Only the `lines` and each `whole_bid` show that less was compared.
3. **An approved link's factor can't be corrected.** Ann gets 409, though the ticket only closes
   rejected and revoked links. The link has to be revoked and proposed again. It's open question 1.
4. **One volunteer's slip publishes a verdict.** On someone else's unpaid contract, a volunteer enters
   payment 1 with `is_final` and no lines. The public report says `tied`, with every bid at 0, and
   payment 2 is refused until that volunteer or a reviewer mends it.
5. **A bidder can be entered twice.** `Acme` followed by a zero-width space, as pasted text can have, is
   taken as another bidder. With the same prices, the report says that the winner is `tied` with it.
6. **An approved link doesn't stop a forecast from counting work twice.** An order adds 10 of ledge at
   500, to replace 10 of rock at 500, but doesn't take the rock off. The ledge is paid for and linked to
   the rock. The forecast still has 10 of rock remaining, so it's 5,000 too high, with no warning.
7. **A pending link holds up someone else's correction.** Any volunteer proposes a link to an item, and
   the contract's author gets 409 for correcting that item's unit, until the link is rejected.

## 2027-01-09, of e368472

No bug was found. This looked where the review above didn't, on the built program with Postgres 15.

- Two servers on one database, started together. They ran 100 races each of two approvals for one line,
  a final payment and a later one, removing a line and using it, two writes that are only out of range
  together, one contract entered twice, and one retry key. Two admins also revoked each other.
- About 30,000 reads of a payment, a report and a forecast while that payment was being corrected. None
  mixed two versions. A write whose body arrived after its token was revoked got 401.
- Cutting the database's connections at random during 800 writes, which were retried with keys. Each
  was saved once, every failure was a 503, and the server recovered from a full outage by itself.
- Upgrading a database from c9a10e0, with a link in each status. Its report, tokens and retry keys were
  kept, and its links could be corrected and reviewed as NOTES.md says.
- Codes that look like Postgres's array syntax, such as `NULL` and `{a,b}`. Repeated JSON fields,
  exponents, sending a document back as its own correction, and paging through links as they're reviewed.
- 1,500 items that each have a link, on connections that had only seen small contracts. No request that
  was timed alone took over 0.2 s. A crowd over ten large contracts, and 40 slow readers, barely delayed
  anyone else. Twenty volunteers sending 60 large payments at once delayed others by up to 2.5 s.

### For the owner to decide
The seven above still stand. These also follow README.md and NOTES.md, but could hurt a user. The job is
the same, with Ann's link at 0.5.

8. **An old copy silently undoes a reviewer's correction.** With the link approved, Bolt's rock is
   mistyped as 800, and Rita corrects it to 80. Ann then fixes Bolt's name, from the copy that she read
   earlier, and gets 204. The public verdict goes back from `another_is_lower` to `winner_is_lowest`.
   Nothing shows that the bid was ever corrected, and `If-Match` is ignored.
9. **A finished job's verdict is public while its links still wait.** With the link pending, the report
   says `is_final`, `winner_is_lowest` and that the ranking didn't change. Approving it reverses that.
   SPEC.md keeps the link out of the ranking, but a reader can't tell that a review is outstanding.
10. **A correction that leaves out a field erases it.** Before any payment or link, Ann corrects order 1's
    date, sending just `number`, `date` and `reason`. She gets 204, the ledge and the change to the rock
    are gone for good, and the forecast falls from 95,000 to 45,000. In the same way, leaving out
    `is_final` withdraws a verdict, and leaving out `is_winner` withdraws the whole report.
11. **Two items that are merged into one line can't be compared rightly.** In place of the rock above,
    Acme bid 300 for 10 of rock and 200 for 10 of hauling, and Bolt bid 50 and 30. One new line covers both,
    and 100 of it is paid at 500. That's 90,000 for Acme and 58,000 for Bolt, with no change in price.
    With no link, the verdict is `winner_is_lowest`. With a link to the rock, it's 70,000 to 55,000, and
    20,000 of the overrun is blamed on price. A second link can't be approved.
12. **Any admin can act as anyone, even after being revoked.** A second admin gets new tokens for Ann and
    Rita, which ends their old ones, and is then revoked. With those, they correct Ann's link to 0.1 and
    approve it. The link shows only Ann and Rita, so one person has passed the two-person review.
13. **A forecast counts an advance twice.** Of 1,000 FT of pipe at 40, 20,000 is paid for stored materials,
    with a quantity of 0. The forecast still has 40,000 remaining, for a total of 60,000, with no warning.
14. **A mistyped code can't be corrected once it's used.** Renaming `rock` gets 409, even for a reviewer,
    until it's taken out of every bid, order and payment that names it. So does moving `ledge` to another
    change order once it's been paid for.
15. **`/healthz` says 200 while the database is unreachable,** and reports get 503. So a monitor that
    watches it won't notice that outage.
