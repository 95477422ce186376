# Reviews

## 2027-01-08, of a0db1ad

No bug was found. All of this was tried on the built program, with Postgres 15.

- 500 random contracts, with credits, ties, blank prices, fractions, documents out of order and
  corrected links. Their totals, overrun parts, upsets, remaining work and tipping points matched a
  model that was written for this review.
- A link's correction by each kind of caller, with odd numbers and fields, and retried with a key.
  Odd codes, dates, ids and pages, another contract's documents, and amounts at their limits.
- 150 races of a correction with two approvals, and about 20,000 mixed requests from 12 callers at
  once. None gave a 500.
- Killing the server while payments were being entered. After a restart it had every payment that it
  had accepted, and no part of another. A revoked token stayed revoked, and a retry was done once.
- 3,000 lines with 50 bids, 300 full payments and 1,000 full change orders, and another contract with
  3,000 links. A crowd of 64 for a large report didn't hold up a small one.

### For the owner to decide
These follow README.md and NOTES.md, but could hurt a user. The first three start from this job, with
Ann's link from ledge to rock. Acme won at 40 for 1,000 FT of pipe and 500 for 10 CY of rock, and Bolt
bid 50 and 80. The final payment has all the pipe, no rock, and 200 TON of ledge.

1. **A reviewer can approve a factor that they never saw.** Ann's link has a factor of 0.5, which gives
   `another_is_lower`. She corrects it to 0.1 just before Rita approves it, and both get 204. The public
   report says `winner_is_lowest`, and the link shows Rita as its approver. Ann can then replace the
   reason too, and nothing records either change. SPEC.md says that unreviewed links never affect a
   ranking, so this matters most. It's open question 2 in NOTES.md.
2. **One incomplete bid can reverse the verdict between two complete ones.** With the link approved at
   0.5, Bolt is at 58,000 and Acme at 90,000. Any volunteer then enters a third bid, with pipe at 60 and
   no price for rock. Rock is left out for everyone, as SPEC.md asks, and the verdict becomes
   `winner_is_lowest`. Only the `lines` and each `whole_bid` show that less was compared.
3. **An approved link's factor can't be corrected.** Ann gets 409, though the ticket only closes
   rejected and revoked links. The link has to be revoked and proposed again. It's open question 1.
4. **One volunteer's slip publishes a verdict.** On someone else's unpaid contract, a volunteer enters
   payment 1 with `is_final` and no lines. The public report says `tied`, with every bid at 0, and
   payment 2 is refused until that volunteer or a reviewer mends it.
5. **A bidder can be entered twice.** `Acme` followed by a zero-width space, as pasted text can have, is
   taken as another bidder. With the same prices, the report says that the winner is `tied` with it.
6. **An approved link doesn't stop a forecast from counting work twice.** An order adds 10 of ledge at
   500, to replace 10 of rock at 500, but doesn't take the rock off. The ledge is paid for and linked to
   the rock. The forecast still has 10 of rock remaining, so it's 5,000 too high, with no warning.
7. **A pending link holds up someone else's correction.** Any volunteer proposes a link to an item, and
   the contract's author gets 409 for correcting that item's unit, until the link is rejected.
