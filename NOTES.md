# Notes

## Open questions about the spec
- **What is "published"?** There is no separate act of publishing. A contract's report is public
  once its winning bid is entered, and follows each later correction. Only links are reviewed.
- **What is "the award"?** It is the winner's unit prices times the estimated quantities, each line
  rounded to the cent. A different total printed on the award letter isn't recorded.
- **What is "the final cost"?** It is the sum of the payments' lines, entered before retainage. A
  change order only authorizes work, so it costs nothing until a payment has that work.
- **Can lines be merged?** The spec names only renamed and divided lines. So an added line counts
  toward at most one bid item, and one that replaces several stays new work.

## Rules that must always hold
1. The quantity, price and new-work parts of an overrun add up, to the cent, to the final cost minus
   the award.
2. Work that a bidder never priced is shown as unknown, and is left out of everyone's total.
3. A link that no reviewer has approved changes nothing in a report.
4. No payment is lost or counted twice, however lines are linked.
5. Every bid is repriced at its own prices and the same quantities, and a cheaper bid always ranks
   ahead of a dearer one.
6. Only a reviewer approves a link, and never one that they proposed.
7. Readers change nothing, and a volunteer changes only what they entered.
