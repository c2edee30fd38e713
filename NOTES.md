# Notes

## Open questions
None.

## Rules that must always hold
1. A week's orders and top-up together are expected to bring the jurors that the court asked for, by
   exact fractions, or its plan says that it's short and names the areas that limit it.
2. A plan's counts for its areas add up exactly to its total, and so do an order's.
3. No plan or order takes an area's summonses for the week past its eligible addresses, even to fill
   a bundle.
4. Areas are summoned in proportion to their populations, running on from what's ordered, and no
   more people than the week needs. The only exception is the extra summonses that fill an order's
   bundles.
5. Once new returns are recorded, nobody is given a plan from the older history. The same goes for a
   changed area or headcount, for an order, its returns or its cancellation, and for a change that's
   made straight in the database. Nobody is given a plan or yields from a history that the database
   no longer holds, even after a restore and a load that follows README.md.
6. Nobody sees or changes the data of a court that they don't work for.
7. Another program can't store a row that the server can't read, apart from a saved plan, which is
   then worked out again. The database holds it to the routes' limits on codes, weeks, counts,
   duties, roles and the number of areas.
8. The same need is never ordered twice, even by two clerks at once.
9. An order's summonses never change, and its number is never used again in its week, even if the
   headcount is withdrawn and entered again.
10. An order in bundles never gives an area fewer summonses than the plan did, nor a whole bundle
    more.
11. Every later plan counts those extra summonses as ordered.
12. An area's returns on an order change only when a request names that area.
13. Only today's `ADMIN_TOKEN` signs anyone in as account 1.
14. One court's import doesn't keep another court from reading or recording.

## Other rules
- An area's history is its recorded mailings and its closed orders. All count equally toward its
  yield, however old they are.
- A yield is qualified returns over summonses *mailed*, so those that never come back lower it. A
  recorded mailing counts at once, even before its returns are in.
- An area with no history has a yield of zero. It's still sent its share, but only jurors who have
  qualified are counted from it. A court with no history is short, and mails nothing.
- A mailing's week is the one in which it went out, so it has to have begun. A headcount's week is
  the one in which the jurors serve, and it can't be changed once that has begun.
- A batch of mailings is saved whole or not at all. It may name an area's week only once, and no
  mailing may have more returns than summonses.
- Shares are rounded to the nearest summons (Webster's method), so a very small area may get none.
  A summons that two areas tie for goes to the one whose code sorts first, whatever their yields.
- Other areas make up for one that has run out of addresses. So a week is short only when no top-up
  could cover it, and then every area is a limiting one.
- Each court has its own areas, and an area's eligible addresses limit each week by itself.
- A short week's plan is the smallest that brings every juror to be had. A court with no areas is
  short, and has none to name.
- A plan isn't a record of what was mailed. Even a past week's follows today's history and areas, and
  none is frozen at a cutoff.
- Only the plan's total is compared when it's ordered. If the areas' counts have moved but their
  total hasn't, the order is made from the new counts.
- A `bundle` of `null` is 400, like anything else that isn't a whole number from 1 to 1,000.
- An open order with no returns can be canceled after its week has begun. It can't then be ordered
  again.
- An order's sheet gives each area's name as it is today. Only the summonses are kept as a record.
- Ordering for a week that has begun is `week_begun`, even if it has no headcount. Listing the orders
  of a week with no headcount is 404.
- An order's returns have to give `closed`, `areas`, and all four kinds for each area that they name.
- An order that's retried under its `idempotency-key` is shown as it now is, or is 409 `already_done`
  if it has been canceled.
- A saved plan that's out of date is worked out again when it's asked for, with no wait for the night.
- The nightly pass refreshes every week that hasn't begun, and logs each short one. If the server was
  down at its hour, it runs at the next start.
- Another program has to empty the mailings, areas, headcounts or orders by `delete`. `truncate` is
  refused. It can't add or reload an order's line that's past its area's addresses as they are now.
- An area with recorded mailings can't be removed. If it's in an order too, the reason given is
  `has_orders`. To stop mailing it, set its addresses to zero.
- An area's code has up to 40 ASCII letters, digits, `-` and `_`, and doesn't begin with `-`. Its
  case matters.
- A court may have 1,000 areas, and headcounts up to 260 weeks ahead. No count that's entered may be
  over 100 million, apart from an order's total, and no batch of mailings or returns over 1 MiB.
- Staff see a court's data only if they have a duty there. Whoever has none gets 404.
- Staff are wholly trusted. They can give themselves a duty, or take any token but account 1's.
  Accounts can't be removed, and an issued token ends only when its account is given another.
- The print shop reads sheets by program, so codes are written as they are. A name that a spreadsheet
  would run as a formula has a `'` before it.
