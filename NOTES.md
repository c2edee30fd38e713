# Notes

## Rules that must always hold
1. A week's orders and top-up together are expected to bring the jurors that the court asked for, by
   exact fractions, or its plan says that it's short and names the areas that limit it.
2. A plan's counts for its areas add up exactly to its total, and so do an order's.
3. No plan or order takes an area's summonses for the week past its eligible addresses, even to fill
   a bundle.
4. Areas are summoned in proportion to their populations, running on from what's ordered, and no
   more people than the week needs. The only exception is an order in bundles. That never gives an
   area fewer summonses than the plan did, nor a whole bundle more, and every later plan counts the
   extra ones as ordered.
5. Nobody is given a plan from returns, areas, orders or a headcount that have since changed, or
   yields from a history that the database no longer holds. That goes for a change that's made
   straight in the database too, and for a restore or a load that follows README.md.
6. Nobody sees or changes the data of a court that they don't work for.
7. One court's import doesn't keep another court from reading or recording.
8. Only today's `ADMIN_TOKEN` signs anyone in as account 1.
9. Another program can't store a row that the server can't read, apart from a saved plan, which is
   then worked out again. The database holds it to the routes' limits on codes, weeks, counts,
   duties, roles and the number of areas.
10. The same need is never ordered twice, even by two clerks at once.
11. An order's summonses never change, and an area's returns on it change only when a request names
    that area.
12. An order's number is never used again in its week, even if the headcount is withdrawn and
    entered again.

## Other rules
**Areas and mailings**
- An area's code has up to 40 ASCII letters, digits, `-` and `_`, and doesn't begin with `-`. Its
  case matters.
- No count that's entered may be over 100 million, apart from an order's total. No batch of mailings
  or returns may be over 1 MiB, and no other body over 64 KiB.
- To stop mailing an area that can't be removed, set its addresses to zero.
- A mailing's week is the one in which it went out, so it has to have begun. A headcount's week is
  the one in which the jurors serve.
- A batch of mailings is saved whole or not at all. It may name an area's week only once, and no
  mailing may have more returns than summonses.

**Plans**
- A yield is qualified returns over summonses *mailed*, so those that never come back lower it. A
  recorded mailing counts at once, even before its returns are in.
- An area with no history has a yield of zero. It's still sent its share, but only jurors who have
  qualified are counted from it. A court with no history is short, and mails nothing. One with no
  areas is short too, and has none to name.
- A summons that two areas tie for goes to the one whose code sorts first, whatever their yields.
- Each court has its own areas, and an area's eligible addresses limit each week by itself.
- A plan isn't a record of what was mailed. Even a past week's follows today's history and areas, and
  none is frozen at a cutoff.
- The nightly pass logs each short week. If the server was down at its hour, it runs at the next start.

**Orders**
- Only the plan's total is compared when it's ordered. If the areas' counts have moved but their
  total hasn't, the order is made from the new counts.
- A `bundle` of `null` is 400, like anything else that isn't a whole number from 1 to 1,000.
- Ordering for a week that has begun is `week_begun`, even if it has no headcount. An open order with
  no returns can still be canceled then, and can't be ordered again.
- Listing the orders of a week with no headcount is 404.
- An order that's retried under its `idempotency-key` is shown as it now is, or is 409 `already_done`
  if it has been canceled.
- An order's returns have to give `closed`, `areas`, and all four kinds for each area that they name.
- Another program can't add or reload an order's line that's past its area's addresses as they are
  now.

**Sheets**
- The print shop reads sheets by program, so codes are written as they are. A name that a spreadsheet
  would run as a formula has a `'` before it.
- An order's sheet gives each area's name as it is today. Only the summonses are kept as a record.

**Accounts**
- Staff see a court's data only if they have a duty there. Whoever has none gets 404.
- Staff are wholly trusted. They can give themselves a duty, or take any token but account 1's.
  Accounts can't be removed, and a token doesn't expire.
