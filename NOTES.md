# Notes

## Open questions
- **Should other areas make up for one that has run out of addresses?** They do, in proportion to
  their populations, because the spec puts the headcount first. So a week is short only when no
  mailing could cover it, and then every area is a limiting one, each with its reason. The price is
  that an area which has run out has less than its share of a covered week. The alternative is to
  call a week short as soon as any area can't take its share, and to name only those areas.
- **What is the yield of an area with no history?** Zero. It's still sent its share, so that it
  gains a history, but no juror is counted on from it. A court with little history mails too much.
  One with none is short and mails nothing, so its first mailing has to be sized by hand. The
  alternative is to assume a yield, such as the court's average.
- **What about summonses that never come back?** The spec has four kinds of return, and no kind for
  silence. A yield is qualified returns over summonses *mailed*, so silence lowers it. So does a
  mailing that's recorded before its returns are in, until it's recorded again: after 100 that
  brought 50 jurors, recording 100 more with none back yet doubles the next plan. The alternative is
  to leave out a mailing until its returns are in.
- **Does the print shop open the sheet in a spreadsheet, or read it with a program?** Codes are
  written as they are, which suits a program. A spreadsheet shows `02134` as 2134, and may take `1E5`
  for a number and `3-4` for a date. The alternative is a `'` before such codes, which a program
  would have to take off.
- **How far are staff trusted?** Wholly. They can give themselves a duty at any court, or take any
  account's token. Accounts can't be listed or removed, and a token that staff have issued, even for
  account 1, outlasts a change of `ADMIN_TOKEN`. It ends only when that account is given another.
- **Who gets a summons that two areas tie for?** The one whose code sorts first, whatever their
  yields. So a total is the smallest that keeps to that rule, and breaking the tie another way could
  save a few summonses: fewer than there are areas in the tie.
- **When is the mailing cutoff?** The spec gives neither a day nor a time. So the pass refreshes
  every week that hasn't begun, every night, at an hour that the operator sets before the cutoff.
  No plan is frozen at a cutoff, since one from older history may never be served.
- **Do courts share areas, or do weeks use up addresses?** Neither. Each court has its own areas, and
  an area's eligible addresses limit each week by itself. Clerks lower the number as it falls.

## Rules that must always hold
1. A week's plan is expected to bring the jurors that the court asked for, by exact fractions, or it
   says that it's short and names the areas that limit it.
2. A plan's counts for its areas add up exactly to its total.
3. No area is sent more summonses than it has eligible addresses.
4. Areas are summoned in proportion to their populations, and no more people than the week needs.
5. Once new returns are recorded, nobody is given a plan from the older history. The same goes for a
   changed area or headcount, and for a change that's made straight in the database.
6. Nobody sees or changes the data of a court that they don't work for.
7. Another program can't store a row that the server can't read. The database holds it to the
   routes' limits on codes, weeks, counts, duties, roles and the number of areas.

## Other rules
- All of an area's mailings count equally toward its yield, however old they are.
- A mailing's week is the one in which it went out, so it has to have begun. A headcount's week is
  the one in which the jurors serve, and it can't be changed once that has begun.
- A batch of mailings is saved whole or not at all. It may name an area's week only once, and no
  mailing may have more returns than summonses.
- Shares are rounded to the nearest summons (Webster's method), so a very small area may get none.
- A short week's plan is the smallest that brings every juror to be had. A court with no areas is
  short, and has none to name.
- A plan isn't a record of what was mailed. Even a past week's follows today's history and areas.
- A saved plan that's out of date is worked out again when it's asked for, with no wait for the night.
- The nightly pass logs each short week. If the server was down at its hour, it runs at the next start.
- Another program has to empty the mailings, areas or headcounts by `delete`. `truncate` is refused.
- An area with recorded mailings can't be removed. To stop mailing it, set its addresses to zero.
- An area's code has up to 40 ASCII letters, digits, `-` and `_`, and doesn't begin with `-`. Its
  case matters.
- A court may have 1,000 areas, and headcounts up to 260 weeks ahead. No count that's entered may be
  over 100 million, and no batch of mailings over 1 MiB.
- Staff see a court's data only if they have a duty there. Whoever has none gets 404.
- In the CSV, a name that a spreadsheet would run as a formula has a `'` before it.
