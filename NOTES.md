# Notes

## Open questions
- **Should other areas make up for one that has run out of addresses?** They do, in proportion to
  their populations, because the spec puts the headcount first. So a week is short only when no
  mailing could cover it, and then every area is a limiting one, each with its reason. The price is
  that an area which has run out has less than its share of a covered week.
- **What is the yield of an area with no history?** Zero. It's still sent its share, so that it
  gains a history, but no juror is counted on from it. A court with little history mails too much.
- **What about summonses that never come back?** The spec has four kinds of return, and no kind for
  silence. A yield is qualified returns over summonses *mailed*, so silence lowers it. So does a
  mailing that's recorded before its returns are in, until it's recorded again.
- **When is the mailing cutoff?** The spec gives neither a day nor a time. So the pass refreshes
  every week that hasn't begun, every night, at an hour that the operator sets before the cutoff.
  No plan is frozen at a cutoff, since one from older history may never be served.
- **Do courts share areas, or do weeks use up addresses?** Neither. Each court has its own areas, and
  an area's eligible addresses limit each week by itself. Clerks lower the number as it falls.

## Rules that must always hold
1. A week's plan is expected to bring the jurors that the court asked for, by exact fractions, or it
   says that it's short and names the areas that limit it.
2. A plan's counts for its areas add up exactly to its total.
3. No area is sent more summonses than it has eligible addresses.
4. Areas are summoned in proportion to their populations, and no more people than the week needs.
5. Once new returns are recorded, nobody is given a plan from the older history. The same goes for a
   changed area or headcount.
6. Nobody sees or changes the data of a court that they don't work for.
