# Reviews

## 2027-01-07, after orders in bundles
One minor bug, which takes a write straight to the database. Nothing that was sent through the routes
alone gave a wrong answer.

The examples begin from README.md's court, whose week wants 150, so its plan is north 300, south 100.
Returns are given as undeliverable, disqualified, excused, qualified.

### Bug: another program can store a saved plan that the server can't read
- **Input:** let the nightly pass save the week's plan. Then run `update saved_plan set forecast = ''`,
  as someone might to clear the saved plans. Inserting a row whose `forecast` is `{}` does the same.
- **Right answer:** the database refuses the write, or the plan is still served. Rule 7 in NOTES.md
  says "Another program can't store a row that the server can't read", and nothing says to leave this
  table alone. NOTES.md also says that an out-of-date plan "is worked out again when it's asked for,
  with no wait for the night".
- **What it did:** the write was accepted. Then the week's `plan`, `plan.csv` and `POST …/orders` were
  all 500. The plan was still 500 after new returns and a new headcount had made that row out of date.
  It came back after the next nightly pass, which doesn't cover a week that has begun.

### For the owner to decide
README.md or NOTES.md allows each of these, but each could hurt a court. Worst first.
1. **One clerk's returns erase another's, with no warning.** Order the 400. One clerk records north as
   120, 30, 20, 30, and the plan is a top-up of 54. Another records south alone, as 10, 5, 5, 60. That's
   204, north's returns are now zero, and the plan is `covered` with nothing to mail. Likewise,
   `{"closed": true, "areas": {}}` erases all of an order's returns as it closes it, which took another
   week's plan from 400 to 900. Should leaving out an area that has returns be refused?
2. **Recording an order as a mailing has its need ordered again.** Order the 400, and record north 300
   and south 100 as this week's mailings, with no returns yet. The order's week then asks for 500 more,
   and another week for 900 in place of 400. README.md warns of counting twice, but any mailing that's
   recorded before its returns lowers the yields in this way.
3. **An open order whose returns have dried up stays `covered`.** Order the 400, and record just 10
   qualified in each area. The plan expects 160 and mails nothing, however near the week is. Close the
   order, and the week is `short`, with 20 from its orders. Nothing reminds a clerk to close it.
4. **An area with no history can be sent every address, for no expected juror.** Add one with
   population 40,000 and 5,000 addresses, lower south's population to 10, and ask for 300. The plan is
   `covered` with 5,800 summonses, of which 5,000 go to the new area.
5. **A clerk can order counts that they never saw.** After reading the plan of 300 and 100, swap the two
   populations and ask for 250. Ordering with total 400 is 201, with north 100 and south 300.
6. **A week that has begun can say `covered` on a top-up that can't be ordered.** With the 400 ordered
   and north's returns at 200, 0, 0, 10, its orders bring `215/2`. It says `covered`, counting on 114
   more summonses, though ordering for such a week is 409 `week_begun`.
7. **Addresses limit each week by itself.** Two weeks in a row that want 300 each both plan all 600 of
   north's addresses.
8. **Another program can change an order's summonses,** despite rule 9, by deleting a line and adding
   another. North's 300 became 7 on the order's sheet. It can also add an order numbered 2^63 - 1, and
   ordering for that week is then 500.
9. **A part bundle,** which is the open question in NOTES.md. With 119 addresses in the south and
   bundles of 40, south is sent 119.

### What was tried
All of it was against the built server on Postgres.
- 60 random courts, with 120 steps each that change areas, mailings, headcounts, returns and orders
  (390 orders, in five sizes of bundle). After each step, every plan matched a separate model that
  deals out one summons at a time, with exact fractions. The draws favored ties, zero yields and areas
  that run out of addresses.
- Odd bundles, totals, dates, codes, names, order numbers and paging; formulas and line breaks in a
  sheet; and an idempotency key used again for another week, by another court, and after losing a duty.
- No token, a bad one, a stranger, another court's member and staff with no duty, on 13 routes.
- 30 clerks ordering one plan through two copies of the server, and reading from one copy just after
  recording through the other. Killing a copy during an order and retrying left one whole order, 8 times
  out of 8.
- A court of 1,000 areas and 1,040,000 mailings, loaded in batches of 1 MiB. Its first plan took 1 s,
  and the next 0.3 s. Ordering 52 of its weeks at once took 24 s, and none failed. Listing 500 orders of
  1,000 lines took 2.4 s.
- A nightly pass over 78,000 weeks of more than 300 courts took 3.5 minutes. The large court's saved
  plan and sheet were the same as fresh ones.

## 2027-01-07, a second look at the same code
One more bug, which takes a restored backup. The first review's bug and gaps still stand, and weren't
tried again. The examples begin from the same court.

### Bug: after a load that follows README.md, plans and orders come from a history that's gone
- **Input:** someone loads a wrong figure, restores the backup, and loads the right one, while the server
  runs.
  1. Back up with `pg_dump -Fc`.
  2. With the triggers off (`alter table mailing disable trigger user`), add a mailing to north of 900
     with 725 qualified. Turn them on, and run README.md's
     `update court set history_version = history_version + 1, areas_version = areas_version + 1`.
  3. Read the plan, which is rightly north 150, south 50.
  4. Restore with `pg_restore --clean`. Do step 2 again, with 225 qualified in place of 725.
- **Right answer:** north has 250 qualified of 1,000, so the plan is north 300, south 100. SPEC.md says
  "Once new returns are recorded, no plan computed from the older history is served". Rule 5 extends
  that to changes made straight in the database, and README.md gives that statement as the cure for
  such a load.
- **What it did:** `…/mailings` listed the 225, but `…/yields` still gave north 750 of 1,000. The plan
  and its sheet were 150 and 50, `covered` at `150/1`, though those bring 75 jurors. Ordering that plan
  was 409 `plan_changed`, and a second copy of the server gave 400 for the same week.
- **Then it lasted:** in a run with one copy, the nightly pass saved the wrong plan. After a restart the
  yields were right, but the plan was still 150 and 50. Ordering the right total, 400, was 409, and
  ordering 200 was 201. Only then did the plan ask for the other 200.

### For the owner to decide
None of these is in the first review's list. Worst first.
1. **A small area can be left out of every jury.** Add one with population 45, 30 addresses and some
   history, and order 52 weeks that each want 150. It's sent none of the 20,800 summonses, though its
   share is 23. Each week rounds by itself, so the same people are never summoned.
2. **Changing `ADMIN_TOKEN` doesn't shut out someone who had it.** With it, call
   `POST /accounts/1/token`, and then restart with a new `ADMIN_TOKEN`. The issued token still adds staff
   and takes a clerk's token, and no route lists the accounts that it has added. That call doesn't end
   `ADMIN_TOKEN` either, though README.md says that it ends the account's last token.
3. **Old returns hide a fall in the yield.** Give one area nine years at 50 qualified in 100, and then a
   year at 20. A week that wants 150 is `covered` by 320 summonses, which at the last year's rate
   bring 64.
4. **Good returns can call for a top-up.** Give 100 equal areas a mailing of 100 that came back
   10, 5, 5, 75. Ask for 150, order the 200, and record one qualified return in each area and nothing
   else. The orders' expectation falls from 150 to 100, and the plan asks for 67 more. Each area's
   returns are rounded up by themselves, so one return stands for both of its summonses.
5. **A short week is easy to miss.** Ask for 376, and order the 900. Neither `GET …/weeks`, the order nor
   its sheet says that the week is short. Only that week's plan and the server's log do.
6. **One court's import can hold up every court.** Have another program add a mailing, and keep its
   transaction open for 20 s. With 20 of that court's requests to record mailings waiting for it,
   another court's plan took 17 s.
7. **Ordering doesn't use the kept yields,** though SPEC.md has them kept until new returns arrive.
   With no saved plan, each order read all 520,000 of a court's mailings again, even one that was
   refused. With 2,080,000 it took 0.6 s, or up to 2.9 s while other courts were recording.
8. **Sheets begin with a byte-order mark,** which neither README.md nor NOTES.md mentions. The print
   shop reads them by program, and one that doesn't expect it would misread the heading `week`.

### What was tried
All of it was against the built server on Postgres, and found nothing else.
- 24 clerks of 8 courts at once, through two copies, changing areas, mailings, headcounts, returns and
  orders: 110,000 requests, with 40 restarts of a copy that each began a nightly pass. None was 500 or
  503. At each pause the plans matched a separate model, 892 in all.
- 200 orders in bundles, each retried while connections to the database were cut at random, half of
  them under an idempotency key. Each was placed just once. Also an outage of the database.
- A court of 1,000 areas that orders and closes 260 weeks in turn. No request took 2 s.
- That size of court with ten years of mailings: ordering during the nightly pass and while its own
  clerks record, 200 plans at once, and a kill during the pass, after which all 260 weeks were saved.
- Repeated, empty, huge and unprintable area keys in returns, an empty batch, the years 0, 1 and 9999,
  odd names, four lists a page at a time with codes such as `null` and `00`, and one list's `next`
  given to another.
