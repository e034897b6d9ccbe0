# Reviews

The owner has decided cases 1 to 16 below. Cases 1, 2, 7, 8 and 10 were faults, and are mended.
README.md has the answers to 3 and 4, and the others stand.

## 2027-01-07, at c7a55b2

**No bug found.**

### What was tried
- A separate model, written from README.md and NOTES.md, against the built program: about 19,600
  reports among publications, withdrawals, urgencies, sales, moves, changes of language, new tokens,
  short reports, pieces, cut replies and kills. Every body, the three headers, the order of offers
  and warnings, and the supervisor's pages agreed. It covered no waits of hours or days.
- README.md's tour. Strangers and each job on a sample of the routes, another district's cursor,
  repeats under an idempotency key, 400 racing reports, malformed reports, and text with newlines,
  control characters or what looks like a withdrawal.
- A kill during writes, a second server on the same data, data behind a link, low memory, and data
  from the build at 4f678fc. No answered write was lost. A journal that's cut in half is refused
  after a clean stop. After a kill, the store starts with what's left, and logs a torn last line.
- 1,000 plans with 50 of the longest translations, held by 5,000 and by 12,000 agents. All was
  answered. `outdated=true` with nobody outdated is the slowest request, at 5 s and 12 s.

### For the owner to decide
Each of these was seen, and could hurt a user. The plans are as in TICKET.md's cases.

1. **A warning disappears while the price is still wrong.** Reword r199 and raise it as critical,
   and raise r99. With `max_bytes` 500, she gets r99's price and the warning of r199. With 70, she
   gets only r99's price, and with 0 nothing. Her handset shows its latest reply's warnings, so
   either one clears it. This is the first open question in NOTES.md.
2. **A handset can start selling what its supervisor sees as not sellable.** She's sent a plan in
   `hi`, and is changed to `ta` before she acknowledges it, with `max_bytes` 0. The reply is 200 with
   no `withdrawals-due`, which is all that README.md has a handset wait for, though she has no `ta`
   translation (rule 3). Her supervisor sees an empty `can_sell`, and finds her under
   `outdated=false`. A move does the same with the old district's price, which is shown as outdated.
   NOTES.md allows going on selling after a move, but doesn't mention starting, or a new language.
3. **A critical price that's undone and made again becomes routine.** While she has no signal, raise
   r99. Raise r199 to 20900 as critical, and then set it to 19900 and to 20900, both as routine. With
   `max_bytes` 60, she gets r99's price and not r199's. README.md says that a line is as urgent as the
   most urgent change that the handset missed, and doesn't say whether one that was undone counts.
4. **Two replies to one report don't combine.** She holds a plan. It gets new terms, and report 2 is
   sent all four parts. The old terms come back with a new price, and a retry of report 2 is sent
   only that price. A handset that stores both replies has a price for other terms than it holds. Its
   next report is due a correction but no withdrawal, and its supervisor sees the plan as not
   sellable. README.md doesn't say whether a retry is a "later report", which would have the handset
   ignore the first reply.
5. **Sales can count twice, in two ways that are already noted.** An agent reports 3 of r99, is
   dismissed and enrolled again, and repeats that total. r99 then outranks a plan that sold 5. A total
   also counts again if its agent moves and sells there over a week later, the server's clock is set
   back to that total's day, and the agent then moves back (seen in a test of the sales tables alone).
6. **A withdrawal from before the service counted changes is never heard,** as README.md says. Under
   the build at 4f678fc, withdraw a plan that she holds, and publish it with other terms and another
   price. After the upgrade, she gets no withdrawal, and is shown as able to sell it, and outdated.

## 2027-01-07, a second review, at 0679c6a

**No bug found.** This one looked where the review above didn't.

### What was tried
- Waits of seconds to months. A new model, which keeps each plan's whole history, agreed with the
  server on a simulated clock about the body and `changes-left` of 3,794 reports, of which 2,815 had
  several offers to rank. They came among urgencies, sales over India's midnights and the week's
  end, moves, changes of language and power cuts. It noticed when 48 hours was made 44 in a copy.
- A thin signal's HTTP: a trickled, chunked, cut or half-closed request, HTTP/1.0, pipelining, and
  requests for gzip or a range. No body was over its limit, and a cut report changed nothing.
- Keys that appear twice, odd dates, numbers, versions, paths and filters, reports with 40,000 days
  or 80,000 plans of sales, and the admin's repeats under an idempotency key.
- 6,400 reports, each sent as soon as a publication or withdrawal was answered. None was stale.
- Data put back from an older copy, a journal that can't grow, and ten kills among 1,500 agents with
  1,000 plans, some while the journal was rewritten. Every answered report could still be named.
- Bursts of up to 2,000 reports, and reports beside 48 slow lists of agents.

### For the owner to decide
Each of these was seen, and could hurt a user. The plans are as in TICKET.md's cases, and the numbers
go on from the review above.

7. **The headers take more room than NOTES.md says.** It has a handset leave about 170 bytes, or 190
   with `withdrawals-due`. With `next-bytes`, as whenever a change is left, 205 and 224 bytes come
   before the body, counting the status line. A handset that leaves just what NOTES.md says can lose
   the last line of a full batch, and will get the same batch when it tries again.
8. **A new token hides an outdated agent.** Raise r199 as critical and withdraw r99, and she's listed
   under `outdated=true`. Replace her token, and she's under `outdated=false` until she reports,
   with a null `reported_at` and nothing sellable. Her old handset still has both plans, and can no
   longer hear of either change. NOTES.md says that a new token forgets what she acknowledged.
9. **Critical new terms get no warning.** Reword r199 and cut it to 14 days, as critical, at the same
   price. With `max_bytes` 500 and `"warnings":true`, she gets an empty body each time, and goes on
   promising 28 days. Only her supervisor is told. TICKET.md's case 6 asks for this.
10. **One bad sales figure keeps a handset from its withdrawals.** Withdraw r99. A report with a total
    of -1 for r199 gets 400, and so does one with a total over 1,000,000, or a day such as `2027-02-30`
    or `२०२७-०१-०७`. A handset that repeats its totals hears nothing until it stops sending that one.
    A day outside the week is ignored instead.
11. **In a burst, a report is saved but gets no batch.** With 1,000 plans, 600 new handsets that
    report at once get 69 replies of 504 within 0.2 s, and 2,000 get 1,140. Each of those reports was
    accepted, and its connection brought nothing back. It's the server library's way of shedding
    long reads. There were none with 200 handsets, or with 2,000 handsets and 300 plans.
12. **A wrong sales total can't be taken back.** An agent reports 1,000,000 of r99, corrects it to 1,
    and is dismissed. r99 still goes before r199, which sold 500, and nobody can see or mend the count.
13. **Sales that are first reported after a withdrawal don't rank it.** She sells 50 of r99 with no
    signal, and both plans are withdrawn. Her report has those sales and `max_bytes` 20, and gets only
    the withdrawal of r199, which nobody sold. NOTES.md ignores sales of a plan that isn't sellable.
14. **A wrong server clock changes the order** (seen on a simulated clock). Raise r99 as high, and
    r199 as routine. Set the clock back an hour, and change r199's price as critical and then as
    routine. r99 now goes first, where r199 otherwise does. And a sale that's reported while the clock
    is ten days ahead erases the district's week, which other agents' repeated totals don't restore.
15. **A plan's return isn't heard after a restore.** She acknowledges a new price for r199, and the
    data is put back from before it. r199 is withdrawn, and published at a third price. She gets only
    that price and no withdrawal, since the district no longer knows that it published hers.
16. **Two districts' prices can share a version,** which README.md assumes away. Publish r199 at
    2443829 in one and 12090703 in another, and move her from the first to the second. She gets no
    price and no warning, and is shown as up to date. It takes a search to find such a pair.
