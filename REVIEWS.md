# Reviews

## 2027-01-07, at c7a55b2

**No bug found.**

### What was tried
- A separate model, written from README.md and NOTES.md, against the built program: about 19,600
  reports among publications, withdrawals, urgencies, sales, moves, changes of language, new tokens,
  short reports, pieces, cut replies and kills. Every body, the three headers, the order of offers
  and warnings, and the supervisor's pages agreed. It covered no waits of hours or days.
- README.md's tour. Strangers and each job on a sample of the routes, another district's cursor,
  repeats under an idempotency key, 400 racing reports, malformed reports, and text with newlines,
  control characters or what looks like a withdrawal.
- A kill during writes, a second server on the same data, data behind a link, low memory, and data
  from the build at 4f678fc. No answered write was lost. A journal that's cut in half is refused
  after a clean stop. After a kill, the store starts with what's left, and logs a torn last line.
- 1,000 plans with 50 of the longest translations, held by 5,000 and by 12,000 agents. All was
  answered. `outdated=true` with nobody outdated is the slowest request, at 5 s and 12 s.

### For the owner to decide
Each of these was seen, and could hurt a user. The plans are as in TICKET.md's cases.

1. **A warning disappears while the price is still wrong.** Reword r199 and raise it as critical,
   and raise r99. With `max_bytes` 500, she gets r99's price and the warning of r199. With 70, she
   gets only r99's price, and with 0 nothing. Her handset shows its latest reply's warnings, so
   either one clears it. This is the first open question in NOTES.md.
2. **A handset can start selling what its supervisor sees as not sellable.** She's sent a plan in
   `hi`, and is changed to `ta` before she acknowledges it, with `max_bytes` 0. The reply is 200 with
   no `withdrawals-due`, which is all that README.md has a handset wait for, though she has no `ta`
   translation (rule 3). Her supervisor sees an empty `can_sell`, and finds her under
   `outdated=false`. A move does the same with the old district's price, which is shown as outdated.
   NOTES.md allows going on selling after a move, but doesn't mention starting, or a new language.
3. **A critical price that's undone and made again becomes routine.** While she has no signal, raise
   r99. Raise r199 to 20900 as critical, and then set it to 19900 and to 20900, both as routine. With
   `max_bytes` 60, she gets r99's price and not r199's. README.md says that a line is as urgent as the
   most urgent change that the handset missed, and doesn't say whether one that was undone counts.
4. **Two replies to one report don't combine.** She holds a plan. It gets new terms, and report 2 is
   sent all four parts. The old terms come back with a new price, and a retry of report 2 is sent
   only that price. A handset that stores both replies has a price for other terms than it holds. Its
   next report is due a correction but no withdrawal, and its supervisor sees the plan as not
   sellable. README.md doesn't say whether a retry is a "later report", which would have the handset
   ignore the first reply.
5. **Sales can count twice, in two ways that are already noted.** An agent reports 3 of r99, is
   dismissed and enrolled again, and repeats that total. r99 then outranks a plan that sold 5. A total
   also counts again if its agent moves and sells there over a week later, the server's clock is set
   back to that total's day, and the agent then moves back (seen in a test of the sales tables alone).
6. **A withdrawal from before the service counted changes is never heard,** as README.md says. Under
   the build at 4f678fc, withdraw a plan that she holds, and publish it with other terms and another
   price. After the upgrade, she gets no withdrawal, and is shown as able to sell it, and outdated.
