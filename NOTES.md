# Notes

## What must always hold
1. My handset is never sent more bytes than it said it can take.
2. I hear of every withdrawn plan that I hold before I'm offered anything, even if its name is in
   use again. If a 200 reply has no `withdrawals-due`, nothing in my report is waiting to be
   withdrawn.
3. I can't sell a plan until my handset has acknowledged its terms, a price for those terms, and a
   translation of those terms into my language. My handset never starts selling one that no report
   of mine has made sellable.
4. A plan's changes reach me together, so a batch never leaves me with half of a plan.
5. My connection isn't wasted: the most useful changes come first, and nothing that would still
   fit is left behind.
6. A lost reply, or a lost, repeated or late report, never loses a change or counts a sale twice.
   If I keep the handset's duties and send short reports, it never makes me send my full list again.
7. Only a district's managers change its catalog, only its supervisors see its agents, and only my
   own handset reports for me.
8. Every agent who carries outdated terms is shown to their supervisor as such, and nobody else is.
   Replacing my token never hides an outdated price or outdated terms.
9. My short report gets exactly the answer, and has exactly the effect, of the full report that it
   stands for. Otherwise it's refused and changes nothing.
10. A piece gets me no offer, and changes nothing that my supervisor sees.
11. I'm warned only of a price that's outdated, and never of a plan that the same reply offers or
    withdraws. Asking for warnings changes none of my withdrawals, offers or three headers, and
    nothing that my supervisor sees.
12. A malformed sales figure never changes my reply, or anyone's, from what it would be without that
    figure.

## Other rules
### People and catalogs
- Each person has one job. The admin manages people, and can't read or change a catalog.
- An agent is posted anew when their district or language changes, and not by a new name or token.
- A district needs no setting up, beyond being in someone's job.
- A district may have 1,000 plans, a plan 50 translations and a person 1,000 districts. A name may
  have 100 characters, and a description or conditions 1,000.
- A withdrawn plan is gone. Publishing it again takes all of its parts, and its urgency starts afresh.
- Publishing a plan with the same terms keeps the translations that the request leaves out.
- An urgency covers every part in the request, changed or not. Publishing the same content again can
  raise its urgency but not lower it, and it stays that urgent for every handset that lacks it.
- A part whose version happens to equal that of another that the plan has, or had, gets 409. So does
  a publication that's repeated under its idempotency key after the manager's job has changed.

### Reports
- Holdings differ if a plan or a version does, and not by their order, `more`, `warnings`,
  `max_bytes` or sales. A plan that's listed with four nulls is held.
- A repeat becomes the last accepted report. So if it has no `since`, the report that an earlier one
  of that number named can no longer be named.
- A report that was saved before short reports existed can't be named even once it's been repeated
  with the same holdings. A full report with a higher number can be.
- The plans that a short report stands for are counted after all of its changes, and only if it isn't
  late and its `since` can be named.
- An error has no `withdrawals-due`, and says nothing about what's waiting to be withdrawn.
- When the server can't save, as with a full disk, a report gets 507 and no batch. In a burst of
  reports on a large catalog, one may be acknowledged and then get 504, with no batch.

### Selling, withdrawals and warnings
- A plan can be sellable before its commission is acknowledged. It stays so on replaced terms, or at
  an outdated price, for as long as it stays on offer.
- A price or terms are outdated too if their plan is no longer offered to the agent, or their district
  never published them. A null is never outdated.
- An ended part causes a withdrawal even if it's a translation into a language that the agent has
  left, or came from their last district. A version that's reported in another kind of part's place
  counts as never published.
- A repeat's previous report is the last try that was acknowledged. Whether a report was due a
  withdrawal goes by the catalog as it was saved, and not by whether its reply arrived.
- A move doesn't restart the wait of a handset that holds a part which the new district also had and
  has replaced.
- New terms at the same price get no warning, even if they're critical. Only the supervisor is told.
- A handset that never leaves 59 bytes unused may go on showing a warning of a price that's been put
  back.

### Sales
- A total is whole by its value, so `3.0` and `3e0` are 3. A total of 0 keeps a piece from being
  accepted, and an empty day or a malformed figure doesn't.
- Two odd kinds of text in `sales` count as invalid JSON, and get 400: over 10,000 levels of nesting,
  and half of a surrogate pair, such as `\ud800`, in a key or in a string where an object belongs.
- Days are India's. Sales are ignored, without refusing the report, if their day isn't one of the
  last seven, or the report doesn't make their plan sellable. So are those from before the day that
  their agent moved to this district, and unreported ones from that day count here.
- Sales that are first reported after their plan's withdrawal don't help to rank that withdrawal.
- A lower total never replaces a higher one, so one that was too high can't be taken back. A new
  token keeps an agent's sales, so a new handset's total counts only once it passes the old one's.

### Running the service
- Waits and sales go by the server's clock, so a wrong clock can change the order of a batch. A sale
  that's reported while it's a week or more ahead erases the district's week, which repeated totals
  don't restore.
- After a restore from an older copy, parts that were published since count as never published. So
  a handset that holds one may get no withdrawal when its plan is withdrawn and comes back.
- A handset may stay away for any time. Every version is kept for good, so new terms with 50
  translations take about 5 KB of memory that's never freed.
- An agent whose last report was short has two lists of holdings saved, or three after a piece, where
  a full report leaves one. Each takes about 100 KB of memory for 1,000 plans.
