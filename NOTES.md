# Notes

## Open questions
- **Should two odd kinds of text in `sales` be left out too?** Here they count as invalid JSON, and
  get 400: over 10,000 levels of nesting, and half of a surrogate pair, such as `\ud800`, in a key or
  in a string where an object belongs. The server library refuses them before the report is read.

## What must always hold
1. My handset is never sent more bytes than it said it can take.
2. I hear of every withdrawn plan that I hold before I'm offered anything, even if its name is in
   use again.
3. I can't sell a plan until my handset has acknowledged its terms, a price for those terms, and a
   translation of those terms into my language.
4. A plan's changes reach me together, so a batch never leaves me with half of a plan.
5. My connection isn't wasted: the most useful changes come first, and nothing that would still
   fit is left behind.
6. A lost reply, a repeated report or a late one never loses a change or counts a sale twice.
7. Only a district's managers change its catalog, only its supervisors see its agents, and only my
   own handset reports for me.
8. If a 200 reply has no `withdrawals-due`, nothing in my report is waiting to be withdrawn.
9. Every agent who carries old terms is shown to their supervisor as such, and nobody else is.
10. My short report gets exactly the answer, and has exactly the effect, of the full report that it
    stands for. Otherwise it's refused and changes nothing.
11. If I keep the handset's rule, no lost, repeated or delayed short report, and no lost reply to
    one, makes me send my full list again.
12. A piece gets me no offer, and changes nothing that my supervisor sees.
13. I'm warned only of a price that's outdated, and never of a plan that the same reply offers or
    withdraws.
14. Asking for warnings changes none of my withdrawals, my offers, `changes-left`, `next-bytes` or
    `withdrawals-due`, and nothing that my supervisor sees.
15. A malformed sales figure never changes my reply, or anyone's, from what it would be without that
    figure.
16. My handset never starts selling a plan that no report of mine has made sellable.
17. Replacing my token never hides an outdated price or old terms from my supervisor.

## Other rules
- A district, a plan or a language is named by 1 to 40 lower-case letters, digits or hyphens. A
  district needs no setting up, beyond being in someone's job.
- A district may have 1,000 plans, a plan 50 translations, a person 1,000 districts and a report
  2,000 plans. A name may have 100 characters, a description or conditions 1,000, and a body 1 MiB.
- The plans that a short report drops count among the 2,000 that it may list. What it stands for is
  counted after all of its changes, and only if it isn't late and its `since` can be named.
- A repeat becomes the last accepted report. So if it has no `since`, the report that an earlier one
  of that number named can no longer be named. A number that has had differing holdings never can.
- A report that was saved before short reports existed can't be named even once it's been repeated
  with the same holdings, since that build didn't record whether differing ones were accepted under
  its number. A full report with a higher number can be named.
- Holdings differ if a plan or a version does, and not by their order, `more`, `warnings`,
  `max_bytes` or sales. A plan that's listed with four nulls is held.
- A piece needs `max_bytes` like any report. A total of 0 is a sales total, and an empty day or a
  malformed figure isn't.
- A total is whole by its value, so `3.0` and `3e0` are 3.
- `since`, `more`, `warnings` and `holds` may be left out where README.md says, but are never null.
- Each person has one job. The admin manages people, and can't read or change a catalog.
- A withdrawn plan is gone. Publishing it again takes all of its parts, and its urgency starts afresh.
- When a plan comes back on offer, after a withdrawal or a time without its translation, what an
  agent acknowledged before counts only if the plan has had those same parts since.
- Terms, a price or a translation that ended before then cause a withdrawal, even if the translation
  is in a language that the agent has left, or the parts came from their last district. A version
  that's reported in another kind of part's place counts as never published.
- After a move or a change of language, a plan that the agent was already selling isn't withdrawn
  for parts from the old district or language, if a plan of that name is on offer. The supervisor
  sees it as not sellable, and the handset sells the old one until the new one fits. A withdrawal
  would cost the agent the whole plan again, where often only the price differs.
- A repeat's previous report is the last try that was acknowledged. Whether a report was due a
  withdrawal goes by the catalog as it was saved, and not by whether its reply arrived.
- Publishing a plan with the same terms keeps the translations that the request leaves out.
- An urgency covers every part in the request, changed or not. Publishing the same content again can
  raise its urgency but not lower it, and it stays that urgent for every handset that lacks it.
- A part whose version happens to equal that of another that the plan has, or had, gets 409.
- A plan can be sellable before its commission is acknowledged.
- A price is outdated if its amount isn't the one on offer. That includes the price of a plan that's
  no longer offered to the agent (`current_paise` is null), and one that their district never
  published (`held_paise` is null).
- Replacing an agent's token keeps their sales, so a new handset's total for a day counts only once
  it passes the old one's.
- An agent is posted anew when their district or language changes, and not by a new name or token.
- A publication that's repeated under its idempotency key gets 409 if the manager's job has changed.
- A day's sales may be up to 1,000,000 for each agent and plan, and a lower total never replaces a
  higher one. Days are India's. Sales are ignored, without refusing the report, if their day isn't
  one of the last seven, or the report doesn't make their plan sellable. So are those from before
  the day that their agent moved to this district, and unreported ones from that day count here.
- A sales total that was too high can't be taken back.
- In a burst of reports on a large catalog, one may be acknowledged and then get 504, with no batch.
- Waits and sales go by the server's clock, so a wrong clock can change the order of a batch.
- After a restore from an older copy, parts that were published since count as never published.
- An error isn't a batch, so it may be larger than `max_bytes`.
- An error has no `withdrawals-due`, and says nothing about what's waiting to be withdrawn.
- Terms are outdated if they aren't those on offer to the agent. That includes the terms of a plan
  that's no longer offered to them, and terms that their district never published, but not null.
  `outdated=true` keeps agents with an outdated price or outdated terms, and `false` the others.
- An agent may sell on replaced terms, or at an outdated price, if the plan has stayed on offer. A
  handset without a signal can't know better, and supervisors see what's outdated.
- When the server can't save, as with a full disk, a report gets 507 and no batch, not even its
  withdrawals, since 200 means that it's acknowledged.
- A handset may stay away for any time. Every version is kept for good, so new terms with 50
  translations take about 5 KB of memory that's never freed.
- An agent whose last report was short has two lists of holdings saved, or three after a piece, where
  a full report leaves one. Each takes about 100 KB of memory for 1,000 plans.
- New terms without a translation withdraw the plan from handsets in that language until it has one,
  so that nobody goes on explaining terms that have ended.
- One plan's changes are never split. If they're larger than any connection that a handset gets,
  they wait, and it's told how many bytes it needs.
- Warnings count toward `max_bytes`. One that doesn't fit is passed over for those with shorter names.
- A handset that never leaves 59 bytes unused may go on showing a warning of a price that's been put
  back.
- After a move, an agent can be warned of a price that the new district never published, since their
  supervisor sees it as outdated.
- Urgency, sales and waiting weigh against each other as README.md says.
- A move doesn't restart the wait of a handset that holds a part which the new district also had and
  has replaced. It has waited since that was replaced.
- Someone who's dismissed and enrolled again is a new agent, so if their handset repeats the week's
  sales, those count again. Replacing their token avoids that.
