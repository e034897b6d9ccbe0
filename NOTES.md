# Notes

## Open questions
- **Should a reply say that withdrawals are waiting?** Here it doesn't. A handset that acknowledges
  with `max_bytes` 0 gets 200, and may start selling a plan that was withdrawn since it was sent.
  A header could tell it to hold off, at a cost of some 20 bytes.
- **May an agent sell on replaced terms?** Here they may, if the plan has stayed on offer. If the
  price is the same, supervisors see nothing outdated. They could be shown outdated terms too.
- **Should withdrawals be sent when the server can't save?** Here a full disk gives a report 507
  and no batch, since 200 means that it's acknowledged. Sending them would take another status.
- **How long may a handset stay away?** Here every version is kept for good, so new terms with 50
  translations take about 5 KB of memory that's never freed. A limit would let old ones go.
- **Do HTTP's headers count toward the byte limit?** Here they don't. The limit is on the reply's
  body, since a proxy may add headers that the service never sees. A handset leaves room for them.
  The service's own take about 170 bytes.
- **May an agent sell at an outdated price?** Here they may, because a handset without a signal
  can't know better. The plan stays sellable, and supervisors see the price listed as outdated.
- **What if new terms have no translation yet?** Here the plan is withdrawn from handsets in that
  language until it has one, so that nobody goes on explaining terms that have ended.
- **What if one plan's changes are larger than any connection that a handset gets?** Here they're
  never split, so they wait. The handset is told how many bytes it needs.
- **How do urgency, sales and waiting weigh against each other?** The spec gives no weights. Those
  in README.md are a first guess.
- **Should a move restart every wait?** Here it doesn't if the handset holds a part that the new
  district also had and has replaced. Then it has waited since that was replaced.
- **Is someone who's dismissed and enrolled again the same agent?** Here they're a new one, so if
  their handset repeats the week's sales, those count again. Replacing their token avoids that.

## What must always hold
1. My handset is never sent more bytes than it said it can take.
2. I hear of every withdrawn plan that I hold before I'm offered anything.
3. I can't sell a plan until my handset has acknowledged its terms, a price for those terms, and a
   translation of those terms into my language.
4. A plan's changes reach me together, so a batch never leaves me with half of a plan.
5. My connection isn't wasted: the most useful changes come first, and nothing that would still
   fit is left behind.
6. A lost reply, a repeated report or a late one never loses a change or counts a sale twice.
7. Only a district's managers change its catalog, only its supervisors see its agents, and only my
   own handset reports for me.

## Other rules
- A district, a plan or a language is named by 1 to 40 lower-case letters, digits or hyphens. A
  district needs no setting up, beyond being in someone's job.
- A district may have 1,000 plans, a plan 50 translations, a person 1,000 districts and a report
  2,000 plans. A name may have 100 characters, a description or conditions 1,000, and a body 1 MiB.
- Each person has one job. The admin manages people, and can't read or change a catalog.
- A withdrawn plan is gone. Publishing it again takes all of its parts, and its urgency starts afresh.
- When a plan comes back on offer, after a withdrawal or a time without its translation, what an
  agent acknowledged before counts only if the plan has had those same parts since.
- Publishing a plan with the same terms keeps the translations that the request leaves out.
- An urgency covers every part in the request, changed or not. Publishing the same content again can
  raise its urgency but not lower it, and it stays that urgent for every handset that lacks it.
- A part whose version happens to equal that of another that the plan has, or had, gets 409.
- A plan can be sellable before its commission is acknowledged.
- A price is outdated if its amount isn't the one on offer. That includes the price of a plan that's
  no longer offered to the agent (`current_paise` is null), and one that their district never
  published (`held_paise` is null).
- Replacing an agent's token forgets what their handset acknowledged, and its report number. Their
  sales are kept, so a new handset's total for a day counts only once it passes the old one's.
- An agent is posted anew when their district or language changes, and not by a new name or token.
- A publication that's repeated under its idempotency key gets 409 if the manager's job has changed.
- A day's sales may be up to 1,000,000 for each agent and plan, and a lower total never replaces a
  higher one. Days are India's. Sales are ignored, without refusing the report, if their day isn't
  one of the last seven, or the report doesn't make their plan sellable. So are those from before
  the day that their agent moved to this district, and unreported ones from that day count here.
- An error isn't a batch, so it may be larger than `max_bytes`.
