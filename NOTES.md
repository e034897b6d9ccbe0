# Notes

## Open questions
- **Do HTTP's headers count toward the byte limit?** Here they don't. The limit is on the reply's
  body, since a proxy may add headers that the service never sees. A handset leaves room for them.
- **May an agent sell at an outdated price?** Here they may, because a handset without a signal
  can't know better. The plan stays sellable, and supervisors see the price listed as outdated.
- **What if new terms have no translation yet?** Here the plan is withdrawn from handsets in that
  language until it has one, so that nobody goes on explaining terms that have ended.
- **What if one plan's changes are larger than any connection that a handset gets?** Here they're
  never split, so they wait. The handset is told how many bytes it needs.
- **How do urgency, sales and waiting weigh against each other?** The spec gives no weights. Those
  in README.md are a first guess.

## What must always hold
1. My handset is never sent more bytes than it said it can take.
2. I hear of every withdrawn plan that I hold before I'm offered anything.
3. I can't sell a plan until my handset has acknowledged its terms, a price for those terms, and a
   translation of those terms into my language.
4. A plan's changes reach me together, so a batch never leaves me with half of a plan.
5. My connection isn't wasted: the most useful changes come first, and nothing that would still
   fit is left behind.
6. A lost reply, a repeated report or a late one never loses a change or counts a sale twice.
7. Only a district's managers change its catalog, only its supervisors see its agents, and only my
   own handset reports for me.
