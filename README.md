# Thin Signal Catalog Sync

An HTTP service that chooses which catalog changes fit into a sales agent's brief connection.
Managers publish recharge plans by district. A handset reports what it holds and how many bytes it
can take, and gets the most useful changes that fit. Supervisors see who can sell what, and who
carries an outdated price or old terms.

## Running it
```sh
stet build
export ADMIN_TOKEN=$(python3 -c 'import secrets; print(secrets.token_hex(16))')
tmp/main &
```
It listens at `HOST` and `PORT` (127.0.0.1:8080), and saves its data in the folder `DATA` (data).
This tour needs curl and jq:
```sh
api() { curl -sw "\n" -X "$2" "127.0.0.1:8080$3" -H "Authorization: Bearer $1" ${4:+--json "$4"}; }
hire() { api "$ADMIN_TOKEN" POST /people "$1" | jq -r .token; }
MANAGER=$(hire '{"name":"Meera","job":{"role":"manager","districts":["sitapur"]}}')
SUPERVISOR=$(hire '{"name":"Sunil","job":{"role":"supervisor","districts":["sitapur"]}}')
AGENT=$(hire '{"name":"Asha","job":{"role":"agent","district":"sitapur","language":"hi"}}')

api "$MANAGER" PUT /districts/sitapur/plans/r199 '{"terms":{"validity_days":28,"data_mb":2048},
  "price_paise":19900,"commission_paise":600,
  "translations":{"hi":{"name":"महीना पैक","description":"28 दिन, 2 GB"}}}'

# The handset gets the plan, and acknowledges it in its next report.
api "$AGENT" POST /sync '{"number":1,"max_bytes":500,"holds":{}}'
HOLDS='{"r199":["ezCRX9f9","cGxMdzi8","sjncEnvE","IqGpm7+5"]}'
api "$AGENT" POST /sync '{"number":2,"max_bytes":0,"holds":'"$HOLDS"'}'

# The price changes. Asha is shown as outdated, and 60 bytes are enough to correct her.
api "$MANAGER" PUT /districts/sitapur/plans/r199/price \
  '{"terms_version":"ezCRX9f9","paise":20900,"urgency":"critical"}'
api "$SUPERVISOR" GET '/districts/sitapur/agents?outdated=true'
api "$AGENT" POST /sync '{"number":3,"max_bytes":60,"holds":'"$HOLDS"'}'

# With too little room for the price, she can still be warned of it.
api "$AGENT" POST /sync '{"number":4,"max_bytes":30,"warnings":true,"holds":'"$HOLDS"'}'

# A short report lists only the plans that differ from an earlier one, or none if nothing does.
api "$AGENT" POST /sync '{"number":5,"since":4,"max_bytes":60,
  "holds":{"r199":["ezCRX9f9","uMd5153l","sjncEnvE","IqGpm7+5"]}}'
api "$AGENT" POST /sync '{"number":6,"since":5,"max_bytes":60}'
api "$SUPERVISOR" GET '/districts/sitapur/agents?outdated=false'
```

## Routes
All but `GET /healthz` need a bearer token. A list takes `limit` (50, up to 200) and `from`, and
returns `items` and `next`, which is the following page's `from`. An error has `error` and `message`.

| Who | Route | What it does |
|-|-|-|
| Admin | `GET`, `POST /people` | Lists people, or enrolls one and shows their token once |
| | `PUT`, `DELETE /people/:id` | Changes a person's name and job, or dismisses them |
| | `POST /people/:id/token` | Replaces a token, as for a new handset |
| Manager | `PUT`, `DELETE /districts/:district/plans/:plan` | Publishes or withdraws a plan |
| | `PUT …/:plan/price`, `…/:plan/commission` | Takes `terms_version` and `paise` |
| | `PUT …/:plan/translations/:language` | Takes `terms_version`, `name` and `description` |
| Manager or supervisor | `GET /districts/:district/plans`, `…/:plan` | Shows the catalog |
| Supervisor | `GET /districts/:district/agents` | Shows each agent's `can_sell`, `outdated_prices` and `outdated_terms`. Filter with `can_sell=PLAN`, `outdated=true` (either is outdated) or `outdated=false` (neither) |
| Agent | `POST /sync` | Takes a report, and returns a batch, or 202 for a piece |

Terms have `validity_days`, and may have `data_mb`, `talk_minutes`, `sms` and `conditions`. New terms
drop the translations that aren't published with them. A part that's published alone gets 409
`terms_changed` if the terms that it names have been replaced. Each publication may have an
`urgency`, which is `routine` (the default), `high` or `critical`.

A new token's report numbers start afresh. Until a report under it is acknowledged, the agent's
`can_sell` is empty, and supervisors go on seeing the last acknowledged report's `reported_at`, with
its outdated prices and terms by today's catalog. The `outdated` filter follows those.

## What a handset does
It sends a report:

| Field | Meaning |
|-|-|
| `number` | Goes up with each report. A retry may repeat it, and a lower one gets 409 `late_report` |
| `max_bytes` | The most that the reply's body may have. With 0, the report only acknowledges |
| `holds` | Every plan that it has stored, as `"r199": [terms, price, commission, translation]`. Each is a version, or null |
| `sales` | Optional. Each day's totals so far, as `{"2027-01-06": {"r199": 3}}`. They're safe to repeat |
| `since` | Optional. The number of an earlier report, which makes this a short report |
| `more` | Optional. With `true`, this is a piece |
| `warnings` | Optional. With `true`, the reply may end with warnings. Any value but `true` or `false` gets 400 |

A malformed sales figure is treated as left out, and the report's other totals count. That's a total
that isn't a whole number from 0 to 1,000,000, a malformed day or plan name, and a day's totals or
`sales` itself if it isn't an object. Invalid JSON or a repeated key still gets 400.

The reply has one line of JSON for each change, so if the signal drops, the lines that arrived whole
can still be used. A line withdraws a plan, or has all the parts of it that the handset lacks, each
as `[version, value]`. The parts are `terms`, `price_paise`, `commission_paise` and `translation`.
```text
{"withdraw":"r99"}
{"plan":"r199","price_paise":["uMd5153l",20900]}
```
`max_bytes` covers only the body, so the handset leaves room for what comes before it. **A 200 reply's
status line and the service's own headers never exceed 320 bytes,** counting the blank line after
them. A proxy may add more.

The header `changes-left` counts the changes that weren't sent, and `next-bytes` is the size of the
most useful one. The handset stores each line whole. A change is sent again until a report shows it.

The header `withdrawals-due` counts the withdrawals that the report is due, whether they're in this
batch or left, since the signal may drop before the body arrives. With none, it's left out. The
report is acknowledged either way. **The handset starts selling a plan only after it has reported its
terms, a price and a translation, and has stored that many withdrawals from the 200 reply, none of
them for that plan.** What it was already selling, it sells until told otherwise.

A held plan is withdrawn if it isn't on offer in the agent's language. It's also withdrawn if the
terms, price or translation that's held is one that this district published, and that had ended
before the plan last came on offer in that language. A part that has come back hasn't ended, and an
old commission doesn't count.

A plan that's held with terms, a price and a translation, but isn't sellable, is withdrawn too,
unless the agent was already selling it. That means that their previous acknowledged report held
those three parts, in any versions, and wasn't due its withdrawal. A piece acknowledges nothing, a
new token has no previous report, and a report from before the service kept track counts as having
been due none.

After any withdrawal, the plan now on offer is due too, as for a handset that holds none of it. So
one batch may withdraw a plan and then offer it, and lines are stored in order.

### Warnings
If a report has `"warnings":true`, its reply's withdrawals and offers are followed by lines like this:
```text
{"check_price":"r199"}
```
A plan is due one, whatever its urgency, if its offer is left out of this batch, the handset holds a
price for it that a supervisor would see as outdated, and it isn't due a withdrawal.

Warnings go in the order of their plans' offers, in whatever room the batch leaves of `max_bytes`.
One that doesn't fit is left out, so a reply without a warning doesn't mean that a price is right. A
warning may be sent while a withdrawal is left.

The handset keeps a list of warnings, which it shows its agent. **A whole 200 reply to a report that
asked, with at least 59 of its `max_bytes` unused, has every warning that's due, and replaces that
list. After any other reply, the handset adds the new warnings and keeps its earlier ones, except for
plans whose offers or withdrawals it has just stored.**

A warning isn't a change. It isn't acknowledged, the three headers take no account of it, and the
plan stays as sellable as it was. A report without `warnings`, or with `false`, gets none, and nor
does a piece.

### Short reports and pieces
With `since`, `holds` lists only the plans that differ from that report, each with all four versions,
or as `null` if it's no longer held. With no changes, it may be left out. The report stands for the
holdings of report `since` with those changes, whatever arrived in between, and is treated as a full
report of them. Sales, `max_bytes` and `warnings` aren't carried over.

`since` may name the agent's last accepted report, or the one that it named, even after a restart, a
move or a change of language. Any other gets 409 `full_report_needed`. So does a report from before
the agent's token was replaced, one that was saved before the service took short reports, and a
number under which differing holdings were accepted.

A list that's too long for one connection goes in pieces. A report with `"more":true`, full or short,
gets 202, an empty body and none of the three headers. Lower numbers are then late, and the next
report can name it, but it acknowledges nothing, and supervisors see the agent as before. The first
report without `more` is answered for all that it stands for.
```text
{"number":7,"more":true,"max_bytes":0,"holds":{"r99":[…]}}
{"number":8,"since":7,"more":true,"max_bytes":0,"holds":{"r199":[…]}}
{"number":9,"since":8,"max_bytes":500,"holds":{"r299":[…]}}
```
**The handset names the last report that it saw answered with 200 or 202, ignoring a reply once it
has sent a later report. It takes a new number whenever what it reports has changed. After
`full_report_needed`, it starts again without `since`, in pieces if need be.** A retry counts as a
later report, so the handset ignores a reply to an earlier try.

A report gets 400 if its `since` is negative or isn't below `number`, if it has a `null` plan or no
`holds` without `since`, if it's a piece with a sales total, or if it lists or would stand for more
than 2,000 plans. A well-formed one that's late gets `late_report`, whatever it names. A refused
report changes nothing: its number isn't used up, and its sales don't count.

## What goes first
1. Withdrawals, best seller first. Nothing is offered until they all fit.
2. Critical changes, and then the others. Within each group, whichever has waited longest goes
   first. High urgency gives a head start of 72 hours. The district's best seller over the last
   seven days gets 48 hours, and other plans their share of that. Ties go by name.

A handset has waited since what it holds was replaced. If it holds nothing, it has waited since the
plan was published or the agent was posted, whichever is later. A line is as urgent as the most
urgent change that the handset missed, not counting one that was undone by bringing back what the
handset holds. A line that doesn't fit is passed over for smaller ones.

## What's proved, and what's tested
The proofs start from a caller who is signed in and a request that has been parsed, and assume that
the server library and its store work as they say. Signing in, finding the route and parsing are only
tested. So is that a valid request gets its answer, and not an error or a timeout.

**What a handset is sent**

| Proved | Only tested |
|-|-|
| A piece that's accepted gets 202 and an empty body. A 200 reply's body is the batch for the caller's own report, and the district and language that they had as it was saved, followed by warnings only if it asked. It's never over that report's `max_bytes`, though an error may be. | The headers `changes-left` and `next-bytes`, and that a piece gets none of the three. That the status line and headers fit in 320 bytes. |
| The route sets `withdrawals-due` exactly when the report is due any, and to their number, sent or left. | That the header reaches the handset as it was set. |
| Withdrawals come first, and nothing is offered unless every withdrawal that's due, as above, is sent. No other plan is withdrawn. | |
| If a handset holds a plan's terms with a matching price and local translation, all published by this district, the plan is either sellable or due a withdrawal, and never both. | |
| A plan that the agent wasn't already selling, and holds with any terms, price and translation, is likewise either sellable or due a withdrawal. A plan comes to count as being sold only by a report that makes it sellable. | That a handset which keeps its rule therefore never starts selling a plan that no report made sellable. |
| An offer has the current version and value of each part that the handset lacks, and no other part. After a withdrawal, that's all four. A plan's price, commission and translations are always marked as for its current terms. | That a part which was written for replaced terms is refused. |
| Each line is JSON that reads back as its withdrawal, offer or warning. No plan is withdrawn twice, offered twice or warned of twice. | That the JSON looks as it does above. |
| Every withdrawal or offer that's due is sent, unless it's too large for the room that remains, or is an offer behind a withdrawal that is. | |
| Withdrawals and offers go in the order above, with those weights, and no offer is crowded out by a less useful one. Within a batch, critical offers go first, and only a critical one can pass an offer that has waited over five days longer. | What the order is worked out from: each plan's share of the week's sales, when a part was first published and how urgently, and when an agent was posted. Ties. |
| A warning is only of a held price that's outdated, whose offer is left, and never of a plan that the reply offers or that's due a withdrawal. Each one that's due is sent if the report asks, unless it's too large for the room that remains, and one for a well-formed plan name takes at most 59 bytes. | The order of the warnings, and so which of them get the room. That a handset which keeps its duty never loses one while its price is wrong. |
| For a saved report, the withdrawals, the offers and `withdrawals-due` are the same with warnings or without. | That asking changes neither of the other two headers, the sales that count, nor what a supervisor sees. |

Nothing promises that a change arrives. One that never fits waits for ever.

**What a supervisor is shown**

| Proved | Only tested |
|-|-|
| A district's agents are shown to its supervisors, and anyone else gets a refusal that doesn't depend on what's stored. | That no other reply gives away what an agent holds, or another district's catalog. Who may read a catalog, or the list of people. |
| Each agent shown is in that district and meets the filter, and is shown with all that they can sell and all their outdated prices and terms, and nothing else. | That the pages leave no agent out. The order of the lists, and their JSON. |
| A plan is shown as sellable exactly when it's on offer, and the agent has acknowledged, under their present token, terms, a price for them and a translation of them into the agent's language. This district must have published all three, and none may have ended before the plan last came on offer. | |
| A held price is outdated exactly when it isn't known to be the amount on offer, and it's shown with the amounts that were recorded. | |
| Held terms are outdated exactly when their version isn't the one on offer to that agent. | |
| An agent who has acknowledged a plan's current parts under their present token can sell it, and neither its price nor its terms are shown as outdated. This relies on the record of versions, and the check that they differ, both below. | |

"Sellable" is what the supervisor sees, and the proofs don't cover what a handset sells. After a
move or a change of language, a plan that was already being sold may be neither sellable nor
withdrawn, so its handset goes on selling it. That includes any plan whose three parts were in the
agent's last report before the service kept track, whether or not it was ever sellable.

A plan that came back on offer before the service began to count its changes is treated as if it had
never been withdrawn, for handsets as well as supervisors.

**What's saved**

| Proved | Only tested |
|-|-|
| No route lets anyone but the admin change people, or anyone but a district's managers change its plans. | |
| Saving a plan records what each of its versions stands for, when the old ones were replaced, and since which change it's been on offer in each language. The record of current parts is true in a new store, and no route makes it untrue. Data that an earlier build saved isn't checked again. | That the routes save the plan or part that was sent, and how a version is computed. |
| A plan that's published over an earlier one doesn't forget when each part that they both have was first published, or that it has been urgent. | That the routes publish over the saved plan. That a part is marked as urgent as its publication said, and no more. |
| If the store can save, a well-formed report is refused only when it isn't an agent's, is late, names a report that can't be named, or would stand for over 2,000 plans. Those are always refused, and change nothing. | Which error it gets. |
| Unless it's a piece, a report is saved with its number and limit, and with the holdings that it lists, applied to those of the report that it names. The batch is chosen for what was saved. Only the same agent can replace it, and never with a late report. Only the admin can remove it, along with its agent. | That a short report gets the same bytes as its full report, which may list the plans in another order, and that the same sales count. That an answered report outlasts a crash. |
| A report is saved with the plans that weren't already being sold, and with the withdrawals that it's due. For plans that were being sold, this relies on the record of current parts. | That an earlier build's report counts as due none. |
| After a report is saved, the next may name the one that it named. It may also name the report itself, unless that number has had other holdings or is from an earlier build. It may name no other. Saving a report never makes a used number stand for other holdings. | That a handset which keeps its rule therefore never needs its full list again. That a move or a change of language leaves both nameable, and that an earlier build's report isn't. |
| A piece changes none of the people, catalogs, acknowledged holdings or sales, which are all that a supervisor's page is made from. | |
| No route replaces an agent's token and leaves a report of theirs that can be named, makes another late, or makes a plan sellable. What they last acknowledged, and when, stays for their supervisor until they report or are dismissed. | |
| An agent who repeats a day's total adds nothing, since a district's count rises only as the total of an agent who reports there does. An agent's totals for the week are never lowered or forgotten while they're enrolled. | Which of a report's sales are counted, and which days make up the week. That a malformed figure changes nobody's reply. |

A sale can still count twice in two ways. Someone who's dismissed and enrolled again is a new agent,
whose repeated totals count again. And if the server's clock is set back into days that have left the
week, an agent who has moved could have those days' sales counted again.

**Checked at run time,** on each change: the quotas, and that no two parts that a district's plan
has ever had share a version, which is the first 48 bits of a hash. A clash is still assumed not to
happen between two districts, or with a part that was saved before whole hashes were kept.

The tests also compare the server with a plain model of two districts, in which agents move, change
language, get new tokens and ask for warnings. Another model checks short reports and pieces against
a twin agent's full reports, and a handset keeps its rule over a signal that loses, repeats and
delays. They race reports against each other, crashes and disk faults. test/largest.py runs the
largest catalog and reports through the built program, and test/headers.py measures its longest
headers.
