# Thin Signal Catalog Sync

Rural agents sell mobile recharge plans from handsets that get a signal for moments at a time. This
HTTP service keeps those handsets up to date. Managers publish each district's plans. A handset
reports what it holds and how many bytes it can take, and gets the most useful changes that fit.
Supervisors see who can sell which plans, and who carries an outdated price or outdated terms.

A plan has four parts: terms, a price, a commission and a translation. Each part has a short
*version*, and a handset *acknowledges* a part by listing that version in its next report.

[Try it](#try-it) first. The rest covers [the routes](#routes), [writing a handset](#writing-a-handset)
and [what's proved](#whats-proved-and-whats-only-tested). NOTES.md has the finer rules.

## Try it
Build the program with `stet build`, which writes tmp/main. It listens at `HOST` and `PORT`
(127.0.0.1:8080), and saves its data in the folder `DATA` (data). This tour needs bash, curl and jq,
and shows what comes back after `#>`.
```sh
export ADMIN_TOKEN=$(od -An -N16 -tx1 /dev/urandom | tr -d ' \n')
DATA=$(mktemp -d) tmp/main >/dev/null 2>&1 &
URL=127.0.0.1:${PORT:-8080}
curl -s --retry 5 --retry-connrefused -o /dev/null "$URL/healthz"
api() { curl -s -X "$2" "$URL$3" -H "Authorization: Bearer $1" ${4:+--json "$4"}; }

# The admin enrolls three people, and is shown their tokens.
hire() { api "$ADMIN_TOKEN" POST /people "$1" | jq -r .token; }
MANAGER=$(hire '{"name":"Meera","job":{"role":"manager","districts":["sitapur"]}}')
SUPERVISOR=$(hire '{"name":"Sunil","job":{"role":"supervisor","districts":["sitapur"]}}')
AGENT=$(hire '{"name":"Asha","job":{"role":"agent","district":"sitapur","language":"hi"}}')

# Meera publishes a plan.
api "$MANAGER" PUT /districts/sitapur/plans/r199 '{"terms":{"validity_days":28,"data_mb":2048},
  "price_paise":19900,"commission_paise":600,
  "translations":{"hi":{"name":"महीना पैक","description":"28 दिन, 2 GB"}}}' | jq .terms_version
#> "ezCRX9f9"

# Asha's handset holds nothing, so it gets all four parts. Its next report acknowledges them.
api "$AGENT" POST /sync '{"number":1,"max_bytes":500,"holds":{}}'
#> {"plan":"r199","terms":["ezCRX9f9",{"validity_days":28,"data_mb":2048}],"price_paise":["cGxMdzi8",19900],"commission_paise":["sjncEnvE",600],"translation":["IqGpm7+5",{"name":"महीना पैक","description":"28 दिन, 2 GB"}]}
api "$AGENT" POST /sync '{"number":2,"max_bytes":0,
  "holds":{"r199":["ezCRX9f9","cGxMdzi8","sjncEnvE","IqGpm7+5"]}}'

# The price goes up, and Sunil sees that Asha still carries the earlier one.
api "$MANAGER" PUT /districts/sitapur/plans/r199/price \
  '{"terms_version":"ezCRX9f9","paise":20900,"urgency":"critical"}' | jq .price_paise
#> 20900
agents() { api "$SUPERVISOR" GET /districts/sitapur/agents | jq -c ".items[] | $1"; }
agents '.outdated_prices[] | {plan, held_paise, current_paise}'
#> {"plan":"r199","held_paise":19900,"current_paise":20900}

# With `since`, a report lists only what has changed. A warning fits in 30 bytes, and the price in 60.
api "$AGENT" POST /sync '{"number":3,"since":2,"max_bytes":30,"warnings":true}'
#> {"check_price":"r199"}
api "$AGENT" POST /sync '{"number":4,"since":3,"max_bytes":60}'
#> {"plan":"r199","price_paise":["uMd5153l",20900]}

# Once she acknowledges the price, she's up to date.
api "$AGENT" POST /sync '{"number":5,"since":4,"max_bytes":60,
  "holds":{"r199":["ezCRX9f9","uMd5153l","sjncEnvE","IqGpm7+5"]}}'
agents '{name, can_sell, outdated_prices}'
#> {"name":"Asha","can_sell":["r199"],"outdated_prices":[]}
kill $!
```

## Routes
Every route but `GET /healthz` needs a bearer token. A list takes `limit` (50, from 1 to 200) and
`from`, and returns `items` and `next`, which is the following page's `from`. An error has `error`
and `message`. A district, a plan or a language is named by 1 to 40 lower-case letters, digits or
hyphens.

| Who | Route | What it does |
|-|-|-|
| Admin | `GET`, `POST /people` | Lists people, or enrolls one and shows their token once |
| | `PUT`, `DELETE /people/:id` | Changes a person's name and job, or dismisses them |
| | `POST /people/:id/token` | Replaces a token, as for a new handset |
| Manager | `PUT`, `DELETE /districts/:district/plans/:plan` | Publishes or withdraws a plan |
| | `PUT …/:plan/price`, `…/:plan/commission` | Takes `terms_version` and `paise` |
| | `PUT …/:plan/translations/:language` | Takes `terms_version`, `name` and `description` |
| Manager or supervisor | `GET /districts/:district/plans`, `…/:plan` | Shows the catalog |
| Supervisor | `GET /districts/:district/agents` | Shows the district's agents |
| Agent | `POST /sync` | Takes a report, and returns a batch of changes |

Terms have `validity_days`, and may have `data_mb`, `talk_minutes`, `sms` and `conditions`. New terms
drop the translations that aren't published with them, and a plan is *on offer* only in the languages
that it has. A part that's published alone gets 409 `terms_changed` if its terms have been replaced.
A publication may have an `urgency` of `routine` (the default), `high` or `critical`.

### What a supervisor sees
Each agent has an `id`, a `name` and a `language`. The other fields compare their last acknowledged
report, which came at `reported_at`, with today's catalog.
- `can_sell` lists the *sellable* plans. Those are on offer, and are held with terms, a price for
  them and a translation of them into the agent's language. This district must have published all
  three, and none may have ended before the plan last came on offer.
- `outdated_terms` lists the plans whose held terms aren't those on offer.
- `outdated_prices` has each `plan` whose held price isn't the amount on offer. `held_paise` is the
  amount on the handset, or null if this district never published that price. `current_paise` is the
  amount on offer, or null if the plan isn't offered to this agent. `replaced_at` is when the held
  price was replaced or withdrawn, or null if it wasn't, and later prices don't move it.

Filter with `can_sell=PLAN`, and with `outdated=true` (a price or terms) or `outdated=false`
(neither). After a new token, `can_sell` is empty until a report under it is acknowledged, but the
other fields and the `outdated` filter still go by the old token's last report.

## Writing a handset
### Its duties
1. **Leave room for the headers.** `max_bytes` covers only a 200 reply's body, and an error may be
   larger. That reply's status line and the service's own headers never exceed 320 bytes, counting
   the blank line after them. A proxy may add more.
2. **Store each line whole, and in order.** If the signal drops, use the lines that arrived whole.
3. **Start selling a plan only when it's safe.** First report its terms, a price and a translation.
   Then store as many withdrawals from the 200 reply as `withdrawals-due` says, none of them for that
   plan. Go on selling it until you're told otherwise.
4. **Take a new number whenever what you report has changed.** Ignore a reply once you've sent a
   later report, and count a retry as a later report.
5. **In `since`, name the last report that you saw answered with 200 or 202.** After
   `full_report_needed`, start again without `since`, in pieces if need be.
6. **Keep a list of warnings, and show it to the agent.** If you asked for warnings, a whole 200 reply
   with at least 59 of its `max_bytes` unused has all that are due, and replaces the list. After any
   other reply, add its warnings and keep the earlier ones, except for plans whose offers or
   withdrawals you've just stored.

### The report
| Field | Meaning |
|-|-|
| `number` | It's 0 or more, goes up with each report, and starts afresh with a new token. A retry may repeat it. A well-formed report with a lower one gets 409 `late_report`, whatever it names. |
| `max_bytes` | The reply's body may have this many bytes. With 0, the report only acknowledges. |
| `holds` | It lists every stored plan, as `"r199": [terms, price, commission, translation]`. Each is a version or null. |
| `sales` | Optional. It has each day's totals so far, as `{"2027-01-06": {"r199": 3}}`, which are safe to repeat. |
| `since` | Optional. It's the number of an earlier report, and makes this a *short report*. |
| `more` | Optional. With `true`, this is a *piece*. |
| `warnings` | Optional. With `true`, the reply may end with warnings. |

**A short report** lists only the plans that differ from report `since`, each with all four versions,
or as `null` if it's no longer held. With no changes, `holds` may be left out. It's treated as a full
report of those holdings, whatever arrived in between, and carries over no other field.

`since` may name the agent's last accepted report, or the one that it named, even after a restart, a
move or a change of language. Any other gets 409 `full_report_needed`. So does a report under an
earlier token, one from before the service took short reports, and a number under which differing
holdings were accepted.

**Pieces** carry a list that's too long for one connection. A piece, full or short, needs `max_bytes`
like any report, but gets 202 with no body and none of the three headers below. It makes lower
numbers late and can be named, but acknowledges nothing. The first report without `more` is answered
for all that it stands for.
```text
{"number":7,"more":true,"max_bytes":0,"holds":{"r99":[…]}}
{"number":8,"since":7,"max_bytes":500,"holds":{"r199":[…]}}
```
**A refused report** changes nothing, so its number isn't used up and its sales don't count. As on every
route, a body over 1 MiB gets 413. A report gets 400 in these cases:
- It's invalid JSON, repeats a key, or has a field other than `sales` that's null or of the wrong type.
- Its `since` is negative, or isn't below `number`.
- It has no `since`, and has a `null` plan or no `holds`.
- It lists more than 2,000 plans, counting those that it drops, or would stand for more than that.
- It's a piece with a sales total.

A malformed sales figure is only left out, and the other totals count. That's a total that isn't a
whole number from 0 to 1,000,000, a malformed day or plan name, and a day's totals or `sales` itself
if it isn't an object.

### The reply
The body has a line of JSON for each withdrawal, then each offer, and then each warning.
```text
{"withdraw":"r99"}
{"plan":"r199","price_paise":["uMd5153l",20900]}
{"check_price":"r299"}
```
Withdrawals and offers are the *changes*, and each is sent again until a report shows it. Three
headers describe them:
- `changes-left` counts those that weren't sent.
- `next-bytes` is the size of the most useful one that's left, if any is.
- `withdrawals-due` counts the report's withdrawals, sent or left. With none, it's left out. The
  report is acknowledged either way.

**An offer** has every part of a plan that the handset lacks, each as `[version, value]`. The parts
are `terms`, `price_paise`, `commission_paise` and `translation`. After a withdrawal, the handset
lacks all four, so one batch may withdraw a plan and then offer it.

**A withdrawal** is due for a held plan in three cases:
- The plan isn't on offer in the agent's language.
- This district published the held terms, price or translation, and that part had ended before the
  plan last came on offer in that language. A part that has come back hasn't ended.
- The plan is held with those three parts but isn't sellable, and wasn't already being sold. It was
  being sold if the previous acknowledged report under this token held all three, in any versions,
  and wasn't due its withdrawal. A report from before the service kept track was due none.

**A warning** is due if a plan's offer is left out, its held price is outdated, and it isn't due a
withdrawal, whatever its urgency. Warnings go in the order of their offers, in the room that remains,
even while a withdrawal is left. One that doesn't fit is left out, so silence doesn't mean that a
price is right. A warning isn't a change: it's never acknowledged or counted in a header, and its
plan stays as sellable as it was.

### What goes first
Withdrawals go first, starting with the best seller, and nothing is offered until they all fit.
Critical offers come next, and then the others. Within each of those two groups, whichever has waited
longest goes first. High urgency gives a head start of 72 hours. The district's best seller over the
last seven days gets 48 hours, and other plans their share of that. Ties go by name.

A handset has waited since what it holds was replaced. If it holds nothing, it has waited since the
plan was published or the agent was posted, whichever is later. An offer is as urgent as the most
urgent change that the handset missed, unless that was undone by bringing back what it holds.

A line that doesn't fit is passed over for smaller ones. It's never split, so one that never fits
waits for ever.

## What's proved, and what's only tested
`stet prove` checks the proofs, and `stet test --scripts` runs the tests. The proofs start from a
signed-in caller and a parsed request, and assume that the server library and its store work as they
say. Signing in, routing, parsing, the look of the JSON and the choice of error are only tested. So
is that a valid request gets its answer, and that an answered report outlasts a crash.

**Batches.** It's proved that a 200 reply's body is chosen for the caller's own report, district and
language, and is never over `max_bytes`. Nothing is offered until every due withdrawal is sent, no
other plan is withdrawn, and `withdrawals-due` is set to the number that are due. An offer has just
the current parts that the handset lacks. No reply has the same change twice, and one that's due is
left only if it's too large for the room that remains, or waits behind a withdrawal. The other two
headers are only tested, and so is that all three reach the handset and fit in the 320 bytes.

**Order.** It's proved that changes go in the order above, and that no offer is crowded out by a less
useful one. Ties are only tested. So is what the order is worked out from: each plan's share of the
sales, when a part was published and how urgently, and when an agent was posted.

**Warnings.** It's proved that a handset gets only those that are due, and only if it asks. It then
gets each one that there's still room for, and one for a well-formed plan name takes at most 59 bytes.
They never change a saved report's withdrawals, offers or `withdrawals-due`. Their order is only
tested, and so is that asking changes nothing else.

**Selling.** It's proved that a held plan is either sellable or due a withdrawal, and never both, if
this district published its three matching parts, or if it has any three and wasn't already being
sold. A plan comes to count as being sold only by a report that makes it sellable.

**Supervisors.** It's proved that only a district's supervisors get its agents, and that anyone else's
refusal doesn't depend on what's stored. Each agent shown meets the filter, and has exactly the
sellable plans and outdated prices and terms that are described above. It's only tested that lists
are in order and leave nobody out, and that no other reply gives away what an agent holds or another
district's catalog.

**Reports.** It's proved that if the store can save, an agent's well-formed report is refused only
when it's late, names what it may not or stands for too many plans, and then changes nothing. A piece
gets no batch, and changes nothing that a supervisor sees. Any other report is saved with all that it
stands for. The next may name just the reports described above. A new token leaves no report to name
or sell by, and hides nothing outdated. It's only tested that a short report gets the same bytes and
counts the same sales as its full report, and that a move or a change of language leaves it nameable.

**People, catalogs and sales.** It's proved that only the admin changes people, and only a district's
managers change its plans. A report is replaced only by the same agent, and never with a late one.
Saving a plan records what each of its versions stands for, and an agent who repeats a sales total
adds nothing. It's only tested that a route saves what was sent over the plan that was there, and
refuses a part for replaced terms. So are how a version is computed, who may read a catalog or the
list of people, which sales count, and that a malformed figure changes no reply.

Two rules aren't proved, but are checked on each change. A catalog stays within its quotas, and no two
parts that a district's plan has ever had share a version, which is the first 48 bits of a hash.

The tests compare the server with two plain models, and race reports against each other, crashes and
disk faults. They also run the largest catalog, and the tour above, through the built program.

### Where the proofs stop
- They don't cover the handset. It's only tested that one which keeps its duties never starts selling
  a plan that no report made sellable, never loses a warning while its price is wrong, and never has
  to send its full list again.
- After a move or a change of language, a plan that was already being sold may be neither sellable
  nor withdrawn, so its handset sells it until the new parts fit. That includes any plan whose three
  parts were in the agent's last report before the service kept track, even if it was never sellable.
- Data that an earlier build saved isn't checked again, and how its reports are read is only tested.
  A plan that came back on offer before the service counted its changes is treated as never withdrawn.
- A version is assumed not to clash between two districts, or with a part that was saved before whole
  hashes were kept. An agent who moved with such a price would be shown as up to date, and not sent
  the right one.
- A sale can count twice in two ways. Someone who's dismissed and enrolled again is a new agent, whose
  repeated totals count again, which replacing their token would avoid. And if the server's clock is
  set back into days that have left the week, an agent who has moved could have those counted again.
