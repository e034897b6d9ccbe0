# Thin Signal Catalog Sync

An HTTP service that chooses which catalog changes fit into a sales agent's brief connection.
Managers publish recharge plans by district. A handset reports what it holds and how many bytes it
can take, and gets the most useful changes that fit. Supervisors see who can sell what, and who
carries an outdated price.

## Running it
```sh
stet build
export ADMIN_TOKEN=$(python3 -c 'import secrets; print(secrets.token_hex(16))')
tmp/main &
```
It listens at `HOST` and `PORT` (127.0.0.1:8080), and saves its data in the folder `DATA` (data).
This tour needs curl and jq:
```sh
api() { curl -sw "\n" -X "$2" "127.0.0.1:8080$3" -H "Authorization: Bearer $1" ${4:+--json "$4"}; }
hire() { api "$ADMIN_TOKEN" POST /people "$1" | jq -r .token; }
MANAGER=$(hire '{"name":"Meera","job":{"role":"manager","districts":["sitapur"]}}')
SUPERVISOR=$(hire '{"name":"Sunil","job":{"role":"supervisor","districts":["sitapur"]}}')
AGENT=$(hire '{"name":"Asha","job":{"role":"agent","district":"sitapur","language":"hi"}}')

api "$MANAGER" PUT /districts/sitapur/plans/r199 '{"terms":{"validity_days":28,"data_mb":2048},
  "price_paise":19900,"commission_paise":600,
  "translations":{"hi":{"name":"महीना पैक","description":"28 दिन, 2 GB"}}}'

# The handset gets the plan, and acknowledges it in its next report.
api "$AGENT" POST /sync '{"number":1,"max_bytes":500,"holds":{}}'
HOLDS='{"r199":["ezCRX9f9","cGxMdzi8","sjncEnvE","IqGpm7+5"]}'
api "$AGENT" POST /sync '{"number":2,"max_bytes":0,"holds":'"$HOLDS"'}'

# The price changes. Asha is shown as outdated, and 60 bytes are enough to correct her.
api "$MANAGER" PUT /districts/sitapur/plans/r199/price \
  '{"terms_version":"ezCRX9f9","paise":20900,"urgency":"critical"}'
api "$SUPERVISOR" GET '/districts/sitapur/agents?outdated=true'
api "$AGENT" POST /sync '{"number":3,"max_bytes":60,"holds":'"$HOLDS"'}'
```

## Routes
All but `GET /healthz` need a bearer token. A list takes `limit` (50, up to 200) and `from`, and
returns `items` and `next`, which is the following page's `from`. An error has `error` and `message`.

| Who | Route | What it does |
|-|-|-|
| Admin | `GET`, `POST /people` | Lists people, or enrolls one and shows their token once |
| | `PUT`, `DELETE /people/:id` | Changes a person's name and job, or dismisses them |
| | `POST /people/:id/token` | Replaces a token, as for a new handset |
| Manager | `PUT`, `DELETE /districts/:district/plans/:plan` | Publishes or withdraws a plan |
| | `PUT …/:plan/price`, `…/:plan/commission` | Takes `terms_version` and `paise` |
| | `PUT …/:plan/translations/:language` | Takes `terms_version`, `name` and `description` |
| Manager or supervisor | `GET /districts/:district/plans`, `…/:plan` | Shows the catalog |
| Supervisor | `GET /districts/:district/agents` | Shows each agent's `can_sell` and `outdated_prices`. Filter with `can_sell=PLAN` or `outdated=true` |
| Agent | `POST /sync` | Takes a report, and returns a batch |

Terms have `validity_days`, and may have `data_mb`, `talk_minutes`, `sms` and `conditions`. New terms
drop the translations that aren't published with them. A part that's published alone gets 409
`terms_changed` if the terms that it names have been replaced. Each publication may have an
`urgency`, which is `routine` (the default), `high` or `critical`.

## What a handset does
It sends a report:

| Field | Meaning |
|-|-|
| `number` | Goes up with each report. A retry may repeat it, and a lower one gets 409 `late_report` |
| `max_bytes` | The most that the reply's body may have. With 0, the report only acknowledges |
| `holds` | Every plan that it has stored, as `"r199": [terms, price, commission, translation]`. Each is a version, or null |
| `sales` | Optional. Each day's totals so far, as `{"2027-01-06": {"r199": 3}}`. They're safe to repeat |

The reply has one line of JSON for each plan, so if the signal drops, the lines that arrived whole
can still be used. A line withdraws a plan, or has all the parts of it that the handset lacks, each
as `[version, value]`. The parts are `terms`, `price_paise`, `commission_paise` and `translation`.
```text
{"withdraw":"r99"}
{"plan":"r199","price_paise":["uMd5153l",20900]}
```
The header `changes-left` counts the lines that weren't sent, and `next-bytes` is the size of the
most useful one. The handset stores each line whole, and may sell a plan once a report that has it
is answered with 200. A change is sent again until a report shows it.

## What goes first
1. Withdrawals, best seller first. Nothing else is sent until they all fit.
2. Critical changes, and then the others. Within each group, whichever has waited longest goes
   first. High urgency gives a head start of 72 hours. The district's best seller over the last
   seven days gets 48 hours, and other plans their share of that. Ties go by name.

A handset has waited since what it holds was replaced. If it holds nothing, it has waited since the
plan was published or the agent was posted, whichever is later. A line is as urgent as the most
urgent change that the handset missed. One that doesn't fit is passed over for smaller ones.

## What's proved, and what's tested
These are proved for every input, given that the server library and its store work as they say:
- The body of a batch is never over the limit that's saved from the handset's report. That the
  route passes that report on is only tested.
- A batch has an offer only if it also withdraws every held plan that's no longer on offer, and its
  withdrawals come first. It never withdraws a plan that's on offer.
- Given changes in order, a batch takes each one that still fits, unless it's an offer behind a
  withdrawal that doesn't.
- A plan counts as sellable exactly when it's on offer, and the handset holds terms, a price for
  those terms and a translation of them into the agent's language. Recording what each version
  stands for, and what a report holds, is only tested.
- A plan's price, commission and translations are always for its current terms, and one offer has
  the current version of every part that a handset lacks. The JSON that's written is only tested.
- The ranking loses no change, puts critical ones first, and lets no other pass one that's more than
  five days older. Working out a change's urgency, wait and sales is only tested.
- Only the admin changes people, only a district's managers change its plans, and a report is
  replaced only by the same agent's, whose number is no lower. Sign-in, and the function that says
  who manages a district, are only tested.

Each change to the data is checked at run time against the quotas, and so that a version keeps its
meaning. A version is a 48-bit hash of its part, and two editions are assumed not to share one.

The rest is tested, including who may read what, outdated prices and the counting of sales. The
tests compare the server with a plain model, and race reports against each other, crashes and disk
faults. test/largest.py runs the largest catalog through the built program.
