# Repairs That Come Back
A repair board for one housing society, as a JSON service that stores its data. It recognizes when a complaint is an old repair failing, and sends it back to that contractor at no charge. It keeps the books, in whole rupees, and moves no real money.

The treasurer records which apartments share each *fixture*, which is a pipe or a wall. A complaint names a fixture and a symptom. It joins the job that's already under way for them, or else opens one:

| Job | When | Who pays |
|-|-|-|
| `paid` | No guarantee covers that fixture and symptom | The society |
| `return_visit` | An earlier repair's guarantee does, whichever apartment complained then | Nobody |
| `replacement` | The contractor refused the return visit | That repair's held money, then what's held on the refuser's other repairs, and then the society |

A contractor claims a paid job or a replacement for a fee, the treasurer approves it, and the contractor reports what they fixed. That releases most of the fee. The rest is held, and is released by itself when the guarantee ends.

## Running it

    stet build
    TREASURER_NAME=meera TREASURER_PASSWORD='meera password' tmp/main

Those two settings make the treasurer's account, and only the first start needs them. It listens on `HOST` and `PORT` (127.0.0.1 and 8080), and keeps its data in the folder `DATA` (data). In another shell:

```sh
call() { curl -s -X "$2" "127.0.0.1:8080$3" -H "Authorization: Bearer $1" --json "$4"; echo; }
field() { grep -o "\"$1\":\"[^\"]*" | head -1 | cut -d'"' -f4; }

# The treasurer lets in a resident and a contractor, and records a pipe.
meera=$(call '' POST /login '{"name":"meera","password":"meera password"}' | field token)
asha=$(call '' POST /join '{"name":"asha","password":"asha password"}' | field token)
ravi=$(call '' POST /join '{"name":"ravi","password":"ravi password"}' | field token)
asha_id=$(call $asha GET /me | field id)
ravi_id=$(call $ravi GET /me | field id)
call $meera PUT /people/$asha_id/role '{"role":"resident","apartment":"A-101"}'
call $meera PUT /people/$ravi_id/role '{"role":"contractor"}'
call $meera PUT /fixtures/stack-a '{"kind":"pipe","apartments":["A-101","A-201"]}'

# The first leak is a paid job.
leak='{"fixture":"stack-a","symptom":"leak","description":"The bathroom ceiling drips"}'
job=$(call $asha POST /complaints "$leak" | field id)
call $ravi POST /jobs/$job/claim '{"fee":5000}'
call $meera POST /jobs/$job/approve '{"contractor":"'$ravi_id'","fee":5000}'
call $ravi POST /jobs/$job/report '{"work":"Resealed the joint"}'

call $asha POST /complaints "$leak"   # The second is a return_visit, sent back to Ravi.
call $meera GET /totals               # 4000 is released, and 1000 is held.
```

## Routes
A `?` marks an optional field.

| Route | Who | Body or query |
|-|-|-|
| `POST /join`, `POST /login` | Anyone | `name`, `password` |
| `GET /me`, `POST /logout` | Signed in | |
| `POST /me/password` | Signed in | `password`, `new_password` |
| `GET /people` | Treasurer | |
| `PUT /people/:id/role` | Treasurer | `role`: `treasurer`, `contractor`, or `resident` with an `apartment` |
| `DELETE /people/:id/role` | Treasurer | |
| `PUT /fixtures/:id` | Treasurer | `kind`: `pipe` or `wall`; `apartments` |
| `PUT /terms` | Treasurer | `hold_percent`, `guarantee_days`. They start at 20 and 180 |
| `GET /fixtures`, `GET /terms` | Any role | |
| `POST /complaints` | Resident or treasurer | `fixture`, `symptom`, `description`. The treasurer adds an `apartment` |
| `GET /jobs` | Any role | `fixture?`, `contractor?`, `status?` |
| `GET /jobs/:id`, `GET /jobs/:id/complaints` | Any role | |
| `POST /jobs/:id/claim` | Contractor | `fee` |
| `DELETE /jobs/:id/claim` | Its contractor, or treasurer | |
| `POST /jobs/:id/approve` | Treasurer | `contractor` and `fee`, as in the claim |
| `POST /jobs/:id/report` | Its contractor | `work`, and `fixture?` if they fixed another |
| `POST /jobs/:id/refuse` | Its contractor, or treasurer after 7 days | `reason` |
| `POST /jobs/:id/cancel` | Treasurer | `reason` |
| `GET /repairs`, `GET /totals` | Treasurer, or a contractor for their own | `fixture?`, `contractor?` |
| `GET /healthz` | Anyone | |

- The symptoms are `leak`, `seepage`, `blockage`, `low_pressure`, `smell`, `noise`, `crack` and `loose_plaster`.
- A job's status is `open`, `claimed`, `approved`, `sent_back`, `fixed` or `canceled`. A repair has the id of the job that made it.
- A repair's `fee` is `released` + `held` + `forfeited`. It's also `paid_by_society` + `recovered`, which is what came from the contractor who refused. That shows as `forfeited` on the repairs that it came from.
- A list is `{"items": […], "next": …}`. Pass `next` as `from` for the next page, and a `limit` of up to 200.
- A refusal is `{"error": code, "message": …}`. Send an `Idempotency-Key` header to retry a write safely.

## What's proved, and what isn't
**Proved,** trusting the store's library:
- Each fee equals the amounts released, held and forfeited.
- A complaint opens no paid job while a guarantee covers its fixture and symptom. If it opens a job, that goes to the guaranteeing contractor, with no fee, and they can't claim a fee for it later.
- The society pays nothing toward a replacement while, at its report, any repair of the refuser's still holds money that may be taken. Money whose time for release has come isn't taken.
- The failed repair's money goes first, then that of the guarantee that ends first, and on a tie the older job's.
- Only the contractor whose repair is replaced loses money: exactly what the replacement recovers, and never more than its fee. Money is forfeited in no other way, and a repair that loses some keeps its whole guarantee.
- Part of every fee is held. It isn't released before the guarantee ends or while a return is open. Otherwise the release step frees all that's left, though that the step runs on time is only tested.
- A fee is recorded only for the contractor and the amount that a treasurer approved. It never changes, and released money isn't taken back.
- Only a treasurer changes fixtures and terms.

**Checked on every write:** there's at most one unfinished job for a fixture and symptom, and only a treasurer or the server's settings give out roles.

**Only tested:** that valid requests are accepted; which job a complaint joins; which contractor is chosen when two guarantees overlap; the refusal of a report that names another, guaranteed fixture; who may see what, and who may complain, claim, report, refuse or cancel; lists and filters; and what survives a crash or a race. The tests compare the board with a plain model, and run the server with simultaneous callers and a failing disk.

Start reading at src/board.stet. The rules on every change are listed in src/state.stet and written in src/rules/, the money is in src/money.stet, and src/access.stet says who may do what.
