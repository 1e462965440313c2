# Repairs That Come Back
A repair board for one housing society, as a JSON service that stores its data. It recognizes when a complaint is an old repair failing, and sends it back to that contractor at no charge. It keeps the books, in whole rupees, and moves no real money.

The treasurer records which apartments share each *fixture*, which is a pipe or a wall. A complaint names a fixture and a symptom. It joins the job that's already under way for them, or else opens one:

| Job | When | Who pays |
|-|-|-|
| `paid` | No guarantee covers that fixture and symptom | The society |
| `return_visit` | An earlier repair's guarantee does, whichever apartment complained then | Nobody |
| `replacement` | The contractor refused the return visit | That repair's held money, then what's held on the refuser's other repairs, and then the society |

A contractor claims a paid job or a replacement for a fee, the treasurer approves it, and the contractor reports what they fixed. That releases most of the fee. The rest is held, and is released by itself when the guarantee ends.

A return visit has to hold. Without trials, its report lengthens the guarantee to 14 days from then if that would end sooner, and the held money waits for it.

If the residents picked the wrong symptom, the treasurer can *correct* a paid job until it's reported or canceled. It keeps its complaints, and is for the new symptom from then on. If that fault was guaranteed when the job opened, the job becomes a return visit and loses any claim or approval, even if the guarantee has since ended. Otherwise it keeps them. A correction is refused if the fault has its own job or awaits a return, or if it was mended after this job opened. She should then cancel the job without waiting, since an approved job can still be reported and paid for.

**Canceling a job ends all its complaints,** including those that named another fixture, so read them first. One that's entered again counts from then, and opens a paid job if the guarantee has ended.

If the treasurer sets `trial_days`, each report puts the repair on *trial*, and nothing is released until it passes one. A trial passes when its time is up, or sooner once every apartment that complained of the job has confirmed. It fails if a return visit opens first, and then the whole fee can go toward a replacement. A return visit's report begins a new trial, and lengthens the guarantee if that would end first. If the trial before it failed, it passes only when its time is up. Once two such trials have failed, the treasurer can record a refusal at once.

**Canceling a replacement revives the failed trial, and can pay the refuser at once.** The trial goes on as if that job had never opened. If its time is already up, it passes there and then, and releases all that's held beyond the usual percentage, which can't be taken back. So the treasurer shouldn't cancel a replacement just because nobody has claimed it.

## Where it can still cost money
REVIEWS.md has an example of each, under these numbers.
- **Reports aren't checked.** A contractor who leaves a guaranteed pipe out of a wall's report is paid again (3). If the report names it and is refused, entering the complaint again loses its date (1).
- **A correction can come too late.** It doesn't take back what a trial or a guarantee's end has released (1), and a refused one leaves the job payable (2).
- **The society may pay for a replacement though it held the refuser's money,** if that's released before the replacement is reported (4), or a token replacement came between (5).
- **A fast clock releases money for good** (9), and an approval from the first release can pay twice (10).
- **A contractor's second account has none of the first one's guarantees,** so it can be paid to replace its own work (14).
- **Shorter terms can send a refuser back for the replacement's work,** which is then paid for again (15).
- **A contractor can hold a job up,** by reporting each visit at once (6) or by claiming too much again and again (19). A replacement may also have nobody who can claim it (16).
- **A contractor can work unpaid.** A match can't be overruled (8), a correction changes what they guarantee (7), and canceling an approved job erases its fee (18).
- **A repair counts in full under each of its fixtures,** so their totals don't add up to the society's (17).

## Running it

    stet build
    TREASURER_NAME=meera TREASURER_PASSWORD='meera password' tmp/main

Those two settings make the treasurer's account, and only the first start needs them. It listens on `HOST` and `PORT` (127.0.0.1 and 8080), and keeps its data in the folder `DATA` (data). In another shell:

```sh
call() { curl -s -X "$2" "127.0.0.1:8080$3" -H "Authorization: Bearer $1" --json "$4"; echo; }
field() { grep -o "\"$1\":\"[^\"]*" | head -1 | cut -d'"' -f4; }

# The treasurer lets in a resident and a contractor, and records a pipe.
meera=$(call '' POST /login '{"name":"meera","password":"meera password"}' | field token)
asha=$(call '' POST /join '{"name":"asha","password":"asha password"}' | field token)
ravi=$(call '' POST /join '{"name":"ravi","password":"ravi password"}' | field token)
asha_id=$(call $asha GET /me | field id)
ravi_id=$(call $ravi GET /me | field id)
call $meera PUT /people/$asha_id/role '{"role":"resident","apartment":"A-101"}'
call $meera PUT /people/$ravi_id/role '{"role":"contractor"}'
call $meera PUT /fixtures/stack-a '{"kind":"pipe","apartments":["A-101","A-201"]}'

# The first leak is a paid job.
leak='{"fixture":"stack-a","symptom":"leak","description":"The bathroom ceiling drips"}'
job=$(call $asha POST /complaints "$leak" | field id)
call $ravi POST /jobs/$job/claim '{"fee":5000}'
call $meera POST /jobs/$job/approve '{"contractor":"'$ravi_id'","fee":5000}'
call $ravi POST /jobs/$job/report '{"work":"Resealed the joint"}'

call $asha POST /complaints "$leak"   # The second is a return_visit, sent back to Ravi.
call $meera GET /totals               # 4000 is released, and 1000 is held.
```

**Two names can look alike,** since they may be in any script. A stranger can sign up as "ravi" spelled with a Cyrillic letter. So the treasurer should give a role only to an id that its owner has read out to her, from their `GET /me`.

## Routes
A `?` marks an optional field.

| Route | Who | Body or query |
|-|-|-|
| `POST /join`, `POST /login` | Anyone | `name`, `password` |
| `GET /me`, `POST /logout` | Signed in | |
| `POST /me/password` | Signed in | `password`, `new_password` |
| `GET /people` | Treasurer | |
| `PUT /people/:id/role` | Treasurer | `role`: `treasurer`, `contractor`, or `resident` with an `apartment` |
| `DELETE /people/:id/role` | Treasurer | |
| `PUT /fixtures/:id` | Treasurer | `kind`: `pipe` or `wall`; `apartments` |
| `PUT /terms` | Treasurer | `hold_percent`, `guarantee_days`, `trial_days?`. They start at 20, 180 and 0 |
| `GET /fixtures`, `GET /terms` | Any role | |
| `POST /complaints` | Resident or treasurer | `fixture`, `symptom`, `description`. The treasurer adds an `apartment` |
| `GET /jobs` | Any role | `fixture?`, `contractor?`, `status?` |
| `GET /jobs/:id`, `GET /jobs/:id/complaints` | Any role | |
| `POST /jobs/:id/claim` | Contractor | `fee` |
| `DELETE /jobs/:id/claim` | Its contractor, or treasurer | |
| `POST /jobs/:id/approve` | Treasurer | `contractor` and `fee`, as in the claim |
| `POST /jobs/:id/correct` | Treasurer | `symptom` |
| `POST /jobs/:id/report` | Its contractor | `work`, and `fixture?` if they fixed another |
| `POST /jobs/:id/confirm` | Resident or treasurer, but not whoever reported it | `{}`. The treasurer adds an `apartment` |
| `POST /jobs/:id/refuse` | Its contractor, or treasurer after 7 days or 2 failed visits | `reason` |
| `POST /jobs/:id/cancel` | Treasurer | `reason` |
| `GET /repairs`, `GET /totals` | Treasurer, or a contractor for their own | `fixture?`, `contractor?` |
| `GET /healthz` | Anyone | |

- The symptoms are `leak`, `seepage`, `blockage`, `low_pressure`, `smell`, `noise`, `crack` and `loose_plaster`.
- A job's status is `open`, `claimed`, `approved`, `sent_back`, `fixed` or `canceled`. A repair has the id of the job that made it.
- A corrected job has `first_symptom`, the one that it opened with, while that differs from its `symptom`.
- A complaint has the `fixture` that it named, unless an earlier release took it. The `fixture` filter on jobs matches a job's own, and that of any of its complaints that the caller may see.
- A repair's guarantee covers its `fixture`, its `fixed_fixture`, the `inherited_fixtures` that a replacement took over from the failed repair, and the `added_fixtures` that its return visits' reports named, oldest first. The `fixture` filter on repairs and totals matches any of them.
- A repair's `fee` is `released` + `held` + `forfeited`. It's also `paid_by_society` + `recovered`, which is what came from the contractor who refused. That shows as `forfeited` on the repairs that it came from.
- A repair has `trial_ends` until its trial has passed or is over. Its `failed_visits` is how many trials that return visits began have failed since it last passed one. Confirm the job whose report began the trial, and that complaint then has a `confirmed_at`.
- `GET /jobs`, `/repairs` and `/totals` answer 400 for a parameter that they don't take, and name it in `field`. A treasurer gets that too for a `fixture` that isn't recorded, or a `contractor` that is no account's id.
- A fixture's id is 1 to 64 small letters, digits and hyphens.
- A list is `{"items": […], "next": …}`. Pass `next` as `from` for the next page, and a `limit` of up to 200.
- A refusal is `{"error": code, "message": …}`. Send an `Idempotency-Key` header to retry a write safely.

## What's proved, and what isn't
Here a *fault* is one symptom in one fixture, and a repair's *return* is its unfinished return visit or replacement.

The proofs trust the store's library, and share these limits:
- **They go by what people enter.** The society can still pay twice for a leak that's given another symptom, or whose fixture is left out of a report.
- **They go by the server's clock.** Money that a fast clock releases stays released.
- **What must never happen is proved for every route,** apart from privacy. That a request is accepted, which job a complaint joins, and that money is released when it's due are proved of the code that does each. That the routes and the timer call that code, and on time, is only tested.

**Proved:**

*Complaints*
- A complaint opens no paid job while a guarantee covers its fault. If it opens a job, that goes to the guaranteeing contractor, with no fee, and they can't claim a fee for it later.
- A complaint joins the unfinished job for its fault. Failing that, it joins the return of any repair of that fault, even if the return began in another fixture, or the guarantee has since ended. Only otherwise does it open a job.
- If two repairs cover the fault, or two have a return, the one whose job opened later is chosen.
- A new complaint stores a fixture that its apartment shares, and that never changes. That it's the one in the request is only tested.

*What a guarantee covers*
- A guarantee starts out covering only the job's fixture, the one in the report and, for a replacement, those of the failed repair. It never loses a fixture, and gains only those in the reports of its own return visits.
- The fixture in a return visit's report is under the failed repair's guarantee, for the same symptom and until the same end. The report makes no repair, and changes no amount.
- A guarantee runs for at least 14 days after its return visit's report or, with trials, to that trial's end. It's lengthened no further and in no other way, and is never shortened. Visits that an earlier release recorded lengthened nothing without trials.
- A return visit can't add a fixture if the fault there has its own job, awaits another repair's return, or has been under guarantee since the visit opened.
- A report that earns a fee can't name another fixture if the fault there has its own job. Nor can it name one that has been under guarantee since this job opened, unless the latest guarantee there is the one being replaced, and none is the reporter's own.

*Corrections*
- Only a treasurer changes a job's symptom, only on a paid job, and never once it's reported or canceled.
- A correction changes no complaint, and not the job's fixture or `opened_at`. A repair is for the symptom that its job had at the report.
- A job that's corrected to a fault that was guaranteed when it opened becomes a return visit for the latest such repair, and is sent back to its contractor. That repair's money is held up, apart from what's due by then, which is released. None is taken back.
- Any other corrected job stays paid, keeps its claim or approval, and changes no repair.
- A job isn't corrected to a fault that has its own job or awaits a return. Nor is it corrected to one that has been under guarantee since it opened, if a repair or a return visit for that was reported after it opened. Any other correction of an open, claimed or approved paid job is accepted. Sending the symptom that it already has changes nothing.
- A job stores the symptom that it opened with, for just as long as that differs from its own.

*Money*
- Each fee equals the amounts released, held and forfeited.
- A fee is recorded only for the contractor and the amount that a treasurer approved, and always when that work is reported. It never changes, and released money isn't taken back.
- A repair keeps the society's terms as they were at the claim. It's guaranteed for those days, and starts out holding that percentage, rounded up to a rupee, or its whole fee if it has trials.
- Apart from what a passed trial releases, money stays held until the guarantee has ended and the repair has no return. Then all that's left is released, and no other job holds it up.
- The society pays nothing toward a replacement while, at its report, it still holds money of the refuser's on any repair. The exception is money whose time for release has come, which isn't taken.
- The failed repair's money goes first, then that of the guarantee that ends first, and on a tie the older job's.
- Only the contractor whose repair is replaced loses money: exactly what the replacement recovers, and never more than its fee. Money is forfeited in no other way, and a repair that loses some keeps its whole guarantee.

*Trials*
- A repair with `trial_days` begins a trial of that length with its report, and another with each of its return visits' reports. One with 0 has none. A replacement's report ends the failed repair's trial.
- None of such a repair's fee is released until it passes a trial, or its guarantee has ended and it has no return. Passing releases just what's held beyond the usual percentage.
- A trial passes only when its time is up, or every apartment that complained of its job has confirmed. It can't pass while the repair has a return.
- A return visit's trial that takes the place of a failed one passes only when its time is up, and nothing is released until then. That the same goes when a replacement came between them, and for no other trial, is only tested.
- Any other trial passes at once with the last confirmation. A trial also passes at once if its return is canceled after its time is up. Otherwise the timer passes it. If the timer is late, a new return visit still can't fail the trial, and a replacement can't take what it releases.
- A complaint is confirmed once, during its job's trial, by its apartment's resident or a treasurer, and never by whoever reported the job.
- `failed_visits` starts at 0, and goes up by one when a return opens during a visit's trial. It goes down by one if that job is canceled, and back to 0 when a trial passes.

*Who may do what*
- A return visit becomes a replacement only by its contractor's own refusal, or by a treasurer's once 7 days have passed since it was sent back, by a complaint or a correction, or the repair has 2 failed visits.
- A contractor claims only for themselves, and only they or a treasurer drop the claim. Only a job's contractor reports it.
- A resident complains only for their own apartment, and opens a job only on a fixture that it shares. Nobody else but a treasurer does either.
- Only a treasurer approves, cancels, or changes fixtures, terms and other people's roles. Nobody changes their own role, except a treasurer who is named in the settings. That she can do so only as her account is made is only tested.

*What's accepted,* unless the server panics or reaches a limit
- A valid claim, approval, refusal or confirmation is accepted.
- The report of an approved job or a return visit is accepted if it names the job's own fixture or, on a return visit, any of the failed repair's. So is one that names a fixture where the fault has no job, no return, and no guarantee since this job opened.
- That leaves out one rare case, in which a return visit's report would lengthen the guarantee over another job. NOTES.md describes it.

*Privacy*
- A quote's fee and terms make no difference to how a resident or a rival is shown a job, to whether a filter lists it, or to the refusal to show it. What's released, held or forfeited makes no such difference for anyone.
- Anyone but a treasurer is listed only their own repairs, and has only their own money added up. Their own amounts can still tell them of a rival's after a replacement, as rule 8 in NOTES.md says.
- These proofs trust each route to pass the real caller, and don't cover paging, other replies and refusals, or timing.

*On a board that started empty under today's rules.* Data from an earlier release may break these, and nothing checks it as it's opened.
- No paid job is under way for a fault that a guarantee covered when it opened. A fault has at most one unfinished job, and a repair at most one return.
- Whoever is on record as refusing is the failed repair's contractor. They alone lose money to the replacement, and they're never paid for it.
- A new guarantee covers every fault whose complaints could join its job at the time of the report. That it covers the complaints which joined earlier, under any corrected symptom, is only tested.
- A contractor can't claim a job if, when it opened, they guaranteed any fault whose complaints could join it.
- Only a repair's own contractor adds a fixture to its guarantee. They then earn no fee for that fault from any job that opened before the guarantee's end. For a fixture that the repair already had, that's only tested.
- None of a repair's money is released while it has a return, or by that job's report.

**Checked on every write** too: the named rules in `State.rules`, that a fault has one unfinished job at most, and that a guarantee lasts at least as long as its trial. A change that breaks one saves nothing. Most of the rules for a board that started empty aren't checked in this way.

**Only tested:**
- That no other reply to a resident or a rival depends on a contractor's money. Scenes are played twice with different fees, and every reply to them is compared.
- Which fixtures, jobs and complaints each person sees, and that a filter tells nobody of a complaint that they may not see.
- That each route lets the right people in and passes on what they sent, and that a valid complaint is accepted and filed under the job that was chosen for it.
- Which error a refused request gets, and how `PUT /terms` reads `trial_days`.
- That replies show what's stored, such as `first_symptom` and a guarantee's end, and that totals count each of the right repairs once.
- Lists and filters, the 400s for mistyped ones, and what survives a crash or a race.

The tests compare the board with a plain model and the running server with plain books, search for requests that break a rule, and run the server with simultaneous callers and a failing disk.

Start reading at src/board.stet. The rules on every change are listed in src/state.stet and written in src/rules/, the money is in src/money.stet, src/access.stet says who may do what, and src/privacy.stet proves what outsiders can't learn.
