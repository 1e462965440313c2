# Repairs That Come Back
This is a repair board for one housing society, as a JSON service that stores its data. It recognizes when a complaint is an old repair failing, and sends it back to that contractor at no charge. It keeps the books in whole rupees, and moves no real money.

The treasurer records which apartments share each *fixture*, which is a pipe or a wall. A resident complains of a *fault*, which is one symptom in one fixture. The complaint joins the job that's already under way for that fault, or else opens one:

| Job | When | Who pays |
|-|-|-|
| `paid` | No guarantee covers the fault | The society |
| `return_visit` | An earlier repair's guarantee does, whichever apartment complained then | Nobody |
| `replacement` | The contractor refused the return visit | The refuser's held money, and then the society |

A contractor claims a paid job or a replacement for a fee, the treasurer approves it, and the contractor reports what they fixed. That releases most of the fee. The rest is held, and is released by itself when the guarantee ends. The terms start at 20% held for 180 days.

## Running it

    stet build
    TREASURER_NAME=meera TREASURER_PASSWORD='meera password' tmp/main

Those two settings make the treasurer's account, and only the first start needs them. The server listens on `HOST` and `PORT` (127.0.0.1 and 8080), and keeps its data in the folder `DATA` (data). Run this in another shell to see a leak come back:

```sh
call() { curl -s -X "$2" "127.0.0.1:8080$3" -H "Authorization: Bearer $1" --json "$4"; echo; }
field() { grep -o "\"$1\":\"[^\"]*" | head -1 | cut -d'"' -f4; }

# The treasurer lets in a resident and a contractor, and records a pipe.
meera=$(call '' POST /login '{"name":"meera","password":"meera password"}' | field token)
asha=$(call '' POST /join '{"name":"asha","password":"asha password"}' | field token)
ravi=$(call '' POST /join '{"name":"ravi","password":"ravi password"}' | field token)
asha_id=$(call $asha GET /me | field id)
ravi_id=$(call $ravi GET /me | field id)
call $meera PUT /people/$asha_id/role '{"role":"resident","apartment":"A-101"}'
call $meera PUT /people/$ravi_id/role '{"role":"contractor"}'
call $meera PUT /fixtures/stack-a '{"kind":"pipe","apartments":["A-101","A-201"]}'

# The first leak is a paid job.
leak='{"fixture":"stack-a","symptom":"leak","description":"The bathroom ceiling drips"}'
job=$(call $asha POST /complaints "$leak" | field id)
call $ravi POST /jobs/$job/claim '{"fee":5000}'
call $meera POST /jobs/$job/approve '{"contractor":"'$ravi_id'","fee":5000}'
call $ravi POST /jobs/$job/report '{"work":"Resealed the joint"}'

call $asha POST /complaints "$leak"   # The second is a return_visit, sent back to Ravi.
call $meera GET /totals               # 4000 is released, and 1000 is held.
```

The treasurer has two more tools. If the residents picked the wrong symptom, she can *correct* a paid job, which becomes a return visit if the new fault was guaranteed. If she sets `trial_days`, each report puts the repair on *trial*, and the whole fee is held until it has lasted that long or the residents confirm it. NOTES.md has the exact rules.

## Warnings for the treasurer
**Canceling a job ends all its complaints,** including those that named another fixture, so read them first. A complaint that's entered again counts from then, and opens a paid job if the guarantee has ended meanwhile.

**Canceling a replacement can pay the refuser at once.** A trial that their repair had failed goes on as if the job had never opened. If its time is already up, it passes there and then, and releases all that's held beyond the usual percentage, for good. So don't cancel a replacement just because nobody has claimed it.

**Two names can look alike,** since they may be in any script. A stranger can sign up as "ravi" spelled with a Cyrillic letter. So give a role only to an id that its owner has read out to you, from their `GET /me`.

### What can still cost money
- **Nobody checks a report.** A contractor who is hired for a wet wall, mends their own guaranteed pipe behind it and reports only the wall is paid again. If they do name the pipe, the report is refused, and the job has to be canceled and the pipe complained of, by when its guarantee may have ended.
- **A correction can come too late.** It doesn't take back what a passed trial or a guarantee's end has released. If it's refused, cancel the job at once, since an approved job can still be reported and paid for.
- **The society may pay for a replacement though it held the refuser's money.** Money on their other repairs is still released when it's due, even while the replacement waits. And only the latest refuser pays, so a 1-rupee replacement whose contractor then refuses too clears the first one.
- **A second account has none of the first one's guarantees.** A contractor who forgets their password and is let in under a new name can be paid to replace their own work.
- **Shortening the terms can let a replacement's guarantee end before the refuser's.** The fault then goes back to the refuser, and if they refuse again, the replacement's contractor can be paid to mend it a second time.
- **A contractor can hold a job up.** If they report each return visit at once, there's no time to record a refusal. If they keep claiming for too much, nobody else can claim. A replacement also waits for a new contractor if all the others have guaranteed its fault.
- **A contractor can work unpaid.** They're sent back even if another joint of the same pipe is leaking, and the treasurer can't overrule that. A correction changes what they guarantee without asking them, and canceling an approved job erases its fee even if the work was done.
- **A clock that runs fast releases money early,** and putting it right doesn't take that back.
- **An approval from the first release can pay twice for one fixture,** as the end of NOTES.md explains.
- **A repair counts in full under each of its fixtures,** so adding up their totals can overstate what the society has spent.

## Routes
A `?` marks an optional field.

| Route | Who | Body or query |
|-|-|-|
| `POST /join`, `POST /login` | Anyone | `name`, `password` |
| `GET /me`, `POST /logout` | Signed in | |
| `POST /me/password` | Signed in | `password`, `new_password` |
| `GET /people` | Treasurer | |
| `PUT /people/:id/role` | Treasurer | `role`: `treasurer`, `contractor`, or `resident` with an `apartment` |
| `DELETE /people/:id/role` | Treasurer | |
| `PUT /fixtures/:id` | Treasurer | `kind`: `pipe` or `wall`; `apartments` |
| `PUT /terms` | Treasurer | `hold_percent`, `guarantee_days`, `trial_days?` |
| `GET /fixtures`, `GET /terms` | Any role | |
| `POST /complaints` | Resident or treasurer | `fixture`, `symptom`, `description`. The treasurer adds an `apartment` |
| `GET /jobs` | Any role | `fixture?`, `contractor?`, `status?` |
| `GET /jobs/:id`, `GET /jobs/:id/complaints` | Any role | |
| `POST /jobs/:id/claim` | Contractor | `fee` |
| `DELETE /jobs/:id/claim` | Its contractor, or treasurer | |
| `POST /jobs/:id/approve` | Treasurer | `contractor` and `fee`, as in the claim |
| `POST /jobs/:id/correct` | Treasurer | `symptom` |
| `POST /jobs/:id/report` | Its contractor | `work`, and `fixture?` if they fixed another |
| `POST /jobs/:id/confirm` | Resident or treasurer, but not whoever reported it | `{}`. The treasurer adds an `apartment` |
| `POST /jobs/:id/refuse` | Its contractor, or treasurer after 7 days or 2 failed visits | `reason` |
| `POST /jobs/:id/cancel` | Treasurer | `reason` |
| `GET /repairs`, `GET /totals` | Treasurer, or a contractor for their own | `fixture?`, `contractor?` |
| `GET /healthz` | Anyone | |

- The symptoms are `leak`, `seepage`, `blockage`, `low_pressure`, `smell`, `noise`, `crack` and `loose_plaster`.
- A job's status is `open`, `claimed`, `approved`, `sent_back`, `fixed` or `canceled`. A repair has the id of the job that made it.
- A repair's `fee` is `released` + `held` + `forfeited`. It's also `paid_by_society` + `recovered`, which is what the contractor who refused has forfeited toward it.
- A list is `{"items": […], "next": …}`. Pass `next` as `from` for the next page, and a `limit` of up to 200.
- A refusal is `{"error": code, "message": …}`. Send an `Idempotency-Key` header to retry a write safely.

## What's proved, and what's only tested
The proofs trust the store's library, and go by the server's clock and by what people enter. The society can still pay twice for a leak that's given another symptom.

These four things are proved of every route that changes the data. Most of their rules are checked on every write too, and a change that breaks one saves nothing.

**A guaranteed fault goes back to its contractor.** No complaint opens a paid job for it, or a second job for a fault that has one, and nobody can claim a job for a fault that they guaranteed when it opened. A job that's corrected to a fault that was guaranteed when it opened goes back in the same way, with its complaints. A guarantee never shrinks. It gains fixtures and days only by the report of its own return visit, and then covers what that report named for at least 14 days or, with trials, to the end of the new one.

**The money adds up.** Each fee equals the amounts released, held and forfeited. It's recorded only for the contractor and the amount that a treasurer approved, and released money isn't taken back. A new repair holds the agreed share, or its whole fee if it has trials. Apart from what a passed trial releases, none of that is released until the guarantee has ended with no return visit or replacement unfinished. A trial passes early only if every apartment that complained of its job has confirmed, and never if it's a return visit's that directly follows a failed one.

**The contractor whose repair is replaced pays first.** The society pays nothing toward a replacement while, at its report, it holds money of theirs that isn't yet due for release. Nobody else loses money, and they lose exactly what the replacement recovers, which is never more than its fee.

**People act only for themselves.** Only a treasurer approves, corrects or cancels a job, or changes fixtures, terms and other people's roles. A contractor claims and reports only their own work, and can't confirm it. Only a treasurer or an apartment's resident complains or confirms for it. A refusal is the contractor's own, or a treasurer's after 7 days or 2 failed visits.

More is proved of a board that started empty under today's rules, though not of an earlier release's data. There, no paid job is ever under way for a fault that was guaranteed when it opened, and whoever is on record as refusing is the one who pays for the replacement, and is never paid for it.

Some things are proved of the function that does them, and it's only tested that the routes and the timer call it, with what was sent and on time. A complaint joins the right job, and money that's due is released. A valid claim, approval, correction, refusal or confirmation is accepted unless the server panics or reaches a limit.

Privacy is proved in that way too. A quote's fee and terms make no difference to how a resident or a rival is shown a job, and anyone but a treasurer is listed only their own repairs and has only their own money added up. That no other reply gives a contractor's money away is only tested, by playing scenes twice with different fees, and timing isn't covered. Rule 8 in NOTES.md has two exceptions.

These are only tested as well:
- which fixtures, jobs and complaints each person sees, and which error a refused request gets;
- that a valid complaint is accepted and filed as it was sent;
- that a trial can't pass early if a replacement came between it and a failed one;
- that replies show what's stored, and that lists, filters and totals take in the right rows;
- what survives a crash or a race.

The tests compare the board with a slow model and the running server with plain books, search for requests that break a rule, and run the server with simultaneous callers and a failing disk. `stet test --scripts` runs them, `stet prove` runs the proofs, and `stet prove --list-claims` gives each claim in full.

## Reading the code
Start at src/board.stet, whose parts are in src/board/. The tables are in src/state.stet, what's asked of them is in src/queries.stet, and the rules on every change are in src/rules/. The money is in src/money.stet, src/access.stet says who may do what, and src/privacy.stet proves what outsiders can't learn. The tests of the running server are in src/scenes/, and the others lie beside their code.
