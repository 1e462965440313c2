# Notes
A repair's *return* is its unfinished return visit or replacement. Of two repairs, the *later* is the one whose job opened later.

## Rules that must always hold
1. A complaint that matches a guaranteed repair goes first to that contractor, and they aren't paid for it.
2. The society doesn't pay twice for one leak: neighbours who complain of the same fault share one job, and its fee buys a guarantee for all of them.
3. If the contractor refuses, the society pays nothing toward the replacement while it holds money of theirs that may be taken, on any of their repairs.
4. Only the contractor who refused loses money: exactly what the replacement recovers, and never more than its fee. Nobody loses held money in any other way.
5. Each fee equals the amounts released, held and forfeited, to the rupee.
6. Part of each fee is held until its guarantee ends and the repair has no return, and then what's left of it is released.
7. Nobody is paid a fee that the treasurer didn't approve.
8. Only the treasurer says who is on the board and what the apartments share, and only she and the contractor see that contractor's money. There are two exceptions: a replacement's contractor sees its `recovered`, and a refuser may learn their replacement's fee from what they forfeit.
9. A fixture that a contractor reports fixing on a return visit is under that repair's guarantee until it ends, for the same symptom and for every rule. No amount changes, and they earn no further fee for that fault in that time.
10. A guarantee never loses a fixture, and gains one only by its own contractor's report of its own return visit.
11. Where a repair has trials, none of its fee is released until it has passed one, or its guarantee has ended with no return.
12. A trial passes early only if every apartment that complained of that job has confirmed, by its resident or a treasurer, and never by whoever reported it. It then passes at once. But a return visit's trial never passes early if that repair's last trial failed, even if a replacement came between them.
13. A return visit's report lengthens a guarantee that would end too soon, to 14 days after the report or, with trials, to the end of the new trial, however short. Nothing else lengthens a guarantee and nothing shortens one, so it lasts at least as long as its trial. The new end counts for every rule.
14. Only a treasurer changes a job's symptom, and never once it's reported or canceled.
15. An accepted correction loses no complaint, takes back no money, and leaves no paid job for a guaranteed fault.

## Other rules
### Complaints and claims
- Symptoms match only when they're equal, so a leak isn't seepage.
- A guarantee starts with the report, and lasts its days of 24 hours. A complaint at the very moment that it ends isn't covered. Where two cover a fault, the later repair's contractor is sent back.
- If a fault has no job of its own, its complaints join the return of any repair of it, even if that began in another fixture, the guarantee has since ended or another one covers the fault. Of two such returns, they join the later repair's.
- An apartment complains once for each job. A second complaint gets 409, even of another fixture.
- A contractor can't claim a job for a fault that any guarantee of theirs covered when the job opened. A replacement is for every fixture of the failed repair.
- A job keeps the terms that applied when it was claimed. The held part of a fee is rounded up to a rupee.
- Nobody is notified. A contractor finds return visits by listing their `sent_back` jobs.

### Reports
- A repair's guarantee covers its job's `fixture`, the `fixed_fixture` that its report named, any `inherited_fixtures`, and the `added_fixtures` that its return visits named, oldest first. A replacement inherits every fixture of the failed repair, except one that has its own unfinished job at the report.
- A report may name a fixture besides its job's own or, on a return visit, its repair's. It then gets 409 `other_job` if the fault there has its own unfinished job. Otherwise it gets 409 `guaranteed` if a repair of that fault has a return, or was under guarantee at any time since this job opened. For a replacement, the repair that's being replaced doesn't count, and nor does an older guarantee on one of its fixtures, unless it's the reporter's own. The job can still be reported without that fixture.
- A return visit's report gets 409 `other_job` if rule 13 would bring an unfinished job under the guarantee, and that job is paid or has the same contractor's quote. That keeps rules 1 and 9, and the report is accepted once that job is finished or canceled. It can happen after the clock is set back, or after a late correction, which leaves alone a paid job that opened for another of the repair's fixtures once the guarantee had ended.

### Replacements
- The treasurer may record a refusal for a contractor 7 days after they were sent back. She needn't wait while the repair's `failed_visits` is 2 or more, but the complaint still goes to them first.
- Money is forfeited when the replacement is reported. It comes first from the failed repair, and then from the refuser's other repairs, beginning with the guarantee that ends first, and on a tie with the older job.
- Any held money may be taken, including what's held for a trial or by a return past the guarantee's end, unless its time for release has come. A replacement is never settled again, so nothing that the refuser earns later goes toward it.
- A repair that loses held money keeps its whole guarantee, and a replacement has held money and a guarantee of its own.

### Trials
- A repair has trials if its quote's `trial_days` isn't 0, and the terms start at 0. A `PUT /terms` that leaves it out, or sends null, keeps it, and gets 400 if the guarantee would then be shorter.
- Each report begins a trial of that many days, and the repair shows `trial_ends` until it has passed or is over. A return visit's is for the failed repair, in place of any earlier one, even if that repair has since been replaced.
- A trial passes at the very moment that its time is up, and releases whatever is held beyond the usual percentage of the fee.
- A trial fails if a return visit opens for its repair before it passes. Canceling that job, even after a refusal, restores the trial with its confirmations, though money that was forfeited meanwhile stays forfeited. Once a replacement is reported, the trial is over, and what's still held waits for the guarantee's end.
- `failed_visits` counts the trials that return visits began and that have failed, since the repair last passed one. A replacement doesn't reset it.
- An apartment confirms the job whose report began the trial, and its complaint then has a `confirmed_at`, even if that trial can't pass early. Confirming again during the trial changes nothing. Its 200 may tell a resident that some neighbour has yet to confirm, though not which, and that's allowed.
- A confirmation is refused with 403 for a contractor, for whoever reported the job whatever their role is now, or for a resident who names another apartment, and with 400 for a treasurer who names none. Then comes 404 if the caller can't see the job, 422 `no_complaint` if the apartment didn't complain of it, and 409 `not_on_trial` if it began no trial or that has passed or failed.

### Corrections
- The treasurer can correct a paid job that's open, claimed or approved, as often as she likes. It keeps its id, fixture and `opened_at`, and has `first_symptom`, the one that it opened with, while that differs from its `symptom`.
- From then on the job and its complaints are for the new symptom alone, for every rule. If it stays a paid job, it keeps any claim or approval, with its fee and terms.
- A correction is refused with 400 for a missing or unknown symptom, then 403 for anyone but a treasurer, 404 for an unknown job, and 409 `not_correctable` for any other job. After those, sending the symptom that the job already has gets 200 and changes nothing.
- Any other correction, even back to the first symptom, gets 409 `other_job` if the new fault has its own unfinished job. Otherwise it gets 409 `guaranteed` if a repair of that fault has a return. It also does if the fault has been under guarantee since the job opened, and any repair of it, or a return visit for one, was reported after that moment, as a younger job's always was. Both messages say to cancel the job.
- Otherwise, if the fault was guaranteed when the job opened, the job becomes a return visit, even if the guarantee has since ended, and loses any claim or approval. The contractor is sent back, the trial fails and the money is held up from the correction, and not from `opened_at`. So a trial that has passed by then stays passed, and money that's due by then is released.

### People
- Residents see their own apartment's complaints, including those of earlier residents, and the jobs that it complained of or whose fixture it shares. Contractors see every job, but its complaints only while it's open or theirs.
- There can be several treasurers, and none can change her own role. A start with a new `TREASURER_NAME` adds one, and a start that names an existing account changes nothing.
- Accounts and fixtures are never deleted, and there's no reset for a forgotten password.
- A contractor who becomes a resident still sees their own money, and can refuse or drop a job of theirs that they can see.
- A removed contractor loses access at once, but keeps their guarantees and held money. Their return visits wait as long as anyone's.

### Requests
- A fee is 1 to 1,000,000,000 rupees, the held share 1% to 100%, a guarantee 1 to 36,500 days, a trial 0 to 90 days and no longer than the guarantee, a text up to 4,000 bytes and a request's body up to 64 KiB.
- An apartment is up to 16 capitals, digits and hyphens, and a fixture's id up to 64 small letters, digits and hyphens. `PUT /fixtures/:id` gets 400 for any other id, before its body or the caller's role is looked at.
- A complaint shows the `fixture` that it named. That filter lists a job by its own fixture, or by that of a complaint that the caller may see. It matches a repair by any fixture that its guarantee covers.
- `GET /jobs`, `/repairs` and `/totals` get 400 for a parameter that they don't take, before any 403, and name it in `field`. A treasurer also gets that for a `fixture` that isn't recorded, or a `contractor` that is no account's id, whatever that account's role. Anyone else gets an empty answer. A filter that's left blank, as in `?fixture=`, filters nothing.
- `GET /healthz` answers 200 even while nothing can be saved.

## Data from an earlier release
It opens as it is, and today's rules apply to whatever happens to it next. They aren't applied to what's already recorded, so from before each rule:
- A complaint has no `fixture`.
- A claim or a repair has no trials, and a trial that followed a failed one can pass early.
- A return visit added no fixture and, without trials, lengthened nothing. A replacement inherited no fixture.
- One leak may have two unfinished jobs, in different fixtures of a repair, which can hold up a return visit's report.
- An approval from the first release is still paid, even for a replacement that takes in a fixture which its contractor already guarantees.

An earlier release refuses data that a later one has added to, so back up before upgrading.
