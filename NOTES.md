# Notes

## Open questions
None.

## Rules that must always hold
1. A complaint that matches a guaranteed repair goes first to that contractor, and they aren't paid for it.
2. The society doesn't pay twice for one leak: neighbours who complain of the same fault share one job, and its fee buys a guarantee for all of them.
3. If the contractor refuses, the society pays nothing toward the replacement while it holds money of theirs that may be taken, on any of their repairs.
4. Only the contractor who refused loses money: exactly what the replacement recovers, and never more than its fee. Nobody loses held money in any other way.
5. Each fee equals the amounts released, held and forfeited, to the rupee.
6. Part of each fee is held until its guarantee ends, and then what's left of it is released.
7. Nobody is paid a fee that the treasurer didn't approve.
8. Only the treasurer says who is on the board and what the apartments share, and only she and the contractor see that contractor's money. There are two exceptions: a replacement's contractor sees its `recovered`, and a refuser may learn their replacement's fee from what they forfeit.
9. A fixture that a contractor reports fixing on a return visit is under that repair's guarantee until it ends, and they earn no further fee for that fault in that time.
10. A guarantee never loses a fixture, and gains one only by its own contractor's report of its own return visit.
11. Where a repair has trials, none of its fee is released until it has passed one, or its guarantee has ended with no return unfinished.
12. A trial passes early only if every apartment that complained of that job has confirmed, by its resident or a treasurer, and never by whoever reported it. A return visit's trial that follows a failed one never passes early.
13. A guarantee runs for at least 14 days after its return visit's report, or with trials, to that trial's end. It lasts at least as long as its repair's trial, and is lengthened only by its own return visit's report.
14. Only a treasurer changes a job's symptom, and never once it's reported or canceled.
15. An accepted correction loses no complaint, takes back no money, and leaves no paid job for a guaranteed fault.

## Other rules
- The contractor quotes the fee with their claim, and the treasurer approves it before the work counts.
- 20% of a fee is held for 180 days, with no trials, until the treasurer sets other terms.
- A return visit doesn't restart the guarantee, but its report lengthens one that would end too soon. Without trials, that's to 14 days after the report, and no trial begins. That goes for repairs from before this rule too, but not for visits that were reported before it.
- A lengthened guarantee counts for every rule, and held money waits for its new end. It's never shortened, even if a trial passes early.
- A return visit's report gets 409 `other_job` if it would lengthen the guarantee over an unfinished job for one of the repair's faults, and that job is paid or has the same contractor's quote. That keeps rules 1 and 9. It takes a correction after the guarantee's end, a clock that was set back, or an earlier release's data, and the report is accepted once that job is canceled or finished.
- If a return visit's report names a fixture that the repair lacks, the guarantee covers that too, for the same symptom and until the same end, and no amount changes. It's then one of the repair's fixtures for every rule. Visits that were reported before this rule added nothing.
- Such a report gets 409 `other_job` if the fixture has its own unfinished job for that symptom. Otherwise it gets 409 `guaranteed` if another repair of that fixture and symptom awaits a return, or was under guarantee at any time since the visit opened. The visit can still be reported without that fixture, or with one that the repair already has.
- If a contractor neither comes back nor refuses, the treasurer may record a refusal for them 7 days after they were sent back. She needn't wait while the repair's `failed_visits` is 2 or more, but the complaint still goes to them first.
- The treasurer can't overrule a match. She can cancel a mistaken complaint's job, but can't make it a paid one, even if a different joint of the same pipe is leaking.
- A complaint names the pipe or wall where the fault shows, and the report of a paid job or a replacement may name another. The guarantee then covers both. If the other one was already under guarantee or has its own job, the report is refused, and the treasurer should cancel the job and complain of the right fixture. The guarantee of the repair that's being replaced doesn't count against it, and nor does an older one on that fixture, unless it's the reporting contractor's own.
- The treasurer doesn't confirm what a report says was fixed, and the service can't tell if a contractor hides it.
- Symptoms come from a fixed list, and match only when they're equal, so a leak isn't seepage.
- A guarantee starts with the report, and lasts its days of 24 hours. A complaint at the very moment that it ends isn't covered.
- A job keeps the terms that applied when it was claimed. The held part of a fee is rounded up to a rupee.
- An unfinished return visit or replacement keeps the money held past the guarantee's end, until it's reported or canceled.
- Money is forfeited when the replacement is reported. It comes first from the failed repair, and then from the refuser's other repairs, beginning with the guarantee that ends first, and on a tie with the older job. That includes a repair with an unfinished return of its own, even past its guarantee's end.
- Money that's released, or whose time for release has come, isn't taken. A recorded replacement is never settled again, so nothing that the refuser earns later goes toward it.
- A repair that loses held money keeps its whole guarantee.
- A replacement has its own held money and guarantee. That also covers every fixture of the failed repair, even one that nobody complained of this time, except one that has its own unfinished job at the report. Replacements that were recorded before this rule stay as they are.
- When a replacement fails too, only the latest refuser pays, since it's their work that failed. The society pays the rest, even while it holds an earlier refuser's money.
- Where two guarantees cover a fault, the later repair's contractor is sent back. That's the repair whose job opened later.
- A contractor can't claim a job for a fault that any guarantee of theirs covered when the job opened. A replacement is for every fixture of the failed repair.
- While a return visit or replacement is unfinished, a complaint of that symptom in any of the failed repair's fixtures joins it, even if another guarantee covers the fixture. If it could join the returns of two repairs, it joins the later repair's.
- An apartment complains once for each job. A second complaint gets 409, even of another fixture.
- A complaint keeps the `fixture` that it named, though those from before this rule have none. `GET /jobs?fixture=` lists a job whose own fixture that is, or with a complaint that named it and that the caller may see.
- Residents see their own apartment's complaints, and the jobs that they complained of or whose fixture they share. Contractors see every job, but its complaints only while it's open or theirs.
- Nobody is notified. A contractor finds return visits by listing their `sent_back` jobs.
- Names may be in any script, even if two look alike.
- There can be several treasurers, and none can change her own role. Accounts and fixtures are never deleted, and there's no reset for a forgotten password.
- A start with a new `TREASURER_NAME` adds another treasurer. One that names an existing account changes nothing.
- A contractor who becomes a resident still sees their own money, and can refuse or drop a job of theirs that they can see.
- A removed contractor loses access at once, but keeps their guarantees and held money. Their return visits wait as long as anyone's.
- A fee is 1 to 1,000,000,000 rupees, the held share 1% to 100%, a guarantee 1 to 36,500 days, a trial 0 to 90 days and no longer than the guarantee, a text up to 4,000 bytes and a request's body up to 64 KiB.
- An apartment is up to 16 capitals, digits and hyphens, and a fixture's id up to 64 small letters, digits and hyphens. `PUT /fixtures/:id` gets 400 for any other id, before its body or the caller's role is looked at.
- `GET /jobs`, `/repairs` and `/totals` get 400 for a parameter that they don't take, before any 403. A treasurer also gets 400 for a `fixture` that isn't recorded, or a `contractor` that is no account's id, whatever that account's role. Anyone else gets an empty answer. A filter that's left blank, as in `?fixture=`, filters nothing.

### Trials
- A repair has trials if its quote's `trial_days` isn't 0. Claims and repairs from before this rule have 0. A `PUT /terms` that leaves `trial_days` out, or sends null, keeps it, and gets 400 if the guarantee would then be shorter.
- Each accepted report begins a trial of that many days. A return visit's is for the failed repair, in place of any earlier one, even if that repair has since been replaced.
- If a trial would outlast the guarantee, the guarantee is lengthened to the trial's end, even if that's less than 14 days away.
- The whole fee is held until the repair passes a trial. Then whatever is held beyond its usual percentage of the fee is released, and the rest waits for the guarantee's end.
- A trial passes at the very moment that its time is up, or sooner once every apartment that complained of the reported job has confirmed. What it releases can't be taken from then on. Until then, it goes toward a replacement like other held money.
- A return visit's trial passes only when its time is up if that repair's last trial failed, even if a replacement came between them. Confirmations are still accepted and shown. Trials that began before this rule can pass early, and so can a replacement's first.
- A trial fails if a return visit opens for its repair before it passes, by a complaint or a correction. Canceling that job, even after a refusal, leaves the trial as if the job had never opened, with its confirmations. Money that was forfeited meanwhile stays forfeited.
- A failed trial is over once the replacement is reported, and what's still held waits for the guarantee's end.
- `failed_visits` counts the trials that return visits began and that have failed, since the repair last passed one. A replacement doesn't reset it.
- A confirmation is refused with 403 for a contractor or whoever reported the job, whatever their role is now, then 404 if the caller can't see the job, 422 `no_complaint` if the apartment didn't complain of it, and 409 `not_on_trial` if it began no trial or that has passed or failed. As with a complaint, a resident who names another apartment gets 403, and a treasurer who names none gets 400, both before the 404.
- Confirming again during the trial changes nothing. Its 200 may tell a resident that some neighbour has yet to confirm, though not which, and that's allowed.

### Corrections
- The treasurer can correct the symptom of a paid job that's open, claimed or approved, as often as she likes. It keeps its id, fixture, `opened_at` and complaints. If it stays a paid job, it also keeps any claim or approval with its fee and terms, and the contractor isn't asked again.
- From then on the job and its complaints are for the new symptom, for every rule, and its repair guarantees that alone. A complaint of the old symptom no longer joins it.
- A job has `first_symptom`, the one that it opened with, while that differs from its `symptom`.
- A correction is refused with 400 for a missing or unknown symptom, then 403 for anyone but a treasurer, 404 for an unknown job, and 409 `not_correctable` for a return visit, a replacement, or a job that's fixed or canceled. After those, sending the symptom that the job already has gets 200 and changes nothing.
- Any other correction, even back to the first symptom, gets 409 `other_job` if the fixture has its own unfinished job for the new symptom. Otherwise it gets 409 `guaranteed` if a repair of that fault awaits a return. It also does if the fault has been under guarantee since the job opened, and any repair of it, or a return visit for one, was reported after that moment, as a younger job's always was. Both messages say to cancel the job.
- Otherwise, if the fault was guaranteed when the job opened, the job becomes a return visit for that repair, or for the later of two, even if the guarantee has since ended. It loses any claim or approval.
- Such a visit holds up the repair's money, fails its trial and starts the contractor's 7 days from the correction, and not from `opened_at`. So a trial that has passed by then stays passed, and money that's due by then is released.
- Such a visit leaves alone a paid job that opened for another of the repair's fixtures after the guarantee ended. Its report has to wait until that job is finished or canceled.
