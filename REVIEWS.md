# Reviews
Each review describes the board at its commit. Since then, gaps 11 and 12 have been closed, and 1, 2, 13 and 17 in part. README.md lists what can still cost money.

## 2027-01-08, at c42cf81
**No bug found.** The gaps below can cost someone money, and are for the owner to decide.

### What was tried
- **Input:** odd JSON, fees and text at their limits, bad cursors and filters, and what a page's cursor shows a neighbour.
- **Callers:** a stranger, repeats with an `Idempotency-Key`, also after a restart, and 200 races of two corrections, a complaint and a report.
- **Random runs:** 100 of 200 steps each on the built server, 75 of them on data from one of three earlier releases. None gave a 5xx, a second fee for a guaranteed fault, or totals that didn't add up.
- **Storage:** a kill during corrections lost none that were acknowledged. A linked data folder opened. A second server on the same data, and a journal cut in half, were each refused at the start.
- **Size:** a replacement took money from 10,000 repairs in 0.2 s.
- **Time,** on the tests' simulated clock: the cases below that name a day, and a clock that's a year fast.

### For the owner to decide
Unless it says otherwise, Ravi has repaired a leak for 5,000 on day 0, with 20% held for 180 days. The first two matter most.

1. **Canceling a job and entering its complaints again loses their date.** README.md and NOTES.md advise that after a 409 `guaranteed`. Should the first complaint's date count?
   - Ravi's repair is of a `blockage`. On day 179 a resident calls it `noise`. On day 181 the correction is refused as `guaranteed`, so the treasurer cancels the job and the complaint is entered again. That opens a **paid** job, which Ravi claims. He has had his 1,000, and the society pays 10,000 in all.
   - The same happens if the wall is complained of on day 179, and his report of the guaranteed pipe is refused on day 181.
   - With a 14-day trial, `seepage` on day 13 doesn't fail it, and 4,000 is released. When the complaint is entered again on day 15 and he refuses, a 5,000 replacement costs the society 4,000 instead of nothing.
2. **A refused correction leaves the job payable.** A resident calls the leak `seepage`, and Ravi is approved for 5,000. The correction to `leak` gets 409 `guaranteed`. He reports before the treasurer cancels, and earns a second 5,000, which can't be undone. The refusal's message doesn't tell her to cancel. Should it, or should it stop the job?
3. **Nobody checks what a report names.** Ravi takes a paid job for the wet wall, leaves his guaranteed pipe out of the report, and is paid again.
4. **A waiting replacement doesn't hold the refuser's other money.** Ravi refuses the day before another guarantee of his ends, with 10,000 held on it. That's released, and the society pays 4,000 of a 5,000 replacement that's reported two days after the refusal.
5. **A token replacement clears the first refuser.** Ravi refuses, and Salim replaces him for 1 rupee and then refuses too. The society pays 4,999 of the next 5,000, while it holds 10,999 of Ravi's from this and another repair.
6. **A contractor who reports at once can't be replaced.** With trials, Ravi reported ten return visits in a row, and `failed_visits` reached 9. The treasurer can record a refusal only between a complaint and his report. His money stays held, but the leak stays too.
7. **A correction changes what a contractor guarantees, without telling them.** Ravi was approved for `noise`, reported after a correction to `crack`, and was sent back unpaid for a crack. The noise coming back was a paid job.
8. **A match can't be overruled.** If another joint of the same pipe leaks, Ravi has to mend it free or lose his 1,000.
9. **A fast clock releases money for good.** With the clock a year ahead, Ravi's 1,000 was released. Once it was put right, his guarantee was running with nothing held.
10. **An earlier release's approval can pay twice.** In the first release, Ravi's repair covered a wall and a pipe. Salim replaced him for the wall, and was then approved to replace him for the pipe. After an upgrade, that report earns 3,000 for a repair that includes the wall, which Salim already guarantees.

These behave as the owner has been told: canceling a replacement can pay the refuser at once, a replacement's contractor and the refuser can each learn an amount of the other's, and two names can look alike.

## 2027-01-08, at b8549ca
**No bug found.** This review looked where the one above didn't, and its gaps are numbered on from that one's.

### What was tried
- **Whole replies, as time passes:** a separate model of the rules in NOTES.md agreed with the server on all 51,000 calls of 74 random runs, on the tests' simulated clock. They mixed trials, corrections, restarts, and changes of role, fixture and terms, and compared each refusal and what each person is shown.
- **Accounts:** names in nine scripts, a change of password and a logout across a restart, a guessed password, an `Idempotency-Key` that's reused on another job or by another person, and odd `TREASURER_` settings.
- **Lists:** paging through 30,000 jobs, repairs and fixtures, through 200 fixtures of 10,400 apartments each, and through texts that grow sixfold as JSON. Nothing was skipped or repeated, and no list took a second.
- **Storage:** a copy of a running store opened. Two earlier releases refused newer data, and left it whole. With each file removed, cut short or changed by one bit, the server either refused to start or had everything.
- **The real timer,** in a copy whose days last 40 ms: what fell due on 3,000 repairs while it was stopped was released as it started.
- README.md's example, and bodies at 64 KiB and one byte over.

### For the owner to decide
As above, Ravi has repaired a leak for 5,000 on day 0, with 20% held for 180 days. The first three matter most.

11. **One neighbour can pass a trial for everyone.** With a 14-day trial, A-1 and A-3 complained, and neither confirms. A-5, who shares the pipe, complains on day 0. Ravi reports that visit at once, A-5 confirms it, and 4,000 is released. A-1 then complains, Ravi refuses, and a 5,000 replacement costs the society 4,000 instead of nothing. Should a visit's trial also wait for those who complained of the trial that failed?
12. **Without trials, a last report frees the money, mended or not.** The leak is complained of on day 179, and Ravi reports the visit on day 181. A complaint straight afterward is a **paid** job, which he claims. He gets his 1,000 too, and the society pays 10,000 in all. The terms start without trials, and setting them doesn't help repairs that were claimed earlier. Should every return visit have to hold for some days?
13. **A complaint that joins another fixture's return loses its own fixture.** Ravi guarantees a wall and a pipe, and a return visit is open for the wall. Should a complaint keep the fixture that it named?
    - A neighbour's complaint of the pipe joins it, and no reply then says that the pipe was named. `GET /jobs?fixture=pipe` is empty. Whoever complained of the wall gets 409 `already_reported` for the pipe.
    - If both complain on day 179, and the treasurer finds the wall dry and cancels on day 181, that ends the pipe's complaint too. Ravi gets his 1,000, and the pipe's next complaint is a paid job.
14. **A second account has none of the first one's guarantees.** A forgotten password can't be reset, so Ravi is let in again as `ravi2`. Neither that account nor the treasurer can report his return visit. She records a refusal on the seventh day, and `ravi2` is paid 5,000 to replace his own work, 4,000 of it by the society.
15. **Shorter terms send the refuser back for his replacement's work.** Ravi refuses, the guarantee is cut to 30 days, and Salim replaces him for 400. On day 40 the leak goes back to Ravi. He refuses and loses his other 600, and Salim is paid 5,000 to mend it again.
16. **A replacement can have nobody who may claim it.** Ravi refuses, and Salim replaces him and then refuses too. Both get 409 `own_guarantee`, so the job waits for a third contractor.
17. **Totals can mislead.** `GET /totals?contractor=ravi`, with his name in place of his id, answers 200 with nothing held. So does a mistyped fixture. An unknown filter, such as `symptom`, is ignored. A 5,000 repair of a wall and a pipe counts in full under each, so adding up the fixtures gives 10,000.
18. **Canceling an approved job erases its contractor and fee.** It leaves Ravi's list of jobs, his report gets 403 `not_yours`, and no reply shows that he was ever approved, though he may have done the work.
19. **One contractor can keep the others from quoting.** Ravi claims for 1,000,000,000, and Salim's claim gets 409 `not_open`. When the treasurer drops Ravi's claim, he can make it again at once.
20. **A new resident reads the earlier residents' complaints,** since those belong to the apartment.
21. **`GET /healthz` says `ok` while nothing can be saved.** With the data folder moved or removed under a running server, writes got 503 and the check still got 200. When it was swapped for a backup, one more write was accepted first, and went to the old folder. README.md doesn't say how to back up or restore.
