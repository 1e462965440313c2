# Reviews

## 2027-01-08, at c42cf81
**No bug found.** The gaps below can cost someone money, and are for the owner to decide.

### What was tried
- **Input:** odd JSON, fees and text at their limits, bad cursors and filters, and what a page's cursor shows a neighbour.
- **Callers:** a stranger, repeats with an `Idempotency-Key`, also after a restart, and 200 races of two corrections, a complaint and a report.
- **Random runs:** 100 of 200 steps each on the built server, 75 of them on data from one of three earlier releases. None gave a 5xx, a second fee for a guaranteed fault, or totals that didn't add up.
- **Storage:** a kill during corrections lost none that were acknowledged. A linked data folder opened. A second server on the same data, and a journal cut in half, were each refused at the start.
- **Size:** a replacement took money from 10,000 repairs in 0.2 s.
- **Time,** on the tests' simulated clock: the cases below that name a day, and a clock that's a year fast.

### For the owner to decide
Unless it says otherwise, Ravi has repaired a leak for 5,000 on day 0, with 20% held for 180 days. The first two matter most.

1. **Canceling a job and entering its complaints again loses their date.** README.md and NOTES.md advise that after a 409 `guaranteed`. Should the first complaint's date count?
   - Ravi's repair is of a `blockage`. On day 179 a resident calls it `noise`. On day 181 the correction is refused as `guaranteed`, so the treasurer cancels the job and the complaint is entered again. That opens a **paid** job, which Ravi claims. He has had his 1,000, and the society pays 10,000 in all.
   - The same happens if the wall is complained of on day 179, and his report of the guaranteed pipe is refused on day 181.
   - With a 14-day trial, `seepage` on day 13 doesn't fail it, and 4,000 is released. When the complaint is entered again on day 15 and he refuses, a 5,000 replacement costs the society 4,000 instead of nothing.
2. **A refused correction leaves the job payable.** A resident calls the leak `seepage`, and Ravi is approved for 5,000. The correction to `leak` gets 409 `guaranteed`. He reports before the treasurer cancels, and earns a second 5,000, which can't be undone. The refusal's message doesn't tell her to cancel. Should it, or should it stop the job?
3. **Nobody checks what a report names.** Ravi takes a paid job for the wet wall, leaves his guaranteed pipe out of the report, and is paid again.
4. **A waiting replacement doesn't hold the refuser's other money.** Ravi refuses the day before another guarantee of his ends, with 10,000 held on it. That's released, and the society pays 4,000 of a 5,000 replacement that's reported two days after the refusal.
5. **A token replacement clears the first refuser.** Ravi refuses, and Salim replaces him for 1 rupee and then refuses too. The society pays 4,999 of the next 5,000, while it holds 10,999 of Ravi's from this and another repair.
6. **A contractor who reports at once can't be replaced.** With trials, Ravi reported ten return visits in a row, and `failed_visits` reached 9. The treasurer can record a refusal only between a complaint and his report. His money stays held, but the leak stays too.
7. **A correction changes what a contractor guarantees, without telling them.** Ravi was approved for `noise`, reported after a correction to `crack`, and was sent back unpaid for a crack. The noise coming back was a paid job.
8. **A match can't be overruled.** If another joint of the same pipe leaks, Ravi has to mend it free or lose his 1,000.
9. **A fast clock releases money for good.** With the clock a year ahead, Ravi's 1,000 was released. Once it was put right, his guarantee was running with nothing held.
10. **An earlier release's approval can pay twice.** In the first release, Ravi's repair covered a wall and a pipe. Salim replaced him for the wall, and was then approved to replace him for the pipe. After an upgrade, that report earns 3,000 for a repair that includes the wall, which Salim already guarantees.

These behave as the owner has been told: canceling a replacement can pay the refuser at once, a replacement's contractor and the refuser can each learn an amount of the other's, and two names can look alike.
