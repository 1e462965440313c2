// A job, and the steps that it can take.
import error
import ./building { Fault, Symptom }
import ./money { Fee, HoldPercent }

pub type Remark = Text
  where not it.is_blank() and it.size <= 4_000, "must be 1 to 4,000 bytes, and not blank"

pub type GuaranteeDays = Int where 1 <= it <= 36_500
pub type TrialDays = Int where 0 <= it <= 90

// With no `trial_days`, there are no trials.
pub data Terms {
  hold_percent: HoldPercent,
  guarantee_days: GuaranteeDays,
  trial_days: TrialDays = 0,
} where trial_days <= guarantee_days

// It keeps the society's terms as they were when the contractor claimed the job.
pub data Quote { contractor: Text, fee: Fee, terms: Terms }

pub data Report { contractor: Text, fixture: Text, work: Remark, made_at: Moment }

pub type Stage =
  | open
  | claimed(Quote)
  | approved(Quote)
  | sent_back(contractor: Text)
  | fixed(Report)
  | canceled(reason: Remark)

pub data Refusal { contractor: Text, recorded_by: Text, reason: Remark, made_at: Moment }

// A return visit becomes a replacement when its contractor refuses.
pub type Kind =
  | paid
  | return_visit(failed_repair: Text)
  | replacement(failed_repair: Text, refusal: Refusal)

pub data Job {
  fault: Fault,
  opened_at: Moment,
  kind: Kind,
  stage: Stage,

  // The symptom that the job opened with, while a correction has left it with another.
  first_symptom: Symptom? = none,

  // Only a correction sets this. `when_sent_back` answers for any return.
  sent_back_at: Moment? = none,
}

pub data Complaint {
  description: Remark,
  made_at: Moment,

  // When the apartment said, during the job's trial, that the fault was gone.
  confirmed_at: Moment? = none,

  // The fixture that it named, which needn't be its job's. Earlier releases didn't keep it.
  fixture: Text? = none,
}

pub fn Job.is_finished(self) -> Bool { @stage is :fixed(_) | :canceled(_) }

pub fn Job.failed_repair(self) -> Text? {
  match @kind {
    :paid => none
    :return_visit(id) | :replacement(id, _) => id
  }
}

// A return is sent back to its contractor as it opens, unless a correction does that later.
pub fn Job.when_sent_back(self) -> Moment { @sent_back_at else @opened_at }

pub fn Job.quote(self) -> Quote? {
  match @stage {
    :claimed(quote) | :approved(quote) => quote
    :open | :sent_back(_) | :fixed(_) | :canceled(_) => none
  }
}

pub fn Job.contractor(self) -> Text? {
  match @stage {
    :claimed(quote) | :approved(quote) => quote.contractor
    :sent_back(contractor) => contractor
    :fixed(report) => report.contractor
    :open | :canceled(_) => none
  }
}

pub fn Job.add_claim(edit self, take quote: Quote) {
  claim succeeds == (old @stage is :open)

  if @stage is not :open { fail error.conflict("this job isn't open", code: "not_open") }
  @stage = :claimed(quote)
}

// The treasurer repeats what she's approving, since the claim may have changed since she read it.
pub fn Job.approve(edit self, contractor: Str, fee: Fee) {
  claim succeeds
    == (old @stage is :claimed(waiting) and waiting.contractor == contractor and waiting.fee == fee)
  claim if succeeds {
    @stage is :approved(agreed) and agreed.contractor == contractor and agreed.fee == fee
  }

  :claimed(quote) = @stage else fail error.conflict("no claim is waiting", code: "not_claimed")
  if quote.contractor != contractor or quote.fee != fee {
    fail error.conflict("the claim has another contractor or fee", code: "claim_differs")
  }

  @stage = :approved(quote)
}

pub fn Job.drop_claim(edit self) {
  claim if old @stage is :claimed(_) | :approved(_) { succeeds and @stage is :open } else { fails }

  if @quote() is none {
    fail error.conflict("this job has no claim", code: "not_claimed")
  }

  @stage = :open
}

const time_to_return = 24h * 7
const enough_tries = 2

// The contractor can refuse at once. Anyone else has to give them time to come back first,
// unless they've had enough tries.
pub fn Job.refuse(edit self, recorded_by: Str, reason: Remark, now: Moment, failed_visits: Int) {
  claim if succeeds {
    (old self).contractor() == recorded_by or now >= @when_sent_back() + 168h or failed_visits >= 2
  }

  // A contractor can't hold a job up by keeping silent, or by coming back again and again.
  claim if old @kind is :return_visit(_)
      and old @stage is :sent_back(whose)
      and (whose == recorded_by or now >= @when_sent_back() + 168h or failed_visits >= 2) {
    succeeds and @kind is :replacement(_, _) and @stage is :open
  }

  (:return_visit(failed_repair), :sent_back(contractor)) =
    (@kind, @stage) else fail error.conflict("no return visit is waiting", code: "not_sent_back")
  if recorded_by != contractor
      and now < @when_sent_back() + time_to_return
      and failed_visits < enough_tries {
    fail error.conflict("the contractor still has time to come back", code: "too_soon")
  }

  @kind = :replacement(failed_repair, Refusal { contractor, recorded_by, reason, made_at: now })
  @stage = :open
}

pub fn Job.correct(edit self, symptom: Symptom) {
  if not (@kind is :paid and @stage is :open | :claimed(_) | :approved(_)) {
    fail error.conflict("only an unfinished paid job can be corrected", code: "not_correctable")
  }

  first = @first_symptom else @fault.symptom
  @fault.symptom = symptom
  @first_symptom = if symptom == first { none } else { first }
}

// Makes a corrected job a return visit, which ends any claim or approval.
pub fn Job.send_back(edit self, failed_repair: Str, contractor: Str, now: Moment) {
  @kind = :return_visit(failed_repair)
  @stage = :sent_back(contractor)
  @sent_back_at = now
}

pub fn Job.cancel(edit self, reason: Remark) {
  claim if old @stage is :fixed(_) | :canceled(_) {
    fails
  } else {
    succeeds and @stage is :canceled(_)
  }

  if @is_finished() {
    fail error.conflict("this job is already over", code: "finished")
  }

  @stage = :canceled(reason)
}
