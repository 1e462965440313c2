// A job, as one viewer may see it.
import json { Json }
import ./access { Viewer }
import ./building { Symptom }
import ./job { Job, Kind, Quote, Refusal, Stage, Terms }

pub type KindName = paid | return_visit | replacement

table name_of(kind: Kind) -> KindName {
  :paid              => :paid
  :return_visit(_)   => :return_visit
  :replacement(_, _) => :replacement
}

pub type Status = open | claimed | approved | sent_back | fixed | canceled

table status_of(stage: Stage) -> Status {
  :open         => :open
  :claimed(_)   => :claimed
  :approved(_)  => :approved
  :sent_back(_) => :sent_back
  :fixed(_)     => :fixed
  :canceled(_)  => :canceled
}

pub data QuoteView { fee: Int, hold_percent: Int, guarantee_days: Int, trial_days: Int }
pub data RefusalView { contractor: Text, recorded_by: Text, reason: Text, made_at: Moment }
pub data ReportView { fixture: Text, work: Text, made_at: Moment }

pub data JobView is Json {
  id: Text,
  fixture: Text,
  symptom: Symptom,
  first_symptom: Symptom?,
  opened_at: Moment,
  kind: KindName,
  failed_repair: Text?,
  refusal: RefusalView?,
  status: Status,
  contractor: Text?,
  quote: QuoteView?,
  report: ReportView?,
  canceled_because: Text?,
}

pub fn of(viewer: Viewer, id: Str, job: Job) -> JobView {
  claim if result.quote is not none { job.contractor() is some(whose) and viewer.speaks_for(whose) }

  JobView {
    id,
    fixture: job.fault.fixture,
    symptom: job.fault.symptom,
    first_symptom: job.first_symptom,
    opened_at: job.opened_at,
    kind: name_of(job.kind),
    failed_repair: job.failed_repair(),
    refusal: refusal_view(viewer, job),
    status: status_of(job.stage),
    contractor: job.contractor(),
    quote: quote_view(viewer, job),
    report: report_view(job),
    canceled_because: if job.stage is :canceled(reason) { reason } else { none },
  }
}

fn quote_view(viewer: Viewer, job: Job) -> QuoteView? {
  Quote { contractor, fee, terms } = try job.quote()
  if not viewer.speaks_for(contractor) { return none }
  Terms { hold_percent, guarantee_days, trial_days } = terms
  QuoteView { fee, hold_percent, guarantee_days, trial_days }
}

fn refusal_view(viewer: Viewer, job: Job) -> RefusalView? {
  :replacement(_, Refusal { contractor, recorded_by, reason, made_at }) = job.kind else return none
  if not viewer.speaks_for(contractor) { return none }
  RefusalView { contractor, recorded_by, reason, made_at }
}

fn report_view(job: Job) -> ReportView? {
  :fixed(report) = job.stage else return none
  ReportView { fixture: report.fixture, work: report.work, made_at: report.made_at }
}
