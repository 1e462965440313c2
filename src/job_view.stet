// A job, as it's sent to a client.
import json { Json }
import ./building { Symptom }
import ./job { Job, Stage }

pub type Status = open | canceled

pub table status_of(stage: Stage) -> Status {
  :open        => :open
  :canceled(_) => :canceled
}

pub data JobView is Json {
  id: Text,
  fixture: Text,
  symptom: Symptom,
  opened_at: Moment,
  status: Status,
  canceled_because: Text?,
}

pub fn of(id: Str, job: Job) -> JobView {
  JobView {
    id,
    fixture: job.fault.fixture,
    symptom: job.fault.symptom,
    opened_at: job.opened_at,
    status: status_of(job.stage),
    canceled_because: if job.stage is :canceled(reason) { reason } else { none },
  }
}
