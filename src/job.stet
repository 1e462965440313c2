// A job, and the steps that it can take.
import error
import ./building { Fault }

pub type Remark = Text
  where not it.is_blank() and it.size <= 4_000, "must be 1 to 4,000 bytes, and not blank"

pub type Stage = open | canceled(reason: Remark)

pub data Job { fault: Fault, opened_at: Moment, stage: Stage }

pub data Complaint { description: Remark, made_at: Moment }

pub fn Job.is_finished(self) -> Bool { @stage is :canceled(_) }

pub fn Job.cancel(edit self, reason: Remark) {
  if @is_finished() {
    fail error.conflict("this job is already over", code: "finished")
  }

  @stage = :canceled(reason)
}
