// What the board and the rules ask of the tables. Since they share these, each query's claims say
// what it has to answer in terms of the rows.
part of state

pub fn State.repair(self, id: Str) -> Repair {
  @repairs.get(id) else panic("repairs are never removed")
}

// The unfinished job for a fault. The table's index allows only one.
pub fn State.job_under_way(self, fault: Fault) -> Text? {
  claim if result is some(id) {
    @jobs.row(id) is some(job) and job.fault == fault and not job.is_finished()
  }

  claim every id: Text {
    if @jobs.row(id) is some(job) and job.fault == fault and not job.is_finished() { result == id }
  }

  (id, _) = try @jobs.find(it => it.unfinished, fault.key())
  id
}

// Whether a complaint could join the job. That's the fault's own job, or if it has none, the return
// for any repair of that fault.
pub spec fn State.may_join(self, id: Text, fault: Fault) -> Bool {
  has_own_job = any own_id: Text { @is_under_way_for(own_id, fault) }
  if has_own_job { return @is_under_way_for(id, fault) }
  any repair_id: Text {
    @repairs.row(repair_id) is some(repair) and repair.is_for(fault) and repair.open_return == id
  }
}

spec fn State.is_under_way_for(self, id: Text, fault: Fault) -> Bool {
  @jobs.row(id) is some(job) and job.fault == fault and not job.is_finished()
}

// The repairs whose guarantees cover a fault, with their ids, from the oldest job to the newest.
pub fn State.guarantees(self, fault: Fault, at: Moment) -> List<(Text, Repair)> {
  claim every (id, repair) in result { @repairs.row(id) == repair and repair.covers(fault, at) }
  claim every id: Text {
    if @repairs.row(id) is some(repair) and repair.covers(fault, at) { result.has((id, repair)) }
  }

  claim every j in 0..result.size {
    every i in 0..j { result[i].0 < result[j].0 }
  }

  @repairs
    .all_with_key(it => it.fault, fault.key())
    .to_list()
    .filter(((_, repair)) => repair.covers(fault, at))
}

// The latest repair of a fault that has an unfinished return, even if its guarantee has ended.
pub fn State.awaiting_return(self, fault: Fault) -> (Text, Repair)? {
  claim if result is some((id, repair)) {
    @repairs.row(id) == repair and repair.awaits_return(fault)
  }

  claim every id: Text {
    if @repairs.row(id) is some(repair) and repair.awaits_return(fault) {
      result is some((latest_id, _)) and id <= latest_id
    }
  }

  earlier = @repairs.all_with_key(it => it.fault, fault.key()).to_list()
  prove every j in 0..earlier.size {
    every i in 0..j { earlier[i].0 < earlier[j].0 }
  }

  earlier.last_where(((_, repair)) => repair.open_return is not none)
}

// The repair that a fault counts as a failure of. That's the latest one under guarantee, or else
// one that failed in time and hasn't been put right yet.
pub fn State.repair_to_blame(self, fault: Fault, at: Moment) -> (Text, Repair)? {
  claim if result is some((id, repair)) {
    @repairs.row(id) == repair and (repair.covers(fault, at) or repair.awaits_return(fault))
  }

  claim every id: Text {
    if @repairs.row(id) is some(repair) and repair.covers(fault, at) {
      result is some((latest_id, latest)) and latest.covers(fault, at) and id <= latest_id
    }
  }

  claim every id: Text {
    if @repairs.row(id) is some(repair) and repair.awaits_return(fault) {
      result is some((latest_id, latest)) and (latest.covers(fault, at) or id <= latest_id)
    }
  }

  @guarantees(fault, at).last() else @awaiting_return(fault)
}

pub fn State.has_guaranteed(self, contractor: Str, fault: Fault, at: Moment) -> Bool {
  claim result == any id: Text {
    @repairs.row(id) is some(repair)
      and repair.contractor == contractor
      and repair.covers(fault, at)
  }

  @guarantees(fault, at).any(((_, repair)) => repair.contractor == contractor)
}

// Whether the contractor's guarantee covered any fault that the job is for, when it opened. A
// return is for all of its failed repair's fixtures, since a complaint of any of them joins it.
pub fn State.is_guarantor(self, contractor: Str, job: Job) -> Bool {
  claim result == any id: Text {
    any fault: Fault {
      @repairs.row(id) is some(repair)
        and repair.contractor == contractor
        and repair.covers(fault, job.opened_at)
        and (fault == job.fault
          or (job.failed_repair() is some(failed_id)
            and @repairs.row(failed_id) is some(failed)
            and failed.is_for(fault)))
    }
  }

  if @has_guaranteed(contractor, job.fault, job.opened_at) { return true }
  failed_id = job.failed_repair() else return false
  failed = @repair(failed_id)
  failed.fixtures()
    .any(fixture => @has_guaranteed(contractor, Fault { ..failed.fault, fixture }, job.opened_at))
}

// The contractor's repairs whose held money may go toward a replacement, with their ids.
pub fn State.forfeitable(self, contractor: Str, now: Moment) -> List<(Text, Repair)> {
  claim every (id, repair) in result {
    @repairs.row(id) == repair and repair.contractor == contractor and repair.is_forfeitable(now)
  }

  claim every id: Text {
    if @repairs.row(id) is some(repair)
        and repair.contractor == contractor
        and repair.is_forfeitable(now) {
      result.has((id, repair))
    }
  }

  @repairs
    .all_with_key(it => it.held_from, contractor)
    .to_list()
    .filter(((_, repair)) => repair.is_forfeitable(now))
}

// The return visits and replacements that have been reported for a repair, with their ids.
pub fn State.reported_returns(self, repair_id: Str) -> List<(Text, Job)> {
  claim every (id, job) in result {
    @jobs.row(id) == job and job.stage is :fixed(_) and job.failed_repair() == repair_id
  }

  claim every id: Text {
    if @jobs.row(id) is some(job) and job.stage is :fixed(_) and job.failed_repair() == repair_id {
      result.has((id, job))
    }
  }

  @jobs.all_with_key(it => it.reported_for, repair_id).to_list()
}

// Whether a repair of the fault, or a return visit for one, was reported after a job opened. Ids
// sort as their jobs' ages do, so a greater id means a younger job. Its report must have come
// after, even if a clock that stood still or was set back says otherwise.
pub fn State.was_mended_since(self, fault: Fault, job_id: Str, opened_at: Moment) -> Bool {
  claim result == any repair_id: Text {
    @repairs.row(repair_id) is some(repair)
      and repair.is_for(fault)
      and (repair.fixed_at > opened_at or repair_id > job_id or any visit_id: Text {
        @jobs.row(visit_id) is some(visit)
          and visit.kind == :return_visit(repair_id)
          and visit.stage is :fixed(report)
          and (report.made_at > opened_at or visit_id > job_id)
      })
  }

  @repairs.all_with_key(it => it.fault, fault.key()).to_list().any(((repair_id, repair)) => {
    if repair.fixed_at > opened_at or repair_id > job_id { return true }
    @reported_returns(repair_id).any(((visit_id, visit)) => {
      visit.kind is :return_visit(_)
        and visit.stage is :fixed(report)
        and (report.made_at > opened_at or visit_id > job_id)
    })
  })
}

pub fn State.is_confirmed_by_all(self, job_id: Str) -> Bool {
  claim result == every apartment: Text {
    @complaints.row((job_id, apartment)) is not some(complaint)
      or complaint.confirmed_at is not none
  }

  for row in @complaints.all().under(job_id) {
    if row.value().confirmed_at is none {
      prove @complaints.row((job_id, row.key().1)) == row.value()
      return false
    }
  }

  true
}
