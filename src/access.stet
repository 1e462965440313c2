// Who may do and see what. Roles are read afresh in each read and each change, so removing one
// takes effect at once.
import error
import ./building { Apartment, Fixture }
import ./job { Job }
import ./state { Role, State }

// Someone who is on the board.
pub check Viewer { id: Text, role: Role }

pub fn viewer(state: State, id: Str) -> Viewer {
  role = state.roles.get(id)
    else fail error.forbidden("ask the treasurer to let you in", code: "not_admitted")
  Viewer { id, role }
}

pub fn require_treasurer(state: State, id: Str) {
  if viewer(state, id).role is not :treasurer {
    fail error.forbidden("only the treasurer may do that", code: "not_treasurer")
  }
}

pub fn require_contractor(state: State, id: Str) {
  if viewer(state, id).role is not :contractor {
    fail error.forbidden("only a contractor may do that", code: "not_contractor")
  }
}

// A contractor's money and jobs are a matter for them and the treasurer.
pub fn Viewer.speaks_for(self, contractor: Str) -> Bool { @role is :treasurer or @id == contractor }

pub fn Viewer.require_party_to(self, state: State, job_id: Str) {
  job = @job(state, job_id)
  if @role is not :treasurer and job.contractor() != @id {
    fail error.forbidden("this job isn't yours", code: "not_yours")
  }
}

pub fn Viewer.sees_fixture(self, fixture: Fixture) -> Bool {
  match @role {
    :treasurer | :contractor => true
    :resident(home) => fixture.apartments.has(home.apartment)
  }
}

// A filter mustn't tell anyone else which fixtures and accounts exist.
pub fn Viewer.is_told_of_unknown_ids(self) -> Bool { @role is :treasurer }

pub fn Viewer.sees_job(self, state: State, id: Str, job: Job) -> Bool {
  if @role is :resident(home) and state.complaints.has((id, home.apartment)) { return true }
  @sees_fixture(state.fixtures.get(job.fault.fixture) else panic("fixtures are never removed"))
}

// A job that the viewer may not see gets 404, as if it didn't exist.
pub fn Viewer.job(self, state: State, id: Str) -> Job {
  job = error.found(state.jobs.get(id))
  if not @sees_job(state, id, job) { fail error.not_found() }
  job
}

pub fn Viewer.sees_complaint(self, job: Job, apartment: Str) -> Bool {
  match @role {
    :treasurer => true
    :contractor => job.stage is :open or job.contractor() == @id
    :resident(home) => home.apartment == apartment
  }
}

pub fn Viewer.sees_complaint_of(self, state: State, id: Str, job: Job, fixture: Str) -> Bool {
  claim result == any apartment: Text {
    state.complaints.row((id, apartment))?.fixture == fixture and @sees_complaint(job, apartment)
  }

  for row in state.complaints.all().under(id) {
    if row.value().fixture == fixture and @sees_complaint(job, row.key().1) { return true }
  }

  false
}

// A resident complains for their own apartment, and the treasurer for any that she names.
pub fn Viewer.complains_for(self, named: Apartment?) -> Apartment {
  match @role {
    :treasurer => error.check_field("apartment", named, "is needed")
    :resident(home) if named is none or named == home.apartment => home.apartment
    :resident(_) | :contractor => fail error.forbidden("you don't live there", code: "not_resident")
  }
}

// Whoever may complain for an apartment may confirm for it, unless it's their own work.
pub fn Viewer.confirms_for(self, state: State, job_id: Str, named: Apartment?) -> Apartment {
  if state.jobs.get(job_id)?.stage is some(:fixed(report)) and report.contractor == @id {
    fail error.forbidden("you can't confirm your own report", code: "own_report")
  }

  apartment = @complains_for(named)
  _ = @job(state, job_id)
  apartment
}
