// The routes that show jobs and move them along.
import error
import json { Json }
import server/http { Request, Response, SignedIn }
import server/verbs { Verbs }
import ./access { Viewer }
import ./board
import ./building { FixtureId, Symptom }
import ./filters
import ./job { Job, Remark, Report }
import ./job_view { JobView, Status }
import ./money { Fee }
import ./pages { Page, Wanted }
import ./state { database, State }

pub fn add_routes(edit router: http.Router<Text>) {
  router.read("GET /jobs", list)
  router.read("GET /jobs/:id", show)
  router.write("DELETE /jobs/:id/claim", drop_claim)
  router.write("POST /jobs/:id/approve", approve)
  router.write("POST /jobs/:id/correct", correct)
  router.write("POST /jobs/:id/refuse", refuse)
  router.write("POST /jobs/:id/cancel", cancel)

  // A replacement's claim reads the guarantees on every fixture of the failed repair, and its
  // report may edit every repair of the refuser's, each in one change.
  router.with(http.Options { cpu: 60s }, group => {
    group.write("POST /jobs/:id/claim", add_claim)
    group.write("POST /jobs/:id/report", add_report)
  })
}

pub data JobFilter is http.Query { fixture: Text?, status: Status?, contractor: Text? }

const list_parameters = filters.parameters_of<JobFilter> + filters.parameters_of<Wanted>

fn list(
  caller: SignedIn<Text>,
  request: Request,
  filter: JobFilter,
  wanted: Wanted,
) -> Page<JobView> {
  filters.require_only(request, list_parameters)
  filters.require_recorded(caller.id, filter.fixture, filter.contractor)
  database.read(request, state => {
    viewer = access.viewer(state, caller.id)
    pages.of(state.jobs.all().reversed().page<JobView>(wanted.from, wanted.limit, (id, job) => {
      listed(state, viewer, filter, id, job)
    }))
  })
}

// The job as the viewer is shown it, or none if their list leaves it out.
pub fn listed(state: State, viewer: Viewer, filter: JobFilter, id: Str, job: Job) -> JobView? {
  shown = job_view.of(viewer, id, job)
  if filter.status is not none and filter.status != shown.status { return none }
  if filter.contractor is not none and filter.contractor != shown.contractor { return none }
  if filter.fixture is some(fixture) and fixture != job.fault.fixture {
    // Only a return takes complaints of a fixture that isn't its own.
    if job.kind is :paid or not viewer.sees_complaint_of(state, id, job, fixture) { return none }
  }

  if viewer.sees_job(state, id, job) { shown } else { none }
}

pub fn reply(state: State, user_id: Str, id: Str) -> Response {
  viewer = access.viewer(state, user_id)
  http.json_of(200, job_view.of(viewer, id, viewer.job(state, id)))
}

fn show(caller: SignedIn<Text>, id: Str) -> Response { reply(database.state(), caller.id, id) }

data NewClaim is Json { fee: Fee }

fn add_claim(caller: SignedIn<Text>, request: Request, id: Str, new: NewClaim) -> Response {
  database.write(request, caller, (state, tx) => {
    access.require_contractor(state, tx.user_id)
    board.add_claim(edit state, id, tx.user_id, new.fee)
    reply(state, tx.user_id, id)
  })
}

fn drop_claim(caller: SignedIn<Text>, request: Request, id: Str) -> Response {
  database.write(request, caller, (state, tx) => {
    access.viewer(state, tx.user_id).require_party_to(state, id)
    board.edit_job(edit state, id, job => job.drop_claim())
    reply(state, tx.user_id, id)
  })
}

data Approval is Json { contractor: Text, fee: Fee }

fn approve(caller: SignedIn<Text>, request: Request, id: Str, approval: Approval) -> Response {
  database.write(request, caller, (state, tx) => {
    access.require_treasurer(state, tx.user_id)
    board.approve(edit state, id, approval.contractor, approval.fee)
    reply(state, tx.user_id, id)
  })
}

data Correction is Json { symptom: Symptom }

fn correct(caller: SignedIn<Text>, request: Request, id: Str, given: Correction) -> Response {
  database.write(request, caller, (state, tx) => {
    access.require_treasurer(state, tx.user_id)
    board.correct(edit state, id, given.symptom, tx.now)
    reply(state, tx.user_id, id)
  })
}

data NewReport is Json { work: Remark, fixture: FixtureId? }

fn add_report(caller: SignedIn<Text>, request: Request, id: Str, new: NewReport) -> Response {
  database.write(request, caller, (state, tx) => {
    access.require_contractor(state, tx.user_id)
    access.viewer(state, tx.user_id).require_party_to(state, id)
    fixture: Text = new.fixture else error.found(state.jobs.get(id)).fault.fixture
    if not state.fixtures.has(fixture) {
      fail error.new(422, "there's no such pipe or wall", code: "unknown_fixture")
    }

    report = Report { contractor: tx.user_id, fixture, work: new.work, made_at: tx.now }
    board.finish(edit state, id, report)
    reply(state, tx.user_id, id)
  })
}

data Reason is Json { reason: Remark }

fn refuse(caller: SignedIn<Text>, request: Request, id: Str, given: Reason) -> Response {
  database.write(request, caller, (state, tx) => {
    access.viewer(state, tx.user_id).require_party_to(state, id)
    board.refuse(edit state, id, tx.user_id, given.reason, tx.now)
    reply(state, tx.user_id, id)
  })
}

fn cancel(caller: SignedIn<Text>, request: Request, id: Str, given: Reason) -> Response {
  database.write(request, caller, (state, tx) => {
    access.require_treasurer(state, tx.user_id)
    board.cancel(edit state, id, given.reason, tx.now)
    reply(state, tx.user_id, id)
  })
}
