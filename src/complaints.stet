// The routes for residents' complaints, and for confirming that a fault is gone.
import error
import json { Json }
import server/http { Created, Reply, Request, Response, SignedIn }
import server/verbs { Verbs }
import ./access
import ./board
import ./building { Apartment, Fault, FixtureId, Symptom }
import ./job { Complaint, Remark }
import ./job_routes
import ./job_view { JobView }
import ./pages { Page, Wanted }
import ./state { database }

pub fn add_routes(edit router: http.Router<Text>) {
  router.write("POST /complaints", complain)
  router.read("GET /jobs/:id/complaints", list)
  router.write("POST /jobs/:id/confirm", confirm)
}

data NewComplaint is Json {
  fixture: FixtureId,
  symptom: Symptom,
  description: Remark,
  apartment: Apartment?,
}

// `joined` is true if the job was already under way.
data Filed is Json { joined: Bool, job: JobView }

fn complain(caller: SignedIn<Text>, request: Request, new: NewComplaint) -> Response {
  database.write(request, caller, (state, tx) => {
    viewer = access.viewer(state, tx.user_id)
    apartment = viewer.complains_for(new.apartment)
    if not (state.fixtures.get(new.fixture) is some(fixture)
        and fixture.apartments.has(apartment)) {
      fail error.new(422, "the apartment has no such pipe or wall", code: "not_shared")
    }

    new_id = tx.new_id()
    fault = Fault { fixture: new.fixture, symptom: new.symptom }
    id = board.job_for(edit state, fault, new_id, tx.now)
    if state.complaints.has((id, apartment)) {
      fail error.conflict("this apartment has already reported that", code: "already_reported")
    }

    state.complaints.insert((id, apartment), Complaint {
      description: new.description,
      made_at: tx.now,
      fixture: fault.fixture,
    })

    Created(Filed { joined: id != new_id, job: job_view.of(viewer, id, viewer.job(state, id)) })
      .respond()
  })
}

data Confirmation is Json { apartment: Apartment? }

fn confirm(caller: SignedIn<Text>, request: Request, id: Str, given: Confirmation) -> Response {
  database.write(request, caller, (state, tx) => {
    apartment = access.viewer(state, tx.user_id).confirms_for(state, id, given.apartment)
    board.confirm(edit state, id, apartment, tx.now)
    job_routes.reply(state, tx.user_id, id)
  })
}

data ComplaintView is Json {
  apartment: Text,
  fixture: Text?,
  description: Text,
  made_at: Moment,
  confirmed_at: Moment?,
}

fn list(caller: SignedIn<Text>, request: Request, id: Str, wanted: Wanted) -> Page<ComplaintView> {
  database.read(request, state => {
    viewer = access.viewer(state, caller.id)
    job = viewer.job(state, id)
    rows = state.complaints.all().under(id)
    pages.of(rows.page<ComplaintView>(wanted.from, wanted.limit, ((_, apartment), complaint) => {
      if not viewer.sees_complaint(job, apartment) { return none }
      Complaint { description, made_at, confirmed_at, fixture } = complaint
      ComplaintView { apartment, fixture, description, made_at, confirmed_at }
    }))
  })
}
