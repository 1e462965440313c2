// The routes that record which apartments share each pipe and wall.
import error
import json { Json }
import server/http { Later, Request, Response, SignedIn }
import server/verbs { Verbs }
import ./access
import ./building { Apartment, Fixture, FixtureId, FixtureKind }
import ./pages { Page, Wanted }
import ./state { database }

pub fn add_routes(edit router: http.Router<Text>) {
  router.write("PUT /fixtures/:id", record)
  router.read("GET /fixtures", list)
}

data NewFixture is Json { kind: FixtureKind, apartments: List<Apartment> }
data FixtureView is Json { id: Text, kind: FixtureKind, apartments: List<Apartment> }

fn fixture_view(id: Str, fixture: Fixture) -> FixtureView {
  FixtureView { id, kind: fixture.kind, apartments: fixture.apartments }
}

// If the route took a FixtureId, the library would answer 404 for one that won't do. Decoding it
// gets the type's own message, which `FixtureId.of` doesn't give.
fn require_fixture_id(id: Str) {
  _ = json.decode<FixtureId>(json.quote(id)) catch e {
    fail error.with_field(error.bad_request(e.reason_as_sentence()), "id")
  }
}

fn record(caller: SignedIn<Text>, request: Request, id: Str, body: Later<NewFixture>) -> Response {
  require_fixture_id(id)
  new = body.read()
  var apartments = new.apartments.sorted()
  apartments.dedup()
  fixture = Fixture { kind: new.kind, apartments }
  database.write(request, caller, (state, tx) => {
    access.require_treasurer(state, tx.user_id)
    state.fixtures.put(id, fixture)
    http.json_of(200, fixture_view(id, fixture))
  })
}

fn list(caller: SignedIn<Text>, request: Request, wanted: Wanted) -> Page<FixtureView> {
  database.read(request, state => {
    viewer = access.viewer(state, caller.id)
    pages.of(state.fixtures.all().page<FixtureView>(wanted.from, wanted.limit, (id, fixture) => {
      if viewer.sees_fixture(fixture) { fixture_view(id, fixture) } else { none }
    }))
  })
}
