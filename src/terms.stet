// The routes for the society's terms, which apply to jobs that are claimed from then on.
import json { Json }
import server/http { Request, Response, SignedIn }
import server/verbs { Verbs }
import ./access
import ./job { GuaranteeDays, Terms }
import ./money { HoldPercent }
import ./state { database }

pub fn add_routes(edit router: http.Router<Text>) {
  router.read("GET /terms", show)
  router.write("PUT /terms", set)
}

data TermsBody is Json { hold_percent: HoldPercent, guarantee_days: GuaranteeDays }

fn show(caller: SignedIn<Text>) -> TermsBody {
  state = database.state()
  _ = access.viewer(state, caller.id)
  TermsBody { hold_percent: state.terms.hold_percent, guarantee_days: state.terms.guarantee_days }
}

fn set(caller: SignedIn<Text>, request: Request, body: TermsBody) -> Response {
  database.write(request, caller, (state, tx) => {
    access.require_treasurer(state, tx.user_id)
    state.terms = Terms { hold_percent: body.hold_percent, guarantee_days: body.guarantee_days }
    http.json_of(200, body)
  })
}
