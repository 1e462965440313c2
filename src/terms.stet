// The routes for the society's terms, which apply to jobs that are claimed from then on.
import error
import json { Json }
import server/http { Request, Response, SignedIn }
import server/verbs { Verbs }
import ./access
import ./job { GuaranteeDays, Terms, TrialDays }
import ./money { HoldPercent }
import ./state { database }

pub fn add_routes(edit router: http.Router<Text>) {
  router.read("GET /terms", show)
  router.write("PUT /terms", set)
}

data TermsView is Json { hold_percent: Int, guarantee_days: Int, trial_days: Int }

fn terms_view(terms: Terms) -> TermsView {
  Terms { hold_percent, guarantee_days, trial_days } = terms
  TermsView { hold_percent, guarantee_days, trial_days }
}

fn show(caller: SignedIn<Text>) -> TermsView {
  state = database.state()
  _ = access.viewer(state, caller.id)
  terms_view(state.terms)
}

data NewTerms is Json {
  hold_percent: HoldPercent,
  guarantee_days: GuaranteeDays,
  trial_days: TrialDays?,
}

fn set(caller: SignedIn<Text>, request: Request, new: NewTerms) -> Response {
  database.write(request, caller, (state, tx) => {
    access.require_treasurer(state, tx.user_id)
    trial_days = new.trial_days else state.terms.trial_days
    if trial_days > new.guarantee_days {
      fail error.bad_request("trial_days can't be more than guarantee_days")
    }

    state.terms = Terms {
      hold_percent: new.hold_percent,
      guarantee_days: new.guarantee_days,
      trial_days,
    }

    http.json_of(200, terms_view(state.terms))
  })
}
