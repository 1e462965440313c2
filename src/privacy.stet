// Proves that a contractor's money makes no difference to what an outsider is told about a job.
// Nothing calls this code. Each function makes a reply, changes the money, and makes the reply
// again. The claims on the replies that do show money are in src/ledger.stet.
import error
import ./access
import ./job { Job, Quote }
import ./job_routes
import ./money { Payment }
import ./repair { Repair }
import ./state { State }

// This doesn't call src/access.stet, or a mistake there would change the rule along with the code.
fn is_outsider(state: State, user_id: Str, contractor: Str) -> Bool {
  user_id != contractor and state.roles.get(user_id) is not some(:treasurer)
}

type Outcome<T> = replied(T) | refused(error.Error)

fn outcome<T>(reply: fn() -> T fails error.Error) -> Outcome<T> {
  :replied(reply() catch refusal { return :refused(refusal) })
}

// The job with another fee and other terms, or none if it has no quote that's hidden from the user.
fn requoted(state: State, user_id: Str, job: Job, other: Quote) -> Job? {
  if not is_outsider(state, user_id, other.contractor) { return none }
  match job.stage {
    :claimed(quote) if quote.contractor == other.contractor => Job { ..job, stage: :claimed(other) }
    :approved(quote) if quote.contractor == other.contractor => Job {
      ..job,
      stage: :approved(other),
    }
    else => none
  }
}

// This is the reply to GET /jobs/:id, and to each step of a job.
pub fn quote_changes_no_job(
  edit state: State,
  user_id: Str,
  asked_id: Str,
  id: Str,
  other: Quote,
) -> ProofOnly<Bool> fails nothing {
  claim result

  job = state.jobs.get(id) else return proof_only(true)
  changed = requoted(state, user_id, job, other) else return proof_only(true)
  before = outcome(() => job_routes.reply(state, user_id, asked_id))
  state.jobs.put(id, changed)
  after = outcome(() => job_routes.reply(state, user_id, asked_id))
  proof_only(identical(before, after))
}

// That covers whether GET /jobs lists the job, under any filter, and how.
pub fn quote_changes_no_listing(
  state: State,
  user_id: Str,
  filter: job_routes.JobFilter,
  id: Str,
  job: Job,
  other: Quote,
) -> Bool fails nothing {
  claim result

  viewer = access.viewer(state, user_id) catch _ { return true }
  changed = requoted(state, user_id, job, other) else return true
  job_routes.listed(state, viewer, filter, id, job)
    == job_routes.listed(state, viewer, filter, id, changed)
}

// Here nobody is let off, since no reply about a job shows what was released, held or forfeited.
pub fn payment_changes_no_job(
  edit state: State,
  user_id: Str,
  asked_id: Str,
  id: Str,
  payment: Payment,
) -> ProofOnly<Bool> fails nothing {
  claim result

  repair = state.repairs.get(id) else return proof_only(true)
  before = outcome(() => job_routes.reply(state, user_id, asked_id))
  state.repairs.put(id, Repair { ..repair, payment })
  after = outcome(() => job_routes.reply(state, user_id, asked_id))
  proof_only(identical(before, after))
}

pub fn payment_changes_no_listing(
  edit state: State,
  user_id: Str,
  filter: job_routes.JobFilter,
  job_id: Str,
  job: Job,
  id: Str,
  payment: Payment,
) -> Bool fails nothing {
  claim result

  viewer = access.viewer(state, user_id) catch _ { return true }
  repair = state.repairs.get(id) else return true
  before = job_routes.listed(state, viewer, filter, job_id, job)
  state.repairs.put(id, Repair { ..repair, payment })
  before == job_routes.listed(state, viewer, filter, job_id, job)
}
