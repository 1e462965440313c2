// The routes that show where the money is, and the task that releases it.
import json { Json }
import server/http { Request, SignedIn }
import server/jobs
import server/saved_state { Tx }
import server/verbs { Verbs }
import ./access { Viewer }
import ./board
import ./building { Symptom }
import ./filters
import ./money { Payment }
import ./pages { Page, Wanted }
import ./repair { Repair }
import ./state { database, State }

pub fn add_routes(edit router: http.Router<Text>) {
  router.read("GET /repairs", list)
  router.read("GET /totals", show_totals)
  router.background(
    () => jobs.when_due(database, state => state.repairs.times(it => it.release), release)
  )
}

fn release(edit state: State, edit tx: Tx, id: Str) { board.release_if_due(edit state, id, tx.now) }

data Amounts {
  fee: Int,
  released: Int,
  held: Int,
  forfeited: Int,
  recovered: Int,
  paid_by_society: Int,
}

fn amounts(payment: Payment) -> Amounts {
  claim result.fee == result.released + result.held + result.forfeited
  claim result.fee == result.recovered + result.paid_by_society
  claim (result.released, result.held) == (payment.released, payment.held)
  claim (result.forfeited, result.recovered) == (payment.forfeited, payment.recovered)

  Payment { fee, released, held, forfeited, recovered } = payment
  Amounts { fee, released, held, forfeited, recovered, paid_by_society: payment.paid_by_society() }
}

data RepairView is Json {
  id: Text,
  contractor: Text,
  fixture: Text,
  symptom: Symptom,
  fixed_fixture: Text,
  inherited_fixtures: List<Text>,
  added_fixtures: List<Text>,
  fixed_at: Moment,
  guarantee_ends: Moment,
  trial_ends: Moment?,
  failed_visits: Int,
  open_return: Text?,
  money: Amounts,
}

fn repair_view(id: Str, repair: Repair) -> RepairView {
  RepairView {
    id,
    contractor: repair.contractor,
    fixture: repair.fault.fixture,
    symptom: repair.fault.symptom,
    fixed_fixture: repair.fixed_fixture,
    inherited_fixtures: repair.inherited_fixtures,
    added_fixtures: repair.added_fixtures,
    fixed_at: repair.fixed_at,
    guarantee_ends: repair.guarantee_ends,
    trial_ends: repair.trial?.ends,
    failed_visits: repair.failed_visits(),
    open_return: repair.open_return,
    money: amounts(repair.payment),
  }
}

data RepairFilter is http.Query { fixture: Text?, contractor: Text? }

const list_parameters = filters.parameters_of<RepairFilter> + filters.parameters_of<Wanted>

fn is_shown(repair: Repair, viewer: Viewer, filter: RepairFilter) -> Bool {
  viewer.speaks_for(repair.contractor)
    and (filter.contractor is none or filter.contractor == repair.contractor)
    and (filter.fixture is not some(fixture) or repair.has_fixture(fixture))
}

fn list(
  caller: SignedIn<Text>,
  request: Request,
  filter: RepairFilter,
  wanted: Wanted,
) -> Page<RepairView> {
  filters.require_only(request, list_parameters)
  filters.require_recorded(caller.id, filter.fixture, filter.contractor)
  database.read(request, state => page_for(state, caller.id, filter, wanted))
}

fn page_for(state: State, user_id: Str, filter: RepairFilter, wanted: Wanted) -> Page<RepairView> {
  // Anyone but a treasurer is shown only their own repairs.
  claim if succeeds and state.roles.row(user_id) is not some(:treasurer) {
    every item in result.items {
      state.repairs.row(item.id) is some(repair)
        and repair.contractor == user_id
        and item == repair_view(item.id, repair)
    }
  }

  viewer = access.viewer(state, user_id)
  rows = state.repairs.all().reversed()
  pages.of(rows.page<RepairView>(wanted.from, wanted.limit, (id, repair) => {
    if is_shown(repair, viewer, filter) { repair_view(id, repair) } else { none }
  }))
}

data Totals is Json { repairs: Int, money: Amounts }

fn total(payments: [Payment]) -> Amounts {
  claim result.fee == result.released + result.held + result.forfeited
  claim result.fee == result.recovered + result.paid_by_society
  claim result.released == payments.sum(payment => Int(payment.released))
  claim result.held == payments.sum(payment => Int(payment.held))
  claim result.forfeited == payments.sum(payment => Int(payment.forfeited))
  claim result.recovered == payments.sum(payment => Int(payment.recovered))

  fee = payments.sum(payment => Int(payment.fee))
  recovered = payments.sum(payment => Int(payment.recovered))
  Amounts {
    fee,
    released: payments.sum(payment => Int(payment.released)),
    held: payments.sum(payment => Int(payment.held)),
    forfeited: payments.sum(payment => Int(payment.forfeited)),
    recovered,
    paid_by_society: fee - recovered,
  }
}

fn show_totals(caller: SignedIn<Text>, request: Request, filter: RepairFilter) -> Totals {
  filters.require_only(request, filters.parameters_of<RepairFilter>)
  filters.require_recorded(caller.id, filter.fixture, filter.contractor)
  database.read(request, state => {
    payments = payments_for(state, caller.id, filter)
    Totals { repairs: payments.size, money: total(payments) }
  })
}

fn payments_for(state: State, user_id: Str, filter: RepairFilter) -> List<Payment> {
  // Anyone but a treasurer has only their own money added up.
  claim if succeeds and state.roles.row(user_id) is not some(:treasurer) {
    every payment in result { is_payment_to(state, user_id, payment) }
  }

  viewer = access.viewer(state, user_id)
  var payments = List<Payment>()
  for row in state.repairs.all() {
    repair = row.value()
    if is_shown(repair, viewer, filter) { payments.push(repair.payment) }
  }

  payments
}

spec fn is_payment_to(state: State, contractor: Str, payment: Payment) -> Bool {
  any id: Text {
    state.repairs.row(id) is some(repair)
      and repair.contractor == contractor
      and repair.payment == payment
  }
}
