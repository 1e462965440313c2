// Who may change what.
part of state

fn State.is_treasurer(self, id: Str) -> Bool { @roles.get(id) is some(:treasurer) }

fn roles_are_appointed(before: State, after: State, tx: Tx) -> Bool {
  after.roles.all_changes(before.roles, (id, _, _) => {
    if id != tx.user_id { return before.is_treasurer(tx.user_id) }
    tx.role == founder and tx.caller_id == ""
  })
}

fn treasurer_records_fixtures(before: State, after: State, user_id: Str) -> Bool {
  after.fixtures.all_changes(before.fixtures, (_, _, _) => before.is_treasurer(user_id))
}

fn treasurer_sets_terms(before: State, after: State, user_id: Str) -> Bool {
  after.terms == before.terms or before.is_treasurer(user_id)
}

fn treasurer_approves(before: State, after: State, user_id: Str) -> Bool {
  after.jobs.all_changes(before.jobs, (_, _, job) => {
    job?.stage is not some(:approved(_)) or before.is_treasurer(user_id)
  })
}
