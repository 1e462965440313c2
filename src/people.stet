// The routes by which the treasurer says who is on the board.
import error
import json { Json }
import server/http { Request, Response, SignedIn }
import server/members
import server/saved_state { Tx }
import server/verbs { Verbs }
import ./access
import ./pages { Page, Wanted }
import ./state { database, founder, is_founding, Role, State }

pub fn add_routes(edit router: http.Router<Text>) {
  // allow(mass-assignment): the treasurer chooses the whole of a role
  router.write("PUT /people/:id/role", set_role)
  router.write("DELETE /people/:id/role", remove_role)
  router.read("GET /people", list)
  router.read("GET /me", show_self)
}

// Does nothing if her account was made at an earlier start.
pub fn add_treasurer_from_settings() {
  members.add_admin_from_env_with(
    "TREASURER_NAME",
    "TREASURER_PASSWORD",
    database,
    founder,
    (draft, _) => appoint_founder(edit draft.state, draft.tx),
  )
}

fn appoint_founder(edit state: State, tx: Tx) {
  if not is_founding(tx) {
    panic("the account library makes this change as the founder's own")
  }

  state.roles.insert(tx.user_id, :treasurer)
}

fn set_role(caller: SignedIn<Text>, request: Request, id: Str, role: Role) -> Response {
  database.write(request, caller, (state, tx) => change_role(edit state, edit tx, id, role))
}

fn remove_role(caller: SignedIn<Text>, request: Request, id: Str) -> Response {
  database.write(request, caller, (state, tx) => change_role(edit state, edit tx, id, none))
}

fn change_role(edit state: State, edit tx: Tx, id: Str, role: Role?) -> Response {
  access.require_treasurer(state, tx.user_id)
  _ = error.found(tx.members.get(id))

  // This way the society always has a treasurer.
  if id == tx.user_id {
    fail error.conflict("you can't change your own role", code: "own_role")
  }

  if role is some(given) { state.roles.put(id, given) } else { state.roles.remove(id) }
  tx.withhold_stored_responses(id)
  http.empty(204)
}

data Person { id: Text, name: Text, admitted_as: Role? }
Person is Json { writes_null = true }

fn person(state: State, member: members.Member) -> Person {
  Person { id: member.id, name: member.name, admitted_as: state.roles.get(member.id) }
}

fn list(caller: SignedIn<Text>, request: Request, wanted: Wanted) -> Page<Person> {
  accounts = database.members()
  database.read(request, state => {
    access.require_treasurer(state, caller.id)
    page = accounts.list(wanted.from, wanted.limit)
    Page { items: page.items.map(member => person(state, member)), next: page.next }
  })
}

fn show_self(caller: SignedIn<Text>) -> Person {
  person(database.state(), error.found(database.members().get(caller.id)))
}
