// The routes by which the treasurer says who is on the board.
import error
import server/http { Request, Response, SignedIn }
import server/members
import server/verbs { Verbs }
import ./access
import ./state { database, founder, Role }

pub fn add_routes(edit router: http.Router<Text>) {
  // allow(mass-assignment): the treasurer chooses the whole of a role
  router.write("PUT /people/:id/role", set_role)
}

// Does nothing if her account was made at an earlier start.
pub fn add_treasurer_from_settings() {
  members.add_admin_from_env_with(
    "TREASURER_NAME",
    "TREASURER_PASSWORD",
    database,
    founder,
    (draft, member) => draft.state.roles.insert(member.id, :treasurer),
  )
}

fn set_role(caller: SignedIn<Text>, request: Request, id: Str, role: Role) -> Response {
  database.write(request, caller, (state, tx) => {
    access.require_treasurer(state, tx.user_id)
    _ = error.found(tx.members.get(id))

    // This way the society always has a treasurer.
    if id == tx.user_id {
      fail error.conflict("you can't change your own role", code: "own_role")
    }

    state.roles.put(id, role)
    tx.withhold_stored_responses(id)
    http.empty(204)
  })
}
