// Refuses a mistyped filter, whose answer would look like a true one.
import error
import format
import url
import server/http { Request }
import ./access
import ./state { database }

pub const parameters_of<T: http.Query>: List<Str> = format.names_of<T, http.InQuery>()

// The library ignores a parameter that none of a route's inputs has.
pub fn require_only(request: Request, names: [Str]) {
  query = request.target().cut('?').1 else return
  for param in url.parse_query(query) {
    if not names.has(param.name) {
      fail error.with_field(error.bad_request("isn't a parameter of this route"), param.name)
    }
  }
}

pub fn require_recorded(user_id: Str, fixture: Text?, contractor: Text?) {
  state = database.state()
  if not access.viewer(state, user_id).is_told_of_unknown_ids() { return }
  if fixture is some(id) {
    _ = error.check_field("fixture", state.fixtures.get(id), "isn't recorded")
  }

  if contractor is some(id) {
    _ = error.check_field("contractor", database.members().get(id), "is no account's id")
  }
}
