// Who may do and see what. Roles are read afresh in each read and each change, so removing one
// takes effect at once.
import error
import ./building { Fixture }
import ./state { Role, State }

// Someone who is on the board.
pub check Viewer { id: Text, role: Role }

pub fn viewer(state: State, id: Str) -> Viewer {
  role = state.roles.get(id)
    else fail error.forbidden("ask the treasurer to let you in", code: "not_admitted")
  Viewer { id, role }
}

pub fn require_treasurer(state: State, id: Str) {
  if viewer(state, id).role is not :treasurer {
    fail error.forbidden("only the treasurer may do that", code: "not_treasurer")
  }
}

pub fn Viewer.sees_fixture(self, fixture: Fixture) -> Bool {
  match @role {
    :treasurer | :contractor => true
    :resident(home) => fixture.apartments.has(home.apartment)
  }
}
