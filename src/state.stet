// The stored data, and the rules that every change to it has to pass.
import json { Json }
import server/saved_state { Tx }
import server/store
import ./building { Apartment, Fixture }

pub type Role = treasurer | contractor | resident(Home)
pub data Home { apartment: Apartment }
pub Home is Json
pub Role is Json { tag = :member("role") }

pub type State {
  // By member id. Anyone can sign up, but only those who have a role are on the board.
  pub roles: store.Table<Text, Role> = store.Table(),
  pub fixtures: store.Table<Text, Fixture> = store.Table(),
}

pub State is store.Tables

pub const database = saved_state.Database<State>.new()

// The account library's role for a treasurer who is named in the server's settings. It only lets
// her appoint herself as her account is made. From then on, `State.roles` decides.
pub const founder = 1

pub State is saved_state.Stored {
  keeps_members = true

  fn rules(before: State, after: State, edit tx: Tx) {
    State { roles, fixtures } = after
    by_treasurer = before.roles.get(tx.user_id) is some(:treasurer)

    appointed = roles.all_changes(before.roles, (id, _, _) => {
      if id == tx.user_id { tx.role == founder and tx.caller_id == "" } else { by_treasurer }
    })

    tx.guard_rule("only a treasurer changes roles, and never her own", appointed)

    recorded = fixtures.all_changes(before.fixtures, (_, _, _) => by_treasurer)
    tx.guard_rule("only a treasurer records fixtures", recorded)
  }
}
