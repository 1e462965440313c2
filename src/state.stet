// The stored data, and the rules that every change to it has to pass.
import json { Json }
import server/saved_state { Tx }
import server/store
import ./building { Apartment, Fixture }
import ./job { Complaint, Job, Terms }

pub type Role = treasurer | contractor | resident(Home)
pub data Home { apartment: Apartment }
pub Home is Json
pub Role is Json { tag = :member("role") }

pub data JobIndexes { unfinished: store.Index<(Text, Text)> }

pub JobIndexes is store.Indexes<Text, Job> {
  fn add_keys(edit self, _id: Text, job: Job) {
    // The store refuses a second unfinished job for one fault.
    if not job.is_finished() { @unfinished.add_unique(job.fault.key()) }
  }
}

pub type State {
  pub terms: Terms = Terms { hold_percent: 20, guarantee_days: 180 },

  // By member id. Anyone can sign up, but only those who have a role are on the board.
  pub roles: store.Table<Text, Role> = store.Table(),
  pub fixtures: store.Table<Text, Fixture> = store.Table(),
  pub jobs: store.Table<Text, Job, store.InMemory, JobIndexes> = store.Table(),

  // By job and apartment.
  pub complaints: store.Table<(Text, Text), Complaint> = store.Table(),
}

pub State is store.Tables

pub const database = saved_state.Database<State>.new()

// The account library's role for a treasurer who is named in the server's settings. It only lets
// her appoint herself as her account is made. From then on, `State.roles` decides.
pub const founder = 1

pub State is saved_state.Stored {
  keeps_members = true

  fn rules(before: State, after: State, edit tx: Tx) {
    State { terms, roles, fixtures, jobs, complaints: _ } = after
    by_treasurer = before.roles.get(tx.user_id) is some(:treasurer)

    appointed = roles.all_changes(before.roles, (id, _, _) => {
      if id == tx.user_id { tx.role == founder and tx.caller_id == "" } else { by_treasurer }
    })

    tx.guard_rule("only a treasurer changes roles, and never her own", appointed)

    recorded = fixtures.all_changes(before.fixtures, (_, _, _) => by_treasurer)
    tx.guard_rule("only a treasurer records fixtures", recorded)

    final = jobs.all_old_rows(before.jobs, job => not job.is_finished())
    tx.guard_rule("a finished job never changes", final)

    tx.guard_rule("only a treasurer sets the terms", by_treasurer or terms == before.terms)

    approved = jobs.all_changes(
      before.jobs,
      (_, _, job) => by_treasurer or job?.stage is not some(:approved(_)),
    )
    tx.guard_rule("only a treasurer approves a fee", approved)
  }
}
