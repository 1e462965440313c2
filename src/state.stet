// The stored data, and the rules that every change to it has to pass. Each file of rules begins by
// listing them, and then has a function for each.
part queries, rules/changes
part rules/people, rules/jobs, rules/fees, rules/coverage, rules/returns
part rules/trials, rules/forfeits, rules/history

import json { Json }
import server/saved_state { Tx }
import server/store
import ./building { Apartment, Fault, Fixture }
import ./job { Complaint, Job, Report, Terms }
import ./repair { net_forfeit, Repair, Trial }

pub type Role = treasurer | contractor | resident(Home)
pub data Home { apartment: Apartment }
pub Home is Json
pub Role is Json { tag = :member("role") }

pub data JobIndexes { unfinished: store.Index<(Text, Text)>, reported_for: store.Index<Text> }

pub JobIndexes is store.Indexes<Text, Job> {
  fn add_keys(edit self, _id: Text, job: Job) {
    // The store refuses a second unfinished job for one fault.
    if not job.is_finished() { @unfinished.add_unique(job.fault.key()) }
    if job.stage is :fixed(_) and job.failed_repair() is some(id) { @reported_for.add(id) }
  }
}

pub data RepairIndexes {
  fault: store.Index<(Text, Text)>,
  held_from: store.Index<Text>,
  release: store.Due,
}

pub RepairIndexes is store.Indexes<Text, Repair> {
  fn add_keys(edit self, _id: Text, repair: Repair) {
    claim every key: (Text, Text) {
      @fault.has(key)
        == ((old @fault).has(key)
          or (repair.has_fixture(key.0) and key.1 == repair.fault.symptom.name))
    }

    claim every contractor: Text {
      @held_from.has(contractor)
        == ((old @held_from).has(contractor)
          or (contractor == repair.contractor and repair.payment.held > 0))
    }

    fixtures = repair.fixtures()
    for done, fixture in fixtures {
      invariant every key: (Text, Text) {
        @fault.has(key)
          == ((old @fault).has(key)
            or (fixtures[..done].has(key.0) and key.1 == repair.fault.symptom.name))
      }

      @fault.add(Fault { ..repair.fault, fixture }.key())
    }

    if repair.payment.held > 0 { @held_from.add(repair.contractor) }
    @release.add(repair.pass_due() else repair.release_due())
  }
}

pub type State {
  pub terms: Terms = Terms { hold_percent: 20, guarantee_days: 180 },

  // By member id. Anyone can sign up, but only those who have a role are on the board.
  pub roles: store.Table<Text, Role> = store.Table(),
  pub fixtures: store.Table<Text, Fixture> = store.Table(),
  pub jobs: store.Table<Text, Job, store.InMemory, JobIndexes> = store.Table(),

  // By job and apartment.
  pub complaints: store.Table<(Text, Text), Complaint> = store.Table(),

  // By the id of the job that made the repair.
  pub repairs: store.Table<Text, Repair, store.InMemory, RepairIndexes> = store.Table(),
}

pub State is store.Tables

pub const database = saved_state.Database<State>.new()

pub State is saved_state.Stored {
  keeps_members = true

  fn rules(before: State, after: State, edit tx: Tx) {
    // A new table has to be listed here, as a reminder to give it rules.
    State { terms: _, roles: _, fixtures: _, jobs: _, complaints: _, repairs: _ } = after

    check_people(before, after, edit tx)
    check_jobs(before, after, edit tx)
    check_fees(before, after, edit tx)
    check_coverage(before, after, edit tx)
    check_returns(before, after, edit tx)
    check_trials(before, after, edit tx)
    check_forfeits(before, after, edit tx)
    check_history(before, after, edit tx)

    // This has to stay here. Only a function with a `proved require` of its own passes those of the
    // lists above on to each route, where they can be proved.
    if not tx.skips_proof {
      proved require if before.is_sound() { after.is_sound() }
    }
  }
}
