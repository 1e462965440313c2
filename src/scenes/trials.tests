// Trials, and the confirmations that pass them early.
import tasks
import server/scenarios { day, kill, move_clock, start, wait }
import ../main { with_server }
import ./scene {
  Society, cancel, complain, confirm, confirm_for, conflict_in, job_from, refuse, report, set_terms,
  society, society_after, with_trial,
}

with scenarios

test "the whole fee is held until the trial's time is up, even across a restart" {
  with_trial((first, repair) => {
    expect first.fee_parts(repair) == (0, 5000, 0) and first.trial_ends(repair) == 14
    expect first.failed_visits(repair) == 0
    expect society_after(day * 14 - 1m).fee_parts(repair) == (0, 5000, 0)
    kill()
    move_clock(1m)
    start([])
    people = society_after(0s)
    expect people.fee_parts(repair) == (4000, 1000, 0)
    visit = complain(people.asha, "wall")
    expect visit.text_at("job.kind") == "return_visit"
    expect people.fee_parts(repair) == (4000, 1000, 0) and people.trial_ends(repair) is none

    expect report(people.ravi, visit.text_at("job.id")).status() == 200
    expect people.trial_ends(repair) == 28 and people.guarantee_ends(repair) == 180
    expect society_after(day * 166 - 5m).fee_parts(repair) == (4000, 1000, 0)
    expect society_after(5m).fee_parts(repair) == (5000, 0, 0)
  })
}

test "a failed trial's money pays for the replacement, and the rest waits for the guarantee's end" {
  with_trial((_, repair) => {
    var people = society_after(day)
    replacement = job_from(people.asha, "wall")
    expect conflict_in(confirm(people.asha, repair)) == "not_on_trial"
    expect refuse(people.ravi.client, replacement).status() == 200
    people = society_after(day * 19)
    expect people.fee_parts(repair) == (0, 5000, 0) and people.trial_ends(repair) == 14
    people.have_fixed(replacement, people.salim, 3000)
    expect people.fee_sources(replacement) == (3000, 0)
    expect people.fee_parts(repair) == (0, 2000, 3000) and people.trial_ends(repair) is none
    expect people.fee_parts(replacement) == (0, 3000, 0)

    expect society_after(day * 14).fee_parts(replacement) == (2400, 600, 0)
    expect society_after(day * 146 - 5m).fee_parts(repair) == (0, 2000, 3000)
    expect society_after(5m).fee_parts(repair) == (2000, 0, 3000)
  })
}

test "money that's held for another repair's trial goes toward a replacement" {
  with_trial((_, wall) => {
    var people = society_after(day * 20)
    pipe = people.repair_pipe("pipe", people.ravi, 10_000)
    people = society_after(day)
    people.have_fixed(people.refused_leak("wall", people.ravi), people.salim, 4000)
    expect people.fee_parts(wall) == (4000, 0, 1000)
    expect people.fee_parts(pipe) == (0, 7000, 3000)
    expect society_after(day * 13).fee_parts(pipe) == (5000, 2000, 3000)
  })
}

test "canceling the job that failed a trial lets it pass, even after a refusal" {
  (is_refused, days) = (each(false, true), each(1, 20))
  with_trial((first, repair) => {
    id = job_from(first.asha, "wall")
    if is_refused { expect refuse(first.ravi.client, id).status() == 200 }
    people = society_after(day * days)
    expect cancel(people.meera, id).status() == 200
    expect people.fee_parts(repair) == if days < 14 { (0, 5000, 0) } else { (4000, 1000, 0) }
    expect society_after(day * 13).fee_parts(repair) == (4000, 1000, 0)
  })
}

test "a late return visit's trial lengthens the guarantee" {
  with_trial((_, repair) => {
    visit = job_from(society_after(day * 179).asha, "wall")
    var people = society_after(day * 6)
    expect report(people.ravi, visit).status() == 200
    expect people.trial_ends(repair) == 199 and people.guarantee_ends(repair) == 199
    people = society_after(day * 5)
    expect people.fee_parts(repair) == (4000, 1000, 0)

    second = job_from(people.asha, "wall")
    expect people.failed_visits(repair) == 1
    expect report(people.ravi, second).text_at("kind") == "return_visit"
    expect people.trial_ends(repair) == 204 and people.guarantee_ends(repair) == 204
    people = society_after(day)
    for earlier in [repair, visit] {
      expect conflict_in(confirm(people.asha, earlier)) == "not_on_trial"
    }

    expect people.failed_visits(repair) == 1
    expect confirm(people.asha, second).status() == 200
    expect people.failed_visits(repair) == 1 and people.trial_ends(repair) == 204
    expect society_after(day * 13 - 1m).fee_parts(repair) == (4000, 1000, 0)
    people = society_after(1m)
    expect people.fee_parts(repair) == (5000, 0, 0) and people.failed_visits(repair) == 0
    expect people.trial_ends(repair) is none and people.guarantee_ends(repair) == 204
  })
}

test "a lengthened guarantee stays so when its trial passes early" {
  with_trial((_, repair) => {
    people = society_after(day * 179)
    expect confirm(people.asha, people.revisit_wall()).status() == 200
    expect people.trial_ends(repair) is none and people.guarantee_ends(repair) == 193
    expect society_after(day * 14 - 1m).fee_parts(repair) == (4000, 1000, 0)
    expect society_after(1m).fee_parts(repair) == (5000, 0, 0)
  })
}

test "a return visit's failed trial passes once the job that failed it is canceled" {
  with_trial((_, repair) => {
    _ = society_after(day * 3).revisit_wall()
    visit = job_from(society_after(day * 2).asha, "wall")
    people = society_after(day * 15)
    expect people.fee_parts(repair) == (0, 5000, 0) and people.trial_ends(repair) == 17
    expect people.failed_visits(repair) == 1
    expect cancel(people.meera, visit).status() == 200
    expect people.failed_visits(repair) == 0
    expect people.fee_parts(repair) == (4000, 1000, 0) and people.trial_ends(repair) is none
  })
}

test "a job that was claimed before trials were set has none" {
  with_server(() => {
    var people = society()
    repair = job_from(people.asha, "wall")
    people.hire(repair, people.ravi, 5000)
    expect set_terms(people.meera, 180, 30).status() == 200
    expect report(people.ravi, repair).status() == 200
    expect people.fee_parts(repair) == (4000, 1000, 0) and people.trial_ends(repair) is none
    expect conflict_in(confirm(people.asha, repair)) == "not_on_trial"

    people = society_after(day * 179)
    _ = people.revisit_wall()
    expect people.guarantee_ends(repair) == 193 and people.trial_ends(repair) is none
  })
}

test "a trial passes at once when every apartment that complained has confirmed" {
  with_trial((_, repair) => {
    people = society_after(day * 2)
    Society { meera, asha, ravi, .. } = people
    expect confirm(ravi.client, repair).status() == 403
    stranger = confirm_for(meera, repair, "201")
    expect stranger.status() == 422 and stranger.text_at("error") == "no_complaint"

    expect not meera.get("/jobs/{repair}/complaints").contains("confirmed_at")
    expect confirm(asha, repair).body == asha.get("/jobs/{repair}").body
    first = asha.get("/jobs/{repair}/complaints").text_at("items.0.confirmed_at")
    wait(1m)
    expect confirm(asha, repair).status() == 200
    expect asha.get("/jobs/{repair}/complaints").text_at("items.0.confirmed_at") == first
    expect people.fee_parts(repair) == (0, 5000, 0)

    kill()
    start([])
    expect confirm_for(meera, repair, "102").status() == 200
    expect people.fee_parts(repair) == (4000, 1000, 0) and people.trial_ends(repair) is none
    late = confirm(asha, repair)
    expect conflict_in(late) == "not_on_trial"
  })
}

test "one neighbour can't pass the trial that follows a failed one" {
  with_trial((first, repair) => {
    wider = `{"kind":"wall","apartments":["101","102","201"]}`
    expect first.meera.put("/fixtures/wall", wider).status() == 200
    var people = society_after(day)
    visit = job_from(people.bina, "wall")
    expect report(people.ravi, visit).status() == 200
    for _ in 0..2 {
      expect confirm(people.bina, visit).status() == 200
      expect people.bina.get("/jobs/{visit}/complaints").contains("confirmed_at")
      expect people.fee_parts(repair) == (0, 5000, 0) and people.trial_ends(repair) == 15
      kill()
      start([])
    }

    expect society_after(day * 14 - 1m).fee_parts(repair) == (0, 5000, 0)
    expect society_after(1m).fee_parts(repair) == (4000, 1000, 0)

    // This one follows a trial that passed.
    people = society_after(day * 15)
    later = job_from(people.bina, "wall")
    expect report(people.ravi, later).status() == 200 and people.trial_ends(repair) == 44
    expect confirm(people.bina, later).status() == 200 and people.trial_ends(repair) is none
  })
}

test "a confirmation's refusals come in order" {
  with_trial((Society { meera, asha, bina, ravi, salim, .. }, repair) => {
    for id in [repair, "nothing"] {
      expect confirm(salim.client, id).status() == 403
      expect confirm(bina, id).status() == 404
    }

    expect confirm(meera, repair).status() == 400
    expect confirm_for(asha, repair, "102").status() == 403
    unreported = job_from(asha, "stack")
    expect confirm(bina, unreported).text_at("error") == "no_complaint"
    expect conflict_in(confirm(asha, unreported)) == "not_on_trial"

    // The second of these homes doesn't share the wall.
    for role in [
      `{"role":"resident","apartment":"101"}`,
      `{"role":"resident","apartment":"201"}`,
      `{"role":"treasurer"}`,
    ] {
      expect meera.put("/people/{ravi.id}/role", role).status() == 204
      for reply in [confirm(ravi.client, repair), confirm_for(ravi.client, repair, "101")] {
        expect reply.status() == 403 and reply.text_at("error") == "own_report"
      }
    }
  })
}

test "a confirmation still counts after the job that failed its trial is canceled" {
  with_trial((people, repair) => {
    expect confirm(people.asha, repair).status() == 200
    expect cancel(people.meera, job_from(people.cyrus, "wall")).status() == 200
    expect people.fee_parts(repair) == (0, 5000, 0)
    expect confirm(people.cyrus, repair).status() == 200
    expect people.fee_parts(repair) == (4000, 1000, 0)
  })
}

test "when two neighbours confirm at the same time, the trial passes" {
  with_trial((people, repair) => {
    neighbours = [people.asha, people.cyrus]
    statuses =
      simulate(only: [], () => tasks.map_index(2, i => confirm(neighbours[i], repair).status()))
    expect statuses == [200, 200] and people.fee_parts(repair) == (4000, 1000, 0)
  })
}

test "when the last confirmation and a complaint come at once, the trial passes or fails, not both" {
  with_trial((people, repair) => {
    expect confirm(people.asha, repair).status() == 200
    statuses = simulate(only: [], () => tasks.map_index(2, i => {
      if i == 0 { return confirm(people.cyrus, repair).status() }
      complain(people.asha, "wall").status()
    }))

    outcome = (statuses, people.fee_parts(repair))
    expect outcome == ([200, 201], (4000, 1000, 0)) or outcome == ([409, 201], (0, 5000, 0))
  })
}

test "after two failed visits, the treasurer records a refusal without waiting" {
  with_trial((_, repair) => {
    for failed_visits in 0..2 {
      people = society_after(day * 3)
      visit = job_from(people.asha, "wall")
      expect people.failed_visits(repair) == failed_visits
      expect conflict_in(refuse(people.meera, visit)) == "too_soon"
      expect report(people.ravi, visit).status() == 200
    }

    people = society_after(day * 3)
    last = job_from(people.asha, "wall")
    expect people.meera.get("/jobs/{last}").text_at("contractor") == people.ravi.id
    expect people.failed_visits(repair) == 2
    expect refuse(people.asha, last).status() == 403
    expect refuse(people.meera, last).status() == 200
    people.have_fixed(last, people.salim, 5000)
    expect people.fee_parts(repair) == (0, 0, 5000) and people.failed_visits(repair) == 2
    expect people.meera.get("/totals").int_at("money.paid_by_society") == 5000
  })
}
