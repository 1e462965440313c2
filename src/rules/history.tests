import ../job { Kind }

// No history leads to such a board, where the refusal isn't by the failed repair's contractor.
fn society_refused_by(contractor: Str) -> State {
  var state = society()
  kind = Kind.replacement("failed", refusal_by(contractor, contractor))
  expect state.jobs.update("replacement", job => job.kind = kind)
  state
}

test "whoever refused pays for the replacement, and isn't paid for it" {
  rule = "whoever refused pays for the replacement, and isn't paid for it"
  expect broken_from(society_refused_by("tara"), "salim", state => {
    forfeit(edit state, "failed", 1000)
    forfeit(edit state, "repaired", 500)
    report_job(edit state, "replacement", repair_for(salims_quote, 1500, "wall"))
  }) == rule

  var before = society_refused_by("salim")
  for id in ["failed", "repaired"] { forfeit(edit before, id, 1000) }
  expect broken_by_fixing(before, "replacement", salims_quote, "wall") == rule
}

test "only its own contractor adds to a guarantee" {
  // No history leads to such a board, where Tara was sent back to Ravi's repair.
  var before = society()
  expect before.repairs.update("tara's", repair => repair.contractor = "ravi")
  expect broken_by_visit(before, "sink", ["sink"]) == "only its own contractor adds to a guarantee"
}
