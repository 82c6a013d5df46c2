import ./samples { approval, crediting, dossier, run, similarity, target }

fn objection_to(pass: Run, approvals: List<Approval> = []) -> Objection? {
  objection(dossier(approvals: approvals), pass, target())
}

fn applies(failure: Run, approvals: List<Approval> = []) -> Bool {
  is_applicable_failure(dossier(approvals: approvals), failure, target())
}

test "only a pass counts, and only a failure applies" {
  outcome = each(records.Outcome.all)
  expect is_valid_pass(dossier(), run(outcome, 1), target()) == (outcome is :passed)
  expect applies(run(outcome, 1)) == (outcome is :failed)
}

test "a pass has to record the right hardware and wording" {
  expect objection_to(run(:passed, 1, hardware: "CFG-A")) == :other_hardware
  expect objection_to(run(:passed, 1, hardware: none)) == :unrecorded_hardware
  expect objection_to(run(:passed, 1, revision: 2)) == :older_wording
  expect objection_to(run(:passed, 1, revision: none)) == :unrecorded_wording
  expect objection_to(run(:passed, 1, revision: 4), [approval(4, 3)]) == :newer_wording
}

test "an approval has to lead from the tested wording straight to the edition's" {
  pass = run(:passed, 1, revision: 1)
  expect objection_to(pass, [approval(1, 3)]) is none
  expect objection_to(pass, [approval(1, 2), approval(2, 3)]) == :older_wording
  expect objection_to(pass, [approval(0, 3), approval(1, 4)]) == :older_wording
}

test "an approval doesn't excuse the wrong hardware" {
  pass = run(:passed, 1, revision: 2, hardware: "CFG-A")
  expect objection_to(pass, [approval(2, 3)]) == :other_hardware
}

test "a date in the future stops a pass, but not a failure" {
  expect objection_to(run(:passed, 100)) is none
  expect objection_to(run(:passed, 101)) == :future_date
  expect applies(run(:failed, 60_000))
}

test "a failure applies unless it records other hardware or wording" {
  expect applies(run(:failed, 1, revision: none, hardware: none))
  expect not applies(run(:failed, 1, hardware: "CFG-A"))
  expect not applies(run(:failed, 1, revision: each(2, 4)))
}

test "an approval brings in failures from the approved wording up to the edition's" {
  revision = each(0..5)
  expect applies(run(:failed, 1, revision: revision), [approval(1, 3)]) == (1 <= revision <= 3)
}

test "a failure on credited hardware applies however it's spelled, but only with the option" {
  subject = dossier(similarities: [similarity()])
  failure = run(:failed, 1, hardware: each("CFG-A", "cfg a"))
  expect is_applicable_failure(subject, failure, crediting())
  expect not is_applicable_failure(subject, failure, target())
  expect not is_applicable_failure(subject, Run { ..failure, revision: 2 }, crediting())
  expect not is_applicable_failure(subject, Run { ..failure, hardware: "CFG.A" }, crediting())
}

test "a failure is brought in by the first statement from its hardware to exactly the chosen one" {
  subject = dossier(similarities: [
    similarity("S1", to: "cfg-b"),
    similarity("S2", from: "CFG-B", to: "CFG-A"),
    similarity("S3", from: "cfg-b"),
    similarity("S4", from: "cfg_a"),
    similarity("S5"),
  ])
  expect statement_for_failure(subject, run(:failed, 1, hardware: "CFG-A"), crediting())?.id == "S4"

  // These apply with no statement, so none is named.
  failure = run(:failed, 1, hardware: each(some("CFG-B"), some("cfg-b"), none))
  expect statement_for_failure(subject, failure, crediting()) is none
}

test "a pass on credited hardware is judged as one on the chosen hardware is" {
  subject = dossier(approvals: [approval(1, 3)], similarities: [similarity()])
  pass = run(:passed, each(100, 101), revision: each(none, some(1), some(2), some(3), some(4)))
  credited = Run { ..pass, hardware: "CFG-A" }
  expect objection(subject, credited, crediting()) == objection(subject, pass, target())
  expect objection(subject, credited, target()) == :other_hardware
}
