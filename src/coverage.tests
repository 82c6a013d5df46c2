import ./samples { approval, dossier, run, target }

fn objection_to(pass: Run, approvals: List<Approval> = []) -> Objection? {
  objection(dossier(approvals: approvals), pass, target())
}

fn applies(failure: Run, approvals: List<Approval> = []) -> Bool {
  is_applicable_failure(dossier(approvals: approvals), failure, target())
}

test "only a pass counts, and only a failure applies" {
  outcome = each(records.Outcome.all)
  expect is_valid_pass(dossier(), run(outcome, 1), target()) == (outcome is :passed)
  expect applies(run(outcome, 1)) == (outcome is :failed)
}

test "a pass has to record the right hardware and wording" {
  expect objection_to(run(:passed, 1, hardware: "CFG-A")) == :other_hardware
  expect objection_to(run(:passed, 1, hardware: none)) == :unrecorded_hardware
  expect objection_to(run(:passed, 1, revision: 2)) == :older_wording
  expect objection_to(run(:passed, 1, revision: none)) == :unrecorded_wording
  expect objection_to(run(:passed, 1, revision: 4), [approval(4, 3)]) == :newer_wording
}

test "an approval has to lead from the tested wording straight to the edition's" {
  pass = run(:passed, 1, revision: 1)
  expect objection_to(pass, [approval(1, 3)]) is none
  expect objection_to(pass, [approval(1, 2), approval(2, 3)]) == :older_wording
  expect objection_to(pass, [approval(0, 3), approval(1, 4)]) == :older_wording
}

test "an approval doesn't excuse the wrong hardware" {
  pass = run(:passed, 1, revision: 2, hardware: "CFG-A")
  expect objection_to(pass, [approval(2, 3)]) == :other_hardware
}

test "a date in the future stops a pass, but not a failure" {
  expect objection_to(run(:passed, 100)) is none
  expect objection_to(run(:passed, 101)) == :future_date
  expect applies(run(:failed, 60_000))
}

test "a failure applies unless it records other hardware or wording" {
  expect applies(run(:failed, 1, revision: none, hardware: none))
  expect not applies(run(:failed, 1, hardware: "CFG-A"))
  expect not applies(run(:failed, 1, revision: each(2, 4)))
}

test "an approval brings in failures from the approved wording up to the edition's" {
  revision = each(0..5)
  expect applies(run(:failed, 1, revision: revision), [approval(1, 3)]) == (1 <= revision <= 3)
}
