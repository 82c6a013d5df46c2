import ./records { Similarity }
import ./samples { approval, crediting, dossier, run, similarity, target }

fn assessed(subject: Dossier) -> Assessment {
  catalog: List<Id> = ["P1", "P2"]
  assess(subject, Set.of(catalog), target())
}

fn gaps_in(subject: Dossier) -> List<Gap> { assessed(subject).gaps }

test "the latest valid pass is the evidence, in whatever order the runs come" {
  runs: List<Run> = [run(:passed, 2), run(:passed, 5), run(:passed, 9, hardware: "CFG-A")]
  expect assessed(dossier(each(runs, runs.reversed())))
    == Assessment { evidence: [Evidence { pass: run(:passed, 5), approval: none }], gaps: [] }
}

test "a pass against older wording needs an approval, which is cited" {
  pass = run(:passed, 1, revision: 2)
  expect gaps_in(dossier([pass])) == [:rejected_pass(pass, :older_wording)]
  expect assessed(dossier([pass], [approval(2, 3)]))
    == Assessment { evidence: [Evidence { pass, approval: approval(2, 3) }], gaps: [] }
}

test "each pass cites the approval of its own wording, and current wording cites none" {
  approvals: List<Approval> = [
    approval(2, 4),
    approval(1, 2),
    approval(1, 3),
    approval(2, 3),
    approval(3, 3),
  ]
  (tested, cited) = each((1, some(approval(1, 3))), (2, some(approval(2, 3))), (3, none))
  pass = run(:passed, 1, revision: tested)
  expect assessed(dossier([pass], each(approvals, approvals.reversed()))).evidence
    == [Evidence { pass, approval: cited }]
}

test "a failure overrides an earlier or simultaneous pass, even an approved one" {
  pass = run(:passed, 5, revision: each(2, 3))
  failure = run(:failed, each(5, 6), revision: each(2, 3))
  expect assessed(dossier([failure, pass], [approval(2, 3)]))
    == Assessment { evidence: [], gaps: [:failure(failure, none, none)] }
}

test "a failure on other hardware, or a voided run, overrides nothing" {
  expect gaps_in(dossier([run(:passed, 1), run(:failed, 2, hardware: "CFG-A"), run(:voided, 3)]))
    .is_empty()
}

test "a failure is cleared only by a valid pass of the same procedure" {
  failure = run(:failed, 2)
  expect gaps_in(dossier([failure, run(:passed, 3)])).is_empty()

  retest = each(
    run(:passed, 3, procedure: "P2"),
    run(:passed, 3, revision: 2),
    run(:passed, 3, hardware: "CFG-A"),
    run(:passed, 60_000),
    run(:voided, 3),
  )
  expect gaps_in(dossier([run(:passed, 1), failure, retest])) == [:failure(failure, none, none)]
}

test "a gap cites the latest open failure and the latest older pass, linked or not" {
  procedure: Id = each("P1", "P2")
  failure = run(:failed, 3, procedure)
  older_pass = run(:passed, 6, procedure, revision: 1)
  runs: List<Run> = [
    run(:passed, 1),
    run(:failed, 2, procedure),
    failure,
    run(:failed, 4, procedure, revision: 2),
    run(:passed, 5, procedure, revision: 2),
    older_pass,
    run(:passed, 7, procedure, revision: 0),
    run(:passed, 8, procedure, revision: 2, hardware: "cfg-b"),
    run(:passed, 60_000, procedure, revision: 2),
  ]
  expect gaps_in(dossier(each(runs, runs.reversed()), [approval(1, 3), approval(2, 3)]))
    == [:failure(failure, none, :against_older_wording(older_pass))]
}

test "once a failure is cleared, the latest pass is cited, even if its wording is older" {
  pass = run(:passed, 3, revision: 2)
  expect assessed(dossier([run(:failed, 1), run(:passed, 2), pass], [approval(2, 3)]))
    == Assessment { evidence: [Evidence { pass, approval: approval(2, 3) }], gaps: [] }
}

test "each linked procedure needs a pass, and counts once" {
  assessment = assessed(dossier([run(:passed, 1)], procedures: ["P1", "P2", "P1", "P2"]))
  expect assessment.evidence.size == 1 and assessment.gaps == [:no_pass("P2")]
}

test "a procedure that isn't linked can fail a requirement, but can't satisfy it" {
  failure = run(:failed, 2, procedure: "P2")
  retest = run(:passed, 3, procedure: "P2")
  expect gaps_in(dossier([run(:passed, 1), failure])) == [:failure(failure, none, none)]
  expect gaps_in(dossier([run(:passed, 1), failure, retest])).is_empty()
  expect gaps_in(dossier([retest])) == [:no_pass("P1")]
}

test "a requirement with no test, or a link to nothing, has a gap" {
  expect gaps_in(dossier([run(:passed, 1)], procedures: [])) == [:no_test]
  expect gaps_in(dossier([run(:passed, 1, procedure: "P9")], procedures: ["P9"]))
    == [:unknown_procedure("P9")]
}

test "each kind of miss is nearer than the next, even if the next is later" {
  misses: List<(Run, Objection)> = [
    (run(:passed, 101), :future_date),
    (run(:passed, 102, revision: 2), :older_wording),
    (run(:passed, 103, revision: 4), :newer_wording),
    (run(:passed, 104, revision: none), :unrecorded_wording),
    (run(:passed, 105, hardware: none), :unrecorded_hardware),
    (run(:passed, 106, hardware: "CFG-A"), :other_hardware),
  ]
  for at, (pass, why) in misses {
    expect gaps_in(dossier(misses[at..].map(miss => miss.0))) == [:rejected_pass(pass, why)]
  }
}

test "a gap cites the pass that came nearest to counting" {
  nearest = run(:passed, 2, revision: 2)
  runs: List<Run> = [run(:passed, 1, revision: 2), nearest, run(:passed, 3, hardware: "CFG-A")]
  expect gaps_in(dossier(runs)) == [:rejected_pass(nearest, :older_wording)]
}

// ## With S1 from CFG-A, S2 from cfg_a and S3 from CFG-X

fn with_credit(runs: List<Run>, approvals: List<Approval> = []) -> Assessment {
  similarities: List<Similarity> = [
    similarity("S1"),
    similarity("S2", from: "cfg_a"),
    similarity("S3", from: "CFG-X"),
  ]
  catalog: List<Id> = ["P1", "P2"]
  assess(dossier(runs, approvals, similarities: similarities), Set.of(catalog), crediting())
}

test "a failure is cleared on the chosen hardware, or on credited hardware that looks like its own" {
  procedure: Id = each("P1", "P2")
  (failed_on, cleared_on) = each(
    (none, "CFG-B"),
    (some("CFG-B"), "CFG-B"),
    (some("cfg-b"), "CFG-B"),
    (some("CFG-A"), "CFG-B CFG-A cfg_a"),
    (some("cfg a"), "CFG-B CFG-A cfg_a"),
    (some("CFG-X"), "CFG-B CFG-X"),
  )
  passed_on: Id = each("CFG-B", "cfg-b", "CFG-A", "cfg_a", "cfg a", "CFG-X")
  gaps = with_credit([
    run(:passed, 1),
    run(:failed, 2, procedure, hardware: failed_on.map(name => copy name)),
    run(:passed, 3, procedure, hardware: passed_on),
  ]).gaps
  expect gaps.is_empty() == cleared_on.words().has(passed_on)
}

test "a retest that misses both conditions is said to be on other hardware" {
  failure = run(:failed, 1, hardware: "CFG-A")
  retest = run(:passed, 2, revision: 2, hardware: each("CFG-B", "cfg_a", "CFG-X"))
  named: Retest = if retest.hardware == "CFG-X" {
    :on_other_hardware(retest)
  } else {
    :against_older_wording(retest)
  }

  expect with_credit([failure, retest], [approval(2, 3)]).gaps
    == [:failure(failure, Frozen.of(similarity("S1")), named)]
}

test "one pass's wording and another's hardware don't add up to a retest" {
  failure = run(:failed, 1)
  latest = run(:passed, 3, hardware: "CFG-A")
  runs: List<Run> = [failure, run(:passed, 2, revision: 2), latest]
  expect with_credit(each(runs, runs.reversed()), [approval(2, 3)]).gaps
    == [:failure(failure, none, :on_other_hardware(latest))]
}

test "a credited pass cites the first statement from its exact name" {
  (hardware, id) = each(("CFG-A", "S1"), ("cfg_a", "S2"))
  expect with_credit([run(:passed, 1, hardware: hardware)]).evidence[0].statement?.id == id
}

test "a pass on the chosen hardware is cited unless a failure is at least as late" {
  own = run(:passed, 3)
  credited = run(:passed, 6, hardware: "CFG-A")
  failure = run(:failed, each(2, 3, 4), hardware: "CFG-A")
  runs: List<Run> = [run(:passed, 1), own, failure, run(:passed, 5, hardware: "CFG-A"), credited]
  expect with_credit(each(runs, runs.reversed())).evidence.map(shown => shown.pass)
    == [if failure.finished_at < own.finished_at { own } else { credited }]
}

// ## With S1 from CFG-A, revision 2 approved, and formal testing from day 10

fn since_day_10(runs: List<Run>) -> Assessment {
  catalog: List<Id> = ["P1", "P2"]
  subject = dossier(runs, [approval(2, 3)], similarities: [similarity()])
  assess(subject, Set.of(catalog), Target { ..crediting(), since: samples.day(10) })
}

test "no kind of dry pass is evidence, or a near miss" {
  pass = run(
    :passed,
    9,
    revision: each(none, some(1), some(2), some(3), some(4)),
    hardware: each(none, some("CFG-B"), some("CFG-A"), some("CFG-X")),
  )
  expect since_day_10([pass]) == Assessment { evidence: [], gaps: [:no_pass("P1")] }
}

test "a dry pass on the chosen hardware doesn't displace a formal one on credited hardware" {
  credited = run(:passed, 10, hardware: "CFG-A")
  expect since_day_10([run(:passed, 9), credited]).evidence.map(shown => shown.pass) == [credited]
}

test "a dry pass clears a dry failure, linked or not" {
  procedure: Id = each("P1", "P2")
  formal = run(:passed, 10, revision: 2, hardware: "CFG-A")
  assessment = since_day_10([run(:failed, 1, procedure), run(:passed, 2, procedure), formal])
  expect assessment.gaps.is_empty() and assessment.evidence.map(shown => shown.pass) == [formal]
}

test "a dry failure is left out if its procedure has no formal pass that counts" {
  dry: List<Run> = [run(:failed, 1), run(:passed, 2, revision: 2)]
  outdated = run(:passed, 10, revision: 1)
  expect since_day_10(copy dry[..each(1, 2)]).gaps == [:no_pass("P1")]
  expect since_day_10(dry + [outdated]).gaps == [:rejected_pass(outdated, :older_wording)]
}

test "a formal failure is cited as it is without the option" {
  failure = run(:failed, 10)
  expect since_day_10([run(:failed, 1), run(:passed, 9), failure]).gaps
    == [:failure(failure, none, none)]
}

test "a dry failure on credited hardware holds back a pass against older wording" {
  failure = run(:failed, 1, hardware: "CFG-A")
  pass = run(:passed, 10, revision: 2, hardware: "CFG-A")
  gap: Gap = :failure(failure, Frozen.of(similarity()), :against_older_wording(pass))
  expect since_day_10([failure, pass]) == Assessment { evidence: [], gaps: [gap] }
}
