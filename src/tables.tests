import ./samples { approval, requirement, run, target }

test "a row cites each run, and the approval that it needed" {
  shown: List<Evidence> = [
    Evidence { pass: run(:passed, 1), approval: none },
    Evidence { pass: run(:passed, 2, "P2", revision: 2), approval: approval(2, 3) },
  ]
  row = Row { requirement: requirement("R1", ["a", "b", "a"]), evidence: shown, gaps: [] }
  citations = """
    run passed-1 of P1 passed at 1971-01-02T00:00:00Z against revision 3 on CFG-B
    run passed-2 of P2 passed at 1971-01-03T00:00:00Z against revision 2 on CFG-B, approved by Ines Roy in AP-1
    """
  expect evidence_table([row]).rows
    == [["R1", "satisfied", "3", "R1 shall hold.", "a\nb", citations]]
}

test "each gap has a line of its own" {
  gaps: List<Gap> = [
    :no_test,
    :no_pass("P1"),
    :rejected_pass(run(:passed, 1, revision: 2), :older_wording),
    :rejected_pass(run(:passed, 1, hardware: "CFG-A"), :other_hardware),
    :rejected_pass(run(:passed, 1, hardware: none), :unrecorded_hardware),
    :rejected_pass(run(:passed, 1, revision: 4), :newer_wording),
    :rejected_pass(run(:passed, 1, revision: none), :unrecorded_wording),
    :rejected_pass(run(:passed, 101), :future_date),
    :failure(run(:failed, 1, revision: none, hardware: none), none, none),
    :failure(run(:failed, 1), none, :against_older_wording(run(:passed, 2, revision: 2))),
    :unknown_procedure("P9"),
    :missing_child("R9"),
    :circular,
    :unsatisfied_child("R2"),
  ]
  row = Row { requirement: requirement("R1"), evidence: [], gaps }
  expect evidence_table([row]).rows[0][1] == "not satisfied"
  expect gaps_table([row], target()).rows.map(cells => cells.join(" | ")).join("\n") == """
    R1 | missing | it links no procedure and has no children
    R1 | missing | P1 has no pass on record for this requirement
    R1 | outdated | run passed-1 of P1 passed at 1971-01-02T00:00:00Z against revision 2 on CFG-B, but no approval carries that wording over to this edition
    R1 | wrong hardware | run passed-1 of P1 passed at 1971-01-02T00:00:00Z against revision 3 on CFG-A, but that isn't the hardware being certified
    R1 | wrong hardware | run passed-1 of P1 passed at 1971-01-02T00:00:00Z against revision 3 on unrecorded hardware, but a pass has to record its hardware
    R1 | wrong wording | run passed-1 of P1 passed at 1971-01-02T00:00:00Z against revision 4 on CFG-B, but that wording is newer than this edition's
    R1 | wrong wording | run passed-1 of P1 passed at 1971-01-02T00:00:00Z against unrecorded wording on CFG-B, but a pass has to record its wording
    R1 | misdated | run passed-101 of P1 passed at 1971-04-12T00:00:00Z against revision 3 on CFG-B, but that's later than this report
    R1 | failed | run failed-1 of P1 failed at 1971-01-02T00:00:00Z against unrecorded wording on unrecorded hardware, and no later pass of P1 counts
    R1 | failed | run failed-1 of P1 failed at 1971-01-02T00:00:00Z against revision 3 on CFG-B, and run passed-2 of P1 passed at 1971-01-03T00:00:00Z against revision 2 on CFG-B, but that's older wording
    R1 | broken link | P9 isn't on the test server
    R1 | broken link | its child R9 isn't in this edition
    R1 | broken link | its breakdown leads back to itself
    R1 | child | its child R2 isn't satisfied
    """
}
