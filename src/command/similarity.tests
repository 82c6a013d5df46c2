// Credit for other hardware, with --similarity.
import server/scenarios { CommandResult, Peers, main_host, run_command }
import ../main {
  brake_unit, command, expect_credit, expect_evidence, expect_gap, run_in, saved, saved_file,
  serve_one, statement, told, with_credit, with_servers,
}
import ../records { Id, Run, Similarity }
import ../samples { requirement }

with scenarios
with Peers = brake_unit()

test "a failure on credited hardware overrides a pass on the chosen one, and names its statement" {
  hardware: Id = each("CFG-A", "cfg a")
  serve_one(1, [run_in(1, :passed), run_in(2, :failed, hardware: hardware)])
  Peers.similarities = [statement()]
  expect_gap(
    "failed",
    "{told(2, :failed, hardware: hardware)}, which applies under S1, and no later pass of P counts",
    with_credit,
  )
}

test "a statement credits only its exact hardware, one step towards exactly the chosen one" {
  near_misses: List<(Id, List<Similarity>)> = [
    ("cfg-a", [statement()]),
    ("CFG-A", [statement(to: "cfg-b")]),
    ("CFG-A", [statement(from: "CFG-B", to: "CFG-A")]),
    ("CFG-A", [statement(to: "CFG-X"), statement("S2", from: "CFG-X")]),
    ("cfg-b", [statement(from: "cfg-b")]),
  ]
  (hardware, similarities) = each(near_misses)
  serve_one(1, [run_in(1, :passed, hardware: hardware)])
  Peers.similarities = similarities
  expect_gap(
    "wrong hardware",
    "{told(1, :passed, hardware: hardware)}, but that isn't the hardware being certified",
    with_credit,
  )
}

test "a credited pass against older wording is outdated without an approval" {
  serve_one(2, [run_in(1, :passed, hardware: "CFG-A")])
  Peers.approvals = []
  Peers.similarities = [statement()]
  expect_gap(
    "outdated",
    "{told(1, :passed, hardware: "CFG-A")},"
      + " but no approval carries that wording over to this edition",
    with_credit,
  )
}

test "a credited pass doesn't clear a failure on the chosen hardware, or on none" {
  (hardware, shown) = each((some("CFG-B"), "CFG-B"), (none, "unrecorded hardware"))
  failure = Run { ..run_in(1, :failed), hardware: hardware.map(name => copy name) }
  serve_one(1, [failure, run_in(2, :passed, hardware: "CFG-A")])
  Peers.similarities = [statement()]
  expect_gap(
    "failed",
    "{told(1, :failed, hardware: shown)},"
      + " and {told(2, :passed, hardware: "CFG-A")}, but that's other hardware",
    with_credit,
  )
}

test "a pass on one credited build doesn't clear a failure on another" {
  serve_one(1, [run_in(1, :failed, hardware: "CFG-X"), run_in(2, :passed, hardware: "CFG-A")])
  Peers.similarities = [statement(), statement("S2", from: "CFG-X")]
  expect_gap(
    "failed",
    "{told(1, :failed, hardware: "CFG-X")}, which applies under S2,"
      + " and {told(2, :passed, hardware: "CFG-A")}, but that's other hardware",
    with_credit,
  )
}

test "a pass on credited hardware is cited with the first statement that credits it" {
  serve_one(1, [run_in(1, :passed, hardware: "CFG-A")])
  Peers.similarities = [statement()]
  if each(false, true) { Peers.similarities.push(statement("S0")) }
  expect_credit(1)
}

test "without the option, a statement credits nothing" {
  serve_one(1, [run_in(1, :passed, hardware: "CFG-A")])
  Peers.similarities = [statement()]
  with_servers(() => {
    stdout = "Edition ED-7 on CFG-B: 0 of 1 satisfied, 1 gap, 0 unlinked tests.\n"
    expect run_command(command) == CommandResult { exit_code: 1, stdout }
    expect saved("gaps") == ["R: wrong hardware"]
    expect main_host().edit_disk(disk => disk.files.count((name, _) => name.contains("report/")))
      == 4
    expect not saved_file("report/report.html").contains("Credit")
  })
}

test "a credited pass against older wording is cited with both its approval and its statement" {
  serve_one(2, [run_in(1, :passed, hardware: "CFG-A")])
  Peers.similarities = [statement()]
  expect_credit(1, approval_note: ", approved by Ines Roy in A1")
}

test "a credited pass clears its own build's failure, and another build's needs a statement to apply" {
  failure = run_in(1, :failed, hardware: each("CFG-A", "cfg a", "CFG-X"))
  serve_one(1, [failure, run_in(2, :passed, hardware: "CFG-A")])
  Peers.similarities = [statement()]
  expect_credit(2)
}

test "a later credited pass doesn't displace one on the chosen hardware" {
  serve_one(1, [run_in(1, :passed), run_in(2, :passed, hardware: "CFG-A")])
  Peers.similarities = [statement()]
  expect_evidence(told(1, :passed), with_credit)
}

test "after a failure on credited hardware, the retest is cited" {
  retest = run_in(3, :passed, hardware: each("CFG-A", "CFG-B"))
  serve_one(1, [run_in(1, :passed), run_in(2, :failed, hardware: "CFG-A"), retest])
  Peers.similarities = [statement()]
  if retest.hardware == "CFG-A" {
    expect_credit(3)
  } else {
    expect_evidence(told(3, :passed), with_credit)
  }
}

test "the status of similarity reaches every ancestor, but a statement doesn't reach children" {
  serve_one(1, [run_in(1, :passed, hardware: "CFG-A")])
  Peers.requirements += [requirement("TOP", ["MID"]), requirement("MID", ["R"])]
  is_listed = each(true, false)
  Peers.similarities = [
    if is_listed { statement() } else { samples.similarity(listing: ["TOP", "MID"]) },
  ]
  (count, status, exit_code) = if is_listed {
    (3, "satisfied by similarity", 0)
  } else {
    (0, "not satisfied", 1)
  }

  with_servers(() => {
    ended = run_command(with_credit)
    expect ended.stdout.contains("{count} of 3 satisfied ({count} by similarity)")
    expect ended.exit_code == exit_code
    expect saved("evidence") == ["R: {status}", "TOP: {status}", "MID: {status}"]
    expect saved("similarities") == if is_listed { ["R: P"] } else { [] }
  })
}
