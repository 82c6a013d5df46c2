// What the report says of passes and failures, and the exit code that goes with it.
import time
import server/scenarios { CommandResult, Peers, run_command, set_peer }
import ../main {
  brake_unit, command, expect_evidence, expect_gap, expect_refusal, expect_right_report, run_in,
  saved, saved_file, serve_one, told, with_credit, with_servers,
}
import ../model { Name, World }
import ../records { Approval, Id, Revision, Run }
import ../samples { approval }

with scenarios
with Peers = brake_unit()

// ## Whole editions

test "a report with gaps is saved, and exits with 1" {
  with_servers(() => {
    stdout = "Edition ED-7 on CFG-B: 1 of 3 satisfied, 2 gaps, 1 unlinked test.\n"
    expect run_command(command) == CommandResult { exit_code: 1, stdout }
    expect_right_report()
  })
}

test "a report with no gaps exits with 0, but not for other hardware" {
  Peers.runs.push(samples.run(:passed, 4, of: "R2 & co/x"))
  with_servers(() => {
    stdout = "Edition ED-7 on CFG-B: 3 of 3 satisfied, 0 gaps, 1 unlinked test.\n"
    expect run_command(command) == CommandResult { stdout }
    expect run_command("ED-7 --hardware CFG-C --out other").stdout.contains("0 of 3 satisfied")
  })
}

test "every approval is used, and a later one brings in a failure" {
  Peers.approvals = [
    Approval { ..approval(0, 3), id: "AP-0", requirement: "R2 & co/x" },
    Approval { ..approval(1, 2), id: "AP-1" },
    Approval { ..approval(2, 3), id: "AP-2" },
  ]
  Peers.runs.push(samples.run(:failed, 2, revision: 1))
  with_servers(() => {
    expect run_command("ED-7 --hardware CFG-B --out before").stdout.contains("1 of 3 satisfied")
    expect saved_file("before/evidence.csv").contains("approved by Ines Roy in AP-2")

    Peers.approvals.push(Approval { ..approval(1, 3), id: "AP-3" })
    expect run_command(command).exit_code == 1
    expect saved("gaps") == ["TOP: child", "TOP: child", "R1: failed", "R2 & co/x: failed"]
  })
}

test "a pass that's dated after the report can't hide a failure" {
  ahead = each(1m, 24h, 24h * 3650)
  with_servers(() => {
    finished_at = Clock.now() + ahead
    Peers.runs.push(Run { ..samples.run(:passed, 4, of: "R2 & co/x"), finished_at })
    Peers.runs[0].finished_at = finished_at
    expect run_command(command).exit_code == 1
    expect saved("gaps") == ["TOP: child", "TOP: child", "R1: misdated", "R2 & co/x: failed"]
  })
}

test "a pass that finished while the servers were being read counts" {
  with_servers(() => {
    started_at = Clock.now()
    Peers.runs[0].finished_at = started_at + 15s
    set_peer("tests", :slow(10s))
    expect run_command(command).exit_code == 1
    expect_right_report()

    // The page gives the same time that the runs were judged by.
    html = saved_file("report/report.html")
    (_, some(rest)) = html.cut_text("Made at ") else panic("the page has no time")
    made_at = time.parse(rest.cut_text(".</p>").0) else panic("the page's time is invalid")
    expect Clock.now() - 1s <= made_at <= Clock.now()
  })
}

test "what's saved from the servers' records agrees with the model" (
  generated: World,
  has_passed: Bool,
  credited: List<Name>,
) {
  world = if has_passed { generated.with_every_test_passed(credited) } else { generated }
  with_servers(() => {
    now = Clock.now()
    Peers.requirements = world.requirements()
    Peers.approvals = world.approvals()
    Peers.similarities = world.similarities()
    Peers.procedures = model.procedures()
    Peers.runs = world.runs(now)
    var arguments: Text = if world.takes_credit { with_credit } else { command }
    if world.start(now) is some(start) { arguments += " --since {time.Timestamp.of(start)}" }
    if world.entries.is_empty() { return expect_refusal(arguments, 2, "has no requirements") }

    expect run_command(arguments).exit_code == if world.has_gaps() { 1 } else { 0 }
    world.expect_tables(now, name => saved_file("report/{name}"))
  })
}

// ## Failures, and what clears them

test "a failure on misspelled hardware overrides a pass, and is shown as it was spelled" {
  hardware: Id = each("cfg-b", "CFG B", "CFG_B", "CFGB", "CFG\u{2013}B")
  serve_one(1, [run_in(1, :passed), run_in(2, :failed, hardware: hardware)])
  expect_gap("failed", "{told(2, :failed, hardware: hardware)}, and no later pass of P counts")
}

test "a failure on any other name is set aside" {
  hardware: Id = each("CFG-A", "CFG-B2", "CFG.B", "unknown")
  serve_one(1, [run_in(1, :passed), run_in(2, :failed, hardware: hardware)])
  expect_evidence(told(1, :passed))
}

test "a failure on misspelled hardware is cleared only by a pass on the exact name" {
  retest = run_in(3, :passed, hardware: each("CFG-B", "cfg-b"))
  serve_one(1, [run_in(1, :passed), run_in(2, :failed, hardware: "cfg-b"), retest])
  if retest.hardware == "CFG-B" {
    expect_evidence(told(3, :passed))
  } else {
    expect_gap("failed", "{told(2, :failed, hardware: "cfg-b")}, and no later pass of P counts")
  }
}

test "a pass against older wording doesn't clear a failure, and the gap names both" {
  revision: Revision? = each(some(2), none)
  serve_one(2, [run_in(1, :failed, revision), run_in(2, :passed, 1)])
  expect_gap(
    "failed",
    "{told(1, :failed, revision)}, and {told(2, :passed)}, but that's older wording",
  )
}

test "an approved pass clears a failure against the same wording" {
  serve_one(2, [run_in(1, :failed, 1), run_in(2, :passed, 1)])
  expect_evidence("{told(2, :passed)}, approved by Ines Roy in A1")
}

test "a failure stays open when a later one against older wording is cleared" {
  serve_one(3, [run_in(1, :failed, 2), run_in(2, :failed, 1), run_in(3, :passed, 1)])
  expect_gap("failed", "{told(1, :failed, 2)}, and {told(3, :passed)}, but that's older wording")
}

test "a pass against the newest wording that failed clears every failure" {
  serve_one(3, [
    run_in(1, :failed, 2),
    run_in(2, :failed, 1),
    run_in(3, :passed, 1),
    run_in(4, :passed, 2),
  ])
  expect_evidence("{told(4, :passed, 2)}, approved by Ines Roy in A2")
}
