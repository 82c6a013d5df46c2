// Dry runs, with --since set to the start of March.
import server/scenarios { CommandResult, Peers, run_command }
import ../main {
  brake_unit, command, expect_credit, expect_evidence, expect_gap, expect_report_on_one, march,
  run_in, saved_file, saved_rows, serve_one, since_march, statement, told, with_servers,
}
import ../records { Run }

with scenarios
with Peers = brake_unit()

test "the summary, the page and a missing gap give the time in UTC" {
  (given, shown) = each(
    (march, march),
    ("2026-03-01T02:00:00+02:00", march),
    ("2026-02-28T19:00:00.25-05:00", "2026-03-01T00:00:00.25Z"),
  )
  serve_one(1, [])
  with_servers(() => {
    summary = "Edition ED-7 on CFG-B since {shown}: 0 of 1 satisfied, 1 gap, 0 unlinked tests."
    expect run_command("{command} --since {given}")
      == CommandResult { exit_code: 1, stdout: "{summary}\n" }
    expect saved_file("report/report.html").contains(summary)

    detail = "P has no pass on record for this requirement since {shown}"
    expect saved_rows("gaps") == [["R", "missing", detail, "ED-7", "CFG-B"]]
  })
}

const no_pass_since_march = "P has no pass on record for this requirement since {march}"

test "a dry run's pass leaves its procedure missing, but only with the option" {
  serve_one(1, [run_in(1, :passed)])
  if each(true, false) {
    expect_gap("missing", no_pass_since_march, since_march)
  } else {
    expect_evidence(told(1, :passed))
  }
}

test "a pass at the very time is formal, and one just before it isn't" {
  arguments = "{command} --since {each(march, "2026-03-01T02:00:00+02:00")}"
  early = each(0s, 1us, 1s)
  pass = run_in(3, :passed)
  serve_one(1, [Run { ..pass, finished_at: pass.finished_at - early }])
  if early == 0s {
    expect_evidence(told(3, :passed), arguments)
  } else {
    expect_gap("missing", no_pass_since_march, arguments)
  }
}

test "after a dry run's failure, a formal pass is cited and a dry one isn't" {
  month = each(2, 4)
  serve_one(1, [run_in(1, :failed), run_in(month, :passed)])
  if month == 4 {
    expect_evidence(told(4, :passed), since_march)
  } else {
    expect_gap("missing", no_pass_since_march, since_march)
  }
}

test "a gap cites a formal pass on other hardware, and not a dry run that came nearer" {
  serve_one(1, [run_in(1, :passed), run_in(4, :passed, hardware: "CFG-A")])
  expect_gap(
    "wrong hardware",
    "{told(4, :passed, hardware: "CFG-A")}, but that isn't the hardware being certified",
    since_march,
  )
}

test "credit is taken for a formal pass, and not for a dry one" {
  month = each(2, 4)
  serve_one(1, [run_in(1, :passed), run_in(month, :passed, hardware: "CFG-A")])
  Peers.similarities = [statement()]
  arguments = "{since_march} --similarity"
  if month == 4 {
    expect_credit(4, arguments)
  } else {
    expect_gap("missing", no_pass_since_march, arguments)
  }
}

test "a dry run's failure is left out where that signs nothing off" {
  serve_one(1, [run_in(1, :failed, procedure: each("P", "Q"))])
  expect_gap("missing", no_pass_since_march, since_march)
}

const dry_run_note = "; the failure was in a dry run, but still has to be cleared"

test "a formal pass against older wording doesn't clear a dry run's failure" {
  serve_one(2, [run_in(1, :failed, 2), run_in(4, :passed, 1)])
  expect_gap(
    "failed",
    "{told(1, :failed, 2)}, and {told(4, :passed)}, but that's older wording{dry_run_note}",
    since_march,
  )
}

test "a formal pass on credited hardware doesn't clear a dry run's failure on the chosen one" {
  serve_one(1, [run_in(1, :failed), run_in(4, :passed, hardware: "CFG-A")])
  Peers.similarities = [statement()]
  expect_gap(
    "failed",
    "{told(1, :failed)},"
      + " and {told(4, :passed, hardware: "CFG-A")}, but that's other hardware{dry_run_note}",
    "{since_march} --similarity",
  )
}

test "an unlinked procedure's dry failure stands until it's cleared, even in a dry run" {
  serve_one(1, [run_in(1, :failed, procedure: "Q"), run_in(4, :passed)])
  if each(true, false) {
    Peers.runs.push(run_in(2, :passed, procedure: "Q"))
    return expect_evidence(told(4, :passed), since_march)
  }

  detail = "{told(1, :failed, procedure: "Q")}, and no later pass of Q counts{dry_run_note}"
  expect_report_on_one(since_march, evidence: told(4, :passed), gaps: [("failed", detail)])
}
