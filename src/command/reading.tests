// A report is made from all of the servers' records, and only if they're valid.
import json
import time
import server/scenarios {
  Behavior, CommandResult, Peers, checkpoint, run_command, set_peer_behavior,
}
import ../main {
  brake_unit, command, expect_evidence, expect_no_folder, expect_refusal, run_in, saved, serve_one,
  since_march, statement, told, with_credit, with_servers,
}
import ../records { Approval, Procedure, Run }
import ../samples { approval, requirement }

with scenarios
with Peers = brake_unit()

// ## Whole lists

test "each list is read to its last page" {
  for i in 3..9 {
    Peers.requirements.insert(0, requirement("R{i}", procedures: ["P{i}"]))
    Peers.approvals.insert(0, Approval { ..approval(2, 3), id: "AP-{i}", requirement: "R{i}" })
    Peers.procedures.insert(0, Procedure { id: "P{i}", title: "" })
    Peers.runs.insert(0, samples.run(:passed, 1, "P{i}", revision: 2, of: "R{i}"))
    Peers.runs.insert(0, samples.run(:voided, u16(i), of: "R2 & co/x"))
  }

  with_servers(() => {
    stdout = "Edition ED-7 on CFG-B: 7 of 9 satisfied, 2 gaps, 1 unlinked test.\n"
    expect run_command(command) == CommandResult { exit_code: 1, stdout }
    expect saved("gaps") == ["TOP: child", "R2 & co/x: failed"]

    // Only the last statement credits R1's pass to other hardware.
    Peers.similarities = [
      statement("S1"),
      statement("S2"),
      samples.similarity("S3", "CFG-B", "CFG-C"),
    ]
    ended = run_command("ED-7 --hardware CFG-C --similarity --out credited")
    expect ended.stdout.contains("1 of 9 satisfied (1 by similarity)")
  })
}

test "eight calls are made at a time" {
  (size, rounds) = each((8, 1), (9, 2))
  Peers.requirements = List.filled_by(size, i => requirement("N{i}"))
  with_servers(() => {
    set_peer_behavior("tests", Behavior { path: "/runs", response: :slow(10s) })
    started_at = Clock.now()
    expect run_command(command).exit_code == 1
    expect 10s * rounds <= Clock.now() - started_at < 10s * rounds + 5s
  })
}

test "a failure isn't skipped when one run is removed and another added between two pages" {
  Peers.requirements = [requirement("R1", procedures: ["P1"])]
  kept: List<Run> = [samples.run(:passed, 2), samples.run(:failed, 3), samples.run(:voided, 4)]
  Peers.runs = [samples.run(:voided, 1)] + kept
  Peers.later_runs = kept + [samples.run(:voided, 5)]
  with_servers(() => {
    expect_refusal(command, 3, "the list changed while it was being read")
    expect run_command(command).exit_code == 1
    expect saved("gaps") == ["R1: failed"]
  })
}

test "an edition that lists a requirement twice is refused" {
  Peers.requirements.push(requirement("R1"))
  with_servers(() => expect_refusal(command, 3, `"R1" is listed twice`))
}

test "a server that ignores the offset is asked twice, and not for ever" {
  serve_one(1, [run_in(1, :passed)])
  Peers.endless_list = "runs"
  with_servers(() => {
    from_here = checkpoint()
    expect_refusal(command, 3, `"T1" is listed twice`)
    expect from_here.outgoing_calls("GET /runs").size == 2
    expect_no_folder()
  })
}

test "each list stops at the page that repeats an id" {
  (list, path, id, arguments) = each(
    ("requirements", "/editions/ED-7/requirements", "R", command),
    ("approvals", "/editions/ED-7/approvals", "A1", command),
    ("similarities", "/editions/ED-7/similarities", "S1", with_credit),
    ("procedures", "/procedures", "P", command),
    ("runs", "/runs", "T1", command),
  )
  serve_one(2, [run_in(1, :passed), run_in(2, :passed)])
  Peers.similarities = [statement()]
  Peers.endless_list = list
  with_servers(() => {
    from_here = checkpoint()
    expect_refusal(arguments, 3, "\"{id}\" is listed twice")
    expect from_here.outgoing_calls("GET {path}").size == 2
  })
}

test "several pages of statements are read twice, and an endless list stops at its first repeat" {
  serve_one(1, [run_in(1, :passed)])
  Peers.similarities = [statement("S1"), statement("S2"), statement("S3")]
  (endless_list, exit_code, calls) = each((none, 0, 4), (some("similarities"), 3, 2))
  Peers.endless_list = endless_list.map(name => copy name)
  with_servers(() => {
    from_here = checkpoint()
    expect run_command(with_credit).exit_code == exit_code
    expect from_here.outgoing_calls("GET /editions/ED-7/similarities").size == calls
  })
}

// ## Calls that fail

test "if any list can't be read, there's no report" {
  (arguments, peer, path, what) = each(
    (command, "requirements", "/editions/ED-7/requirements", "edition ED-7"),
    (command, "requirements", "/editions/ED-7/approvals", "the approvals"),
    (with_credit, "requirements", "/editions/ED-7/similarities", "the similarity statements"),
    (command, "tests", "/procedures", "the procedures"),
    (command, "tests", "/runs", "the runs of"),
  )
  behavior = each(
    Behavior { path, response: :status(401) },
    Behavior { path, response: :status(403) },
    Behavior { path, response: :status(404) },
    Behavior { path, response: :status(410) },
    Behavior { path, response: :status(429) },
    Behavior { path, response: :status(500) },
    Behavior { path, response: :stall },
    Behavior { path, response: :status(204) },
    Behavior { path, body: "<html>" },
    Behavior { path, body: `{"items":[]}` },
    Behavior { path, body: `{"total":1,"items":[]}` },
  )
  with_servers(() => {
    set_peer_behavior(peer, behavior)
    expect_refusal(arguments, 3, "can't read {what}")
  })
}

test "a refused token can be told from a wrong address" {
  with_servers(() => {
    set_peer_behavior("tests", Behavior { path: "/runs", response: :status(401) })
    expect_refusal(command, 3, "401")
    set_peer_behavior("tests", Behavior { path: "/runs", response: :status(404) })
    expect_refusal(command, 3, "404")
  })
}

test "statements that can't be read stop the report, but only with the option" {
  path = "/editions/ED-7/similarities"
  one = json.encode(statement())
  unlisted = one.replace(`"requirements":["R"],`, "")
  unsigned = one.replace("Engineering", " ")
  (behavior, message) = each(
    (Behavior { path, response: :status(404) }, "404"),
    (Behavior { path, body: "\{\"total\":2,\"items\":[{one},{one}]\}" }, `"S1" is listed twice`),
    (Behavior { path, body: "\{\"total\":1,\"items\":[{unlisted}]\}" }, "requirements"),
    (Behavior { path, body: "\{\"total\":1,\"items\":[{unsigned}]\}" }, "items[0].approved_by"),
  )
  serve_one(1, [run_in(1, :passed)])
  with_servers(() => {
    set_peer_behavior("requirements", behavior)
    expect_refusal(with_credit, 3, message)
    expect_no_folder()

    from_here = checkpoint()
    expect run_command(command).exit_code == 0
    expect from_here.outgoing_calls("GET {path}").is_empty()
  })
}

// ## Invalid records

test "a blank character can't move a failure to other hardware" {
  blank = each("\u{a0}", "\u{200b}", "\u{2800}")
  Peers.requirements = [requirement("R1", procedures: ["P1"])]
  failure = json.encode(samples.run(:failed, 2)).replace("CFG-B", "CFG-B{blank}")
  body = "\{\"total\":2,\"items\":[{json.encode(samples.run(:passed, 1))},{failure}]\}"
  with_servers(() => {
    set_peer_behavior("tests", Behavior { path: "/runs", body })
    expect_refusal(command, 3, "items[1].hardware")
  })
}

test "a blank character can't approve a rewording" {
  unsigned = json.encode(approval(2, 3)).replace("Ines Roy", each("\u{a0}", "\u{200b}", "\u{2800}"))
  body = "\{\"total\":1,\"items\":[{unsigned}]\}"
  with_servers(() => {
    set_peer_behavior("requirements", Behavior { path: "/editions/ED-7/approvals", body })
    expect_refusal(command, 3, "items[0].approved_by")
  })
}

test "an invalid dry run still stops the report" {
  serve_one(1, [])
  invalid = json.encode(run_in(1, :passed)).replace("passed", "rehearsed")
  body = "\{\"total\":2,\"items\":[{invalid},{json.encode(run_in(4, :passed))}]\}"
  with_servers(() => {
    set_peer_behavior("tests", Behavior { path: "/runs", body })
    expect_refusal(since_march, 3, "items[0].outcome")
  })
}

fn moment(text: Str) -> Moment { time.parse(text) else panic("{text} isn't a time") }

test "a pass or failure dated before 1971 stops the report, on any hardware and with any options" {
  finished_at = moment(
    each(
      "1970-01-01T00:00:00Z",
      "0001-01-01T00:00:00Z",
      "1970-12-31T23:59:59Z",
      "1971-01-01T01:00:00+02:00",
    )
  )
  (run, arguments) = each(
    (run_in(2, :failed), command),
    (run_in(2, :passed), command),
    (run_in(2, :failed, hardware: "CFG-A"), command),
    (run_in(2, :failed), with_credit),
    (run_in(2, :failed), since_march),
  )
  serve_one(1, [run_in(4, :passed), Run { ..run, finished_at }])
  with_servers(() => {
    expect_refusal(arguments, 3, "can't read the runs of R: run T2 is dated before 1971")
    expect_no_folder()
  })
}

test "a voided run may have a placeholder date, and the first instant of 1971 isn't one" {
  dated = each(
    Run { ..run_in(2, :voided), finished_at: moment("1970-01-01T00:00:00Z") },
    Run { ..run_in(2, :voided), finished_at: moment("0001-01-01T00:00:00Z") },
    Run { ..run_in(2, :failed), finished_at: moment("1971-01-01T00:00:00Z") },
  )
  serve_one(1, [run_in(4, :passed), dated])
  expect_evidence(told(4, :passed))
}
