// These tests run the real main against fake servers, on a simulated machine.
import csv
import json
import server/scenarios {
  Behavior, CommandResult, FakeResponse, Peers, checkpoint, main_host, peer_address, read_file,
  run_command, set_peer, set_peer_behavior, write_file,
}
import tasks
import time
import ./fake_servers { FakeServers, RateLimit, refusal }
import ./model { Name, World }
import ./records { Approval, Outcome, Procedure, Requirement, Revision, Run, Similarity }
import ./samples { approval, requirement }

// R1 has an approved pass. The failure of R2 is on the second page of its runs.
fn brake_unit() -> FakeServers {
  FakeServers {
    requirements: [
      requirement("TOP", ["R1", "R2 & co/x"]),
      requirement("R1", procedures: ["P1"]),
      requirement("R2 & co/x", procedures: ["P1"]),
    ],
    approvals: [approval(2, 3)],
    procedures: [Procedure { id: "P1", title: "Bench" }, Procedure { id: "P2", title: "Salt fog" }],
    runs: [
      samples.run(:passed, 1, revision: 2),
      samples.run(:passed, 1, of: "R2 & co/x"),
      samples.run(:passed, 2, of: "R2 & co/x"),
      samples.run(:failed, 3, of: "R2 & co/x"),
    ],
  }
}

with scenarios
with Peers = brake_unit()

// ## Running the command, and reading its report

const command = "ED-7 --hardware CFG-B --out report"
const with_credit = "{command} --similarity"
const march = "2026-03-01T00:00:00Z"
const since_march = "{command} --since {march}"

fn with_servers(scene: fn()) {
  variables: [Str] = [
    "REQUIREMENTS_URL={peer_address("requirements")}",
    "TESTS_URL={peer_address("tests")}",
  ]
  scenarios.run(main, autostart: false, settings: variables, scene)
}

// Arguments that are accepted then get as far as a message about REQUIREMENTS_URL.
fn without_servers(scene: fn()) { scenarios.run(main, autostart: false, scene) }

fn saved_file(path: Str) -> Text { read_file(path) else panic("{path} wasn't saved") }

fn saved_rows(name: Str) -> List<List<Text>> {
  copy csv.rows(saved_file("report/{name}.csv"), ',')[1..]
}

// Returns the first two cells of each row of a saved table.
fn saved(name: Str) -> List<Text> { saved_rows(name).map(cells => "{cells[0]}: {cells[1]}") }

fn expect_right_report() {
  expect saved("evidence") == ["TOP: not satisfied", "R1: satisfied", "R2 & co/x: not satisfied"]
  expect saved("gaps") == ["TOP: child", "R2 & co/x: failed"]
  expect saved("unlinked-tests") == ["P2: Salt fog"]
}

fn expect_refusal(arguments: Str, exit_code: Int, message: Str) {
  ended = run_command(arguments)
  expect ended.stderr.contains(message)
  expect ended.exit_code == exit_code and ended.stdout.is_empty()
  expect read_file("report/evidence.csv") is none
}

fn expect_no_folder() {
  expect not main_host().edit_disk(disk => disk.is_folder("report"))
}

// ## An edition with one requirement, R, which links one procedure, P

// Returns run T1 for January 2026, T2 for February and so on.
fn run_in(
  month: Int,
  outcome: Outcome,
  revision: Revision? = 1,
  hardware: Id = "CFG-B",
  procedure: Id = "P",
) -> Run {
  date = time.Date.of(2026, month, 1) else panic("there's no such month")
  finished_at = date.start_of_day()
  Run { id: "T{month}", procedure, requirement: "R", revision, hardware, outcome, finished_at }
}

// Returns what the report says of the run that `run_in` makes from the same arguments.
fn told(
  month: Int,
  outcome: Outcome,
  revision: Revision? = 1,
  hardware: Str = "CFG-B",
  procedure: Str = "P",
) -> Text {
  wording = if revision is some(number) { "revision {number}" } else { "unrecorded wording" }
  "run T{month} of {procedure} {outcome.name} at 2026-0{month}-01T00:00:00Z"
    + " against {wording} on {hardware}"
}

fn statement(id: Id = "S1", from: Id = "CFG-A", to: Id = "CFG-B") -> Similarity {
  samples.similarity(id, from, to, listing: ["R"])
}

// Each older revision of R is approved for this one.
fn serve_one(revision: Revision, runs: List<Run>) {
  Peers.requirements = [Requirement { ..requirement("R", procedures: ["P"]), revision }]
  Peers.procedures = [Procedure { id: "P", title: "Bench" }]
  Peers.runs = runs
  Peers.approvals = []
  for older in 1..revision {
    Peers.approvals.push(Approval { ..approval(older, revision), id: "A{older}", requirement: "R" })
  }
}

// Runs the command on that edition, and checks all that it prints and every table. Any `--since`
// has to be for the start of March.
fn expect_report_on_one(
  arguments: Str,
  evidence: Str = "",
  gaps: [(Str, Str)] = [],
  credit_line: Str = "",
) {
  takes_credit = arguments.contains("--similarity")
  (status, satisfied, by_similarity, exit_code) = if not gaps.is_empty() {
    ("not satisfied", 0, 0, 1)
  } else if credit_line.is_empty() {
    ("satisfied", 1, 0, 0)
  } else {
    ("satisfied by similarity", 1, 1, 0)
  }

  since = if arguments.contains("--since") { " since {march}" } else { "" }
  credit = if takes_credit { " ({by_similarity} by similarity)" } else { "" }
  stdout = "Edition ED-7 on CFG-B{since}: {satisfied} of 1 satisfied{credit},"
    + " {gaps.size.with_noun("gap", "gaps")}, 0 unlinked tests.\n"

  with_servers(() => {
    expect run_command(arguments) == CommandResult { exit_code, stdout }

    revision = "{Peers.requirements[0].revision}"
    expect saved_rows("evidence")
      == [["R", status, revision, "R shall hold.", "", evidence, "ED-7", "CFG-B"]]

    lines: List<List<Text>> = gaps.map(((kind, detail)) => ["R", kind, detail, "ED-7", "CFG-B"])
    expect saved_rows("gaps") == lines
    expect saved_rows("unlinked-tests").is_empty()
    expect read_file("report/similarities.csv")
      == if takes_credit { some(credit_heading + credit_line) } else { none }
  })
}

const credit_heading =
  "\u{feff}Requirement,Procedure,Run,Tested on,Statement,Approved by,Edition,Hardware\r\n"

fn expect_gap(kind: Str, detail: Str, arguments: Str = command) {
  expect_report_on_one(arguments, gaps: [(kind, detail)])
}

fn expect_evidence(evidence: Str, arguments: Str = command) {
  expect_report_on_one(arguments, evidence)
}

// Expects R to rest on a pass in this month, on CFG-A under S1.
fn expect_credit(month: Int, arguments: Str = with_credit, approval_note: Str = "") {
  expect_report_on_one(
    arguments,
    "{told(month, :passed, hardware: "CFG-A")}{approval_note}, credited by Engineering in S1",
    credit_line: "R,P,T{month},CFG-A,S1,Engineering,ED-7,CFG-B\r\n",
  )
}

// ## Whole reports

test "a report with gaps is saved, and exits with 1" {
  with_servers(() => {
    stdout = "Edition ED-7 on CFG-B: 1 of 3 satisfied, 2 gaps, 1 unlinked test.\n"
    expect run_command(command) == CommandResult { exit_code: 1, stdout }
    expect_right_report()
  })
}

test "a report with no gaps exits with 0, but not for other hardware" {
  Peers.runs.push(samples.run(:passed, 4, of: "R2 & co/x"))
  with_servers(() => {
    stdout = "Edition ED-7 on CFG-B: 3 of 3 satisfied, 0 gaps, 1 unlinked test.\n"
    expect run_command(command) == CommandResult { stdout }
    expect run_command("ED-7 --hardware CFG-C --out other").stdout.contains("0 of 3 satisfied")
  })
}

test "every approval is used, and a later one brings in a failure" {
  Peers.approvals = [
    Approval { ..approval(0, 3), id: "AP-0", requirement: "R2 & co/x" },
    Approval { ..approval(1, 2), id: "AP-1" },
    Approval { ..approval(2, 3), id: "AP-2" },
  ]
  Peers.runs.push(samples.run(:failed, 2, revision: 1))
  with_servers(() => {
    expect run_command("ED-7 --hardware CFG-B --out before").stdout.contains("1 of 3 satisfied")
    expect saved_file("before/evidence.csv").contains("approved by Ines Roy in AP-2")

    Peers.approvals.push(Approval { ..approval(1, 3), id: "AP-3" })
    expect run_command(command).exit_code == 1
    expect saved("gaps") == ["TOP: child", "TOP: child", "R1: failed", "R2 & co/x: failed"]
  })
}

test "a pass that's dated after the report can't hide a failure" {
  ahead = each(1m, 24h, 24h * 3650)
  with_servers(() => {
    finished_at = Clock.now() + ahead
    Peers.runs.push(Run { ..samples.run(:passed, 4, of: "R2 & co/x"), finished_at })
    Peers.runs[0].finished_at = finished_at
    expect run_command(command).exit_code == 1
    expect saved("gaps") == ["TOP: child", "TOP: child", "R1: misdated", "R2 & co/x: failed"]
  })
}

test "a pass that finished while the servers were being read counts" {
  with_servers(() => {
    started_at = Clock.now()
    Peers.runs[0].finished_at = started_at + 15s
    set_peer("tests", :slow(10s))
    expect run_command(command).exit_code == 1
    expect_right_report()

    // The page gives the same time that the runs were judged by.
    html = saved_file("report/report.html")
    (_, some(rest)) = html.cut_text("Made at ") else panic("the page has no time")
    made_at = time.parse(rest.cut_text(".</p>").0) else panic("the page's time is invalid")
    expect Clock.now() - 1s <= made_at <= Clock.now()
  })
}

test "what's saved from the servers' records agrees with the model" (
  generated: World,
  has_passed: Bool,
  credited: List<Name>,
) {
  world = if has_passed { generated.with_every_test_passed(credited) } else { generated }
  with_servers(() => {
    now = Clock.now()
    Peers.requirements = world.requirements()
    Peers.approvals = world.approvals()
    Peers.similarities = world.similarities()
    Peers.procedures = model.procedures()
    Peers.runs = world.runs(now)
    var arguments: Text = if world.takes_credit { with_credit } else { command }
    if world.start(now) is some(start) { arguments += " --since {time.Timestamp.of(start)}" }
    if world.entries.is_empty() { return expect_refusal(arguments, 2, "has no requirements") }

    expect run_command(arguments).exit_code == if world.has_gaps() { 1 } else { 0 }
    world.expect_tables(now, name => saved_file("report/{name}"))
  })
}

test "each of the four lists is read to its last page" {
  for i in 3..9 {
    Peers.requirements.insert(0, requirement("R{i}", procedures: ["P{i}"]))
    Peers.approvals.insert(0, Approval { ..approval(2, 3), id: "AP-{i}", requirement: "R{i}" })
    Peers.procedures.insert(0, Procedure { id: "P{i}", title: "" })
    Peers.runs.insert(0, samples.run(:passed, 1, "P{i}", revision: 2, of: "R{i}"))
    Peers.runs.insert(0, samples.run(:voided, u16(i), of: "R2 & co/x"))
  }

  with_servers(() => {
    stdout = "Edition ED-7 on CFG-B: 7 of 9 satisfied, 2 gaps, 1 unlinked test.\n"
    expect run_command(command) == CommandResult { exit_code: 1, stdout }
    expect saved("gaps") == ["TOP: child", "R2 & co/x: failed"]
  })
}

test "eight calls are made at a time" {
  (size, rounds) = each((8, 1), (9, 2))
  Peers.requirements = List.filled_by(size, i => requirement("N{i}"))
  with_servers(() => {
    set_peer_behavior("tests", Behavior { path: "/runs", response: :slow(10s) })
    started_at = Clock.now()
    expect run_command(command).exit_code == 1
    expect 10s * rounds <= Clock.now() - started_at < 10s * rounds + 5s
  })
}

test "a token isn't sent in the clear" {
  server = each("REQUIREMENTS", "TESTS")
  with_servers(() => {
    expect_refusal("{server}_URL=http://server.example {server}_TOKEN=secret {command}", 2, "https")
  })
}

test "each server gets its own token" {
  with_servers(() => {
    from_here = checkpoint()
    _ = run_command("REQUIREMENTS_TOKEN=for-requirements TESTS_TOKEN=for-tests {command}")
    expect from_here.outgoing_calls("GET")
      .all(call => call.header("authorization") == "Bearer for-{call.peer}")
    expect_right_report()
  })
}

test "a mistake in the request exits with 2" {
  with_servers(() => {
    expect_refusal("ED-7 --out report", 2, "--hardware")
    expect_refusal("ED-7 --hardware '' --out report", 2, "can't be blank")
    expect_refusal("TESTS_URL= {command}", 2, "TESTS_URL")
    expect_refusal("ED-8 --hardware CFG-B --out report", 2, "ED-8 isn't on the requirements server")
    Peers.is_frozen = false
    expect_refusal(command, 2, "edition ED-7 isn't frozen")
  })
}

test "the chosen hardware may have a space or a dash in it, but none that can't be seen" {
  (hardware, message) = each(
    ("cfg b", "REQUIREMENTS_URL"),
    ("CFG\u{2013}B", "REQUIREMENTS_URL"),
    ("CFG\u{a0}B", "invisible"),
    ("CFG-B\u{2800}", "invisible"),
    ("CFG-\u{2801}", "REQUIREMENTS_URL"),
    ("CFG-B ", "padded"),
  )
  without_servers(() => {
    expect_refusal("ED --hardware '{hardware}' --out report", 2, message)
  })
}

test "the edition's name can't have an empty Braille cell" {
  without_servers(() => {
    expect_refusal("E\u{2800}D --hardware CFG-B --out report", 2, "invisible")
  })
}

test "an earlier report is never replaced" {
  with_servers(() => {
    write_file("report/gaps.csv", "signed")
    expect_refusal(command, 2, "report already exists")
    expect read_file("report/gaps.csv") == "signed"
  })
}

test "if any list can't be read, there's no report" {
  (arguments, peer, path, what) = each(
    (command, "requirements", "/editions/ED-7/requirements", "edition ED-7"),
    (command, "requirements", "/editions/ED-7/approvals", "the approvals"),
    (with_credit, "requirements", "/editions/ED-7/similarities", "the similarity statements"),
    (command, "tests", "/procedures", "the procedures"),
    (command, "tests", "/runs", "the runs of"),
  )
  behavior = each(
    Behavior { path, response: :status(401) },
    Behavior { path, response: :status(403) },
    Behavior { path, response: :status(404) },
    Behavior { path, response: :status(410) },
    Behavior { path, response: :status(429) },
    Behavior { path, response: :status(500) },
    Behavior { path, response: :stall },
    Behavior { path, response: :status(204) },
    Behavior { path, body: "<html>" },
    Behavior { path, body: `{"items":[]}` },
    Behavior { path, body: `{"total":1,"items":[]}` },
  )
  with_servers(() => {
    set_peer_behavior(peer, behavior)
    expect_refusal(arguments, 3, "can't read {what}")
  })
}

test "a refused token can be told from a wrong address" {
  with_servers(() => {
    set_peer_behavior("tests", Behavior { path: "/runs", response: :status(401) })
    expect_refusal(command, 3, "401")
    set_peer_behavior("tests", Behavior { path: "/runs", response: :status(404) })
    expect_refusal(command, 3, "404")
  })
}

test "a blank character can't move a failure to other hardware" {
  blank = each("\u{a0}", "\u{200b}", "\u{2800}")
  Peers.requirements = [requirement("R1", procedures: ["P1"])]
  failure = json.encode(samples.run(:failed, 2)).replace("CFG-B", "CFG-B{blank}")
  body = "\{\"total\":2,\"items\":[{json.encode(samples.run(:passed, 1))},{failure}]\}"
  with_servers(() => {
    set_peer_behavior("tests", Behavior { path: "/runs", body })
    expect_refusal(command, 3, "items[1].hardware")
  })
}

test "a blank character can't approve a rewording" {
  unsigned = json.encode(approval(2, 3)).replace("Ines Roy", each("\u{a0}", "\u{200b}", "\u{2800}"))
  body = "\{\"total\":1,\"items\":[{unsigned}]\}"
  with_servers(() => {
    set_peer_behavior("requirements", Behavior { path: "/editions/ED-7/approvals", body })
    expect_refusal(command, 3, "items[0].approved_by")
  })
}

test "a failure isn't skipped when one run is removed and another added between two pages" {
  Peers.requirements = [requirement("R1", procedures: ["P1"])]
  kept: List<Run> = [samples.run(:passed, 2), samples.run(:failed, 3), samples.run(:voided, 4)]
  Peers.runs = [samples.run(:voided, 1)] + kept
  Peers.later_runs = kept + [samples.run(:voided, 5)]
  with_servers(() => {
    expect_refusal(command, 3, "the list changed while it was being read")
    expect run_command(command).exit_code == 1
    expect saved("gaps") == ["R1: failed"]
  })
}

test "an edition that lists a requirement twice is refused" {
  Peers.requirements.push(requirement("R1"))
  with_servers(() => expect_refusal(command, 3, `"R1" is listed twice`))
}

test "a folder that can't be made exits with 4" {
  with_servers(() => {
    expect_refusal("ED-7 --hardware CFG-B --out absent/report", 4, "can't save the report")
  })
}

test "whatever fails, the report is right or it isn't there" {
  with_servers(() => {
    ended = simulate(() => run_command(command))
    expect ended.exit_code != 0

    // If nothing was saved, running the command again is all that it takes.
    if read_file("report/evidence.csv") is none {
      expect ended.exit_code != 1
      expect run_command(command).exit_code == 1
    }

    expect_right_report()
  })
}

test "two runs at once never mix their files" {
  with_servers(() => {
    (ours, theirs) = simulate(
      only: [],
      () => tasks.all(
        () => run_command(command),
        () => run_command("ED-7 --hardware CFG-C --out report"),
      ),
    )

    expect (ours.exit_code == 1) != (theirs.exit_code == 1)
    hardware = if ours.exit_code == 1 { "CFG-B" } else { "CFG-C" }
    for name in ["evidence", "gaps", "unlinked-tests"] {
      text = saved_file("report/{name}.csv")
      expect csv.rows(text, ',')[1].last() == hardware
    }
  })
}

// ## Failures, and what clears them

test "a failure on misspelled hardware overrides a pass, and is shown as it was spelled" {
  hardware: Id = each("cfg-b", "CFG B", "CFG_B", "CFGB", "CFG\u{2013}B")
  serve_one(1, [run_in(1, :passed), run_in(2, :failed, hardware: hardware)])
  expect_gap("failed", "{told(2, :failed, hardware: hardware)}, and no later pass of P counts")
}

test "a failure on any other name is set aside" {
  hardware: Id = each("CFG-A", "CFG-B2", "CFG.B", "unknown")
  serve_one(1, [run_in(1, :passed), run_in(2, :failed, hardware: hardware)])
  expect_evidence(told(1, :passed))
}

test "a failure on misspelled hardware is cleared only by a pass on the exact name" {
  retest = run_in(3, :passed, hardware: each("CFG-B", "cfg-b"))
  serve_one(1, [run_in(1, :passed), run_in(2, :failed, hardware: "cfg-b"), retest])
  if retest.hardware == "CFG-B" {
    expect_evidence(told(3, :passed))
  } else {
    expect_gap("failed", "{told(2, :failed, hardware: "cfg-b")}, and no later pass of P counts")
  }
}

test "a pass against older wording doesn't clear a failure, and the gap names both" {
  revision: Revision? = each(some(2), none)
  serve_one(2, [run_in(1, :failed, revision), run_in(2, :passed, 1)])
  expect_gap(
    "failed",
    "{told(1, :failed, revision)}, and {told(2, :passed)}, but that's older wording",
  )
}

test "an approved pass clears a failure against the same wording" {
  serve_one(2, [run_in(1, :failed, 1), run_in(2, :passed, 1)])
  expect_evidence("{told(2, :passed)}, approved by Ines Roy in A1")
}

test "a failure stays open when a later one against older wording is cleared" {
  serve_one(3, [run_in(1, :failed, 2), run_in(2, :failed, 1), run_in(3, :passed, 1)])
  expect_gap("failed", "{told(1, :failed, 2)}, and {told(3, :passed)}, but that's older wording")
}

test "a pass against the newest wording that failed clears every failure" {
  serve_one(3, [
    run_in(1, :failed, 2),
    run_in(2, :failed, 1),
    run_in(3, :passed, 1),
    run_in(4, :passed, 2),
  ])
  expect_evidence("{told(4, :passed, 2)}, approved by Ines Roy in A2")
}

test "a server that ignores the offset is asked twice, and not for ever" {
  serve_one(1, [run_in(1, :passed)])
  Peers.endless_list = "runs"
  with_servers(() => {
    from_here = checkpoint()
    expect_refusal(command, 3, `"T1" is listed twice`)
    expect from_here.outgoing_calls("GET /runs").size == 2
    expect_no_folder()
  })
}

test "each of the four lists stops at the page that repeats an id" {
  (list, path, id) = each(
    ("requirements", "/editions/ED-7/requirements", "R"),
    ("approvals", "/editions/ED-7/approvals", "A1"),
    ("procedures", "/procedures", "P"),
    ("runs", "/runs", "T1"),
  )
  serve_one(2, [run_in(1, :passed), run_in(2, :passed)])
  Peers.endless_list = list
  with_servers(() => {
    from_here = checkpoint()
    expect_refusal(command, 3, "\"{id}\" is listed twice")
    expect from_here.outgoing_calls("GET {path}").size == 2
  })
}

// ## The same edition, with similarity statements

test "--similarity goes anywhere, takes no value and excuses no other mistake" {
  (arguments, message) = each(
    ("ED --hardware CFG-B --similarity --out report", "REQUIREMENTS_URL"),
    ("--similarity ED --hardware CFG-B --out report", "REQUIREMENTS_URL"),
    ("ED --similarity --out report", "--hardware"),
    ("ED --hardware CFG-B --similarity=yes --out report", "--similarity"),
  )
  without_servers(() => expect_refusal(arguments, 2, message))
}

test "an earlier table of statements is never replaced" {
  without_servers(() => {
    write_file("report/similarities.csv", "kept\n")
    expect_refusal("ED --hardware CFG-B --out report --similarity", 2, "exists")
    expect read_file("report/similarities.csv") == "kept\n"
  })
}

test "statements that can't be read stop the report, but only with the option" {
  path = "/editions/ED-7/similarities"
  one = json.encode(statement())
  unlisted = one.replace(`"requirements":["R"],`, "")
  unsigned = one.replace("Engineering", " ")
  (behavior, message) = each(
    (Behavior { path, response: :status(404) }, "404"),
    (Behavior { path, body: "\{\"total\":2,\"items\":[{one},{one}]\}" }, `"S1" is listed twice`),
    (Behavior { path, body: "\{\"total\":1,\"items\":[{unlisted}]\}" }, "requirements"),
    (Behavior { path, body: "\{\"total\":1,\"items\":[{unsigned}]\}" }, "items[0].approved_by"),
  )
  serve_one(1, [run_in(1, :passed)])
  with_servers(() => {
    set_peer_behavior("requirements", behavior)
    expect_refusal(with_credit, 3, message)
    expect_no_folder()

    from_here = checkpoint()
    expect run_command(command).exit_code == 0
    expect from_here.outgoing_calls("GET {path}").is_empty()
  })
}

test "several pages of statements are read twice, and an endless list stops at its first repeat" {
  serve_one(1, [run_in(1, :passed)])
  Peers.similarities = [statement("S1"), statement("S2"), statement("S3")]
  (endless_list, exit_code, calls) = each((none, 0, 4), (some("similarities"), 3, 2))
  Peers.endless_list = endless_list.map(name => copy name)
  with_servers(() => {
    from_here = checkpoint()
    expect run_command(with_credit).exit_code == exit_code
    expect from_here.outgoing_calls("GET /editions/ED-7/similarities").size == calls
  })
}

test "a failure on credited hardware overrides a pass on the chosen one, and names its statement" {
  hardware: Id = each("CFG-A", "cfg a")
  serve_one(1, [run_in(1, :passed), run_in(2, :failed, hardware: hardware)])
  Peers.similarities = [statement()]
  expect_gap(
    "failed",
    "{told(2, :failed, hardware: hardware)}, which applies under S1, and no later pass of P counts",
    with_credit,
  )
}

test "a statement credits only its exact hardware, one step towards exactly the chosen one" {
  near_misses: List<(Id, List<Similarity>)> = [
    ("cfg-a", [statement()]),
    ("CFG-A", [statement(to: "cfg-b")]),
    ("CFG-A", [statement(from: "CFG-B", to: "CFG-A")]),
    ("CFG-A", [statement(to: "CFG-X"), statement("S2", from: "CFG-X")]),
    ("cfg-b", [statement(from: "cfg-b")]),
  ]
  (hardware, similarities) = each(near_misses)
  serve_one(1, [run_in(1, :passed, hardware: hardware)])
  Peers.similarities = similarities
  expect_gap(
    "wrong hardware",
    "{told(1, :passed, hardware: hardware)}, but that isn't the hardware being certified",
    with_credit,
  )
}

test "a credited pass against older wording is outdated without an approval" {
  serve_one(2, [run_in(1, :passed, hardware: "CFG-A")])
  Peers.approvals = []
  Peers.similarities = [statement()]
  expect_gap(
    "outdated",
    "{told(1, :passed, hardware: "CFG-A")},"
      + " but no approval carries that wording over to this edition",
    with_credit,
  )
}

test "a credited pass doesn't clear a failure on the chosen hardware, or on none" {
  (hardware, shown) = each((some("CFG-B"), "CFG-B"), (none, "unrecorded hardware"))
  failure = Run { ..run_in(1, :failed), hardware: hardware.map(name => copy name) }
  serve_one(1, [failure, run_in(2, :passed, hardware: "CFG-A")])
  Peers.similarities = [statement()]
  expect_gap(
    "failed",
    "{told(1, :failed, hardware: shown)},"
      + " and {told(2, :passed, hardware: "CFG-A")}, but that's other hardware",
    with_credit,
  )
}

test "a pass on one credited build doesn't clear a failure on another" {
  serve_one(1, [run_in(1, :failed, hardware: "CFG-X"), run_in(2, :passed, hardware: "CFG-A")])
  Peers.similarities = [statement(), statement("S2", from: "CFG-X")]
  expect_gap(
    "failed",
    "{told(1, :failed, hardware: "CFG-X")}, which applies under S2,"
      + " and {told(2, :passed, hardware: "CFG-A")}, but that's other hardware",
    with_credit,
  )
}

test "a pass on credited hardware is cited with the first statement that credits it" {
  serve_one(1, [run_in(1, :passed, hardware: "CFG-A")])
  Peers.similarities = [statement()]
  if each(false, true) { Peers.similarities.push(statement("S0")) }
  expect_credit(1)
}

test "without the option, a statement credits nothing" {
  serve_one(1, [run_in(1, :passed, hardware: "CFG-A")])
  Peers.similarities = [statement()]
  with_servers(() => {
    stdout = "Edition ED-7 on CFG-B: 0 of 1 satisfied, 1 gap, 0 unlinked tests.\n"
    expect run_command(command) == CommandResult { exit_code: 1, stdout }
    expect saved("gaps") == ["R: wrong hardware"]
    expect main_host().edit_disk(disk => disk.files.count((name, _) => name.contains("report/")))
      == 4
    expect not saved_file("report/report.html").contains("Credit")
  })
}

test "a credited pass against older wording is cited with both its approval and its statement" {
  serve_one(2, [run_in(1, :passed, hardware: "CFG-A")])
  Peers.similarities = [statement()]
  expect_credit(1, approval_note: ", approved by Ines Roy in A1")
}

test "a credited pass clears its own build's failure, and another build's needs a statement to apply" {
  failure = run_in(1, :failed, hardware: each("CFG-A", "cfg a", "CFG-X"))
  serve_one(1, [failure, run_in(2, :passed, hardware: "CFG-A")])
  Peers.similarities = [statement()]
  expect_credit(2)
}

test "a later credited pass doesn't displace one on the chosen hardware" {
  serve_one(1, [run_in(1, :passed), run_in(2, :passed, hardware: "CFG-A")])
  Peers.similarities = [statement()]
  expect_evidence(told(1, :passed), with_credit)
}

test "after a failure on credited hardware, the retest is cited" {
  retest = run_in(3, :passed, hardware: each("CFG-A", "CFG-B"))
  serve_one(1, [run_in(1, :passed), run_in(2, :failed, hardware: "CFG-A"), retest])
  Peers.similarities = [statement()]
  if retest.hardware == "CFG-A" {
    expect_credit(3)
  } else {
    expect_evidence(told(3, :passed), with_credit)
  }
}

test "the status of similarity reaches every ancestor, but a statement doesn't reach children" {
  serve_one(1, [run_in(1, :passed, hardware: "CFG-A")])
  Peers.requirements += [requirement("TOP", ["MID"]), requirement("MID", ["R"])]
  is_listed = each(true, false)
  Peers.similarities = [
    if is_listed { statement() } else { samples.similarity(listing: ["TOP", "MID"]) },
  ]
  (count, status, exit_code) = if is_listed {
    (3, "satisfied by similarity", 0)
  } else {
    (0, "not satisfied", 1)
  }

  with_servers(() => {
    ended = run_command(with_credit)
    expect ended.stdout.contains("{count} of 3 satisfied ({count} by similarity)")
    expect ended.exit_code == exit_code
    expect saved("evidence") == ["R: {status}", "TOP: {status}", "MID: {status}"]
    expect saved("similarities") == if is_listed { ["R: P"] } else { [] }
  })
}

// ## The same edition, with formal testing from March

test "--since goes anywhere, and takes a whole time in any zone, even in the future" {
  (arguments, message) = each(
    ("ED --hardware CFG-B --since 2026-03-01T00:00:00Z --out report", "REQUIREMENTS_URL"),
    (
      "--since 2099-03-01T02:00:00+02:00 ED --similarity --hardware CFG-B --out report",
      "REQUIREMENTS_URL",
    ),
    ("ED --hardware CFG-B --since 1970-01-01T00:00:00Z --out report", "REQUIREMENTS_URL"),
    ("ED --hardware CFG-B --since 2026-03-01 --out report", "--since"),
    ("ED --hardware CFG-B --since 2026-03-01T00:00:00 --out report", "--since"),
    ("ED --hardware CFG-B --since 2026-02-30T00:00:00Z --out report", "--since"),
    ("ED --hardware CFG-B --since 1772323200 --out report", "--since"),
    ("ED --hardware CFG-B --since '' --out report", "--since"),
    ("ED --hardware CFG-B --since --out report", "--since"),
  )
  without_servers(() => expect_refusal(arguments, 2, message))
}

test "the summary, the page and a missing gap give the time in UTC" {
  (given, shown) = each(
    (march, march),
    ("2026-03-01T02:00:00+02:00", march),
    ("2026-02-28T19:00:00.25-05:00", "2026-03-01T00:00:00.25Z"),
  )
  serve_one(1, [])
  with_servers(() => {
    summary = "Edition ED-7 on CFG-B since {shown}: 0 of 1 satisfied, 1 gap, 0 unlinked tests."
    expect run_command("{command} --since {given}")
      == CommandResult { exit_code: 1, stdout: "{summary}\n" }
    expect saved_file("report/report.html").contains(summary)

    detail = "P has no pass on record for this requirement since {shown}"
    expect saved_rows("gaps") == [["R", "missing", detail, "ED-7", "CFG-B"]]
  })
}

test "--since takes just the spellings that a run's finishing time may have" {
  spelling = each(
    "2026-03-01t00:00:00z",
    "2026-03-01 00:00:00Z",
    "2026-03-01T02:00:00+0200",
    "2026-03-01T02:00:00+02",
    "2026-03-01T00:00:00.000000001Z",
    "2026-03-01T00:00Z",
    "2026-03-01T24:00:00Z",
    "20260301T000000Z",
  )
  record = json.encode(run_in(3, :passed)).replace("2026-03-01T00:00:00.000Z", spelling)
  expect record.contains(spelling)
  is_time = (json.decode_strict<Run>(record).id == "T3") catch _ { false }
  without_servers(() => {
    message = if is_time { "REQUIREMENTS_URL" } else { "--since" }
    expect_refusal("{command} --since '{spelling}'", 2, message)
  })
}

test "an invalid dry run still stops the report" {
  serve_one(1, [])
  invalid = json.encode(run_in(1, :passed)).replace("passed", "rehearsed")
  body = "\{\"total\":2,\"items\":[{invalid},{json.encode(run_in(4, :passed))}]\}"
  with_servers(() => {
    set_peer_behavior("tests", Behavior { path: "/runs", body })
    expect_refusal(since_march, 3, "items[0].outcome")
  })
}

const no_pass_since_march = "P has no pass on record for this requirement since {march}"

test "a dry run's pass leaves its procedure missing, but only with the option" {
  serve_one(1, [run_in(1, :passed)])
  if each(true, false) {
    expect_gap("missing", no_pass_since_march, since_march)
  } else {
    expect_evidence(told(1, :passed))
  }
}

test "a pass at the very time is formal, and one just before it isn't" {
  arguments = "{command} --since {each(march, "2026-03-01T02:00:00+02:00")}"
  early = each(0s, 1us, 1s)
  pass = run_in(3, :passed)
  serve_one(1, [Run { ..pass, finished_at: pass.finished_at - early }])
  if early == 0s {
    expect_evidence(told(3, :passed), arguments)
  } else {
    expect_gap("missing", no_pass_since_march, arguments)
  }
}

test "after a dry run's failure, a formal pass is cited and a dry one isn't" {
  month = each(2, 4)
  serve_one(1, [run_in(1, :failed), run_in(month, :passed)])
  if month == 4 {
    expect_evidence(told(4, :passed), since_march)
  } else {
    expect_gap("missing", no_pass_since_march, since_march)
  }
}

test "a gap cites a formal pass on other hardware, and not a dry run that came nearer" {
  serve_one(1, [run_in(1, :passed), run_in(4, :passed, hardware: "CFG-A")])
  expect_gap(
    "wrong hardware",
    "{told(4, :passed, hardware: "CFG-A")}, but that isn't the hardware being certified",
    since_march,
  )
}

test "credit is taken for a formal pass, and not for a dry one" {
  month = each(2, 4)
  serve_one(1, [run_in(1, :passed), run_in(month, :passed, hardware: "CFG-A")])
  Peers.similarities = [statement()]
  arguments = "{since_march} --similarity"
  if month == 4 {
    expect_credit(4, arguments)
  } else {
    expect_gap("missing", no_pass_since_march, arguments)
  }
}

test "a dry run's failure is left out where that signs nothing off" {
  serve_one(1, [run_in(1, :failed, procedure: each("P", "Q"))])
  expect_gap("missing", no_pass_since_march, since_march)
}

const dry_run_note = "; the failure was in a dry run, but still has to be cleared"

test "a formal pass against older wording doesn't clear a dry run's failure" {
  serve_one(2, [run_in(1, :failed, 2), run_in(4, :passed, 1)])
  expect_gap(
    "failed",
    "{told(1, :failed, 2)}, and {told(4, :passed)}, but that's older wording{dry_run_note}",
    since_march,
  )
}

test "a formal pass on credited hardware doesn't clear a dry run's failure on the chosen one" {
  serve_one(1, [run_in(1, :failed), run_in(4, :passed, hardware: "CFG-A")])
  Peers.similarities = [statement()]
  expect_gap(
    "failed",
    "{told(1, :failed)},"
      + " and {told(4, :passed, hardware: "CFG-A")}, but that's other hardware{dry_run_note}",
    "{since_march} --similarity",
  )
}

test "an unlinked procedure's dry failure stands until it's cleared, even in a dry run" {
  serve_one(1, [run_in(1, :failed, procedure: "Q"), run_in(4, :passed)])
  if each(true, false) {
    Peers.runs.push(run_in(2, :passed, procedure: "Q"))
    return expect_evidence(told(4, :passed), since_march)
  }

  detail = "{told(1, :failed, procedure: "Q")}, and no later pass of Q counts{dry_run_note}"
  expect_report_on_one(since_march, evidence: told(4, :passed), gaps: [("failed", detail)])
}

// ## The same edition, with placeholder dates

fn moment(text: Str) -> Moment { time.parse(text) else panic("{text} isn't a time") }

test "a pass or failure dated before 1971 stops the report, on any hardware and with any options" {
  finished_at = moment(
    each(
      "1970-01-01T00:00:00Z",
      "0001-01-01T00:00:00Z",
      "1970-12-31T23:59:59Z",
      "1971-01-01T01:00:00+02:00",
    )
  )
  (run, arguments) = each(
    (run_in(2, :failed), command),
    (run_in(2, :passed), command),
    (run_in(2, :failed, hardware: "CFG-A"), command),
    (run_in(2, :failed), with_credit),
    (run_in(2, :failed), since_march),
  )
  serve_one(1, [run_in(4, :passed), Run { ..run, finished_at }])
  with_servers(() => {
    expect_refusal(arguments, 3, "can't read the runs of R: run T2 is dated before 1971")
    expect_no_folder()
  })
}

test "a voided run may have a placeholder date, and the first instant of 1971 isn't one" {
  dated = each(
    Run { ..run_in(2, :voided), finished_at: moment("1970-01-01T00:00:00Z") },
    Run { ..run_in(2, :voided), finished_at: moment("0001-01-01T00:00:00Z") },
    Run { ..run_in(2, :failed), finished_at: moment("1971-01-01T00:00:00Z") },
  )
  serve_one(1, [run_in(4, :passed), dated])
  expect_evidence(told(4, :passed))
}

test "--since may be before 1971" {
  serve_one(1, [run_in(4, :passed)])
  with_servers(() => {
    expect run_command("{command} --since 1970-01-01T00:00:00Z").exit_code == 0
  })
}

// ## Busy servers

// R0, R1 and so on are like R, and each has a pass of its own.
fn serve_many(count: Size) {
  serve_one(1, List.filled_by(count, i => Run { ..run_in(4, :passed), requirement: "R{i}" }))
  Peers.requirements =
    List.filled_by(count, i => Requirement { ..Peers.requirements[0], id: "R{i}" })
}

data Timed { ended: CommandResult, took: Duration }

fn run_timed() -> Timed {
  started_at = Clock.now()
  Timed { ended: run_command(command), took: Clock.now() - started_at }
}

// Runs the command on the edition of `serve_many`, which should be satisfied.
fn run_to_report() -> Timed {
  timed = run_timed()
  count = Peers.requirements.size.with_commas()
  expect timed.ended.stdout
    == "Edition ED-7 on CFG-B: {count} of {count} satisfied, 0 gaps, 0 unlinked tests.\n"
  expect timed.ended.exit_code == 0
  timed
}

// Returns how long the command took to stop with this message.
fn time_to_give_up(message: Str) -> Duration {
  Timed { ended, took } = run_timed()
  expect (ended.stderr.lines().last() else "").contains(message)
  expect ended.exit_code == 3 and ended.stdout.is_empty()
  expect_no_folder()
  took
}

test "a limit of two calls a second only slows the report" {
  serve_many(20)
  Peers.rate_limits["tests"] = RateLimit { calls: 2, window: 1s, status: each(429, 503) }
  with_servers(() => {
    timed = run_to_report()
    expect timed.took < 12s and timed.ended.stderr.is_empty()
  })
}

test "a limit may slow the report by over 15 minutes" {
  set_time_limit(120s)
  serve_many(2000)
  Peers.rate_limits["tests"] = RateLimit { calls: 2, window: 1s }
  with_servers(() => { expect run_to_report().took > 15m })
}

test "a Retry-After is waited out, for at least a second, and told if it's over ten" {
  (seconds, least) = each((0, 1s), (10, 10s), (11, 11s), (180, 180s), (900, 900s))
  serve_many(1)
  Peers.first_replies[each("R0", "approvals")] = [refusal(seconds, each(429, 503))]
  with_servers(() => {
    Timed { ended, took } = run_to_report()
    expect least <= took < least + 1s
    expect if seconds > 10 {
      ended.stderr.contains(" {seconds} seconds")
    } else {
      ended.stderr == ""
    }
  })
}

test "ten refusals in a row use up no tries, and each server has its own 15 minutes" {
  serve_many(1)
  Peers.first_replies["approvals"] = List.filled(10, refusal(60))
  Peers.first_replies["R0"] = List.filled(10, refusal(60))
  with_servers(() => { expect 20m <= run_to_report().took < 21m })
}

test "a wait of over 15 minutes stops the command at once" {
  seconds = each(901, 100_000)
  serve_many(each(1, 20))
  Peers.first_replies[each("R0", "ED-7", "procedures")] = [refusal(seconds)]
  with_servers(() => { expect time_to_give_up(" {seconds} seconds") < 1s })
}

test "a server that does nothing but refuse is given about 15 minutes" {
  serve_many(each(1, 20))
  with_servers(() => {
    headers: List<(Text, Text)> = [("retry-after", "60")]
    set_peer_behavior("tests", Behavior { path: "/runs", response: :status(429), headers })
    expect 14m <= time_to_give_up(" 60 seconds") <= 15m + 1s
  })
}

test "any other failed call gets four tries" {
  reply = each(
    FakeResponse { status: 429 },
    FakeResponse { status: 503, headers: [("retry-after", "soon")] },
    refusal(1, 500),
  )
  serve_many(1)
  Peers.first_replies["R0"] = List.filled(5, reply)
  with_servers(() => {
    expect time_to_give_up("{reply.status}") < 5s
    expect Peers.first_replies["R0"].size == 1
  })
}

// A rate limit under which some call is answered every 15 minutes, if Retry-After is obeyed.
data Throttle { calls: Count, window: Window, refusals_per_window: Count, is_503: Bool }

type Count = Int where 1 <= it <= 6
type Window = Int where 1 <= it <= 880
type Setback = refused(seconds: Window) | failed

fn Throttle.limit(self) -> RateLimit {
  retry_after = @window / @refusals_per_window
  window = 1s * max(retry_after, 1) * @refusals_per_window
  RateLimit { calls: @calls, window, status: if @is_503 { 503 } else { 429 }, retry_after }
}

// Returns the report's files, without the time at which it was made.
fn files_in(folder: Str) -> List<Text> {
  ["evidence.csv", "gaps.csv", "unlinked-tests.csv", "report.html"].map(name => {
    text = saved_file("{folder}/{name}")
    text.lines().filter(line => not line.contains("Made at ")).join("\n")
  })
}

fn expect_same_report_after(slow_down: fn()) {
  with_servers(() => {
    unhindered = run_command("ED-7 --hardware CFG-B --out unhindered")
    slow_down()
    ended = run_command(command)
    expect (ended.exit_code, ended.stdout) == (unhindered.exit_code, unhindered.stdout)
    expect files_in("report") == files_in("unhindered")
  })
}

test "servers that answer some call every 15 minutes give the same report as with no limit" (
  requirements: Throttle,
  tests: Throttle,
  has_slow_answers: Bool,
) {
  Peers.requirements += List.filled_by(9, i => requirement("N{i}"))
  expect_same_report_after(() => {
    Peers.rate_limits["requirements"] = requirements.limit()
    Peers.rate_limits["tests"] = tests.limit()
    if has_slow_answers { Peers.runs_delay = 2s }
  })
}

test "a call gets through refusals and three failures in any order" (setbacks: [Setback; 9]) {
  var replies = List<FakeResponse>(), failures = 0, refused_for = 0
  for setback in setbacks {
    match setback {
      :refused(seconds) if refused_for + seconds < 900 => {
        replies.push(refusal(seconds))
        refused_for += seconds
      }
      _ if failures < 3 => {
        replies.push(FakeResponse { status: 502 })
        failures += 1
        refused_for = 0
      }
      _ => {}
    }
  }

  expect_same_report_after(() => { Peers.first_replies["R1"] = replies })
}

test "a refusal that overtakes a slow answer doesn't end a second long wait" {
  serve_many(3)
  Peers.rate_limits["tests"] = RateLimit { calls: 1, window: 10m, retry_after: 600 }
  Peers.runs_delay = 2s
  with_servers(() => { expect run_to_report().took > 20m })
}

test "calls may wait for over 15 minutes while the server answers others" {
  serve_many(60)
  for i in 0..each(1, 7) { Peers.first_replies["R{i}"] = [refusal(1000)] }
  Peers.runs_delay = 20s
  with_servers(() => { expect run_to_report().took >= 1000s })
}

test "once the other calls are answered, a wait that's still too long stops the command" {
  serve_many(9)
  Peers.first_replies["R0"] = [refusal(1000)]
  Peers.runs_delay = 20s
  with_servers(() => { expect 40s <= time_to_give_up(" 1000 seconds") < 41s })
}

test "a call that fails for good ends the others' waits" {
  serve_many(2)
  Peers.first_replies["R0"] = [refusal(600)]
  Peers.first_replies["R1"] = List.filled(4, FakeResponse { status: 500 })
  with_servers(() => { expect time_to_give_up("can't read the runs of R1") < 5s })
}
