// Helpers for the tests in command/, which has a file for each subject. They run the real main
// against fake servers, on a simulated machine.
import csv
import time
import server/scenarios { CommandResult, Peers, main_host, peer_address, read_file, run_command }
import ./fake_servers { FakeServers }
import ./records { Approval, Outcome, Procedure, Requirement, Revision, Similarity }
import ./samples { approval, requirement }

// R1 has an approved pass. The failure of R2 is on the second page of its runs.
pub fn brake_unit() -> FakeServers {
  FakeServers {
    requirements: [
      requirement("TOP", ["R1", "R2 & co/x"]),
      requirement("R1", procedures: ["P1"]),
      requirement("R2 & co/x", procedures: ["P1"]),
    ],
    approvals: [approval(2, 3)],
    procedures: [Procedure { id: "P1", title: "Bench" }, Procedure { id: "P2", title: "Salt fog" }],
    runs: [
      samples.run(:passed, 1, revision: 2),
      samples.run(:passed, 1, of: "R2 & co/x"),
      samples.run(:passed, 2, of: "R2 & co/x"),
      samples.run(:failed, 3, of: "R2 & co/x"),
    ],
  }
}

with scenarios
with Peers = brake_unit()

// ## Running the command, and reading its report

pub const command = "ED-7 --hardware CFG-B --out report"
pub const with_credit = "{command} --similarity"
pub const march = "2026-03-01T00:00:00Z"
pub const since_march = "{command} --since {march}"

pub fn with_servers(scene: fn()) {
  variables: [Str] = [
    "REQUIREMENTS_URL={peer_address("requirements")}",
    "TESTS_URL={peer_address("tests")}",
  ]
  scenarios.run(main, autostart: false, settings: variables, scene)
}

// Arguments that are accepted then get as far as a message about REQUIREMENTS_URL.
pub fn without_servers(scene: fn()) { scenarios.run(main, autostart: false, scene) }

pub fn saved_file(path: Str) -> Text { read_file(path) else panic("{path} wasn't saved") }

pub fn saved_rows(name: Str) -> List<List<Text>> {
  copy csv.rows(saved_file("report/{name}.csv"), ',')[1..]
}

// Returns the first two cells of each row of a saved table.
pub fn saved(name: Str) -> List<Text> { saved_rows(name).map(cells => "{cells[0]}: {cells[1]}") }

pub fn expect_right_report() {
  expect saved("evidence") == ["TOP: not satisfied", "R1: satisfied", "R2 & co/x: not satisfied"]
  expect saved("gaps") == ["TOP: child", "R2 & co/x: failed"]
  expect saved("unlinked-tests") == ["P2: Salt fog"]
}

pub fn expect_refusal(arguments: Str, exit_code: Int, message: Str) {
  ended = run_command(arguments)
  expect ended.stderr.contains(message)
  expect ended.exit_code == exit_code and ended.stdout.is_empty()
  expect read_file("report/evidence.csv") is none
}

pub fn expect_no_folder() {
  expect not main_host().edit_disk(disk => disk.is_folder("report"))
}

// ## An edition with one requirement, R, which links one procedure, P

// Returns run T1 for January 2026, T2 for February and so on.
pub fn run_in(
  month: Int,
  outcome: Outcome,
  revision: Revision? = 1,
  hardware: Id = "CFG-B",
  procedure: Id = "P",
) -> Run {
  date = time.Date.of(2026, month, 1) else panic("there's no such month")
  finished_at = date.start_of_day()
  Run { id: "T{month}", procedure, requirement: "R", revision, hardware, outcome, finished_at }
}

// Returns what the report says of the run that `run_in` makes from the same arguments.
pub fn told(
  month: Int,
  outcome: Outcome,
  revision: Revision? = 1,
  hardware: Str = "CFG-B",
  procedure: Str = "P",
) -> Text {
  wording = if revision is some(number) { "revision {number}" } else { "unrecorded wording" }
  "run T{month} of {procedure} {outcome.name} at 2026-0{month}-01T00:00:00Z"
    + " against {wording} on {hardware}"
}

pub fn statement(id: Id = "S1", from: Id = "CFG-A", to: Id = "CFG-B") -> Similarity {
  samples.similarity(id, from, to, listing: ["R"])
}

// Each older revision of R is approved for this one.
pub fn serve_one(revision: Revision, runs: List<Run>) {
  Peers.requirements = [Requirement { ..requirement("R", procedures: ["P"]), revision }]
  Peers.procedures = [Procedure { id: "P", title: "Bench" }]
  Peers.runs = runs
  Peers.approvals = []
  for older in 1..revision {
    Peers.approvals.push(Approval { ..approval(older, revision), id: "A{older}", requirement: "R" })
  }
}

// Runs the command on that edition, and checks all that it prints and every table. Any `--since`
// has to be for the start of March.
pub fn expect_report_on_one(
  arguments: Str,
  evidence: Str = "",
  gaps: [(Str, Str)] = [],
  credit_line: Str = "",
) {
  takes_credit = arguments.contains("--similarity")
  (status, satisfied, by_similarity, exit_code) = if not gaps.is_empty() {
    ("not satisfied", 0, 0, 1)
  } else if credit_line.is_empty() {
    ("satisfied", 1, 0, 0)
  } else {
    ("satisfied by similarity", 1, 1, 0)
  }

  since = if arguments.contains("--since") { " since {march}" } else { "" }
  credit = if takes_credit { " ({by_similarity} by similarity)" } else { "" }
  stdout = "Edition ED-7 on CFG-B{since}: {satisfied} of 1 satisfied{credit},"
    + " {gaps.size.with_noun("gap", "gaps")}, 0 unlinked tests.\n"

  with_servers(() => {
    expect run_command(arguments) == CommandResult { exit_code, stdout }

    revision = "{Peers.requirements[0].revision}"
    expect saved_rows("evidence")
      == [["R", status, revision, "R shall hold.", "", evidence, "ED-7", "CFG-B"]]

    lines: List<List<Text>> = gaps.map(((kind, detail)) => ["R", kind, detail, "ED-7", "CFG-B"])
    expect saved_rows("gaps") == lines
    expect saved_rows("unlinked-tests").is_empty()
    expect read_file("report/similarities.csv")
      == if takes_credit { some(credit_heading + credit_line) } else { none }
  })
}

const credit_heading =
  "\u{feff}Requirement,Procedure,Run,Tested on,Statement,Approved by,Edition,Hardware\r\n"

pub fn expect_gap(kind: Str, detail: Str, arguments: Str = command) {
  expect_report_on_one(arguments, gaps: [(kind, detail)])
}

pub fn expect_evidence(evidence: Str, arguments: Str = command) {
  expect_report_on_one(arguments, evidence)
}

// Expects R to rest on a pass in this month, on CFG-A under S1.
pub fn expect_credit(month: Int, arguments: Str = with_credit, approval_note: Str = "") {
  expect_report_on_one(
    arguments,
    "{told(month, :passed, hardware: "CFG-A")}{approval_note}, credited by Engineering in S1",
    credit_line: "R,P,T{month},CFG-A,S1,Engineering,ED-7,CFG-B\r\n",
  )
}
