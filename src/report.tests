// Tests of the report as a whole. page.tests and spreadsheet.tests use its public helpers.
import csv
import ./model { Day, History, Name, Rig, World }
import ./records { Requirement, Run, Similarity }
import ./samples { crediting, dossier, run, similarity, target }

pub fn report_on(dossiers: [Dossier], aim: Target = target()) -> Report {
  procedures = [Procedure { id: "P1", title: "Bench" }, Procedure { id: "P2", title: "Fog, salt" }]
  Report("ED-7", aim, dossiers, procedures)
}

pub fn file_of(report: Report, name: Str) -> Text {
  Map.of_pairs(report.files()).get(name) else panic("the report has no {name}")
}

// Returns what's inside each element with this tag.
pub fn elements(html: Str, tag: Str) -> List<Text> {
  html.split_text("<{tag}").list()[1..].map(rest => {
    copy (rest.cut('>').1 else panic("a tag isn't closed")).cut_text("</{tag}>").0
  })
}

fn Report.expect_page_and_summary_match_tables(self) {
  var names: List<Text> = ["evidence", "gaps", "unlinked-tests"]
  if @target.takes_credit { names.push("similarities") }
  saved = names.map(name => csv.rows(file_of(self, "{name}.csv"), ','))
  html = file_of(self, "report.html")
    .replace("&#39;", "'")
    .replace("<th>", "<td>")
    .replace("</th>", "</td>")
  shown =
    elements(html, "table").map(table => elements(table, "tr").map(row => elements(row, "td")))
  expect shown == saved.filter(table => table.size > 1).map(table => {
    table.map(cells => copy cells[..cells.size - 2])  // The page's title has the last two columns.
  })

  by_similarity = saved[0].count(cells => cells[1] == "satisfied by similarity")
  satisfied = saved[0].count(cells => cells[1] == "satisfied") + by_similarity
  credit = if @target.takes_credit { " ({by_similarity} by similarity)" } else { "" }
  expect @summary()
    .contains(": {satisfied} of {saved[0].size - 1} satisfied{credit}, {saved[1].size - 1} gap")
  expect @summary().contains(", {saved[2].size - 1} unlinked test") and html.contains(@summary())
}

// R1 has passed P1 and P2 on CFG-A, and links P9, which isn't on the test server.
pub fn credited_twice() -> Report {
  runs: List<Run> = [run(:passed, 1, hardware: "CFG-A"), run(:passed, 2, "P2", hardware: "CFG-A")]
  report_on(
    [dossier(runs, procedures: ["P2", "P9", "P1"], similarities: [similarity()])],
    crediting(),
  )
}

// ## The summary and the files

test "an unlinked test isn't a gap" {
  report = report_on([dossier([run(:passed, 1)])])
  expect not report.has_gaps()
  expect report.summary() == "Edition ED-7 on CFG-B: 1 of 1 satisfied, 0 gaps, 1 unlinked test."
  expect file_of(report, "gaps.csv") == "\u{feff}Requirement,Gap,Detail,Edition,Hardware\r\n"
  expect csv.rows(file_of(report, "unlinked-tests.csv"), ',')
    == [["Procedure", "Title", "Edition", "Hardware"], ["P2", "Fog, salt", "ED-7", "CFG-B"]]
}

test "the files say what they're about, and what each column is" {
  report = report_on([dossier([run(:passed, 1)])])
  expect file_of(report, "evidence.csv").starts_with(
    "\u{feff}Requirement,Status,Revision,Wording,Children,Evidence,Edition,Hardware\r\n"
  )
  expect file_of(report, "report.html")
    .contains("<h1>Requirement evidence matrix: ED-7 on CFG-B</h1>")
}

test "each credited pass has a line in the evidence's order, even if its row isn't satisfied" {
  report = credited_twice()
  expect report.summary().contains("0 of 1 satisfied (0 by similarity)")
  expect csv.rows(file_of(report, "similarities.csv"), ',')[1..].map(cells => cells.join(",")) == [
    "R1,P2,passed-2,CFG-A,S1,Engineering,ED-7,CFG-B",
    "R1,P1,passed-1,CFG-A,S1,Engineering,ED-7,CFG-B",
  ]
  expect elements(file_of(report, "report.html"), "h2").last() == "Credit for other hardware (2)"
  report.expect_page_and_summary_match_tables()
}

test "a statement can't put a formula, a date or a number in a spreadsheet, or a tag on the page" {
  signed = Similarity { ..similarity("DEC-1", from: "3.10"), approved_by: "=1+1<b>" }
  subject = dossier([run(:passed, 1, hardware: "3.10")], similarities: [signed])
  report = report_on([subject], crediting())
  expect csv.rows(file_of(report, "similarities.csv"), ',')[1..]
    == [["R1", "P1", "passed-1", "'3.10", "'DEC-1", "'=1+1<b>", "ED-7", "CFG-B"]]
  expect not file_of(report, "report.html").contains("<b>")
}

// ## Agreement with the model

fn report_of(world: World) -> Report {
  now = target().now
  dossiers = world.requirements().map(requirement => Dossier {
    requirement,
    approvals: world.approvals().filter(approval => approval.requirement == requirement.id),
    statements: world.similarities()
      .filter(listed => listed.requirements.has(requirement.id))
      .map(listed => Frozen.of(listed)),
    runs: world.runs(now).filter(each => each.requirement == requirement.id),
  })

  aim = Target { ..target(), takes_credit: world.takes_credit, since: world.start(now) }
  Report("ED-7", aim, dossiers, model.procedures())
}

// Tries the records without --since, and with each day as the start of formal testing.
fn expect_agreement(records: World) {
  starts: List<Day?> = [none, 98, 99, 100, 101]
  for since in starts {
    world = World { ..records, since }
    report = report_of(world)
    world.expect_tables(target().now, name => file_of(report, name))
    report.expect_page_and_summary_match_tables()
    expect report.has_gaps() == world.has_gaps()
  }

  // No run is earlier than day 98.
  expect report_of(World { ..records, since: 98 }).rows
    == report_of(World { ..records, since: none }).rows
}

test "the saved tables agree with the model" (
  generated: World,
  has_passed: Bool,
  credited: List<Name>,
) {
  expect_agreement(if has_passed { generated.with_every_test_passed(credited) } else { generated })
}

test "one procedure's passes and failures come to what the model says" (history: History) {
  expect_agreement(history.world())
}

test "so do its passes and failures on several builds" (
  history: History,
  rigs: [Rig?; 5],
  credited: [Rig; 3],
) {
  expect_agreement(history.world_on(rigs, credited))
}
