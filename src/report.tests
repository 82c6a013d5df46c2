import time
import ./model { Day, History, Name, Rig, World }
import ./records { Requirement, Run, Similarity }
import ./samples { crediting, dossier, run, similarity, target }

fn report_on(dossiers: [Dossier], aim: Target = target()) -> Report {
  procedures = [Procedure { id: "P1", title: "Bench" }, Procedure { id: "P2", title: "Fog, salt" }]
  Report("ED-7", aim, dossiers, procedures)
}

fn Report.file(self, name: Str) -> Text {
  Map.of_pairs(@files()).get(name) else panic("the report has no {name}")
}

test "an unlinked test isn't a gap" {
  report = report_on([dossier([run(:passed, 1)])])
  expect not report.has_gaps()
  expect report.summary() == "Edition ED-7 on CFG-B: 1 of 1 satisfied, 0 gaps, 1 unlinked test."
  expect report.file("gaps.csv") == "\u{feff}Requirement,Gap,Detail,Edition,Hardware\r\n"
  expect csv.rows(report.file("unlinked-tests.csv"), ',')
    == [["Procedure", "Title", "Edition", "Hardware"], ["P2", "Fog, salt", "ED-7", "CFG-B"]]
}

test "a spreadsheet can't run a cell, change an id or find an extra row" {
  text = "=1+1\r\nR2,satisfied"
  requirement = Requirement { id: "3.10", revision: 1, text, children: [], procedures: [] }
  report = report_on([Dossier { requirement, approvals: [], runs: [] }])
  expect report.has_gaps()
  expect csv.rows(report.file("evidence.csv"), ',')[1..]
    == [["'3.10", "not satisfied", "1", "'{text}", "", "", "ED-7", "CFG-B"]]
}

// Returns the ten cells of a report in which everything that has an id has this one.
fn saved_as(id: Id) -> List<Text> {
  subject = Dossier { requirement: samples.requirement(id, [id]), approvals: [], runs: [] }
  report = Report(id, Target { ..target(), hardware: id }, [subject], [Procedure { id, title: "" }])
  ["evidence", "gaps", "unlinked-tests"]
    .flat_map(name => csv.rows(report.file("{name}.csv"), ',')[1])
    .filter(cell => cell.trim_prefix("'") == id)
}

test "a spreadsheet can't turn the id DEC-1 into a date" {
  expect saved_as("DEC-1") == List<Text>.filled(10, "'DEC-1")
}

test "every way to write a month with a number is marked" {
  month = each(time.month_names)
  for word in [month.first_bytes(3).upper_ascii(), month.first_bytes(4).lower_ascii(), copy month] {
    for id in ["{word}-1", "{word}12", "{word} 2024", "{word}/3", "3-{word}", "1-{word}-24"] {
      expect saved_as(id) == List<Text>.filled(10, "'{id}")
    }
  }
}

test "an id that only resembles a date is left as it is" {
  id = each(
    "BRK-1",
    "DECK-1",
    "DE-1",
    "SEP-REQ-1",
    "MAY",
    "12",
    "AM",
    "May PM",
    "3 AMP",
    "要求 9 AM",
    "€",
    "₹5",
  )
  expect saved_as(id) == List<Text>.filled(10, id)
}

test "a time with AM or PM, or an amount of money, is marked in the CSV files alone" {
  (edition, text) = ("Dec 1, 2026 10:00 AM", "Wake at 9 AM")
  ids: List<Id> = ["9:30 AM", "1 pm", "1PM", "€5", "5 €", "£5.00", "PM-1", "12"]
  dossiers = ids.map(id => {
    Dossier {
      requirement: Requirement { ..samples.requirement(id), text },
      approvals: [],
      runs: [],
    }
  })

  report = Report(edition, target(), dossiers, [])
  rows = csv.rows(report.file("evidence.csv"), ',')
  expect rows[1..].map(cells => cells[0])
    == ["'9:30 AM", "'1 pm", "'1PM", "'€5", "'5 €", "'£5.00", "PM-1", "12"]
  expect rows[1..].all(cells => cells[3] == text and cells[6] == "'{edition}")

  html = report.file("report.html")
  expect ids.all(id => html.contains("<td>{id}</td>")) and html.contains("matrix: {edition} on")
}

test "a date with a time is marked wherever it's an id" {
  id = each("12/1/2026 10:00 AM", "1-Dec-2026 10:00 am", "September 3, 2026 4Pm", "¥500")
  expect saved_as(id) == List<Text>.filled(10, "'{id}")
}

// The pieces that numbers, dates and times are made of, and some that they aren't.
table Piece    | spelling: Str | is_word: Bool {
  digits       | "12"          | false
  zero         | "0"           | false
  space        | " "           | false
  colon        | ":"           | false
  slash        | "/"           | false
  point        | "."           | false
  comma        | ","           | false
  minus        | "-"           | false
  percent      | "%"           | false
  bracket      | "("           | false
  dollar       | "$"           | false
  euro         | "€"           | false
  pound        | "£"           | false
  yen          | "¥"           | false
  rupee        | "₹"           | false
  exponent     | "E"           | true
  month        | "Dec"         | true
  long_month   | "JULY"        | true
  word         | "at"          | true
  foreign_word | "要"          | true
}

// "DecE" is the start of December too.
fn spells_month(words: [Piece]) -> Bool { words is [:month | :long_month] | [:month, :exponent] }

// Whether README.md lists this as a number, a date or a time. It ends with `suffix`, if that isn't
// empty.
fn is_listed_form(pieces: [Piece], suffix: Str) -> Bool {
  words = pieces.filter(piece => piece.is_word)
  if not pieces.any(piece => piece is :digits | :zero) { return false }
  if not suffix.is_empty() {
    return pieces is [.., :digits | :zero] | [.., :digits | :zero, :space]
      and (words.is_empty() or spells_month(words))
  }

  is_plain = pieces.all(piece => piece is :digits | :zero) and pieces is [:zero] | [:digits, ..]
  is_number = not pieces.has(:rupee) and words.all(word => word is :exponent)
  (is_number and not is_plain) or spells_month(words.filter(word => word is not :foreign_word))
}

test "a cell is marked just if it has one of the forms in README.md" (drawn: [Piece; 3]) {
  // None of these starts a formula, which would be marked too.
  for first in [Piece.digits, :zero, :euro, :pound, :yen, :month] {
    for ending in 0..=drawn.size {
      for suffix in ["", "AM", "pm", "Pm"] {
        pieces = [first] + drawn[..ending]
        title = pieces.map(piece => piece.spelling).join("") + suffix
        report = Report("ED-7", target(), [], [Procedure { id: "P1", title }])
        cell = csv.rows(report.file("unlinked-tests.csv"), ',')[1][1]
        expect (title, cell.starts_with("'")) == (title, is_listed_form(pieces, suffix))
      }
    }
  }
}

test "the page has all three tables, flags what isn't satisfied, and escapes the servers' text" {
  untested = Requirement { ..samples.requirement("R2"), text: "<script>a < b</script>" }
  html = report_on([
    dossier([run(:passed, 1)]),
    Dossier { requirement: untested, approvals: [], runs: [] },
  ]).file("report.html")

  expect html.contains("1 of 2 satisfied") and html.contains("Made at 1971-04-11T00:00:00Z.")
  expect html.contains("<tr><td>R1</td><td>satisfied</td>")
  expect html.contains("<tr class='flagged'><td>R2</td><td>not satisfied</td>")
  expect html.contains("<tr><td>R2</td><td>missing</td>")
  expect html.contains("<tr><td>P2</td><td>Fog, salt</td></tr>")
  expect html.contains("&lt;script&gt;a &lt; b") and not html.contains("<script")
}

test "the page says so when a table is empty" {
  expect report_on([dossier([run(:passed, 1)])])
    .file("report.html")
    .contains("Gaps (0)</h2>\n<p>None.")
}

test "the files say what they're about, and what each column is" {
  report = report_on([dossier([run(:passed, 1)])])
  expect report.file("evidence.csv").starts_with(
    "\u{feff}Requirement,Status,Revision,Wording,Children,Evidence,Edition,Hardware\r\n"
  )
  expect report.file("report.html").contains("<h1>Requirement evidence matrix: ED-7 on CFG-B</h1>")
}

// Returns what's inside each element with this tag.
fn elements(html: Str, tag: Str) -> List<Text> {
  html.split_text("<{tag}").list()[1..].map(rest => {
    copy (rest.cut('>').1 else panic("a tag isn't closed")).cut_text("</{tag}>").0
  })
}

fn Report.expect_page_and_summary_match_tables(self) {
  var names: List<Text> = ["evidence", "gaps", "unlinked-tests"]
  if @target.takes_credit { names.push("similarities") }
  saved = names.map(name => csv.rows(@file("{name}.csv"), ','))
  html =
    @file("report.html").replace("&#39;", "'").replace("<th>", "<td>").replace("</th>", "</td>")
  shown =
    elements(html, "table").map(table => elements(table, "tr").map(row => elements(row, "td")))
  expect shown == saved.filter(table => table.size > 1).map(table => {
    table.map(cells => copy cells[..cells.size - 2])  // The page's title has the last two columns.
  })

  by_similarity = saved[0].count(cells => cells[1] == "satisfied by similarity")
  satisfied = saved[0].count(cells => cells[1] == "satisfied") + by_similarity
  credit = if @target.takes_credit { " ({by_similarity} by similarity)" } else { "" }
  expect @summary()
    .contains(": {satisfied} of {saved[0].size - 1} satisfied{credit}, {saved[1].size - 1} gap")
  expect @summary().contains(", {saved[2].size - 1} unlinked test") and html.contains(@summary())
}

// R1 has passed P1 and P2 on CFG-A, and links P9, which isn't on the test server.
fn credited_twice() -> Report {
  runs: List<Run> = [run(:passed, 1, hardware: "CFG-A"), run(:passed, 2, "P2", hardware: "CFG-A")]
  report_on(
    [dossier(runs, procedures: ["P2", "P9", "P1"], similarities: [similarity()])],
    crediting(),
  )
}

test "each credited pass has a line in the evidence's order, even if its row isn't satisfied" {
  report = credited_twice()
  expect report.summary().contains("0 of 1 satisfied (0 by similarity)")
  expect csv.rows(report.file("similarities.csv"), ',')[1..].map(cells => cells.join(",")) == [
    "R1,P2,passed-2,CFG-A,S1,Engineering,ED-7,CFG-B",
    "R1,P1,passed-1,CFG-A,S1,Engineering,ED-7,CFG-B",
  ]
  expect elements(report.file("report.html"), "h2").last() == "Credit for other hardware (2)"
  report.expect_page_and_summary_match_tables()
}

test "with the option, the page ends with the table of credit even if it's empty" {
  expect report_on([dossier()], crediting())
    .file("report.html")
    .ends_with("<h2>Credit for other hardware (0)</h2>\n<p>None.</p>\n</html>\n")
}

test "a statement can't put a formula, a date or a number in a spreadsheet, or a tag on the page" {
  signed = Similarity { ..similarity("DEC-1", from: "3.10"), approved_by: "=1+1<b>" }
  subject = dossier([run(:passed, 1, hardware: "3.10")], similarities: [signed])
  report = report_on([subject], crediting())
  expect csv.rows(report.file("similarities.csv"), ',')[1..]
    == [["R1", "P1", "passed-1", "'3.10", "'DEC-1", "'=1+1<b>", "ED-7", "CFG-B"]]
  expect not report.file("report.html").contains("<b>")
}

fn report_of(world: World) -> Report {
  now = target().now
  dossiers = world.requirements().map(requirement => Dossier {
    requirement,
    approvals: world.approvals().filter(approval => approval.requirement == requirement.id),
    statements: world.similarities()
      .filter(listed => listed.requirements.has(requirement.id))
      .map(listed => Frozen.of(listed)),
    runs: world.runs(now).filter(each => each.requirement == requirement.id),
  })

  aim = Target { ..target(), takes_credit: world.takes_credit, since: world.start(now) }
  Report("ED-7", aim, dossiers, model.procedures())
}

// Tries the records without --since, and with each day as the start of formal testing.
fn expect_agreement(records: World) {
  starts: List<Day?> = [none, 98, 99, 100, 101]
  for since in starts {
    world = World { ..records, since }
    report = report_of(world)
    world.expect_tables(target().now, name => report.file(name))
    report.expect_page_and_summary_match_tables()
    expect report.has_gaps() == world.has_gaps()
  }

  // No run is earlier than day 98.
  expect report_of(World { ..records, since: 98 }).rows
    == report_of(World { ..records, since: none }).rows
}

test "the saved tables agree with the model" (
  generated: World,
  has_passed: Bool,
  credited: List<Name>,
) {
  expect_agreement(if has_passed { generated.with_every_test_passed(credited) } else { generated })
}

test "one procedure's passes and failures come to what the model says" (history: History) {
  expect_agreement(history.world())
}

test "so do its passes and failures on several builds" (
  history: History,
  rigs: [Rig?; 5],
  credited: [Rig; 3],
) {
  expect_agreement(history.world_on(rigs, credited))
}

// ## Wrapping
// The tests have no browser, so these follow the few kinds of selector that the style sheet uses.

fn selects(selector: Str, table_tag: Str, position: Int) -> Bool {
  match selector.words().list() {
    ["td"] => true
    [scope, cell] if scope.strip_prefix(".") is some(class) => {
      table_tag.contains("class='{class}'") and selects(cell, table_tag, position)
    }
    [cell] if cell.strip_prefix("td:nth-child(") is some(rest) => {
      position == (rest.trim_suffix(")").to_int() else panic("can't follow {selector}"))
    }
    else => panic("can't follow {selector}")
  }
}

fn headings_in(html: Str) -> List<Text> { elements(html.replace("<thead>", ""), "th") }

// Returns the `white-space` of the cells under this heading, for each table that has it. The last
// rule wins, which takes it that the more specific ones come later.
fn white_space_under(html: Str, heading: Str) -> List<Text> {
  rules = elements(html, "style")[0].lines().filter(rule => rule.contains("white-space: "))
  html.split_text("<table").list()[1..].filter_map(table => {
    position = (try headings_in(table).find(heading)) + 1
    rule = try rules.last_where(rule => {
      rule.cut('\{').0.split(',').any(selector => selects(selector, table.cut('>').0, position))
    })

    copy (try rule.cut_text("white-space: ").1).cut(';').0
  })
}

test "a long title wraps, as a requirement's wording does" {
  title = "Salt fog over the whole housing, and then a dry week. ".repeat(4).first_bytes(200)
  html = Report("ED-7", target(), [dossier()], [Procedure { id: "Q", title }]).file("report.html")
  expect html.contains("<tr><td>Q</td><td>{title}</td></tr>")
  expect white_space_under(html, "Wording") == ["pre-line"]
  expect white_space_under(html, "Title") == ["pre-line"]
}

test "a row's id, status and kind of gap stay on one line, and every other column wraps" {
  html = report_on([dossier()]).file("report.html")
  expect elements(html, "table").size == 3

  heading = each(headings_in(html))
  is_label = heading is "Requirement" | "Procedure" | "Status" | "Gap"
  expected: Text = if is_label { "nowrap" } else { "pre-line" }
  expect Set.of(white_space_under(html, heading)).keys() == [expected]
}

test "in the table of credit, only the requirement stays on one line" {
  html = credited_twice().file("report.html")
  heading = each("Requirement", "Procedure", "Run", "Tested on", "Statement", "Approved by")
  expected: Text = if heading == "Requirement" { "nowrap" } else { "pre-line" }
  expect white_space_under(html, heading).last() == expected
}
