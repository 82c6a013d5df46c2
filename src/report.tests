import ./records { Requirement }
import ./samples { dossier, run, target }

fn report_on(dossiers: [Dossier]) -> Report {
  procedures = [Procedure { id: "P1", title: "Bench" }, Procedure { id: "P2", title: "Fog, salt" }]
  Report("ED-7", target(), dossiers, procedures)
}

fn Report.file(self, name: Str) -> Text {
  Map.of_pairs(@files()).get(name) else panic("the report has no {name}")
}

test "an unlinked test isn't a gap" {
  report = report_on([dossier([run(:passed, 1)])])
  expect not report.has_gaps()
  expect report.summary() == "Edition ED-7 on CFG-B: 1 of 1 satisfied, 0 gaps, 1 unlinked test."
  expect report.file("gaps.csv") == "\u{feff}Requirement,Gap,Detail,Edition,Hardware\r\n"
  expect csv.rows(report.file("unlinked-tests.csv"), ',')
    == [["Procedure", "Title", "Edition", "Hardware"], ["P2", "Fog, salt", "ED-7", "CFG-B"]]
}

test "a spreadsheet can't run a cell, change an id or find an extra row" {
  text = "=1+1\r\nR2,satisfied"
  requirement = Requirement { id: "3.10", revision: 1, text, children: [], procedures: [] }
  report = report_on([Dossier { requirement, approvals: [], runs: [] }])
  expect report.has_gaps()
  expect csv.rows(report.file("evidence.csv"), ',')[1..]
    == [["'3.10", "not satisfied", "1", "'{text}", "", "", "ED-7", "CFG-B"]]
}

test "the page has all three tables, flags what isn't satisfied, and escapes the servers' text" {
  untested = Requirement { ..samples.requirement("R2"), text: "<script>a < b</script>" }
  html = report_on([
    dossier([run(:passed, 1)]),
    Dossier { requirement: untested, approvals: [], runs: [] },
  ]).file("report.html")

  expect html.contains("1 of 2 satisfied") and html.contains("Made at 1970-04-11T00:00:00Z.")
  expect html.contains("<tr><td>R1</td><td>satisfied</td>")
  expect html.contains("<tr class='flagged'><td>R2</td><td>not satisfied</td>")
  expect html.contains("<tr><td>R2</td><td>missing</td>")
  expect html.contains("<tr><td>P2</td><td>Fog, salt</td></tr>")
  expect html.contains("&lt;script&gt;a &lt; b") and not html.contains("<script")
}

test "the page says so when a table is empty" {
  expect report_on([dossier([run(:passed, 1)])])
    .file("report.html")
    .contains("Gaps (0)</h2>\n<p>None.")
}

// ## A slow model, written from NOTES.md

// There are few names, revisions and days, so that generated records often meet.
type Name = a | b | c | d
type Test = p | q | unlisted
type Wording = Int where 0 <= it <= 3
type Day = u16 where 98 <= it <= 101  // The report is made on day 100.
type Rig = right | wrong

data Entry { children: List<Name>, tests: List<Test> }
data Waiver { of: Name, from: Wording, to: Wording }
data Trial { of: Name, by: Test, wording: Wording?, rig: Rig?, outcome: records.Outcome, day: Day }
data World { entries: Map<Name, Entry>, waivers: List<Waiver>, trials: List<Trial> }

const current = 2

// Plays a procedure's runs in order, with failures last among those of the same day.
fn World.last_word(self, name: Name, by: Test) -> records.Outcome? {
  approved = @waivers
      .filter(waiver => waiver.of == name and waiver.to == current)
      .map(waiver => waiver.from)
      .filter(wording => wording < current)
    + [current]
  oldest = approved.min() else current

  var word: records.Outcome? = none
  for trial in @trials.sorted_by(trial => (trial.day, trial.outcome is :failed)) {
    if trial.of != name or trial.by != by or trial.rig == :wrong { continue }
    if trial.outcome is :failed and oldest <= (trial.wording else current) <= current {
      word = :failed
    }

    if trial.outcome is :passed
        and trial.rig == :right
        and trial.day <= 100
        and trial.wording is some(wording)
        and approved.has(wording) {
      word = :passed
    }
  }

  word
}

fn World.is_satisfied(self, name: Name, above: [Name]) -> Bool {
  entry = @entries.get(name) else return false
  not above.has(name)
    and entry.children.size + entry.tests.size > 0
    and entry.tests.all(by => by != :unlisted and @last_word(name, by) == :passed)
    and Test.all.all(by => @last_word(name, by) != :failed)
    and Name.all.all(child => not entry.children.has(child) or @is_satisfied(child, above + [name]))
}

fn World.dossier(self, name: Name, entry: Entry) -> Dossier {
  id: Id = name.name
  children: List<Id> = entry.children.map(child => child.name)
  procedures: List<Id> = entry.tests.map(by => by.name)
  approvals = @waivers.filter(waiver => waiver.of == name).map(waiver => {
    records.Approval { ..samples.approval(waiver.from, waiver.to), requirement: id }
  })

  runs = @trials.filter(trial => trial.of == name).map(trial => {
    hardware: Id? = match trial.rig {
      none => none
      some(:right) => "CFG-B"
      some(:wrong) => "CFG-A"
    }

    run(trial.outcome, trial.day, trial.by.name, trial.wording, hardware, id)
  })

  Dossier {
    requirement: Requirement { id, revision: current, text: "", children, procedures },
    approvals,
    runs,
  }
}

test "the saved statuses and gaps agree with the model" (generated: World, has_passed: Bool) {
  // Few requirements would be satisfied by chance, so half of the worlds start with every test
  // passed.
  var world = generated
  if has_passed {
    for of in Name.all {
      for by in Test.all {
        world.trials.push(Trial {
          of,
          by,
          wording: current,
          rig: :right,
          outcome: :passed,
          day: 99,
        })
      }
    }
  }

  procedures = [Procedure { id: "p", title: "" }, Procedure { id: "q", title: "" }]
  report = Report(
    "ED-7",
    target(),
    world.entries.map((name, entry) => world.dossier(name, entry)),
    procedures,
  )
  statuses = csv.rows(report.file("evidence.csv"), ',')[1..].map(cells => "{cells[0]} {cells[1]}")
  expect statuses == world.entries.keys().map(name => {
    if world.is_satisfied(name, []) { "{name.name} satisfied" } else { "{name.name} not satisfied" }
  })

  unsatisfied: List<Text> =
    world.entries.keys().filter(name => not world.is_satisfied(name, [])).map(name => name.name)
  expect Set.of(csv.rows(report.file("gaps.csv"), ',')[1..].map(cells => cells[0]))
    == Set.of(unsatisfied)
  expect report.has_gaps() == not unsatisfied.is_empty()
}
