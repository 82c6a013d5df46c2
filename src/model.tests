// A slow model of the report, written from NOTES.md and README.md. It shares no code with it.
import csv
import time
import ./records { Approval, Id, Outcome, Procedure, Requirement, Run }

// There are few names, revisions and days, so that generated records often meet.
pub type Name = a | b | c | d
pub type Test = p | q | unlisted
pub type Wording = Int where 0 <= it <= 3
pub type Day = Int where 98 <= it <= 101
pub type Rig = right | misspelled | wrong

pub data Entry { children: List<Name>, tests: List<Test> }
pub data Waiver { of: Name, from: Wording, to: Wording }
pub data Trial { of: Name, by: Test, wording: Wording?, rig: Rig?, outcome: Outcome, day: Day }
pub data World { entries: Map<Name, Entry>, waivers: List<Waiver>, trials: List<Trial> }

const current = 2
const today = 100

// Few requirements would be satisfied by chance, so some worlds have to start like this.
pub fn World.with_every_test_passed(self) -> World {
  var world = self
  for of in Name.all {
    for by in Test.all {
      world.trials.push(Trial { of, by, wording: current, rig: :right, outcome: :passed, day: 99 })
    }
  }

  world
}

// Runs seldom clear each other by chance, so some worlds have only one procedure's history.
pub data History { is_linked: Bool, approved: Set<Wording>, runs: List<(Wording?, Bool, Day)> }

pub fn History.world(self) -> World {
  entry = Entry { children: [], tests: if @is_linked { [:p] } else { [:q] } }
  World {
    entries: Map.of_pairs([(Name.a, entry)]),
    waivers: @approved.keys().map(from => Waiver { of: :a, from, to: current }),
    trials: @runs.map(((wording, has_passed, day)) => {
      outcome: Outcome = if has_passed { :passed } else { :failed }
      Trial { of: :a, by: :p, wording, rig: :right, outcome, day }
    }),
  }
}

// ## The records that the servers would keep

pub fn procedures() -> List<Procedure> {
  [Procedure { id: "p", title: "" }, Procedure { id: "q", title: "" }]
}

pub fn World.requirements(self) -> List<Requirement> {
  @entries.map((name, entry) => {
    children: List<Id> = entry.children.map(child => child.name)
    linked: List<Id> = entry.tests.map(by => by.name)
    Requirement { id: name.name, revision: current, text: "", children, procedures: linked }
  })
}

pub fn World.approvals(self) -> List<Approval> {
  List.filled_by(@waivers.size, i => Approval {
    id: "W{i}",
    requirement: @waivers[i].of.name,
    from_revision: @waivers[i].from,
    to_revision: @waivers[i].to,
    approved_by: "Ines Roy",
  })
}

fn moment_of(day: Int, now: Moment) -> Moment { now + 24h * (day - today) }

pub fn World.runs(self, now: Moment) -> List<Run> {
  List.filled_by(@trials.size, i => {
    trial = @trials[i]
    hardware: Id? = match trial.rig {
      none => none
      some(:right) => "CFG-B"
      some(:misspelled) => "cfg_b"
      some(:wrong) => "CFG-A"
    }

    Run {
      id: "T{i}",
      procedure: trial.by.name,
      requirement: trial.of.name,
      revision: trial.wording,
      hardware,
      outcome: trial.outcome,
      finished_at: moment_of(trial.day, now),
    }
  })
}

// ## What the records come to

fn World.approved_wordings(self, name: Name) -> List<Wording> {
  @waivers
      .filter(waiver => waiver.of == name and waiver.to == current)
      .map(waiver => waiver.from)
      .filter(wording => wording < current)
    + [current]
}

fn World.counts(self, trial: Trial) -> Bool {
  trial.outcome is :passed
    and trial.rig == :right
    and trial.day <= today
    and trial.wording is some(wording)
    and @approved_wordings(trial.of).has(wording)
}

// Plays a procedure's runs in order, with failures last among those of the same day. Returns the
// last failure that's left open, or else the last pass.
fn World.last_word(self, name: Name, by: Test) -> Trial? {
  oldest = @approved_wordings(name).min() else current

  var open = List<Trial>(), last_pass: Trial? = none
  for trial in @trials.sorted_by(trial => (trial.day, trial.outcome is :failed)) {
    if trial.of != name or trial.by != by or trial.rig == :wrong { continue }
    wording = trial.wording else current
    if trial.outcome is :failed and oldest <= wording <= current { open.push(trial) }

    if @counts(trial) {
      last_pass = trial
      open.retain(failure => (failure.wording else current) > wording)
    }
  }

  open.last() else last_pass
}

fn World.is_satisfied(self, name: Name, above: [Name]) -> Bool {
  entry = @entries.get(name) else return false
  not above.has(name)
    and entry.children.size + entry.tests.size > 0
    and entry.tests.all(by => by != :unlisted and @last_word(name, by)?.outcome == :passed)
    and Test.all.all(by => @last_word(name, by)?.outcome != :failed)
    and Name.all.all(child => not entry.children.has(child) or @is_satisfied(child, above + [name]))
}

pub fn World.has_gaps(self) -> Bool { @entries.any((name, _) => not @is_satisfied(name, [])) }

fn World.leads_to(self, from: Name, to: Name, steps: Int) -> Bool {
  entry = @entries.get(from) else return false
  steps > 0 and Name.all.any(child => {
    entry.children.has(child) and (child == to or @leads_to(child, to, steps - 1))
  })
}

// How far a pass that doesn't count is from counting, and the kind of gap that it leaves.
fn World.miss(self, pass: Trial) -> (Int, Text) {
  if pass.rig is some(:misspelled | :wrong) { return (6, "wrong hardware") }
  if pass.rig is none { return (5, "wrong hardware") }
  wording = pass.wording else return (4, "wrong wording")
  if wording > current { return (3, "wrong wording") }
  if @approved_wordings(pass.of).has(wording) { (1, "misdated") } else { (2, "outdated") }
}

// `mention` and `older_pass` are parts of the gap's details.
data Gap { kind: Text, mention: Text, older_pass: Text? = none }

fn Gap.is_told_by(self, kind: Str, detail: Str) -> Bool {
  kind == @kind
    and detail.contains(@mention)
    and detail.contains("older wording") == (@older_pass is not none)
    and detail.contains(@older_pass else "")
}

fn mention_of(trial: Trial, now: Moment) -> Text {
  "of {trial.by.name} {trial.outcome.name} at {time.Timestamp.of(moment_of(trial.day, now))}"
}

fn World.test_gap(self, name: Name, by: Test, is_linked: Bool, now: Moment) -> Gap? {
  if is_linked and by == :unlisted {
    return Gap { kind: "broken link", mention: "unlisted isn't" }
  }

  if @last_word(name, by) is some(word) {
    if word.outcome is :passed { return none }
    older_pass = @trials
      .filter(trial => trial.of == name and trial.by == by and trial.day > word.day)
      .filter(trial => @counts(trial))
      .max_by(trial => trial.day)
      .map(trial => mention_of(trial, now))
    return Gap { kind: "failed", mention: mention_of(word, now), older_pass }
  }

  if not is_linked { return none }
  passes = @trials.filter(trial => trial.of == name and trial.by == by and trial.outcome is :passed)
  nearest = passes.min_by(pass => (@miss(pass).0, -pass.day))
    else return Gap { kind: "missing", mention: "{by.name} has no pass" }

  Gap { kind: @miss(nearest).1, mention: mention_of(nearest, now) }
}

fn World.gaps(self, name: Name, entry: Entry, now: Moment) -> List<Gap> {
  var gaps = Test.all.filter_map(by => @test_gap(name, by, entry.tests.has(by), now))
  if entry.children.size + entry.tests.size == 0 {
    gaps.push(Gap { kind: "missing", mention: "links no procedure" })
  }

  if @leads_to(name, name, Name.all.size) {
    gaps.push(Gap { kind: "broken link", mention: "back to itself" })
  }

  for child in Name.all {
    if not entry.children.has(child) or @is_satisfied(child, []) { continue }
    kind = if @entries.has(child) { "child" } else { "broken link" }
    gaps.push(Gap { kind, mention: "its child {child.name} " })
  }

  gaps
}

// ## Reading the saved tables

// Follows a citation to the run and the approval that it names, as an auditor would.
fn World.expect_citation(self, line: Str, latest: Trial) {
  words = line.words().list()
  trial = @trials[words[1].trim_prefix("T").to_int() else panic("it names no run")]
  expect trial == Trial { ..latest, wording: trial.wording }

  tested = trial.wording else panic("it cites a pass with no wording")
  expect line.contains("approved by") == (tested != current)
  if tested != current {
    waiver =
      @waivers[words[words.size - 1].trim_prefix("W").to_int() else panic("it names no approval")]
    expect tested < current and waiver == Waiver { of: trial.of, from: tested, to: current }
  }
}

fn World.expect_evidence(self, name: Name, entry: Entry, cell: Str) {
  passes = Test.all
    .filter(by => by != :unlisted and entry.tests.has(by))
    .filter_map(by => @last_word(name, by))
    .filter(word => word.outcome is :passed)
  lines = cell.lines()
  expect lines.size == passes.size
  for pass in passes {
    line = lines.first_where(line => line.contains(" of {pass.by.name} "))
      else panic("a pass isn't cited")
    @expect_citation(line, pass)
  }
}

// `file` returns the text of one of the report's files.
pub fn World.expect_tables(self, now: Moment, file: fn(Str) -> Text) {
  evidence = csv.rows(file("evidence.csv"), ',')
  gaps = csv.rows(file("gaps.csv"), ',')
  expect evidence[1..].map(cells => cells[0]) == @entries.keys().map(name => copy name.name)
  expect Set.of(gaps[1..].map(cells => cells[0]))
    == Set.of(evidence[1..].filter(cells => cells[1] != "satisfied").map(cells => cells[0]))

  for at, name in @entries.keys() {
    entry = @entries[name]
    cells = evidence[at + 1]
    expect cells[1] == if @is_satisfied(name, []) { "satisfied" } else { "not satisfied" }
    @expect_evidence(name, entry, cells[5])

    expected = @gaps(name, entry, now)
    lines = gaps.filter(line => line[0] == name.name)
    expect lines.map(line => line[1]).sorted() == expected.map(gap => gap.kind).sorted()
    for gap in expected { expect lines.any(line => gap.is_told_by(line[1], line[2])) }
  }

  unlinked = [Test.p, :q].filter(by => @entries.all((_, entry) => not entry.tests.has(by)))
  expect csv.rows(file("unlinked-tests.csv"), ',')[1..].map(cells => cells[0])
    == unlinked.map(by => copy by.name)
}
