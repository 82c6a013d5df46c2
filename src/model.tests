// A slow model of the report, written from NOTES.md and README.md. It shares no code with it.
import csv
import time
import ./records { Approval, Id, Outcome, Procedure, Requirement, Run, Similarity }

// There are few names, revisions and days, so that generated records often meet.
pub type Name = a | b | c | d
pub type Test = p | q | unlisted
pub type Wording = Int where 0 <= it <= 3
pub type Day = Int where 98 <= it <= 101

// The names of one family look alike.
pub table Rig        | id: Id  | family: Char {
  right              | "CFG-B" | 'B'
  misspelled         | "cfg_b" | 'B'
  earlier            | "CFG-A" | 'A'
  earlier_misspelled | "cfg a" | 'A'
  other              | "CFG-X" | 'X'
}

pub data Entry { children: List<Name>, tests: List<Test> }
pub data Waiver { of: Name, from: Wording, to: Wording }
pub data Trial { of: Name, by: Test, wording: Wording?, rig: Rig?, outcome: Outcome, day: Day }
pub data Signoff { from: Rig, to: Rig, lists: List<Name> }

pub data World {
  entries: Map<Name, Entry>,
  waivers: List<Waiver>,
  trials: List<Trial>,
  signoffs: List<Signoff> = [],
  takes_credit: Bool = false,
  since: Day? = none,
}

const current = 2
const today = 100

// Few requirements would be satisfied by chance, so some worlds have to start like this. The
// requirements in `credited` pass on earlier hardware, under a statement.
pub fn World.with_every_test_passed(self, credited: List<Name>) -> World {
  var world = self
  world.signoffs.push(Signoff { from: :earlier, to: :right, lists: credited })
  for of in Name.all {
    rig: Rig = if credited.has(of) { :earlier } else { :right }
    for by in Test.all {
      world.trials.push(Trial { of, by, wording: current, rig, outcome: :passed, day: 99 })
    }
  }

  world
}

// Runs seldom clear each other by chance, so some worlds have only one procedure's history.
pub data History { is_linked: Bool, approved: Set<Wording>, runs: List<(Wording?, Bool, Day)> }

pub fn History.world(self) -> World {
  entry = Entry { children: [], tests: if @is_linked { [:p] } else { [:q] } }
  World {
    entries: Map.of_pairs([(Name.a, entry)]),
    waivers: @approved.keys().map(from => Waiver { of: :a, from, to: current }),
    trials: @runs.map(((wording, has_passed, day)) => {
      outcome: Outcome = if has_passed { :passed } else { :failed }
      Trial { of: :a, by: :p, wording, rig: :right, outcome, day }
    }),
  }
}

// The same, with the runs spread over `rigs` in turn, and a statement from each of `credited`.
pub fn History.world_on(self, rigs: [Rig?; 5], credited: [Rig; 3]) -> World {
  var world = @world()
  world.takes_credit = true
  world.signoffs = credited.map(from => Signoff { from, to: :right, lists: [:a] })
  for at, edit trial in world.trials { trial.rig = rigs[at % rigs.size] }
  world
}

// ## The records that the servers would keep

pub fn procedures() -> List<Procedure> {
  [Procedure { id: "p", title: "" }, Procedure { id: "q", title: "" }]
}

pub fn World.requirements(self) -> List<Requirement> {
  @entries.map((name, entry) => {
    children: List<Id> = entry.children.map(child => child.name)
    linked: List<Id> = entry.tests.map(by => by.name)
    Requirement { id: name.name, revision: current, text: "", children, procedures: linked }
  })
}

pub fn World.approvals(self) -> List<Approval> {
  List.filled_by(@waivers.size, i => Approval {
    id: "W{i}",
    requirement: @waivers[i].of.name,
    from_revision: @waivers[i].from,
    to_revision: @waivers[i].to,
    approved_by: "Ines Roy",
  })
}

pub fn World.similarities(self) -> List<Similarity> {
  List.filled_by(@signoffs.size, i => Similarity {
    id: "S{i}",
    from_hardware: @signoffs[i].from.id,
    to_hardware: @signoffs[i].to.id,
    requirements: @signoffs[i].lists.map(name => name.name),
    approved_by: "Engineer {i}",
  })
}

fn moment_of(day: Int, now: Moment) -> Moment { now + 24h * (day - today) }

pub fn World.start(self, now: Moment) -> Moment? { @since.map(day => moment_of(day, now)) }

pub fn World.runs(self, now: Moment) -> List<Run> {
  List.filled_by(@trials.size, i => {
    trial = @trials[i]
    hardware: Id? = trial.rig?.id
    Run {
      id: "T{i}",
      procedure: trial.by.name,
      requirement: trial.of.name,
      revision: trial.wording,
      hardware,
      outcome: trial.outcome,
      finished_at: moment_of(trial.day, now),
    }
  })
}

// ## What the records come to

fn World.approved_wordings(self, name: Name) -> List<Wording> {
  @waivers
      .filter(waiver => waiver.of == name and waiver.to == current)
      .map(waiver => waiver.from)
      .filter(wording => wording < current)
    + [current]
}

// Returns the position of the first statement that credits such hardware for this requirement.
fn World.credit(self, name: Name, is_wanted: fn(Rig) -> Bool) -> Int? {
  if not @takes_credit { return none }
  @signoffs.find_where(signoff => {
    signoff.lists.has(name)
      and signoff.to == :right
      and signoff.from.family != 'B'
      and is_wanted(signoff.from)
  })
}

fn Trial.family(self) -> Char { (@rig else :right).family }

fn World.pass_credit(self, pass: Trial) -> Int? { @credit(pass.of, rig => pass.rig == rig) }

fn World.failure_credit(self, failure: Trial) -> Int? {
  @credit(failure.of, rig => rig.family == failure.family())
}

fn World.is_on_accepted_rig(self, pass: Trial) -> Bool {
  pass.rig == :right or @pass_credit(pass) is not none
}

fn has_rig_to_clear(pass: Trial, failure: Trial) -> Bool {
  pass.rig == :right or pass.family() == failure.family()
}

fn World.counts(self, trial: Trial) -> Bool {
  trial.outcome is :passed
    and @is_on_accepted_rig(trial)
    and trial.day <= today
    and trial.wording is some(wording)
    and @approved_wordings(trial.of).has(wording)
}

// Plays a procedure's runs in order, with failures last among those of the same day. Returns the
// last failure that's left open, or else the pass to cite. Of one day's, it takes the first.
fn World.last_word(self, name: Name, by: Test) -> Trial? {
  oldest = @approved_wordings(name).min() else current

  var open = List<Trial>(), passes = List<Trial>(), own_since_failure = List<Trial>()
  for trial in @trials.sorted_by(trial => (trial.day, trial.outcome is :failed)) {
    if trial.of != name or trial.by != by { continue }
    wording = trial.wording else current
    is_relevant = trial.family() == 'B' or @failure_credit(trial) is not none
    if trial.outcome is :failed and is_relevant and oldest <= wording <= current {
      open.push(trial)
      own_since_failure.clear()
    }

    if @counts(trial) {
      passes.push(trial)
      if trial.rig == :right { own_since_failure.push(trial) }
      open.retain(failure => {
        (failure.wording else current) > wording or not has_rig_to_clear(trial, failure)
      })
    }
  }

  for trials in [open, own_since_failure, passes] {
    if trials.max_by(trial => trial.day) is some(latest) { return latest }
  }

  none
}

fn World.cited_passes(self, name: Name) -> List<Trial> {
  Set.of(@entries[name].tests)
    .keys()
    .filter(by => by != :unlisted)
    .filter_map(by => @last_word(name, by))
    .filter(word => word.outcome is :passed)
}

fn World.is_satisfied(self, name: Name, above: [Name]) -> Bool {
  entry = @entries.get(name) else return false
  not above.has(name)
    and entry.children.size + entry.tests.size > 0
    and entry.tests.all(by => by != :unlisted and @last_word(name, by)?.outcome == :passed)
    and Test.all.all(by => @last_word(name, by)?.outcome != :failed)
    and Name.all.all(child => not entry.children.has(child) or @is_satisfied(child, above + [name]))
}

fn World.status(self, name: Name) -> Text {
  if not @is_satisfied(name, []) { return "not satisfied" }
  is_plain = @cited_passes(name).all(pass => pass.rig == :right)
    and Set.of(@entries[name].children).all(child => @status(child) == "satisfied")
  if is_plain { "satisfied" } else { "satisfied by similarity" }
}

pub fn World.has_gaps(self) -> Bool {
  judged = @without_dry_runs()
  @entries.any((name, _) => not judged.is_satisfied(name, []))
}

fn World.leads_to(self, from: Name, to: Name, steps: Int) -> Bool {
  entry = @entries.get(from) else return false
  steps > 0 and Name.all.any(child => {
    entry.children.has(child) and (child == to or @leads_to(child, to, steps - 1))
  })
}

// How far a pass that doesn't count is from counting, and the kind of gap that it leaves.
fn World.miss(self, pass: Trial) -> (Int, Text) {
  if pass.rig is none { return (5, "wrong hardware") }
  if not @is_on_accepted_rig(pass) { return (6, "wrong hardware") }
  wording = pass.wording else return (4, "wrong wording")
  if wording > current { return (3, "wrong wording") }
  if @approved_wordings(pass.of).has(wording) { (1, "misdated") } else { (2, "outdated") }
}

// All but `kind` are parts of the gap's details.
data Gap {
  kind: Text,
  mention: Text,
  statement: Int? = none,
  later_pass: Text? = none,
  reason: Text? = none,
  is_dry: Bool = false,
}

fn Gap.is_told_by(self, kind: Str, detail: Str) -> Bool {
  kind == @kind
    and detail.contains(@mention)
    and detail.contains(if @statement is some(at) { "under S{at}," } else { "" })
    and detail.contains("under S") == (@statement is not none)
    and detail.contains(@later_pass else "")
    and detail.contains("dry run") == @is_dry
    and ["older wording", "other hardware"].all(why => detail.contains(why) == (@reason == why))
}

fn mention_of(trial: Trial, now: Moment) -> Text {
  "of {trial.by.name} {trial.outcome.name} at {time.Timestamp.of(moment_of(trial.day, now))}"
}

fn World.test_gap(self, name: Name, by: Test, is_linked: Bool, now: Moment) -> Gap? {
  if is_linked and by == :unlisted {
    return Gap { kind: "broken link", mention: "unlisted isn't" }
  }

  if @last_word(name, by) is some(word) {
    if word.outcome is :passed { return none }
    later = @trials
      .filter(trial => trial.of == name and trial.by == by and trial.day > word.day)
      .filter(trial => @counts(trial))
      .max_by(trial => trial.day)
    return Gap {
      kind: "failed",
      mention: mention_of(word, now),
      statement: @failure_credit(word),
      later_pass: later.map(pass => mention_of(pass, now)),
      reason: later.map(pass => {
        if has_rig_to_clear(pass, word) { "older wording" } else { "other hardware" }
      }),
      is_dry: @is_dry(word),
    }
  }

  if not is_linked { return none }
  passes = @trials.filter(trial => trial.of == name and trial.by == by and trial.outcome is :passed)
  since = if @start(now) is some(start) { " since {time.Timestamp.of(start)}" } else { "" }
  nearest = passes.min_by(pass => (@miss(pass).0, -pass.day)) else return Gap {
    kind: "missing",
    mention: "{by.name} has no pass on record for this requirement{since}",
  }

  Gap { kind: @miss(nearest).1, mention: mention_of(nearest, now) }
}

fn World.gaps(self, name: Name, entry: Entry, now: Moment) -> List<Gap> {
  var gaps = Test.all.filter_map(by => @test_gap(name, by, entry.tests.has(by), now))
  if entry.children.size + entry.tests.size == 0 {
    gaps.push(Gap { kind: "missing", mention: "links no procedure" })
  }

  if @leads_to(name, name, Name.all.size) {
    gaps.push(Gap { kind: "broken link", mention: "back to itself" })
  }

  for child in Name.all {
    if not entry.children.has(child) or @is_satisfied(child, []) { continue }
    kind = if @entries.has(child) { "child" } else { "broken link" }
    gaps.push(Gap { kind, mention: "its child {child.name} " })
  }

  gaps
}

// ## Dry runs

fn World.is_dry(self, trial: Trial) -> Bool { @since is some(day) and trial.day < day }

// Whether this is a failure that was never cleared, unless its linked procedure lacks a formal
// pass anyway.
fn World.has_to_stand(self, trial: Trial) -> Bool {
  entry = @entries.get(trial.of) else return false
  has_formal_pass = @trials.any(pass => {
    pass.of == trial.of and pass.by == trial.by and @counts(pass) and not @is_dry(pass)
  })

  trial.outcome is :failed
    and @last_word(trial.of, trial.by) == trial
    and (has_formal_pass or not entry.tests.has(trial.by))
}

// Voids the dry runs that are left out, so that the other runs keep their ids.
fn World.without_dry_runs(self) -> World {
  var judged = self
  for edit trial in judged.trials {
    if @is_dry(trial) and not @has_to_stand(trial) { trial.outcome = :voided }
  }

  // An unlinked procedure's failure can go too, if its requirement has another sort of gap.
  for name, entry in @entries {
    var trimmed = judged
    for edit trial in trimmed.trials {
      if trial.of == name and @is_dry(trial) and not entry.tests.has(trial.by) {
        trial.outcome = :voided
      }
    }

    if not trimmed.is_satisfied(name, []) { judged = trimmed }
  }

  judged
}

// ## Reading the saved tables

// Follows a citation to the run, the approval and the statement that it names, as an auditor would.
fn World.expect_citation(self, citation: Str, latest: Trial) {
  (line, credit) = citation.cut_text(", credited by ")
  expect credit == @pass_credit(latest).map(at => "Engineer {at} in S{at}")

  words = line.words().list()
  trial = @trials[words[1].trim_prefix("T").to_int() else panic("it names no run")]
  expect trial == Trial { ..latest, wording: trial.wording }

  tested = trial.wording else panic("it cites a pass with no wording")
  expect line.contains("approved by") == (tested != current)
  if tested != current {
    waiver =
      @waivers[words[words.size - 1].trim_prefix("W").to_int() else panic("it names no approval")]
    expect tested < current and waiver == Waiver { of: trial.of, from: tested, to: current }
  }
}

fn World.expect_evidence(self, name: Name, cell: Str) {
  passes = @cited_passes(name)
  lines = cell.lines()
  expect lines.size == passes.size
  for pass in passes {
    line = lines.first_where(line => line.contains(" of {pass.by.name} "))
      else panic("a pass isn't cited")
    @expect_citation(line, pass)
  }
}

fn World.credit_lines(self) -> List<Text> {
  @entries.keys().flat_map(name => @cited_passes(name)).filter_map(pass => {
    at = try @pass_credit(pass)
    (number, rig) = (try @trials.find(pass), try pass.rig)
    "{pass.of.name},{pass.by.name},T{number},{rig.id},S{at},Engineer {at},ED-7,CFG-B"
  })
}

// `file` returns the text of one of the report's files.
pub fn World.expect_tables(self, now: Moment, file: fn(Str) -> Text) {
  @without_dry_runs().expect_judged_tables(now, file)
}

fn World.expect_judged_tables(self, now: Moment, file: fn(Str) -> Text) {
  evidence = csv.rows(file("evidence.csv"), ',')
  gaps = csv.rows(file("gaps.csv"), ',')
  expect evidence[1..].map(cells => cells[0]) == @entries.keys().map(name => copy name.name)
  expect Set.of(gaps[1..].map(cells => cells[0]))
    == Set.of(evidence[1..].filter(cells => cells[1] == "not satisfied").map(cells => cells[0]))

  for at, name in @entries.keys() {
    entry = @entries[name]
    cells = evidence[at + 1]
    expect cells[1] == @status(name)
    @expect_evidence(name, cells[5])

    expected = @gaps(name, entry, now)
    lines = gaps.filter(line => line[0] == name.name)
    expect lines.map(line => line[1]).sorted() == expected.map(gap => gap.kind).sorted()
    for gap in expected { expect lines.any(line => gap.is_told_by(line[1], line[2])) }
  }

  unlinked = [Test.p, :q].filter(by => @entries.all((_, entry) => not entry.tests.has(by)))
  expect csv.rows(file("unlinked-tests.csv"), ',')[1..].map(cells => cells[0])
    == unlinked.map(by => copy by.name)

  if @takes_credit {
    expect csv.rows(file("similarities.csv"), ',')[1..].map(cells => cells.join(","))
      == @credit_lines()
  }
}
