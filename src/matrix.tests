import ./records { Run }
import ./samples { crediting, requirement, run, similarity, target }

fn parent(id: Id, children: List<Id>) -> Dossier {
  Dossier { requirement: requirement(id, children), approvals: [], runs: [] }
}

fn tested(id: Id, outcome: records.Outcome, children: List<Id> = []) -> Dossier {
  runs: List<Run> = [run(outcome, 1, of: id)]
  Dossier { requirement: requirement(id, children, ["P1"]), approvals: [], runs }
}

fn gaps_of(dossiers: [Dossier]) -> List<List<Gap>> {
  catalog: List<Id> = ["P1"]
  rows(dossiers, Set.of(catalog), target()).map(row => row.gaps)
}

test "a parent needs no test of its own if its children are satisfied" {
  expect gaps_of([parent("top", ["a", "b"]), tested("a", :passed), tested("b", :passed)])
    == [[], [], []]
}

test "a gap reaches every ancestor, even one whose own test passed" {
  gaps = gaps_of([
    tested("top", :passed, ["middle", "good"]),
    tested("bad", :voided),
    parent("middle", ["good", "bad", "bad"]),
    tested("good", :passed),
  ])

  expect gaps == [[:unsatisfied_child("middle")], [:no_pass("P1")], [:unsatisfied_child("bad")], []]
}

test "satisfied children don't excuse a parent's own test" {
  expect gaps_of([tested("top", :voided, ["a"]), tested("a", :passed)]) == [[:no_pass("P1")], []]
}

test "a child that isn't in the edition is a gap, and gets no row" {
  expect gaps_of([parent("top", ["absent"])]) == [[:missing_child("absent")]]
}

test "requirements can't satisfy each other in a circle" {
  expect gaps_of([parent("a", ["b"]), parent("b", ["a"])])
    == [[:circular, :unsatisfied_child("b")], [:circular, :unsatisfied_child("a")]]
}

test "a long circle isn't satisfied, even if each of its members has passed" {
  size = each(4, 5, 50)
  gaps = gaps_of(List.filled_by(size, i => tested("R{i}", :passed, ["R{(i + 1) % size}"])))
  for i in 0..size {
    expect gaps[i] == [:circular, :unsatisfied_child("R{(i + 1) % size}")]
  }
}

test "a procedure is unlinked unless a requirement links it, whatever its runs came to" {
  spare = Procedure { id: "P2", title: "Salt fog" }
  procedures = [Procedure { id: "P1", title: "Bench test" }, spare]
  expect unlinked([parent("top", ["a"]), tested("a", :voided)], procedures) == [spare]
}

test "credit marks only the satisfied rows that are above it" {
  credited = Dossier {
    ..tested("credited", :passed, ["below"]),
    statements: [Frozen.of(similarity(listing: ["credited"]))],
    runs: [run(:passed, 1, hardware: "CFG-A", of: "credited")],
  }

  dossiers: List<Dossier> = [
    tested("top", :passed, ["credited", "sibling"]),
    tested("unsatisfied", :voided, ["credited"]),
    credited,
    tested("sibling", :passed),
    tested("below", :passed),
  ]
  catalog: List<Id> = ["P1"]
  expect rows(dossiers, Set.of(catalog), crediting()).map(row => row.is_by_similarity())
    == [true, false, true, false, false]
}

test "an unlinked procedure's dry failure is a gap only if nothing else is" {
  failure = run(:failed, 0, "P2", of: "top")
  (own, below) = (each(records.Outcome.all), each(records.Outcome.all))
  var top = tested("top", own, ["a"])
  top.runs.push(failure)

  var expected = List<Gap>()
  if own is :failed { expected.push(:failure(top.runs[0], none, none)) }
  if own is :voided { expected.push(:no_pass("P1")) }
  if below is not :passed { expected.push(:unsatisfied_child("a")) }
  if expected.is_empty() { expected.push(:failure(failure, none, none)) }

  catalog: List<Id> = ["P1"]
  formal = Target { ..target(), since: samples.day(1) }
  expect rows([top, tested("a", below)], Set.of(catalog), formal)[0].gaps == expected
}
