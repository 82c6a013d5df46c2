// Words the report's tables, whatever format they're saved in.
import time
import ./coverage { Objection }
import ./evidence { Evidence, Gap, Retest }
import ./matrix { Row }
import ./records { Procedure, Run, Statement, Target }

pub data Table {
  name: Text,   // for a file, and for the style sheet
  title: Text,  // for people
  columns: List<Text>,
  rows: List<List<Text>>,
  flagged: Set<Int> = Set(),  // the indexes of the rows that should stand out
}

pub fn timestamp(moment: Moment) -> Text { "{time.Timestamp.of(moment)}" }

// Says when formal testing began, to follow other words. It's empty if that wasn't given.
pub fn since_phrase(target: Target) -> Text {
  if target.since is some(start) { " since {timestamp(start)}" } else { "" }
}

// Says what a run covered.
fn citation(run: Run) -> Text {
  wording = if run.revision is some(number) { "revision {number}" } else { "unrecorded wording" }
  hardware = run.hardware else "unrecorded hardware"
  "run {run.id} of {run.procedure} {run.outcome.name} at {timestamp(run.finished_at)}"
    + " against {wording} on {hardware}"
}

fn evidence_line(shown: Evidence) -> Text {
  var line = citation(shown.pass)
  if shown.approval is some(approval) {
    line += ", approved by {approval.approved_by} in {approval.id}"
  }

  if shown.statement is some(statement) {
    line += ", credited by {statement.approved_by} in {statement.id}"
  }

  line
}

fn status(row: Row) -> Text {
  if row.is_by_similarity() { return "satisfied by similarity" }
  if row.is_satisfied() { "satisfied" } else { "not satisfied" }
}

pub fn evidence_table(rows: [Row]) -> Table {
  claim result.rows.size == rows.size
  claim every i, cells in result.rows {
    cells[0] == rows[i].requirement.id
      and (cells[1] == "satisfied") == (rows[i].is_satisfied() and not rows[i].is_by_similarity())
      and (cells[1] == "satisfied by similarity") == rows[i].is_by_similarity()
  }

  claim every i, row in rows { result.flagged.has(i) == not row.is_satisfied() }

  var flagged = Set<Int>()
  for index, row in rows {
    if not row.is_satisfied() { flagged.add(index) }
  }

  Table {
    name: "evidence",
    title: "Evidence",
    columns: ["Requirement", "Status", "Revision", "Wording", "Children", "Evidence"],
    rows: rows.map(row => [
      row.requirement.id,
      status(row),
      "{row.requirement.revision}",
      row.requirement.text,
      Set.of(row.requirement.children).keys().join("\n"),
      row.evidence.map(evidence_line).join("\n"),
    ]),
    flagged,
  }
}

// Returns the kind of gap that an objection makes, and the reason.
table explain(objection: Objection) -> (Str, Str) {
  :future_date         => ("misdated", "that's later than this report")
  :older_wording       => ("outdated", "no approval carries that wording over to this edition")
  :newer_wording       => ("wrong wording", "that wording is newer than this edition's")
  :unrecorded_wording  => ("wrong wording", "a pass has to record its wording")
  :unrecorded_hardware => ("wrong hardware", "a pass has to record its hardware")
  :other_hardware      => ("wrong hardware", "that isn't the hardware being certified")
}

fn failure_detail(run: Run, statement: Statement?, retest: Retest?, target: Target) -> Text {
  cause = if statement is some(applied) { ", which applies under {applied.id}" } else { "" }
  sequel = match retest {
    none => "no later pass of {run.procedure} counts"
    some(:on_other_hardware(pass)) => "{citation(pass)}, but that's other hardware"
    some(:against_older_wording(pass)) => "{citation(pass)}, but that's older wording"
  }

  note = if coverage.is_dry_run(run, target) {
    "; the failure was in a dry run, but still has to be cleared"
  } else {
    ""
  }

  "{citation(run)}{cause}, and {sequel}{note}"
}

// Returns a gap's kind, of which there are few enough to filter by, and its details.
fn describe(gap: Gap, target: Target) -> (Text, Text) {
  match gap {
    :no_test => ("missing", "it links no procedure and has no children")
    :no_pass(procedure) => {
      ("missing", "{procedure} has no pass on record for this requirement{since_phrase(target)}")
    }
    :rejected_pass(pass, objection) => {
      (kind, reason) = explain(objection)
      (kind, "{citation(pass)}, but {reason}")
    }
    :failure(run, statement, retest) => ("failed", failure_detail(run, statement, retest, target))
    :unknown_procedure(procedure) => ("broken link", "{procedure} isn't on the test server")
    :missing_child(child) => ("broken link", "its child {child} isn't in this edition")
    :circular => ("broken link", "its breakdown leads back to itself")
    :unsatisfied_child(child) => ("child", "its child {child} isn't satisfied")
  }
}

pub fn gaps_table(rows: [Row], target: Target) -> Table {
  // There's a line for each gap, under its requirement's id.
  claim result.rows.size == rows.sum(row => row.gaps.size)
  claim every row in rows {
    every gap in row.gaps {
      any cells in result.rows {
        cells.size == 3
          and cells[0] == row.requirement.id
          and (cells[1], cells[2]) == describe(gap, target)
      }
    }
  }

  var lines = List<List<Text>>()
  for row in rows {
    for gap in row.gaps {
      (kind, detail) = describe(gap, target)
      lines.push([row.requirement.id, kind, detail])
    }
  }

  Table { name: "gaps", title: "Gaps", columns: ["Requirement", "Gap", "Detail"], rows: lines }
}

pub fn unlinked_table(procedures: [Procedure]) -> Table {
  Table {
    name: "unlinked-tests",
    title: "Tests that support no requirement",
    columns: ["Procedure", "Title"],
    rows: procedures.map(procedure => [procedure.id, procedure.title]),
  }
}

spec fn is_credit_line(cells: [Text], row: Row, pass: Run, statement: Statement) -> Bool {
  cells.size == 6
    and cells[0] == row.requirement.id
    and cells[1] == pass.procedure
    and cells[2] == pass.id
    and cells[3] == statement.from_hardware
    and cells[4] == statement.id
    and cells[5] == statement.approved_by
}

pub fn similarities_table(rows: [Row]) -> Table {
  // The authority sees each statement that a row relies on, and no other.
  claim every row in rows {
    every shown in row.evidence {
      if shown.statement is some(statement) {
        any cells in result.rows { is_credit_line(cells, row, shown.pass, statement) }
      }
    }
  }

  claim every cells in result.rows {
    any row in rows {
      any shown in row.evidence {
        shown.statement is some(statement) and is_credit_line(cells, row, shown.pass, statement)
      }
    }
  }

  var lines = List<List<Text>>()
  for row in rows {
    for shown in row.evidence {
      statement = shown.statement else continue
      lines.push([
        row.requirement.id,
        shown.pass.procedure,
        shown.pass.id,
        statement.from_hardware,
        statement.id,
        statement.approved_by,
      ])
    }
  }

  Table {
    name: "similarities",
    title: "Credit for other hardware",
    columns: ["Requirement", "Procedure", "Run", "Tested on", "Statement", "Approved by"],
    rows: lines,
  }
}
