// The report on one edition and one hardware configuration, and the files that it's saved as.
import ./matrix { Row }
import ./page
import ./records { Dossier, Id, Procedure, Target }
import ./spreadsheet
import ./tables { Table }

pub type Report { edition: Id, target: Target, rows: List<Row>, unlinked: List<Procedure> }

pub fn Report.new(
  edition: Id,
  target: Target,
  dossiers: [Dossier],
  procedures: [Procedure],
) -> Report {
  // What's claimed of the matrix holds of the report.
  claim result.edition == edition and result.target == target
  claim result.rows == matrix.rows(dossiers, Set.of(procedures.map(listed => listed.id)), target)
  claim result.unlinked == matrix.unlinked(dossiers, procedures)

  catalog = Set.of(procedures.map(procedure => procedure.id))
  rows = matrix.rows(dossiers, catalog, target)
  Report { edition, target, rows, unlinked: matrix.unlinked(dossiers, procedures) }
}

pub fn Report.has_gaps(self) -> Bool {
  claim result == any row in @rows { row.gaps.size > 0 }

  @rows.any(row => not row.is_satisfied())
}

pub fn Report.summary(self) -> Text {
  satisfied = @rows.count(row => row.is_satisfied()).with_commas()
  total = @rows.size.with_commas()
  by_similarity = @rows.count(row => row.is_by_similarity()).with_commas()
  credit = if @target.takes_credit { " ({by_similarity} by similarity)" } else { "" }
  gaps = @rows.sum(row => row.gaps.size).with_noun("gap", "gaps")
  unlinked = @unlinked.size.with_noun("unlinked test", "unlinked tests")
  "Edition {@edition} on {@target.hardware}{tables.since_phrase(@target)}:"
    + " {satisfied} of {total} satisfied{credit}, {gaps}, {unlinked}."
}

// Each line says what it's about, because a spreadsheet's rows get copied into other documents.
fn Report.csv_of(self, table: Table) -> Text {
  spreadsheet.document(table, ["Edition", "Hardware"], [@edition, @target.hardware])
}

// Returns the name and the contents of each file.
pub fn Report.files(self) -> List<(Text, Text)> {
  var contents: List<Table> = [
    tables.evidence_table(@rows),
    tables.gaps_table(@rows, @target),
    tables.unlinked_table(@unlinked),
  ]
  if @target.takes_credit { contents.push(tables.similarities_table(@rows)) }

  title = "Requirement evidence matrix: {@edition} on {@target.hardware}"
  document = page.document(title, @summary(), @target.now, contents)

  var files = contents.map(table => ("{table.name}.csv", @csv_of(table)))
  files.push(("report.html", document.text()))
  files
}
