// The report on one edition and one hardware configuration, and the files that it's saved as.
import csv
import time
import unicode
import ./matrix { Row }
import ./page
import ./records { Dossier, Id, Procedure, Target }
import ./tables { Table }

pub type Report { edition: Id, target: Target, rows: List<Row>, unlinked: List<Procedure> }

pub fn Report.new(
  edition: Id,
  target: Target,
  dossiers: [Dossier],
  procedures: [Procedure],
) -> Report {
  // What's claimed of the matrix holds of the report.
  claim result.edition == edition and result.target == target
  claim result.rows == matrix.rows(dossiers, Set.of(procedures.map(listed => listed.id)), target)
  claim result.unlinked == matrix.unlinked(dossiers, procedures)

  catalog = Set.of(procedures.map(procedure => procedure.id))
  rows = matrix.rows(dossiers, catalog, target)
  Report { edition, target, rows, unlinked: matrix.unlinked(dossiers, procedures) }
}

pub fn Report.has_gaps(self) -> Bool {
  claim result == any row in @rows { row.gaps.size > 0 }

  @rows.any(row => not row.is_satisfied())
}

pub fn Report.summary(self) -> Text {
  satisfied = @rows.count(row => row.is_satisfied()).with_commas()
  total = @rows.size.with_commas()
  by_similarity = @rows.count(row => row.is_by_similarity()).with_commas()
  credit = if @target.takes_credit { " ({by_similarity} by similarity)" } else { "" }
  gaps = @rows.sum(row => row.gaps.size).with_noun("gap", "gaps")
  unlinked = @unlinked.size.with_noun("unlinked test", "unlinked tests")
  "Edition {@edition} on {@target.hardware}{tables.since_phrase(@target)}:"
    + " {satisfied} of {total} satisfied{credit}, {gaps}, {unlinked}."
}

fn letters_in(cell: Str) -> List<u8> { cell.bytes.filter(byte => byte.is_letter()) }

fn is_month(letters: [u8]) -> Bool {
  letters.size >= 3
    and time.month_names.any(month => letters.equals_no_case_ascii(month.first_bytes(letters.size)))
}

// Whether it ends in a digit and AM or PM, and has no other letters but a month.
fn is_time_of_day(cell: Str) -> Bool {
  suffix = cell.last_bytes(2)
  if suffix.lower_ascii() is not "am" | "pm" { return false }

  rest = cell.trim_suffix(suffix).trim_suffix(" ")
  letters = letters_in(rest)
  rest.bytes.last() is some('0'..='9')
    and rest.chars.filter(c => unicode.is_letter(c)).size == letters.size
    and (letters.is_empty() or is_month(letters))
}

fn written_as(format: csv.ColumnFormat, cell: Str) -> Text {
  var writer = csv.Writer.for_people(',', [format])
  writer.write_row([cell])
  writer.take_text()
}

// Whether it has another currency's sign, and would be marked as a number if that were a dollar's.
fn is_other_currency(cell: Str) -> Bool {
  if cell.is_ascii() { return false }
  in_dollars = cell.replace("€", "$").replace("£", "$").replace("¥", "$")
  in_dollars != cell and written_as(:words, in_dollars) != written_as(:general, in_dollars)
}

// A spreadsheet would turn the id 3.10 into 3.1, which :words prevents. It would also convert
// DEC-1, 9 AM and €5, which takes :codes. That marks any cell with a digit, so it's kept for those.
fn format_of(cell: Str) -> csv.ColumnFormat {
  is_code = is_month(letters_in(cell)) or is_time_of_day(cell) or is_other_currency(cell)
  if is_code { :codes } else { :words }
}

// Each line says what it's about, because a spreadsheet's rows get copied into other documents.
fn Report.csv_of(self, table: Table) -> Text {
  var writer = csv.Writer.for_people(',')
  writer.write_row(table.columns + ["Edition", "Hardware"])
  for row in table.rows {
    cells = row + [@edition, @target.hardware]
    writer.write_row_with_nulls(cells, [], kinds: cells.map(cell => format_of(cell)))
  }

  "\u{feff}{writer.take_text()}"  // Excel needs this mark to read UTF-8.
}

// Returns the name and the contents of each file.
pub fn Report.files(self) -> List<(Text, Text)> {
  var contents: List<Table> = [
    tables.evidence_table(@rows),
    tables.gaps_table(@rows, @target),
    tables.unlinked_table(@unlinked),
  ]
  if @target.takes_credit { contents.push(tables.similarities_table(@rows)) }

  title = "Requirement evidence matrix: {@edition} on {@target.hardware}"
  document = page.document(title, @summary(), @target.now, contents)

  var files = contents.map(table => ("{table.name}.csv", @csv_of(table)))
  files.push(("report.html", document.text()))
  files
}
