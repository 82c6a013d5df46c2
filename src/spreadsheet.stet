// Writes a table as a CSV file for a spreadsheet. A cell that a spreadsheet would run as a formula,
// or convert to a number or a date, is marked with a '. README.md lists the forms.
import csv
import time
import unicode
import ./tables { Table }

// The heading ends with `last_columns`, and every other line with `last_cells`.
pub fn document(table: Table, last_columns: [Text], last_cells: [Text]) -> Text {
  var writer = csv.Writer.for_people(',')
  writer.write_row(table.columns + last_columns)
  for row in table.rows {
    cells = row + last_cells
    writer.write_row_with_nulls(cells, [], kinds: cells.map(cell => format_of(cell)))
  }

  "\u{feff}{writer.take_text()}"  // Excel needs this mark to read UTF-8.
}

// A spreadsheet would turn the id 3.10 into 3.1, which :words prevents. It would also convert
// DEC-1, 9 AM and €5, which takes :codes. That marks any cell with a digit, so it's kept for those.
fn format_of(cell: Str) -> csv.ColumnFormat {
  is_code = is_month(letters_in(cell)) or is_time_of_day(cell) or is_other_currency(cell)
  if is_code { :codes } else { :words }
}

fn letters_in(cell: Str) -> List<u8> { cell.bytes.filter(byte => byte.is_letter()) }

fn is_month(letters: [u8]) -> Bool {
  letters.size >= 3
    and time.month_names.any(month => letters.equals_no_case_ascii(month.first_bytes(letters.size)))
}

// Whether it ends in a digit and AM or PM, and has no other letters but a month.
fn is_time_of_day(cell: Str) -> Bool {
  suffix = cell.last_bytes(2)
  if suffix.lower_ascii() is not "am" | "pm" { return false }

  rest = cell.trim_suffix(suffix).trim_suffix(" ")
  letters = letters_in(rest)
  rest.bytes.last() is some('0'..='9')
    and rest.chars.filter(c => unicode.is_letter(c)).size == letters.size
    and (letters.is_empty() or is_month(letters))
}

// Whether it's an amount in euros, pounds or yen. :words marks an amount in dollars but not these,
// so we ask what it would do if the sign were a dollar's.
fn is_other_currency(cell: Str) -> Bool {
  if cell.is_ascii() { return false }
  in_dollars = cell.replace("€", "$").replace("£", "$").replace("¥", "$")
  in_dollars != cell and is_marked_as_number(in_dollars)
}

// The csv library's test for a number is private. But that test is what :words adds to :general, so
// we can tell its answer by writing the cell both ways.
fn is_marked_as_number(cell: Str) -> Bool { written_as(:words, cell) != written_as(:general, cell) }

fn written_as(format: csv.ColumnFormat, cell: Str) -> Text {
  var writer = csv.Writer.for_people(',', [format])
  writer.write_row([cell])
  writer.take_text()
}
