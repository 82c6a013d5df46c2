// These read the CSV files of whole reports, so that they also show that no cell misses its mark.
import ./records { Dossier, Id, Procedure, Requirement, Target }
import ./report { Report, file_of, report_on }
import ./samples { target }

test "a spreadsheet can't run a cell, change an id or find an extra row" {
  text = "=1+1\r\nR2,satisfied"
  requirement = Requirement { id: "3.10", revision: 1, text, children: [], procedures: [] }
  report = report_on([Dossier { requirement, approvals: [], runs: [] }])
  expect report.has_gaps()
  expect csv.rows(file_of(report, "evidence.csv"), ',')[1..]
    == [["'3.10", "not satisfied", "1", "'{text}", "", "", "ED-7", "CFG-B"]]
}

// Returns the ten cells of a report in which everything that has an id has this one.
fn saved_as(id: Id) -> List<Text> {
  subject = Dossier { requirement: samples.requirement(id, [id]), approvals: [], runs: [] }
  report = Report(id, Target { ..target(), hardware: id }, [subject], [Procedure { id, title: "" }])
  ["evidence", "gaps", "unlinked-tests"]
    .flat_map(name => csv.rows(file_of(report, "{name}.csv"), ',')[1])
    .filter(cell => cell.trim_prefix("'") == id)
}

test "a spreadsheet can't turn the id DEC-1 into a date" {
  expect saved_as("DEC-1") == List<Text>.filled(10, "'DEC-1")
}

test "every way to write a month with a number is marked" {
  month = each(time.month_names)
  for word in [month.first_bytes(3).upper_ascii(), month.first_bytes(4).lower_ascii(), copy month] {
    for id in ["{word}-1", "{word}12", "{word} 2024", "{word}/3", "3-{word}", "1-{word}-24"] {
      expect saved_as(id) == List<Text>.filled(10, "'{id}")
    }
  }
}

test "an id that only resembles a date is left as it is" {
  id = each(
    "BRK-1",
    "DECK-1",
    "DE-1",
    "SEP-REQ-1",
    "MAY",
    "12",
    "AM",
    "May PM",
    "3 AMP",
    "要求 9 AM",
    "€",
    "₹5",
  )
  expect saved_as(id) == List<Text>.filled(10, id)
}

test "a time with AM or PM, or an amount of money, is marked in the CSV files alone" {
  (edition, text) = ("Dec 1, 2026 10:00 AM", "Wake at 9 AM")
  ids: List<Id> = ["9:30 AM", "1 pm", "1PM", "€5", "5 €", "£5.00", "PM-1", "12"]
  dossiers = ids.map(id => {
    Dossier {
      requirement: Requirement { ..samples.requirement(id), text },
      approvals: [],
      runs: [],
    }
  })

  report = Report(edition, target(), dossiers, [])
  rows = csv.rows(file_of(report, "evidence.csv"), ',')
  expect rows[1..].map(cells => cells[0])
    == ["'9:30 AM", "'1 pm", "'1PM", "'€5", "'5 €", "'£5.00", "PM-1", "12"]
  expect rows[1..].all(cells => cells[3] == text and cells[6] == "'{edition}")

  html = file_of(report, "report.html")
  expect ids.all(id => html.contains("<td>{id}</td>")) and html.contains("matrix: {edition} on")
}

test "a date with a time is marked wherever it's an id" {
  id = each("12/1/2026 10:00 AM", "1-Dec-2026 10:00 am", "September 3, 2026 4Pm", "¥500")
  expect saved_as(id) == List<Text>.filled(10, "'{id}")
}

// The pieces that numbers, dates and times are made of, and some that they aren't.
table Piece    | spelling: Str | is_word: Bool {
  digits       | "12"          | false
  zero         | "0"           | false
  space        | " "           | false
  colon        | ":"           | false
  slash        | "/"           | false
  point        | "."           | false
  comma        | ","           | false
  minus        | "-"           | false
  percent      | "%"           | false
  bracket      | "("           | false
  dollar       | "$"           | false
  euro         | "€"           | false
  pound        | "£"           | false
  yen          | "¥"           | false
  rupee        | "₹"           | false
  exponent     | "E"           | true
  month        | "Dec"         | true
  long_month   | "JULY"        | true
  word         | "at"          | true
  foreign_word | "要"          | true
}

// "DecE" is the start of December too.
fn spells_month(words: [Piece]) -> Bool { words is [:month | :long_month] | [:month, :exponent] }

// Whether README.md lists this as a number, a date or a time. It ends with `suffix`, if that isn't
// empty.
fn is_listed_form(pieces: [Piece], suffix: Str) -> Bool {
  words = pieces.filter(piece => piece.is_word)
  if not pieces.any(piece => piece is :digits | :zero) { return false }
  if not suffix.is_empty() {
    return pieces is [.., :digits | :zero] | [.., :digits | :zero, :space]
      and (words.is_empty() or spells_month(words))
  }

  is_plain = pieces.all(piece => piece is :digits | :zero) and pieces is [:zero] | [:digits, ..]
  is_number = not pieces.has(:rupee) and words.all(word => word is :exponent)
  (is_number and not is_plain) or spells_month(words.filter(word => word is not :foreign_word))
}

test "a cell is marked just if it has one of the forms in README.md" (drawn: [Piece; 3]) {
  // None of these starts a formula, which would be marked too.
  for first in [Piece.digits, :zero, :euro, :pound, :yen, :month] {
    for ending in 0..=drawn.size {
      for suffix in ["", "AM", "pm", "Pm"] {
        pieces = [first] + drawn[..ending]
        title = pieces.map(piece => piece.spelling).join("") + suffix
        report = Report("ED-7", target(), [], [Procedure { id: "P1", title }])
        cell = csv.rows(file_of(report, "unlinked-tests.csv"), ',')[1][1]
        expect (title, cell.starts_with("'")) == (title, is_listed_form(pieces, suffix))
      }
    }
  }
}
