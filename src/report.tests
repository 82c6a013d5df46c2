import ./records { Requirement }
import ./samples { dossier, run, target }

fn report_on(dossiers: [Dossier]) -> Report {
  procedures = [Procedure { id: "P1", title: "Bench" }, Procedure { id: "P2", title: "Fog, salt" }]
  Report("ED-7", target(), dossiers, procedures)
}

fn Report.file(self, name: Str) -> Text {
  Map.of_pairs(@files()).get(name) else panic("the report has no {name}")
}

test "an unlinked test isn't a gap" {
  report = report_on([dossier([run(:passed, 1)])])
  expect not report.has_gaps()
  expect report.summary() == "Edition ED-7 on CFG-B: 1 of 1 satisfied, 0 gaps, 1 unlinked test."
  expect report.file("gaps.csv") == "\u{feff}Requirement,Gap,Detail,Edition,Hardware\r\n"
  expect csv.rows(report.file("unlinked-tests.csv"), ',')
    == [["Procedure", "Title", "Edition", "Hardware"], ["P2", "Fog, salt", "ED-7", "CFG-B"]]
}

test "a spreadsheet can't run a cell, change an id or find an extra row" {
  text = "=1+1\r\nR2,satisfied"
  requirement = Requirement { id: "3.10", revision: 1, text, children: [], procedures: [] }
  report = report_on([Dossier { requirement, approvals: [], runs: [] }])
  expect report.has_gaps()
  expect csv.rows(report.file("evidence.csv"), ',')[1..]
    == [["'3.10", "not satisfied", "1", "'{text}", "", "", "ED-7", "CFG-B"]]
}
