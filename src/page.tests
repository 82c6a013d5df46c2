import ./records { Dossier, Procedure, Requirement }
import ./report { Report, credited_twice, elements, file_of, report_on }
import ./samples { crediting, dossier, run, target }

fn Report.html(self) -> Text { file_of(self, "report.html") }

test "the page has all three tables, flags what isn't satisfied, and escapes the servers' text" {
  untested = Requirement { ..samples.requirement("R2"), text: "<script>a < b</script>" }
  html = report_on([
    dossier([run(:passed, 1)]),
    Dossier { requirement: untested, approvals: [], runs: [] },
  ]).html()

  expect html.contains("1 of 2 satisfied") and html.contains("Made at 1971-04-11T00:00:00Z.")
  expect html.contains("<tr><td>R1</td><td>satisfied</td>")
  expect html.contains("<tr class='flagged'><td>R2</td><td>not satisfied</td>")
  expect html.contains("<tr><td>R2</td><td>missing</td>")
  expect html.contains("<tr><td>P2</td><td>Fog, salt</td></tr>")
  expect html.contains("&lt;script&gt;a &lt; b") and not html.contains("<script")
}

test "the page says so when a table is empty" {
  expect report_on([dossier([run(:passed, 1)])]).html().contains("Gaps (0)</h2>\n<p>None.")
}

test "with the option, the page ends with the table of credit even if it's empty" {
  expect report_on([dossier()], crediting())
    .html()
    .ends_with("<h2>Credit for other hardware (0)</h2>\n<p>None.</p>\n</html>\n")
}

// ## Wrapping
// The tests have no browser, so these follow the few kinds of selector that the style sheet uses.

fn selects(selector: Str, table_tag: Str, position: Int) -> Bool {
  match selector.words().list() {
    ["td"] => true
    [scope, cell] if scope.strip_prefix(".") is some(class) => {
      table_tag.contains("class='{class}'") and selects(cell, table_tag, position)
    }
    [cell] if cell.strip_prefix("td:nth-child(") is some(rest) => {
      position == (rest.trim_suffix(")").to_int() else panic("can't follow {selector}"))
    }
    else => panic("can't follow {selector}")
  }
}

fn headings_in(html: Str) -> List<Text> { elements(html.replace("<thead>", ""), "th") }

// Returns the `white-space` of the cells under this heading, for each table that has it. The last
// rule wins, which takes it that the more specific ones come later.
fn white_space_under(html: Str, heading: Str) -> List<Text> {
  rules = elements(html, "style")[0].lines().filter(rule => rule.contains("white-space: "))
  html.split_text("<table").list()[1..].filter_map(table => {
    position = (try headings_in(table).find(heading)) + 1
    rule = try rules.last_where(rule => {
      rule.cut('\{').0.split(',').any(selector => selects(selector, table.cut('>').0, position))
    })

    copy (try rule.cut_text("white-space: ").1).cut(';').0
  })
}

test "a long title wraps, as a requirement's wording does" {
  title = "Salt fog over the whole housing, and then a dry week. ".repeat(4).first_bytes(200)
  html = Report("ED-7", target(), [dossier()], [Procedure { id: "Q", title }]).html()
  expect html.contains("<tr><td>Q</td><td>{title}</td></tr>")
  expect white_space_under(html, "Wording") == ["pre-line"]
  expect white_space_under(html, "Title") == ["pre-line"]
}

test "a row's id, status and kind of gap stay on one line, and every other column wraps" {
  html = report_on([dossier()]).html()
  expect elements(html, "table").size == 3

  heading = each(headings_in(html))
  is_label = heading is "Requirement" | "Procedure" | "Status" | "Gap"
  expected: Text = if is_label { "nowrap" } else { "pre-line" }
  expect Set.of(white_space_under(html, heading)).keys() == [expected]
}

test "in the table of credit, only the requirement stays on one line" {
  html = credited_twice().html()
  heading = each("Requirement", "Procedure", "Run", "Tested on", "Statement", "Approved by")
  expected: Text = if heading == "Requirement" { "nowrap" } else { "pre-line" }
  expect white_space_under(html, heading).last() == expected
}
