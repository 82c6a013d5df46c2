// Lays out the report as one web page, to read or to print. It loads nothing else.
import markup
import ./tables { Table }

const style: Html = embed "style.html"

fn row_of(cells: [Text], is_flagged: Bool) -> Html {
  columns: List<Html> = cells.map(cell => "<td>{cell}</td>")
  if is_flagged { "<tr class='flagged'>{columns}</tr>\n" } else { "<tr>{columns}</tr>\n" }
}

fn section_of(table: Table) -> Html {
  heading: Html = "<h2>{table.title} ({table.rows.size})</h2>"
  if table.rows.is_empty() { return "{heading}\n<p>None.</p>\n" }

  columns: List<Html> = table.columns.map(column => "<th>{column}</th>")
  var rows = List<Html>()
  for index, cells in table.rows { rows.push(row_of(cells, table.flagged.has(index))) }

  head: Html = "<thead><tr>{columns}</tr></thead>"
  "{heading}\n<table class='{table.name}'>\n{head}\n<tbody>\n{rows}</tbody>\n</table>\n"
}

pub fn document(title: Str, summary: Str, made_at: Moment, contents: [Table]) -> Html {
  sections = contents.map(section_of)
  """
    <!doctype html>
    <html lang="en">
    <meta charset="utf-8">
    <title>{title}</title>
    {style}
    <h1>{title}</h1>
    <p>{summary}<br>Made at {tables.timestamp(made_at)}.</p>
    {sections}</html>

    """
}
