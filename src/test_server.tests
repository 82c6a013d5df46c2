import json
import time
import ./samples { run }

fn runs_from(requirement: Id, take reply: web.SendResult) -> List<Run> {
  server = TestServer { api: service.client("https://tests.example", none) }
  with Http = web.FakeHttp { replies: [reply] } { server.runs(requirement) }
}

test "runs are accepted only for the requirement that was asked about" {
  reply = web.reply(200, json.encode(Page<Run> { total: 1, items: [run(:passed, 1)] }))
  expect runs_from("R1", reply) == [run(:passed, 1)]
  expect runs_from("R2", reply) fails error.Error { .. }
}

test "a 404 isn't taken to mean that there are no runs" {
  expect runs_from("R1", web.reply(404)) fails error.Error { cause: :missing, .. }
}

type Year = Int where 1 <= it <= 2100

test "a list is refused just if it has a pass or failure from before 1971" (
  dated: List<(records.Outcome, Year)>,
) {
  runs = List.filled_by(dated.size, i => {
    (outcome, year) = dated[i]
    date = time.Date.of(year, 1, 1) else panic("there's no such year")
    Run { ..run(outcome, 1), id: "T{i}", finished_at: date.start_of_day() }
  })

  reply = web.reply(200, json.encode(Page<Run> { total: runs.size, items: runs }))
  if dated.any(((outcome, year)) => outcome is not :voided and year < 1971) {
    expect runs_from("R1", reply) fails error.Error { .. }
  } else {
    expect runs_from("R1", reply) == runs
  }
}
