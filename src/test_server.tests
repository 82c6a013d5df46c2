import json
import ./samples { run }

fn runs_from(requirement: Id, take reply: web.SendResult) -> List<Run> {
  server = TestServer { api: service.client("https://tests.example", none) }
  with Http = web.FakeHttp { replies: [reply] } { server.runs(requirement) }
}

test "runs are accepted only for the requirement that was asked about" {
  reply = web.reply(200, json.encode(Page<Run> { total: 1, items: [run(:passed, 1)] }))
  expect runs_from("R1", reply) == [run(:passed, 1)]
  expect runs_from("R2", reply) fails error.Error { .. }
}

test "a 404 isn't taken to mean that there are no runs" {
  expect runs_from("R1", web.reply(404)) fails error.Error { cause: :missing, .. }
}
