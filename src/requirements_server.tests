import ./samples { requirement }

fn server() -> RequirementsServer {
  RequirementsServer { api: service.client("https://requirements.example", none) }
}

fn requirements_from(take replies: List<web.SendResult>) -> List<Requirement> {
  with Http = web.FakeHttp { replies } { server().frozen_requirements("E7") }
}

fn frozen() -> web.SendResult { web.reply(200, `{"frozen":true}`) }

fn page(total: Size, take items: List<Requirement>) -> web.SendResult {
  web.reply(200, json.encode(Page { total, items }))
}

test "a frozen edition is read to its end" {
  pages: List<web.SendResult> = [page(2, [requirement("A")]), page(2, [requirement("B")])]
  expect requirements_from([frozen()] + pages + pages) == [requirement("A"), requirement("B")]
}

test "an edition that's missing, not frozen or empty is refused" {
  expect requirements_from([web.reply(404)]) fails BadEdition.missing
  expect requirements_from([web.reply(200, `{"frozen":false}`)]) fails BadEdition.not_frozen
  expect requirements_from([frozen(), page(0, [])]) fails BadEdition.empty
}

test "an edition that doesn't say that it's frozen isn't taken to be" {
  expect requirements_from([web.reply(200, "\{\}"), page(1, [requirement("A")])]) fails json.Error {
    ..,
  }
}

test "a requirement that doesn't list its children isn't taken to have none" {
  body = `{"total":1,"items":[{"id":"A","revision":1,"text":"","procedures":[]}]}`
  expect requirements_from([frozen(), web.reply(200, body)]) fails json.Error { .. }
}

test "an approval has to say who gave it" {
  body = json.encode(Page<Approval> { total: 1, items: [samples.approval(2, 3)] })
  replies: List<web.SendResult> = [
    web.reply(200, body),
    web.reply(200, body.replace("Ines Roy", "")),
  ]
  with Http = web.FakeHttp { replies } {
    expect server().approvals("E7") == [samples.approval(2, 3)]
    expect server().approvals("E7") fails json.Error { .. }
  }
}
