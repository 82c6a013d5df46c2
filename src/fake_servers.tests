// Both servers as they behave on a good day, or a busy one. They keep the edition ED-7, and send
// short pages.
import json { Json }
import server/scenarios { FakeResponse, PeerRequest, Peers }
import ./records { Approval, Procedure, Requirement, Run, Similarity }
import ./service { Page }

// A server answers the first `calls` in each `window` of the clock, and refuses the others.
pub data RateLimit { calls: Int, window: Duration, status: Int = 429, retry_after: Int = 1 }

pub fn refusal(seconds: Int, status: Int = 429) -> FakeResponse {
  FakeResponse { status, headers: [("retry-after", "{seconds}")] }
}

pub shared type FakeServers {
  pub is_frozen: Bool = true,
  pub requirements: List<Requirement> = [],
  pub approvals: List<Approval> = [],
  pub similarities: List<Similarity> = [],
  pub procedures: List<Procedure> = [],
  pub runs: List<Run> = [],
  pub later_runs: List<Run>? = none,  // what `runs` becomes once a page of them has been sent
  pub endless_list: Text? = none,     // a list that ignores the offset, and counts a billion items

  // What's sent in place of the first answers, by the name of a list or the id of a requirement.
  pub first_replies: Map<Text, List<FakeResponse>> = Map(),
  pub rate_limits: Map<Text, RateLimit> = Map(),  // by the name of a server
  pub calls_in_window: Map<(Text, Moment), Int> = Map(),
  pub refused_until: Map<Text, Moment> = Map(),  // by the call
  pub runs_delay: Duration = 0s,  // how much longer a page of runs takes than a refusal
}

// Returns what's sent in place of an answer, if anything is.
fn FakeServers.excuse(edit self, request: PeerRequest) -> FakeResponse? {
  subject = request.query.get("requirement") else request.route[request.route.size - 1]
  if edit @first_replies.get(subject) is some(replies) and not replies.is_empty() {
    return replies.remove(0)
  }

  limit = try @rate_limits.get(request.peer)
  edit calls =
    @calls_in_window.get_or_insert((request.peer, request.at.round_down(limit.window)), 0)
  calls += 1
  if calls > limit.calls { refusal(limit.retry_after, limit.status) } else { none }
}

fn FakeServers.page_of<T: Json + Copy + Owned>(
  self,
  all: [T],
  request: PeerRequest,
) -> FakeResponse {
  offset = (request.query.get("offset") else "").to_int() else panic("a list needs an offset")
  page = if @endless_list == request.route.last() {
    expect offset < 100  // A reader that doesn't stop fails here, rather than at the time limit.
    Page<T> { total: 1_000_000_000, items: copy all.first_items(2) }
  } else {
    Page<T> { total: all.size, items: copy all[offset..].first_items(2) }
  }

  FakeResponse { body: json.encode(page) }
}

pub FakeServers is Peers {
  fn respond(edit self, request: PeerRequest) -> FakeResponse {
    // Nothing is ever written, and a server never sees the other one's token.
    expect request.route[0] == "GET"
    if request.header("authorization") is some(sent) { expect sent == "Bearer for-{request.peer}" }

    // No call is repeated sooner than the server said.
    call = "{request.route} {request.query}"
    if @refused_until.get(call) is some(until) { expect request.at >= until }
    if @excuse(request) is some(response) {
      if response.headers is [(_, wait)] and wait.to_int() is some(seconds) {
        @refused_until[call] = request.at + 1s * max(seconds, 1)
      }

      return response
    }

    match [request.peer] + request.route[1..] {
      ["requirements", "editions", "ED-7"] => FakeResponse { body: "\{\"frozen\":{@is_frozen}\}" }
      ["requirements", "editions", "ED-7", "requirements"] => @page_of(@requirements, request)
      ["requirements", "editions", "ED-7", "approvals"] => @page_of(@approvals, request)
      ["requirements", "editions", "ED-7", "similarities"] => @page_of(@similarities, request)
      ["tests", "procedures"] => @page_of(@procedures, request)
      ["tests", "runs"] => {
        asked = request.query.get("requirement")
        page = @page_of(@runs.filter(run => asked == run.requirement), request)
        if @later_runs.take() is some(runs) { @runs = runs }
        FakeResponse { ..page, delay_ms: @runs_delay.ms() }
      }
      else => FakeResponse { status: 404 }
    }
  }
}
