// Both servers as they behave on a good day. They keep the edition ED-7, and send short pages.
import json { Json }
import server/scenarios { FakeResponse, PeerRequest, Peers }
import ./records { Approval, Procedure, Requirement, Run, Similarity }
import ./service { Page }

pub shared type FakeServers {
  pub is_frozen: Bool = true,
  pub requirements: List<Requirement> = [],
  pub approvals: List<Approval> = [],
  pub similarities: List<Similarity> = [],
  pub procedures: List<Procedure> = [],
  pub runs: List<Run> = [],
  pub later_runs: List<Run>? = none,  // what `runs` becomes once a page of them has been sent
  pub endless_list: Text? = none,     // a list that ignores the offset, and counts a billion items
}

fn FakeServers.page_of<T: Json + Copy + Owned>(
  self,
  all: [T],
  request: PeerRequest,
) -> FakeResponse {
  offset = (request.query.get("offset") else "").to_int() else panic("a list needs an offset")
  page = if @endless_list == request.route.last() {
    expect offset < 100  // A reader that doesn't stop fails here, rather than at the time limit.
    Page<T> { total: 1_000_000_000, items: copy all.first_items(2) }
  } else {
    Page<T> { total: all.size, items: copy all[offset..].first_items(2) }
  }

  FakeResponse { body: json.encode(page) }
}

pub FakeServers is Peers {
  fn respond(edit self, request: PeerRequest) -> FakeResponse {
    // Nothing is ever written, and a server never sees the other one's token.
    expect request.route[0] == "GET"
    if request.header("authorization") is some(sent) { expect sent == "Bearer for-{request.peer}" }

    match [request.peer] + request.route[1..] {
      ["requirements", "editions", "ED-7"] => FakeResponse { body: "\{\"frozen\":{@is_frozen}\}" }
      ["requirements", "editions", "ED-7", "requirements"] => @page_of(@requirements, request)
      ["requirements", "editions", "ED-7", "approvals"] => @page_of(@approvals, request)
      ["requirements", "editions", "ED-7", "similarities"] => @page_of(@similarities, request)
      ["tests", "procedures"] => @page_of(@procedures, request)
      ["tests", "runs"] => {
        asked = request.query.get("requirement")
        page = @page_of(@runs.filter(run => asked == run.requirement), request)
        if @later_runs.take() is some(runs) { @runs = runs }
        page
      }
      else => FakeResponse { status: 404 }
    }
  }
}
