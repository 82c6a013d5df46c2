// The server that keeps the test procedures and their runs.
import error
import settings
import web
import ./records { Id, Procedure, Run }
import ./service { Page }

pub type TestServer { api: web.Client }

pub fn configured() -> TestServer {
  url = settings.url("TESTS_URL") else fail error.other("TESTS_URL isn't set")
  auth = if settings.has("TESTS_TOKEN") { web.bearer_from_env("TESTS_TOKEN", url) } else { none }
  TestServer { api: service.client(url, auth) }
}

pub fn TestServer.procedures(self) -> List<Procedure> {
  claim if succeeds { service.get never failed }
  claim if succeeds {
    any service.whole_list<Procedure> returned list { identical(result, list) }
  }

  service.whole_list<Procedure>(
    procedure => procedure.id,
    offset => {
      service.get<Page<Procedure>>(@api, "/procedures?offset={offset}")
    },
  )
}

// Asking by requirement, and not by procedure, also finds the failures of unlinked procedures.
pub fn TestServer.runs(self, requirement: Id) -> List<Run> {
  claim if succeeds { result.all(run => run.requirement == requirement) }
  claim if succeeds { result.all(run => not run.has_placeholder_date()) }
  claim if succeeds { service.get never failed }
  claim if succeeds {
    any service.whole_list<Run> returned list { identical(result, list) }
  }

  runs = service.whole_list<Run>(
    run => run.id,
    offset => {
      service.get<Page<Run>>(@api, "/runs?requirement={requirement}&offset={offset}")
    },
  )

  if runs.first_where(run => run.requirement != requirement) is some(stray) {
    fail error.other("the server sent run {stray.id}, which is about {stray.requirement}")
  }

  if runs.first_where(run => run.has_placeholder_date()) is some(undated) {
    fail error.other("run {undated.id} is dated before 1971, which is taken for a placeholder")
  }

  runs
}
