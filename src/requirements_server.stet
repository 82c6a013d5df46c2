// The server that keeps the editions of the requirements, the approvals of their rewordings and the
// similarity statements.
import error
import json { Json }
import settings
import web
import ./records { Approval, Id, Requirement, Similarity }
import ./service { Page }

pub type RequirementsServer { api: web.Client }

pub fn configured() -> RequirementsServer {
  url = settings.url("REQUIREMENTS_URL") else fail error.other("REQUIREMENTS_URL isn't set")
  has_token = settings.has("REQUIREMENTS_TOKEN")
  auth = if has_token { web.bearer_from_env("REQUIREMENTS_TOKEN", url) } else { none }
  RequirementsServer { api: service.client(url, auth) }
}

// Why an edition can't be reported on.
pub table BadEdition | message: LogLine {
  missing            | "isn't on the requirements server"
  not_frozen         | "isn't frozen"
  empty              | "has no requirements"
}

data Edition is Json { frozen: Bool }

pub fn RequirementsServer.frozen_requirements(self, edition: Id) -> List<Requirement> {
  claim if succeeds { result.all_distinct(requirement => requirement.id) }
  claim if succeeds {
    any service.get<Edition> returned header { header.frozen }
  }

  claim if succeeds { service.get never failed }
  claim if succeeds {
    any service.whole_list<Requirement> returned list { identical(result, list) }
  }

  header = service.get<Edition>(
    @api,
    "/editions/{edition}",
  ) catch error.Error { cause: :missing, .. } {
    fail BadEdition.missing
  }

  if not header.frozen { fail BadEdition.not_frozen }

  requirements = service.whole_list<Requirement>(
    requirement => requirement.id,
    offset => {
      service.get<Page<Requirement>>(@api, "/editions/{edition}/requirements?offset={offset}")
    },
  )

  // An empty report would say that everything is satisfied.
  if requirements.is_empty() { fail BadEdition.empty }
  requirements
}

pub fn RequirementsServer.approvals(self, edition: Id) -> List<Approval> {
  claim if succeeds { service.get never failed }
  claim if succeeds {
    any service.whole_list<Approval> returned list { identical(result, list) }
  }

  service.whole_list<Approval>(
    approval => approval.id,
    offset => {
      service.get<Page<Approval>>(@api, "/editions/{edition}/approvals?offset={offset}")
    },
  )
}

pub fn RequirementsServer.similarities(self, edition: Id) -> List<Similarity> {
  claim if succeeds { service.get never failed }
  claim if succeeds {
    any service.whole_list<Similarity> returned list { identical(result, list) }
  }

  service.whole_list<Similarity>(
    similarity => similarity.id,
    offset => {
      service.get<Page<Similarity>>(@api, "/editions/{edition}/similarities?offset={offset}")
    },
  )
}
