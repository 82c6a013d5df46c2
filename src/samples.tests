// Records for the tests. Unless a test says otherwise, they're about revision 3 on hardware CFG-B.
import ./records { Approval, Dossier, Id, Outcome, Requirement, Revision, Run, Similarity, Target }

// Day 0 is the first of January 1971.
pub fn day(number: u16) -> Moment { Moment.epoch() + 24h * (365 + Int(number)) }

pub fn target() -> Target { Target { hardware: "CFG-B", now: day(100) } }

pub fn crediting() -> Target { Target { ..target(), takes_credit: true } }

pub fn requirement(id: Id, children: List<Id> = [], procedures: List<Id> = []) -> Requirement {
  Requirement { id, revision: 3, text: "{id} shall hold.", children, procedures }
}

pub fn approval(from_revision: Revision, to_revision: Revision) -> Approval {
  Approval { id: "AP-1", requirement: "R1", from_revision, to_revision, approved_by: "Ines Roy" }
}

pub fn similarity(
  id: Id = "S1",
  from: Id = "CFG-A",
  to: Id = "CFG-B",
  listing: List<Id> = ["R1"],
) -> Similarity {
  Similarity {
    id,
    from_hardware: from,
    to_hardware: to,
    requirements: listing,
    approved_by: "Engineering",
  }
}

pub fn run(
  outcome: Outcome,
  on_day: u16,
  procedure: Id = "P1",
  revision: Revision? = 3,
  hardware: Id? = "CFG-B",
  of: Id = "R1",
) -> Run {
  id = "{outcome.name}-{on_day}"
  Run { id, procedure, requirement: of, revision, hardware, outcome, finished_at: day(on_day) }
}

pub fn dossier(
  runs: List<Run> = [],
  approvals: List<Approval> = [],
  procedures: List<Id> = ["P1"],
  similarities: List<Similarity> = [],
) -> Dossier {
  statements = similarities.map(listed => Frozen.of(listed))
  Dossier { requirement: requirement("R1", procedures: procedures), approvals, statements, runs }
}
