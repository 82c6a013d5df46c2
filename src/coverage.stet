// Decides whether a run covered the wording and the hardware that are being certified.
import ./promises
import ./records { Approval, Dossier, Revision, Run, Statement, Target, looks_alike }

// Why a pass doesn't count. The nearest misses come first.
pub type Objection =
  | future_date
  | older_wording
  | newer_wording
  | unrecorded_wording
  | unrecorded_hardware
  | other_hardware

// Returns the approval that lets tests of this older revision stand for the edition's wording.
pub fn approval_for(dossier: Dossier, tested: Revision) -> Approval? {
  current = dossier.requirement.revision
  if tested >= current { return none }
  dossier.approvals.first_where(approval => {
    approval.from_revision == tested and approval.to_revision == current
  })
}

// Whether a statement credits its `from_hardware`, for the requirements that it lists.
fn gives_credit(statement: Statement, target: Target) -> Bool {
  target.takes_credit
    and statement.to_hardware == target.hardware
    and not looks_alike(statement.from_hardware, target.hardware)
}

// Returns the statement that lets a pass on this run's hardware count, which takes the exact name.
pub fn statement_for_pass(dossier: Dossier, run: Run, target: Target) -> Statement? {
  claim promises.is_statement_for_pass(dossier, run, result, target)

  dossier.statements.first_where(statement => {
    run.hardware == statement.from_hardware and gives_credit(statement, target)
  })
}

// Returns the statement that brings in a failure on this run's hardware, however it's spelled.
pub fn statement_for_failure(dossier: Dossier, run: Run, target: Target) -> Statement? {
  claim promises.is_statement_for_failure(dossier, run, result, target)

  name = try run.hardware
  dossier.statements.first_where(statement => {
    looks_alike(name, statement.from_hardware) and gives_credit(statement, target)
  })
}

pub fn is_dry_run(run: Run, target: Target) -> Bool {
  claim result == not promises.is_formal(run, target)

  target.since is some(start) and run.finished_at < start
}

// Returns why this run wouldn't count as a pass, or none if it would, were it formal.
pub fn objection(dossier: Dossier, run: Run, target: Target) -> Objection? {
  claim if result is some(why) { promises.is_true_objection(dossier, run, target, why) }

  hardware = run.hardware else return :unrecorded_hardware
  if hardware != target.hardware and statement_for_pass(dossier, run, target) is none {
    return :other_hardware
  }

  current = dossier.requirement.revision
  tested = run.revision else return :unrecorded_wording
  if tested > current { return :newer_wording }
  if tested < current and approval_for(dossier, tested) is none { return :older_wording }

  if run.finished_at > target.now { :future_date } else { none }
}

pub fn is_valid_pass(dossier: Dossier, run: Run, target: Target) -> Bool {
  claim result == promises.is_valid_pass(dossier, run, target)

  run.outcome is :passed and objection(dossier, run, target) is none
}

// Doubt counts against the requirement, so this accepts more runs than `objection` does.
pub fn is_applicable_failure(dossier: Dossier, run: Run, target: Target) -> Bool {
  claim result == promises.is_applicable_failure(dossier, run, target)

  // A failure is never ignored if the same run would have been accepted as a pass.
  claim if run.outcome is :failed and objection(dossier, run, target) is none { result }

  if run.outcome is not :failed { return false }
  if run.hardware is some(name)
      and not looks_alike(name, target.hardware)
      and statement_for_failure(dossier, run, target) is none {
    return false
  }

  current = dossier.requirement.revision
  tested = run.revision else return true
  if tested >= current { return tested == current }

  // Wording that's newer than an approved one is at least as relevant, and needs no approval.
  dossier.approvals.any(approval => {
    approval.to_revision == current and approval.from_revision <= tested
  })
}
