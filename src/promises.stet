// The rules in NOTES.md, as terms for claims. They share no code with what they judge, apart from
// `looks_alike`, which is only tested.
import ./coverage { Objection }
import ./evidence { Evidence, Gap }
import ./records { Approval, Dossier, Id, Requirement, Run, Statement, Target, looks_alike }

pub spec fn is_approved(dossier: Dossier, revision: Int) -> Bool {
  any approval in dossier.approvals {
    approval.from_revision == revision and approval.to_revision == dossier.requirement.revision
  }
}

// Whether a statement credits the hardware that it's from. A dossier's statements are those that
// list its requirement.
pub spec fn gives_credit(statement: Statement, target: Target) -> Bool {
  target.takes_credit
    and statement.to_hardware == target.hardware
    and not looks_alike(statement.from_hardware, target.hardware)
}

// Whether the statement credits this run's hardware, by its exact name.
pub spec fn credits(statement: Statement, run: Run, target: Target) -> Bool {
  gives_credit(statement, target) and run.hardware == statement.from_hardware
}

pub spec fn is_on_right_hardware(dossier: Dossier, run: Run, target: Target) -> Bool {
  run.hardware == target.hardware
    or any statement in dossier.statements { credits(statement, run, target) }
}

// Whether this is what to cite beside the pass: the first statement that credits it, if any.
pub spec fn is_statement_for_pass(
  dossier: Dossier,
  pass: Run,
  cited: Statement?,
  target: Target,
) -> Bool {
  cited == dossier.statements.first_where(statement => credits(statement, pass, target))
}

// Whether the statement credits this run's hardware, or a name that looks like it.
pub spec fn brings_in(statement: Statement, run: Run, target: Target) -> Bool {
  gives_credit(statement, target)
    and run.hardware is some(name)
    and looks_alike(name, statement.from_hardware)
}

// Whether this is what to name beside the failure: the first statement that brings it in, if any.
pub spec fn is_statement_for_failure(
  dossier: Dossier,
  failure: Run,
  named: Statement?,
  target: Target,
) -> Bool {
  named == dossier.statements.first_where(statement => brings_in(statement, failure, target))
}

// A pass is valid if it was on the right hardware, against the edition's wording or an approved
// older one, and isn't dated in the future. That's enough to clear a failure.
pub spec fn is_valid_pass(dossier: Dossier, run: Run, target: Target) -> Bool {
  current = dossier.requirement.revision
  run.outcome is :passed
    and is_on_right_hardware(dossier, run, target)
    and run.finished_at <= target.now
    and run.revision is some(tested)
    and (tested == current or (tested < current and is_approved(dossier, tested)))
}

pub spec fn is_formal(run: Run, target: Target) -> Bool {
  start = target.since else return true
  run.finished_at >= start
}

// Only such a pass counts, or is named as a retest.
pub spec fn is_formal_pass(dossier: Dossier, run: Run, target: Target) -> Bool {
  is_valid_pass(dossier, run, target) and is_formal(run, target)
}

// A failure applies unless its record shows that it was about other hardware or other wording.
// A name that looks like the chosen one, or like a credited one, doesn't show that.
pub spec fn is_applicable_failure(dossier: Dossier, run: Run, target: Target) -> Bool {
  current = dossier.requirement.revision
  is_in_range = match run.revision {
    none => true
    some(tested) => tested == current or any approval in dossier.approvals {
      approval.to_revision == current and approval.from_revision <= tested < current
    }
  }

  run.outcome is :failed
    and (run.hardware is none
      or (run.hardware is some(name) and looks_alike(name, target.hardware))
      or any statement in dossier.statements { brings_in(statement, run, target) })
    and is_in_range
}

pub spec fn has_formal_pass(dossier: Dossier, procedure: Id, target: Target) -> Bool {
  any run in dossier.runs {
    run.procedure == procedure and is_formal_pass(dossier, run, target)
  }
}

pub spec fn is_overridden(dossier: Dossier, pass: Run, target: Target) -> Bool {
  any failure in dossier.runs {
    failure.procedure == pass.procedure
      and is_applicable_failure(dossier, failure, target)
      and failure.finished_at >= pass.finished_at
  }
}

// Whether this is a strictly later valid pass of the procedure that failed.
pub spec fn is_retest(dossier: Dossier, pass: Run, failure: Run, target: Target) -> Bool {
  pass.procedure == failure.procedure
    and is_valid_pass(dossier, pass, target)
    and pass.finished_at > failure.finished_at
}

// Whether a valid pass was on hardware that can clear the failure. A failure that doesn't record
// its hardware is taken to be on the chosen one.
pub spec fn can_answer(pass: Run, failure: Run, target: Target) -> Bool {
  pass.hardware == target.hardware
    or (pass.hardware is some(name) and looks_alike(name, failure.hardware else target.hardware))
}

// A failure that doesn't record its wording is taken to be against the edition's.
pub spec fn is_cleared(dossier: Dossier, failure: Run, target: Target) -> Bool {
  any pass in dossier.runs {
    is_retest(dossier, pass, failure, target)
      and can_answer(pass, failure, target)
      and pass.revision is some(tested)
      and tested >= (failure.revision else dossier.requirement.revision)
  }
}

// Whether the procedure has an applicable failure that hasn't been cleared.
pub spec fn has_open_failure(dossier: Dossier, procedure: Id, target: Target) -> Bool {
  any failure in dossier.runs {
    failure.procedure == procedure
      and is_applicable_failure(dossier, failure, target)
      and not is_cleared(dossier, failure, target)
  }
}

// Whether this very run is such a failure.
pub spec fn is_open_failure(dossier: Dossier, failure: Run, target: Target) -> Bool {
  dossier.runs.has(failure)
    and is_applicable_failure(dossier, failure, target)
    and not is_cleared(dossier, failure, target)
}

pub spec fn is_passing(dossier: Dossier, procedure: Id, catalog: Set<Id>, target: Target) -> Bool {
  catalog.has(procedure)
    and has_formal_pass(dossier, procedure, target)
    and not has_open_failure(dossier, procedure, target)
}

// A pass on the chosen hardware is the latest there. One on credited hardware is the latest of all,
// and is only used if each on the chosen hardware has been overridden.
pub spec fn is_best_pass(dossier: Dossier, pass: Run, target: Target) -> Bool {
  every other in dossier.runs {
    if other.procedure == pass.procedure and is_formal_pass(dossier, other, target) {
      if pass.hardware == target.hardware {
        other.hardware != target.hardware or other.finished_at <= pass.finished_at
      } else {
        other.finished_at <= pass.finished_at
          and (other.hardware != target.hardware or is_overridden(dossier, other, target))
      }
    }
  }
}

// Whether this run may be cited for the requirement: it's on record, it's linked, it counts, no
// failure has overridden it, no earlier one is still open, and no other pass is better.
pub spec fn is_evidence(dossier: Dossier, pass: Run, target: Target) -> Bool {
  dossier.runs.has(pass)
    and dossier.requirement.procedures.has(pass.procedure)
    and is_formal_pass(dossier, pass, target)
    and not is_overridden(dossier, pass, target)
    and not has_open_failure(dossier, pass.procedure, target)
    and is_best_pass(dossier, pass, target)
}

// Whether this is what to cite beside the pass: nothing if it was against the edition's wording,
// and otherwise an approval on record that leads from the wording it tested to the edition's.
pub spec fn is_right_approval(dossier: Dossier, pass: Run, cited: Approval?) -> Bool {
  current = dossier.requirement.revision
  approval = cited else return pass.revision == current
  dossier.approvals.has(approval)
    and approval.requirement == pass.requirement
    and pass.revision == approval.from_revision
    and approval.from_revision < current
    and approval.to_revision == current
}

// Whether an auditor can follow each citation, and finds one for each procedure that's passing.
pub spec fn is_all_the_evidence(
  dossier: Dossier,
  evidence: [Evidence],
  catalog: Set<Id>,
  target: Target,
) -> Bool {
  every shown in evidence {
    is_evidence(dossier, shown.pass, target)
      and catalog.has(shown.pass.procedure)
      and is_right_approval(dossier, shown.pass, shown.approval)
      and is_statement_for_pass(dossier, shown.pass, shown.statement, target)
  }
    and every procedure in dossier.requirement.procedures {
      if is_passing(dossier, procedure, catalog, target) {
        any shown in evidence { shown.pass.procedure == procedure }
      }
    }
}

// All that a requirement needs in order to be satisfied, apart from what its children need.
pub spec fn is_verified(dossier: Dossier, catalog: Set<Id>, target: Target) -> Bool {
  requirement = dossier.requirement
  (requirement.procedures.size > 0 or requirement.children.size > 0)
    and every procedure in requirement.procedures {
      is_passing(dossier, procedure, catalog, target)
    }
    and every run in dossier.runs { not has_open_failure(dossier, run.procedure, target) }
}

// Whether the run's record bears out the objection. Wording is only questioned on the right
// hardware, and the date only when all else is right.
pub spec fn is_true_objection(dossier: Dossier, run: Run, target: Target, why: Objection) -> Bool {
  current = dossier.requirement.revision
  is_on_target = is_on_right_hardware(dossier, run, target)
  match why {
    :unrecorded_hardware => run.hardware is none
    :other_hardware => run.hardware is not none and not is_on_target
    :unrecorded_wording => is_on_target and run.revision is none
    :newer_wording => is_on_target and run.revision is some(tested) and tested > current
    :older_wording => {
      is_on_target
        and run.revision is some(tested)
        and tested < current
        and not is_approved(dossier, tested)
    }
    :future_date => {
      is_on_target
        and run.revision is some(tested)
        and (tested == current or (tested < current and is_approved(dossier, tested)))
        and run.finished_at > target.now
    }
  }
}

// Whether this is the latest open failure of its procedure, and `retest` is the latest formal
// retest, if there has been one.
pub spec fn is_true_failure(dossier: Dossier, failure: Run, retest: Run?, target: Target) -> Bool {
  is_open_failure(dossier, failure, target)
    and every other in dossier.runs {
      if other.procedure == failure.procedure and is_open_failure(dossier, other, target) {
        other.finished_at <= failure.finished_at
      }
    }
    and if retest is some(named) {
      dossier.runs.has(named)
        and is_retest(dossier, named, failure, target)
        and is_formal(named, target)
    }
    and every pass in dossier.runs {
      if is_retest(dossier, pass, failure, target) and is_formal(pass, target) {
        retest is some(named) and named.finished_at >= pass.finished_at
      }
    }
}

// Whether this is such a failure, with its statement, and the reason why its retest fell short.
pub spec fn is_true_failure_gap(dossier: Dossier, gap: Gap, target: Target) -> Bool {
  :failure(failure, statement, retest) = gap else return false
  current = dossier.requirement.revision
  is_statement_for_failure(dossier, failure, statement, target) and match retest {
    none => is_true_failure(dossier, failure, none, target)
    some(:on_other_hardware(pass)) => {
      is_true_failure(dossier, failure, pass, target) and not can_answer(pass, failure, target)
    }
    some(:against_older_wording(pass)) => {
      is_true_failure(dossier, failure, pass, target)
        and can_answer(pass, failure, target)
        and pass.revision is some(tested)
        and tested < (failure.revision else current)
    }
  }
}

// Whether this is a gap in the requirement's own tests, and the records bear out what it says.
pub spec fn is_true_gap(dossier: Dossier, gap: Gap, catalog: Set<Id>, target: Target) -> Bool {
  linked = dossier.requirement.procedures
  match gap {
    :no_test => linked.is_empty() and dossier.requirement.children.is_empty()
    :unknown_procedure(procedure) => linked.has(procedure) and not catalog.has(procedure)
    :no_pass(procedure) => linked.has(procedure) and every run in dossier.runs {
      run.procedure != procedure or run.outcome is not :passed or not is_formal(run, target)
    }
    :rejected_pass(pass, why) => {
      dossier.runs.has(pass)
        and pass.outcome is :passed
        and is_formal(pass, target)
        and linked.has(pass.procedure)
        and is_true_objection(dossier, pass, target, why)
        and not has_formal_pass(dossier, pass.procedure, target)
    }
    :failure(run, _, _) => {
      is_true_failure_gap(dossier, gap, target)
        and (is_formal(run, target)
          or not linked.has(run.procedure)
          or has_formal_pass(dossier, run.procedure, target))
    }
    :missing_child(_) | :unsatisfied_child(_) | :circular => false
  }
}

pub spec fn is_unlinked_dry_failure(requirement: Requirement, gap: Gap, target: Target) -> Bool {
  gap is :failure(run, _, _)
    and not is_formal(run, target)
    and not requirement.procedures.has(run.procedure)
}

// Whether such a failure is left out if there's any other sort of gap.
pub spec fn has_no_needless_dry_run(requirement: Requirement, gaps: [Gap], target: Target) -> Bool {
  every gap in gaps { is_unlinked_dry_failure(requirement, gap, target) }
    or every gap in gaps { not is_unlinked_dry_failure(requirement, gap, target) }
}

// Whether the requirement has ever passed in formal testing, on this hardware or on hardware that
// one of its own statements leads from to this.
pub spec fn has_ever_passed(dossier: Dossier, target: Target) -> Bool {
  any run in dossier.runs {
    run.outcome is :passed
      and is_formal(run, target)
      and (run.hardware == target.hardware or any statement in dossier.statements {
        target.takes_credit
          and run.hardware == statement.from_hardware
          and statement.to_hardware == target.hardware
      })
  }
}

// Whether every way down from this requirement ends within `depth` steps, at a requirement of the
// edition that has passed. A way that goes round a circle never ends.
pub spec fn rests_on_tests(dossiers: [Dossier], top: Dossier, target: Target, depth: Int) -> Bool {
  decreases depth

  children = top.requirement.children
  if children.is_empty() { return has_ever_passed(top, target) }

  depth > 0
    and every child in children {
      any below in dossiers { below.requirement.id == child }
    }
    and every below in dossiers {
      if children.has(below.requirement.id) { rests_on_tests(dossiers, below, target, depth - 1) }
    }
}
