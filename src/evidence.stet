// Weighs the runs of one requirement, and says what they show and what's lacking.
import ./coverage { Objection }
import ./dry_failures
import ./promises
import ./records {
  Approval, Dossier, Id, Requirement, Revision, Run, Statement, Target, bare_spelling,
}

// A pass that stands, with the approval that it needs if it was against older wording, and the
// statement that it needs if it was on other hardware.
pub data Evidence { pass: Run, approval: Approval?, statement: Statement? = none }

// A later pass that counts, and why it doesn't clear a failure.
pub type Retest = on_other_hardware(Run) | against_older_wording(Run)

// A reason why a requirement isn't satisfied.
pub type Gap =
  | no_test
  | unknown_procedure(Id)
  | no_pass(procedure: Id)
  | rejected_pass(Run, Objection)
  | failure(Run, Statement?, Retest?)  // with the statement that made it apply, if one did
  | missing_child(Id)
  | unsatisfied_child(Id)
  | circular

pub data Assessment { evidence: List<Evidence>, gaps: List<Gap> }

// What the runs of one procedure come to.
type Standing = passed(Run) | failed(Run, retest: Run?) | unproven

// A build of the hardware, as the bare spelling that all of its names share.
type Build = List<Char>

fn build_of(run: Run, chosen: Id) -> Build { bare_spelling(run.hardware else chosen) }

// Whether a valid pass was on hardware that can clear the failure. No credited hardware looks like
// the chosen one, so a valid pass on that build has its exact name.
fn can_answer(pass: Run, failure: Run, chosen: Id) -> Bool {
  build = build_of(pass, chosen)
  build == bare_spelling(chosen) or build == build_of(failure, chosen)
}

spec fn is_left_open(runs: [Run], failure: Run, current: Revision, chosen: Id) -> Bool {
  failure.outcome is not :passed and every pass in runs {
    if pass.outcome is :passed
        and pass.finished_at > failure.finished_at
        and can_answer(pass, failure, chosen) {
      (pass.revision else current) < (failure.revision else current)
    }
  }
}

fn has_passed(newest_passed: Map<Build, Revision>, build: Build, tested: Revision) -> Bool {
  newest_passed.get(build) is some(passed) and passed >= tested
}

// Returns the latest failure that no pass has cleared, given one procedure's valid passes and
// applicable failures.
fn last_open_failure(runs: [Run], current: Revision, chosen: Id) -> Run? {
  claim if result is some(failure) {
    runs.has(failure) and is_left_open(runs, failure, current, chosen)
  }

  claim every run in runs {
    if is_left_open(runs, run, current, chosen) {
      result is some(failure) and failure.finished_at >= run.finished_at
    }
  }

  // A pass doesn't clear a failure of the same instant, so the failure has to be met first.
  latest_first = runs.sorted_by(run => (-run.finished_at.micros(), run.outcome is :passed))

  chosen_build = bare_spelling(chosen)
  var newest_passed = Map<Build, Revision>()
  for at, run in latest_first {
    invariant every seen in latest_first[..at] {
      has_passed(newest_passed, chosen_build, seen.revision else current)
        or has_passed(newest_passed, build_of(seen, chosen), seen.revision else current)
    }

    invariant every build, passed in newest_passed {
      any seen in latest_first[..at] {
        seen.outcome is :passed
          and build_of(seen, chosen) == build
          and (seen.revision else current) == passed
      }
    }

    invariant every seen in latest_first[..at] { not is_left_open(runs, seen, current, chosen) }

    tested = run.revision else current
    if has_passed(newest_passed, chosen_build, tested) { continue }

    build = build_of(run, chosen)
    if has_passed(newest_passed, build, tested) { continue }
    if run.outcome is not :passed { return run }
    newest_passed[build] = tested
  }

  none
}

// Returns the latest pass on the chosen hardware, if it's later than every failure in `runs`.
fn pass_without_credit(runs: [Run], chosen: Id) -> Run? {
  claim if result is some(pass) {
    runs.has(pass) and pass.outcome is :passed and pass.hardware == chosen and every run in runs {
      (run.outcome is not :failed or run.finished_at < pass.finished_at)
        and (run.outcome is not :passed
          or run.hardware != chosen
          or run.finished_at <= pass.finished_at)
    }
  }

  claim every pass in runs {
    if result is none and pass.outcome is :passed and pass.hardware == chosen {
      any run in runs {
        run.outcome is :failed and run.finished_at >= pass.finished_at
      }
    }
  }

  own = runs.filter(run => run.outcome is :passed and run.hardware == chosen)
  pass = try own.max_by(run => run.finished_at)
  is_overridden = runs.any(run => run.outcome is :failed and run.finished_at >= pass.finished_at)
  if is_overridden { none } else { pass }
}

// Returns one procedure's valid passes and applicable failures.
fn deciding_runs(dossier: Dossier, procedure: Id, target: Target) -> List<Run> {
  claim every run in result {
    dossier.runs.has(run)
      and run.procedure == procedure
      and (promises.is_valid_pass(dossier, run, target)
        or promises.is_applicable_failure(dossier, run, target))
  }

  claim every run in dossier.runs {
    if run.procedure == procedure
        and (promises.is_valid_pass(dossier, run, target)
          or promises.is_applicable_failure(dossier, run, target)) {
      result.has(run)
    }
  }

  claim every run in result {
    is_left_open(result, run, dossier.requirement.revision, target.hardware)
      == promises.is_open_failure(dossier, run, target)
  }

  runs = dossier.runs.filter(run => {
    run.procedure == procedure
      and (coverage.is_valid_pass(dossier, run, target)
        or coverage.is_applicable_failure(dossier, run, target))
  })

  prove every pass in dossier.runs {
    every failure in dossier.runs {
      if promises.is_valid_pass(dossier, pass, target) {
        can_answer(pass, failure, target.hardware) == promises.can_answer(pass, failure, target)
      }
    }
  }

  runs
}

fn standing(dossier: Dossier, procedure: Id, target: Target) -> Standing {
  claim (result is :failed(_, _)) == promises.has_open_failure(dossier, procedure, target)
  claim if result is :failed(failure, retest) {
    failure.procedure == procedure and promises.is_true_failure(dossier, failure, retest, target)
  }

  claim if result is :unproven { not promises.has_formal_pass(dossier, procedure, target) }
  claim if result is :passed(pass) {
    dossier.runs.has(pass)
      and pass.procedure == procedure
      and promises.is_formal_pass(dossier, pass, target)
      and not promises.is_overridden(dossier, pass, target)
      and promises.is_best_pass(dossier, pass, target)
  }

  runs = deciding_runs(dossier, procedure, target)

  // A dry run's pass is never named, though it may have cleared a dry run's failure.
  formal = runs.filter(run => not coverage.is_dry_run(run, target))
  last_pass = formal.filter(run => run.outcome is :passed).max_by(run => run.finished_at)

  match (last_pass, last_open_failure(runs, dossier.requirement.revision, target.hardware)) {
    (some(pass), some(failure)) if pass.finished_at > failure.finished_at => :failed(failure, pass)
    (_, some(failure)) => :failed(failure, none)
    (some(pass), none) => :passed(pass_without_credit(formal, target.hardware) else pass)
    (none, none) => :unproven
  }
}

// Explains an unproven procedure by the formal pass that came nearest to counting, then the latest.
fn nearest_miss(dossier: Dossier, procedure: Id, target: Target) -> Gap {
  rejected = dossier.runs.filter_map(run => {
    if run.procedure != procedure or run.outcome is not :passed { return none }
    if coverage.is_dry_run(run, target) { return none }
    (run, try coverage.objection(dossier, run, target))
  })

  (pass, objection) =
    rejected.max_by(((run, why)) => (-Int(why), run.finished_at)) else return :no_pass(procedure)
  :rejected_pass(pass, objection)
}

fn evidence_from(dossier: Dossier, pass: Run, target: Target) -> Evidence {
  tested = pass.revision else panic("a valid pass records its wording")
  Evidence {
    pass,
    approval: coverage.approval_for(dossier, tested),
    statement: coverage.statement_for_pass(dossier, pass, target),
  }
}

fn gap_from(dossier: Dossier, failure: Run, later_pass: Run?, target: Target) -> Gap {
  retest: Retest? = match later_pass {
    none => none
    some(pass) if can_answer(pass, failure, target.hardware) => :against_older_wording(pass)
    some(pass) => :on_other_hardware(pass)
  }

  :failure(failure, coverage.statement_for_failure(dossier, failure, target), retest)
}

fn assess_linked(dossier: Dossier, catalog: Set<Id>, target: Target) -> Assessment {
  claim result.gaps.is_empty() == every procedure in dossier.requirement.procedures {
    promises.is_passing(dossier, procedure, catalog, target)
  }

  claim promises.is_all_the_evidence(dossier, result.evidence, catalog, target)
  claim every gap in result.gaps { promises.is_true_gap(dossier, gap, catalog, target) }

  linked = Set.of(dossier.requirement.procedures)
  var evidence = List<Evidence>(), gaps = List<Gap>()
  for procedure in linked {
    invariant gaps.is_empty() == every done in linked {
      _rest.has(done) or promises.is_passing(dossier, done, catalog, target)
    }

    invariant every done in linked {
      if not _rest.has(done) and promises.is_passing(dossier, done, catalog, target) {
        any shown in evidence { shown.pass.procedure == done }
      }
    }

    invariant every shown in evidence {
      promises.is_evidence(dossier, shown.pass, target)
        and catalog.has(shown.pass.procedure)
        and promises.is_right_approval(dossier, shown.pass, shown.approval)
        and promises.is_statement_for_pass(dossier, shown.pass, shown.statement, target)
    }

    invariant every gap in gaps { promises.is_true_gap(dossier, gap, catalog, target) }

    if not catalog.has(procedure) {
      gaps.push(:unknown_procedure(procedure))
      continue
    }

    match standing(dossier, procedure, target) {
      :passed(pass) => evidence.push(evidence_from(dossier, pass, target))
      :failed(failure, retest) if dry_failures.can_leave_out_linked(failure, retest, target) => {
        gaps.push(nearest_miss(dossier, procedure, target))
      }
      :failed(failure, retest) => {
        gap = gap_from(dossier, failure, retest, target)
        prove promises.is_true_gap(dossier, gap, catalog, target)  // This steadies a slow proof.
        gaps.push(gap)
      }
      :unproven => gaps.push(nearest_miss(dossier, procedure, target))
    }
  }

  Assessment { evidence, gaps }
}

// A procedure that isn't linked can't satisfy the requirement, but it can show that it fails.
fn unlinked_failures(dossier: Dossier, target: Target) -> List<Gap> {
  claim result.is_empty() == every run in dossier.runs {
    dossier.requirement.procedures.has(run.procedure)
      or not promises.has_open_failure(dossier, run.procedure, target)
  }

  claim every gap in result {
    promises.is_true_failure_gap(dossier, gap, target)
      and gap is :failure(run, _, _)
      and not dossier.requirement.procedures.has(run.procedure)
  }

  Set.of(dossier.runs.map(run => run.procedure)).keys().filter_map(procedure => {
    if dossier.requirement.procedures.has(procedure) { return none }
    :failed(failure, retest) = standing(dossier, procedure, target) else return none
    gap_from(dossier, failure, retest, target)
  })
}

// Judges a requirement by its own tests. These aren't its final gaps: `matrix.rows` adds those
// about its children, and may then leave out dry runs' failures, as dry_failures.stet explains.
// `catalog` has the id of each procedure on the test server.
pub fn assess(dossier: Dossier, catalog: Set<Id>, target: Target) -> Assessment {
  claim result.gaps.is_empty() == promises.is_verified(dossier, catalog, target)
  claim promises.is_all_the_evidence(dossier, result.evidence, catalog, target)
  claim every gap in result.gaps { promises.is_true_gap(dossier, gap, catalog, target) }

  var assessment = assess_linked(dossier, catalog, target)
  assessment.gaps += unlinked_failures(dossier, target)
  if dossier.requirement.procedures.is_empty() and dossier.requirement.children.is_empty() {
    assessment.gaps.push(:no_test)
  }

  assessment
}
