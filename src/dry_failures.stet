// Decides when a dry run's failure, which no pass has cleared, is left out of the gaps.
//
// It's left out just where that can't sign anything off, and the rule has two halves:
// - A linked procedure's failure is left out if the procedure has no formal pass that counts, since
//   that's a gap already. Its own runs settle this, so `evidence.assess` applies it.
// - An unlinked procedure's failure is left out if the requirement has any other sort of gap. That
//   may be an unsatisfied child, so this waits for the children: `matrix.rows` applies it last.
import ./coverage
import ./evidence { Gap }
import ./promises
import ./records { Requirement, Run, Target }

// `retest` is the latest formal pass since the failure. Any formal pass is later than a dry run, so
// if there's no retest, there's no formal pass.
pub fn can_leave_out_linked(failure: Run, retest: Run?, target: Target) -> Bool {
  retest is none and coverage.is_dry_run(failure, target)
}

// `gaps` has to be all of the requirement's gaps, including those about its children.
pub fn leave_out_unlinked(
  requirement: Requirement,
  take gaps: List<Gap>,
  target: Target,
) -> List<Gap> {
  claim result.is_empty() == (old gaps).is_empty()
  claim every gap in result { (old gaps).has(gap) }
  claim every gap in old gaps {
    result.has(gap) or promises.is_unlinked_dry_failure(requirement, gap, target)
  }

  claim promises.has_no_needless_dry_run(requirement, result, target)

  others = gaps.filter(gap => {
    :failure(run, _, _) = gap else return true
    not coverage.is_dry_run(run, target) or requirement.procedures.has(run.procedure)
  })

  if others.is_empty() { gaps } else { others }
}
