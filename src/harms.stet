// What a row must never do, as terms for the claims of `matrix.rows`. They're worded from the side
// of the people who rely on the report, and don't use the rules in promises.stet, so that a mistake
// in a rule can't hide in both.
import ./matrix { Row }
import ./records { Dossier, Target, looks_alike }

// The harm: the authority is shown a rehearsal as evidence.
pub spec fn cites_no_dry_run(row: Row, target: Target) -> Bool {
  every shown in row.evidence {
    if target.since is some(start) { shown.pass.finished_at >= start }
  }
}

// The harm: a requirement is signed off though it failed on this hardware, or on a name that
// looks like it, and has never since passed this wording on the exact name.
pub spec fn hides_no_current_failure(dossier: Dossier, row: Row, target: Target) -> Bool {
  every failure in dossier.runs {
    if row.is_satisfied()
        and failure.outcome is :failed
        and failure.hardware is some(name)
        and (name == target.hardware or looks_alike(name, target.hardware))
        and (failure.revision is none or failure.revision == row.requirement.revision) {
      any retest in dossier.runs {
        retest.outcome is :passed
          and retest.hardware == target.hardware
          and retest.revision == row.requirement.revision
          and failure.finished_at < retest.finished_at <= target.now
      }
    }
  }
}

// The harm: a pass is cited though its procedure failed a later wording, which it has never
// passed since on this hardware. Wording that's newer than the edition's isn't being certified.
pub spec fn hides_no_failure_of_later_wording(dossier: Dossier, row: Row, target: Target) -> Bool {
  every shown in row.evidence {
    every failure in dossier.runs {
      if failure.outcome is :failed
          and failure.procedure == shown.pass.procedure
          and failure.hardware == target.hardware
          and (shown.pass.revision, failure.revision) is (some(cited), some(failed))
          and cited <= failed <= row.requirement.revision {
        any retest in dossier.runs {
          retest.outcome is :passed
            and retest.procedure == failure.procedure
            and retest.hardware == target.hardware
            and retest.finished_at > failure.finished_at
            and retest.revision is some(passed)
            and passed >= failed
        }
      }
    }
  }
}

// The harm: credit is taken for another build's pass, though that build failed this wording, and
// neither it nor this one has passed since.
pub spec fn hides_no_credited_failure(dossier: Dossier, row: Row, target: Target) -> Bool {
  every shown in row.evidence {
    every failure in dossier.runs {
      if row.is_satisfied()
          and failure.outcome is :failed
          and (shown.pass.hardware, failure.hardware) is (some(cited), some(failed))
          and looks_alike(failed, cited)
          and failure.revision == row.requirement.revision {
        any retest in dossier.runs {
          retest.outcome is :passed
            and retest.procedure == failure.procedure
            and retest.finished_at > failure.finished_at
            and retest.hardware is some(name)
            and (name == target.hardware or looks_alike(name, failed))
        }
      }
    }
  }
}
