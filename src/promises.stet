// The rules in NOTES.md, as terms for claims. They share no code with what they judge.
import ./records { Dossier, Run, Target }

pub spec fn is_approved(dossier: Dossier, revision: Int) -> Bool {
  any approval in dossier.approvals {
    approval.from_revision == revision and approval.to_revision == dossier.requirement.revision
  }
}

// A pass counts if it was on the right hardware, against the edition's wording or an approved older
// one, and isn't dated in the future.
pub spec fn is_valid_pass(dossier: Dossier, run: Run, target: Target) -> Bool {
  current = dossier.requirement.revision
  run.outcome is :passed
    and run.hardware == target.hardware
    and run.finished_at <= target.now
    and run.revision is some(tested)
    and (tested == current or (tested < current and is_approved(dossier, tested)))
}

// A failure applies unless its record shows that it was about other hardware or other wording.
pub spec fn is_applicable_failure(dossier: Dossier, run: Run, target: Target) -> Bool {
  current = dossier.requirement.revision
  is_in_range = match run.revision {
    none => true
    some(tested) => tested == current or any approval in dossier.approvals {
      approval.to_revision == current and approval.from_revision <= tested < current
    }
  }

  run.outcome is :failed
    and (run.hardware is none or run.hardware == target.hardware)
    and is_in_range
}
