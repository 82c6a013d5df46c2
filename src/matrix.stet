// Puts the evidence and the breakdown together, in one row for each requirement.
part matrix/comparisons

import ./breakdown
import ./evidence { Evidence, Gap }
import ./promises
import ./records { Dossier, Id, Procedure, Requirement, Run, Target, looks_alike }

pub data Row {
  requirement: Requirement,
  evidence: List<Evidence>,
  gaps: List<Gap>,
  has_credit_below: Bool = false,  // whether a descendant cites a pass on credited hardware
}

// There's no separate status, so an unsatisfied requirement always has a gap that says why.
pub fn Row.is_satisfied(self) -> Bool { @gaps.is_empty() }

fn Row.cites_credit(self) -> Bool { @evidence.any(shown => shown.statement is not none) }

pub fn Row.is_by_similarity(self) -> Bool {
  @is_satisfied() and (@cites_credit() or @has_credit_below)
}

spec fn are_children_listed(dossiers: [Dossier], parent: Requirement) -> Bool {
  every child in parent.children {
    any dossier in dossiers { dossier.requirement.id == child }
  }
}

spec fn are_children_satisfied(rows: [Row], parent: Requirement) -> Bool {
  every row in rows {
    if parent.children.has(row.requirement.id) { row.gaps.is_empty() }
  }
}

spec fn has_child_by_similarity(rows: [Row], parent: Requirement) -> Bool {
  any row in rows {
    parent.children.has(row.requirement.id) and row.is_by_similarity()
  }
}

spec fn is_unsatisfied_child(rows: [Row], parent: Requirement, gap: Gap) -> Bool {
  gap is :unsatisfied_child(child)
    and parent.children.has(child)
    and any row in rows { row.requirement.id == child and not row.gaps.is_empty() }
}

spec fn is_missing_child(dossiers: [Dossier], parent: Requirement, gap: Gap) -> Bool {
  gap is :missing_child(child)
    and parent.children.has(child)
    and every dossier in dossiers { dossier.requirement.id != child }
}

fn child_gaps(parent: Requirement, gap_of: fn(Id) -> Gap?) -> List<Gap> {
  claim result.is_empty() == every child in parent.children { gap_of(child) is none }
  claim every gap in result {
    any child in parent.children { gap_of(child) == gap }
  }

  Set.of(parent.children).keys().filter_map(gap_of)
}

// Gives each parent a gap for each of its children that isn't satisfied, and tells it of any credit
// that's taken below it.
fn rolled_up(rows: [Row], target: Target) -> List<Row> {
  claim result.size == rows.size
  claim every i, row in result {
    row.requirement == rows[i].requirement and row.evidence == rows[i].evidence
  }

  claim every i, row in result {
    row.is_satisfied()
      == (rows[i].is_satisfied() and are_children_satisfied(result, row.requirement))
  }

  claim every i, row in result {
    every gap in row.gaps {
      rows[i].gaps.has(gap) or is_unsatisfied_child(result, row.requirement, gap)
    }
  }

  claim every row in result {
    promises.has_no_needless_dry_run(row.requirement, row.gaps, target)
  }

  claim every row in result {
    if row.is_satisfied() {
      row.has_credit_below == has_child_by_similarity(result, row.requirement)
    }
  }

  requirements = rows.map(row => row.requirement)
  unsatisfied = breakdown.with_ancestors(
    requirements,
    rows.filter(row => not row.is_satisfied()).map(row => row.requirement.id),
  )

  credited = breakdown.with_ancestors(
    requirements,
    rows.filter(row => row.cites_credit()).map(row => row.requirement.id),
  )

  rolled = rows.map(row => {
    inherited = child_gaps(row.requirement, child => {
      if unsatisfied.has(child) { :unsatisfied_child(child) } else { none }
    })

    has_credit_below = row.requirement.children.any(child => credited.has(child))
    gaps = evidence.gaps_to_report(row.requirement, row.gaps + inherited, target)
    Row { ..row, gaps, has_credit_below }
  })

  // The set has exactly the ids of the rows that end up with a gap.
  prove every i, row in rolled {
    row.gaps.is_empty()
      == (rows[i].gaps.is_empty()
        and every child in rows[i].requirement.children { not unsatisfied.has(child) })
  }

  prove every row in rolled { row.gaps.is_empty() or unsatisfied.has(row.requirement.id) }
  prove every id in unsatisfied {
    any i in 0..rows.size {
      rows[i].requirement.id == id and not rolled[i].gaps.is_empty()
    }
  }

  // A gap that's new is about a child in the set.
  prove every i, row in rolled {
    every gap in row.gaps {
      rows[i].gaps.has(gap)
        or (gap is :unsatisfied_child(child)
          and row.requirement.children.has(child)
          and unsatisfied.has(child))
    }
  }

  prove every id in unsatisfied {
    any row in rolled { row.requirement.id == id and not row.gaps.is_empty() }
  }

  // The other set has the ids of the rows that cite credit, or have some below them.
  prove every i, row in rolled {
    row.cites_credit() == rows[i].cites_credit()
      and row.has_credit_below == rows[i].requirement.children.any(child => credited.has(child))
  }

  prove every id in credited {
    any i in 0..rows.size {
      rows[i].requirement.id == id and (rolled[i].cites_credit() or rolled[i].has_credit_below)
    }
  }

  prove every row in rolled {
    if row.cites_credit() or row.has_credit_below { credited.has(row.requirement.id) }
  }

  rolled
}

// Returns the rows as they would be if every child in the edition were satisfied.
fn own_rows(dossiers: [Dossier], catalog: Set<Id>, circular: Set<Id>, target: Target) -> List<Row> {
  claim result.size == dossiers.size
  claim every i, row in result { row.requirement == dossiers[i].requirement }
  claim every i, row in result {
    promises.is_all_the_evidence(dossiers[i], row.evidence, catalog, target)
  }

  claim every i, row in result {
    row.is_satisfied()
      == (promises.is_verified(dossiers[i], catalog, target)
        and are_children_listed(dossiers, row.requirement)
        and not circular.has(row.requirement.id))
  }

  claim every i, row in result {
    every gap in row.gaps {
      promises.is_true_gap(dossiers[i], gap, catalog, target)
        or is_missing_child(dossiers, row.requirement, gap)
        or (gap is :circular and circular.has(row.requirement.id))
    }
  }

  listed = Set.of(dossiers.map(dossier => dossier.requirement.id))
  dossiers.map(dossier => {
    requirement = dossier.requirement
    assessment = evidence.assess(dossier, catalog, target)
    var gaps = assessment.gaps + child_gaps(requirement, child => {
      if listed.has(child) { none } else { :missing_child(child) }
    })

    // Requirements on a circle would otherwise satisfy each other, with no test at all.
    if circular.has(requirement.id) { gaps.push(:circular) }
    Row { requirement, evidence: assessment.evidence, gaps }
  })
}

// Each step down from a satisfied row leads to a satisfied row on a lower level, so the steps end.
proof fn satisfied_rests_on_tests(
  dossiers: [Dossier],
  rows: [Row],
  levels: [Int],
  target: Target,
  at: Int,
  depth: Int,
) {
  require rows.size == dossiers.size, levels.size == dossiers.size, 0 <= at < rows.size
  require every level in levels { level >= 0 }
  require every i, row in rows {
    if row.gaps.is_empty() {
      children = dossiers[i].requirement.children
      are_children_listed(dossiers, dossiers[i].requirement)
        and (children.size > 0 or promises.rests_on_tests(dossiers, dossiers[i], target, 0))
        and every j, below in dossiers {
          if children.has(below.requirement.id) {
            rows[j].gaps.is_empty() and levels[j] < levels[i]
          }
        }
    }
  }

  require rows[at].gaps.is_empty(), levels[at] < depth
  decreases depth
  claim promises.rests_on_tests(dossiers, dossiers[at], target, depth)

  prove every j, below in dossiers {
    if dossiers[at].requirement.children.has(below.requirement.id) {
      promises.rests_on_tests(dossiers, below, target, depth - 1)
    }
  } by {
    satisfied_rests_on_tests(dossiers, rows, levels, target, j, depth - 1)
  }
}

// `catalog` has the id of each procedure on the test server.
pub fn rows(dossiers: [Dossier], catalog: Set<Id>, target: Target) -> List<Row> {
  // Every requirement has exactly one row, in the edition's order.
  claim result.size == dossiers.size
  claim every i, row in result { row.requirement == dossiers[i].requirement }

  // A row cites a pass for each procedure that's passing, with the approval that it needs. It cites
  // only passes that count and haven't been overridden.
  claim every i, row in result {
    promises.is_all_the_evidence(dossiers[i], row.evidence, catalog, target)
  }

  // A row is satisfied exactly when its own tests and all of its children are.
  claim every i, row in result {
    row.is_satisfied()
      == (promises.is_verified(dossiers[i], catalog, target)
        and are_children_listed(dossiers, row.requirement)
        and are_children_satisfied(result, row.requirement)
        and not breakdown.circular(dossiers.map(each => each.requirement)).has(row.requirement.id))
  }

  // It's satisfied by similarity exactly when it cites a pass on other hardware, or a child is.
  claim every row in result {
    row.is_by_similarity()
      == (row.is_satisfied()
        and (row.evidence.any(shown => shown.pass.hardware != target.hardware)
          or has_child_by_similarity(result, row.requirement)))
  }

  // Each gap says something true, though this takes `circular` at its word.
  claim every i, row in result {
    every gap in row.gaps {
      promises.is_true_gap(dossiers[i], gap, catalog, target)
        or is_missing_child(dossiers, row.requirement, gap)
        or is_unsatisfied_child(result, row.requirement, gap)
        or (gap is :circular
          and breakdown.circular(dossiers.map(each => each.requirement)).has(row.requirement.id))
    }
  }

  // An unlinked procedure's failure in a dry run is only named if nothing else is in the way.
  claim every row in result {
    promises.has_no_needless_dry_run(row.requirement, row.gaps, target)
  }

  // The harm: the authority is shown a rehearsal as evidence.
  claim every row in result {
    every shown in row.evidence {
      if target.since is some(start) { shown.pass.finished_at >= start }
    }
  }

  // The harm: a requirement is signed off though it failed on this hardware, or on a name that
  // looks like it, and has never since passed this wording on the exact name.
  claim every i, row in result {
    every failure in dossiers[i].runs {
      if row.is_satisfied()
          and failure.outcome is :failed
          and failure.hardware is some(name)
          and (name == target.hardware or looks_alike(name, target.hardware))
          and (failure.revision is none or failure.revision == row.requirement.revision) {
        any retest in dossiers[i].runs {
          retest.outcome is :passed
            and retest.hardware == target.hardware
            and retest.revision == row.requirement.revision
            and failure.finished_at < retest.finished_at <= target.now
        }
      }
    }
  }

  // The harm: a pass is cited though its procedure failed a later wording, which it has never
  // passed since on this hardware. Wording that's newer than the edition's isn't being certified.
  claim every i, row in result {
    every shown in row.evidence {
      every failure in dossiers[i].runs {
        if failure.outcome is :failed
            and failure.procedure == shown.pass.procedure
            and failure.hardware == target.hardware
            and (shown.pass.revision, failure.revision) is (some(cited), some(failed))
            and cited <= failed <= row.requirement.revision {
          any retest in dossiers[i].runs {
            retest.outcome is :passed
              and retest.procedure == failure.procedure
              and retest.hardware == target.hardware
              and retest.finished_at > failure.finished_at
              and retest.revision is some(passed)
              and passed >= failed
          }
        }
      }
    }
  }

  // The harm: credit is taken for another build's pass, though that build failed this wording, and
  // neither it nor this one has passed since.
  claim every i, row in result {
    every shown in row.evidence {
      every failure in dossiers[i].runs {
        if row.is_satisfied()
            and failure.outcome is :failed
            and (shown.pass.hardware, failure.hardware) is (some(cited), some(failed))
            and looks_alike(failed, cited)
            and failure.revision == row.requirement.revision {
          any retest in dossiers[i].runs {
            retest.outcome is :passed
              and retest.procedure == failure.procedure
              and retest.finished_at > failure.finished_at
              and retest.hardware is some(name)
              and (name == target.hardware or looks_alike(name, failed))
          }
        }
      }
    }
  }

  // The harm: a smallest requirement is signed off though it never passed on this hardware, nor on
  // any that a statement carries over to it.
  claim every i, row in result {
    if row.is_satisfied() and row.requirement.children.is_empty() {
      promises.has_ever_passed(dossiers[i], target)
    }
  }

  // The harm: a parent is signed off though some part of it has no test beneath it, as on a circle.
  claim every i, row in result {
    if row.is_satisfied() {
      any depth: Int {
        promises.rests_on_tests(dossiers, dossiers[i], target, depth)
      }
    }
  }

  // A verified requirement with no children has a first procedure, whose pass is the one needed.
  prove every dossier in dossiers {
    if promises.is_verified(dossier, catalog, target) and dossier.requirement.children.is_empty() {
      promises.has_formal_pass(dossier, dossier.requirement.procedures[0], target)
    }
  }

  // No credited hardware looks like the chosen one, so none can clear a failure on it.
  prove every dossier in dossiers {
    every failure in dossier.runs {
      if failure.hardware is some(name)
          and (name == target.hardware or looks_alike(name, target.hardware))
          and promises.is_cleared(dossier, failure, target) {
        any pass in dossier.runs {
          promises.is_retest(dossier, pass, failure, target)
            and pass.hardware == target.hardware
            and pass.revision is some(tested)
            and tested >= (failure.revision else dossier.requirement.revision)
        }
      }
    }
  }

  requirements = dossiers.map(dossier => dossier.requirement)
  rolled = rolled_up(own_rows(dossiers, catalog, breakdown.circular(requirements), target), target)

  spec levels = requirements.map(each => breakdown.level_of(requirements, each.id))
  prove every i, row in rolled {
    if row.is_satisfied() {
      promises.rests_on_tests(dossiers, dossiers[i], target, levels[i] + 1)
    }
  } by {
    satisfied_rests_on_tests(dossiers, rolled, levels, target, i, levels[i] + 1)
  }

  rolled
}

// Returns the tests that support no requirement, in the test server's order.
pub fn unlinked(dossiers: [Dossier], procedures: [Procedure]) -> List<Procedure> {
  claim every procedure in result { procedures.has(procedure) }
  claim every procedure in procedures {
    result.has(procedure)
      == every dossier in dossiers { not dossier.requirement.procedures.has(procedure.id) }
  }

  var linked = Set<Id>()
  for dossier in dossiers { linked.extend(dossier.requirement.procedures) }
  procedures.filter(procedure => not linked.has(procedure.id))
}
