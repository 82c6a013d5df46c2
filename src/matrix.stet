// Puts the evidence and the breakdown together, in one row for each requirement. `rows` makes them
// in three steps:
// 1. `own_rows` judges each requirement by itself.
// 2. `rolled_up` adds what it inherits from its children.
// 3. `without_needless_dry_failures` drops the dry runs' failures that other gaps make needless.
//
// The two parts hold only proofs.
part matrix/comparisons, matrix/lemmas

import ./breakdown
import ./dry_failures
import ./evidence { Evidence, Gap }
import ./harms
import ./promises
import ./records { Dossier, Id, Procedure, Requirement, Run, Target, looks_alike }

pub data Row {
  requirement: Requirement,
  evidence: List<Evidence>,
  gaps: List<Gap>,
  has_credit_below: Bool = false,  // whether a descendant cites a pass on credited hardware
}

// There's no separate status, so an unsatisfied requirement always has a gap that says why.
pub fn Row.is_satisfied(self) -> Bool { @gaps.is_empty() }

fn Row.cites_credit(self) -> Bool { @evidence.any(shown => shown.statement is not none) }

pub fn Row.is_by_similarity(self) -> Bool {
  @is_satisfied() and (@cites_credit() or @has_credit_below)
}

// `catalog` has the id of each procedure on the test server.
pub fn rows(dossiers: [Dossier], catalog: Set<Id>, target: Target) -> List<Row> {
  // Every requirement has exactly one row, in the edition's order.
  claim result.size == dossiers.size
  claim every i, row in result { row.requirement == dossiers[i].requirement }

  // A row cites a pass for each procedure that's passing, with the approval that it needs. It cites
  // only passes that count and haven't been overridden.
  claim every i, row in result {
    promises.is_all_the_evidence(dossiers[i], row.evidence, catalog, target)
  }

  // A row is satisfied exactly when its own tests and all of its children are.
  claim every i, row in result {
    row.is_satisfied()
      == (promises.is_verified(dossiers[i], catalog, target)
        and are_children_listed(dossiers, row.requirement)
        and are_children_satisfied(result, row.requirement)
        and not breakdown.circular(dossiers.map(each => each.requirement)).has(row.requirement.id))
  }

  // It's satisfied by similarity exactly when it cites a pass on other hardware, or a child is.
  claim every row in result {
    row.is_by_similarity()
      == (row.is_satisfied()
        and (row.evidence.any(shown => shown.pass.hardware != target.hardware)
          or has_child_by_similarity(result, row.requirement)))
  }

  // Each gap says something true, though this takes `circular` at its word.
  claim every i, row in result {
    every gap in row.gaps {
      promises.is_true_gap(dossiers[i], gap, catalog, target)
        or is_missing_child(dossiers, row.requirement, gap)
        or is_unsatisfied_child(result, row.requirement, gap)
        or (gap is :circular
          and breakdown.circular(dossiers.map(each => each.requirement)).has(row.requirement.id))
    }
  }

  // An unlinked procedure's failure in a dry run is only named if nothing else is in the way.
  claim every row in result {
    promises.has_no_needless_dry_run(row.requirement, row.gaps, target)
  }

  // No row does any of the harms in harms.stet.
  claim every row in result { harms.cites_no_dry_run(row, target) }
  claim every i, row in result { harms.hides_no_current_failure(dossiers[i], row, target) }
  claim every i, row in result {
    harms.hides_no_failure_of_later_wording(dossiers[i], row, target)
  }

  claim every i, row in result { harms.hides_no_credited_failure(dossiers[i], row, target) }

  // The harm: a smallest requirement is signed off though it never passed on this hardware, nor on
  // any that a statement carries over to it.
  claim every i, row in result {
    if row.is_satisfied() and row.requirement.children.is_empty() {
      promises.has_ever_passed(dossiers[i], target)
    }
  }

  // The harm: a parent is signed off though some part of it has no test beneath it, as on a circle.
  claim every i, row in result {
    if row.is_satisfied() {
      any depth: Int {
        promises.rests_on_tests(dossiers, dossiers[i], target, depth)
      }
    }
  }

  requirements = dossiers.map(dossier => dossier.requirement)
  own = own_rows(dossiers, catalog, breakdown.circular(requirements), target)
  rolled = rolled_up(own)
  finished = without_needless_dry_failures(rolled, target)

  spec levels = requirements.map(each => breakdown.level_of(requirements, each.id))
  proof verified_leaves_have_passed(dossiers, catalog, target)
  proof own_failures_are_cleared_there(dossiers, target)
  proof evidence_hides_no_failure(dossiers, finished, catalog, target)
  proof satisfied_rows_rest_on_tests(dossiers, finished, levels, target)

  finished
}

// Returns the rows as they would be if every child in the edition were satisfied.
fn own_rows(dossiers: [Dossier], catalog: Set<Id>, circular: Set<Id>, target: Target) -> List<Row> {
  claim result.size == dossiers.size
  claim every i, row in result { row.requirement == dossiers[i].requirement }
  claim every i, row in result {
    promises.is_all_the_evidence(dossiers[i], row.evidence, catalog, target)
  }

  claim every i, row in result {
    row.is_satisfied()
      == (promises.is_verified(dossiers[i], catalog, target)
        and are_children_listed(dossiers, row.requirement)
        and not circular.has(row.requirement.id))
  }

  claim every i, row in result {
    every gap in row.gaps {
      promises.is_true_gap(dossiers[i], gap, catalog, target)
        or is_missing_child(dossiers, row.requirement, gap)
        or (gap is :circular and circular.has(row.requirement.id))
    }
  }

  listed = Set.of(dossiers.map(dossier => dossier.requirement.id))
  dossiers.map(dossier => {
    requirement = dossier.requirement
    assessment = evidence.assess(dossier, catalog, target)
    var gaps = assessment.gaps + child_gaps(requirement, child => {
      if listed.has(child) { none } else { :missing_child(child) }
    })

    // Requirements on a circle would otherwise satisfy each other, with no test at all.
    if circular.has(requirement.id) { gaps.push(:circular) }
    Row { requirement, evidence: assessment.evidence, gaps }
  })
}

// Gives each parent a gap for each of its children that isn't satisfied, and tells it of any credit
// that's taken below it.
fn rolled_up(rows: [Row]) -> List<Row> {
  claim result.size == rows.size
  claim every i, row in result {
    row.requirement == rows[i].requirement and row.evidence == rows[i].evidence
  }

  claim every i, row in result {
    row.is_satisfied()
      == (rows[i].is_satisfied() and are_children_satisfied(result, row.requirement))
  }

  claim every i, row in result {
    every gap in row.gaps {
      rows[i].gaps.has(gap) or is_unsatisfied_child(result, row.requirement, gap)
    }
  }

  claim every row in result {
    if row.is_satisfied() {
      row.has_credit_below == has_child_by_similarity(result, row.requirement)
    }
  }

  requirements = rows.map(row => row.requirement)
  unsatisfied = breakdown.with_ancestors(
    requirements,
    rows.filter(row => not row.is_satisfied()).map(row => row.requirement.id),
  )

  credited = breakdown.with_ancestors(
    requirements,
    rows.filter(row => row.cites_credit()).map(row => row.requirement.id),
  )

  rolled = rows.map(row => {
    inherited = child_gaps(row.requirement, child => {
      if unsatisfied.has(child) { :unsatisfied_child(child) } else { none }
    })

    has_credit_below = row.requirement.children.any(child => credited.has(child))
    Row { ..row, gaps: row.gaps + inherited, has_credit_below }
  })

  proof unsatisfied_has_the_rows_with_gaps(rows, rolled, unsatisfied)
  proof credited_has_the_rows_with_credit(rows, rolled, credited)

  rolled
}

// Drops the dry runs' failures of unlinked procedures, from each row that has another sort of gap.
fn without_needless_dry_failures(take rows: List<Row>, target: Target) -> List<Row> {
  claim result.size == (old rows).size
  claim every i, row in result {
    given = (old rows)[i]
    row.requirement == given.requirement
      and row.evidence == given.evidence
      and row.has_credit_below == given.has_credit_below
      and row.is_satisfied() == given.is_satisfied()
      and every gap in row.gaps { given.gaps.has(gap) }
  }

  claim every row in result {
    promises.has_no_needless_dry_run(row.requirement, row.gaps, target)
  }

  var finished = List<Row>()
  for row in take rows {
    gaps = dry_failures.leave_out_unlinked(row.requirement, row.gaps, target)
    finished.push(Row { ..row, gaps })
  }

  finished
}

fn child_gaps(parent: Requirement, gap_of: fn(Id) -> Gap?) -> List<Gap> {
  claim result.is_empty() == every child in parent.children { gap_of(child) is none }
  claim every gap in result {
    any child in parent.children { gap_of(child) == gap }
  }

  Set.of(parent.children).keys().filter_map(gap_of)
}

// Returns the tests that support no requirement, in the test server's order.
pub fn unlinked(dossiers: [Dossier], procedures: [Procedure]) -> List<Procedure> {
  claim every procedure in result { procedures.has(procedure) }
  claim every procedure in procedures {
    result.has(procedure)
      == every dossier in dossiers { not dossier.requirement.procedures.has(procedure.id) }
  }

  var linked = Set<Id>()
  for dossier in dossiers { linked.extend(dossier.requirement.procedures) }
  procedures.filter(procedure => not linked.has(procedure.id))
}

// ## Terms for the claims

spec fn are_children_listed(dossiers: [Dossier], parent: Requirement) -> Bool {
  every child in parent.children {
    any dossier in dossiers { dossier.requirement.id == child }
  }
}

spec fn are_children_satisfied(rows: [Row], parent: Requirement) -> Bool {
  every row in rows {
    if parent.children.has(row.requirement.id) { row.gaps.is_empty() }
  }
}

spec fn has_child_by_similarity(rows: [Row], parent: Requirement) -> Bool {
  any row in rows {
    parent.children.has(row.requirement.id) and row.is_by_similarity()
  }
}

spec fn is_unsatisfied_child(rows: [Row], parent: Requirement, gap: Gap) -> Bool {
  gap is :unsatisfied_child(child)
    and parent.children.has(child)
    and any row in rows { row.requirement.id == child and not row.gaps.is_empty() }
}

spec fn is_missing_child(dossiers: [Dossier], parent: Requirement, gap: Gap) -> Bool {
  gap is :missing_child(child)
    and parent.children.has(child)
    and every dossier in dossiers { dossier.requirement.id != child }
}
