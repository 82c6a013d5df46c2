// The steps by which the claims in matrix.stet are proved.
part of matrix

// ## For `rows`

// A verified requirement with no children has a first procedure, whose pass is the one needed.
proof fn verified_leaves_have_passed(dossiers: [Dossier], catalog: Set<Id>, target: Target) {
  claim every dossier in dossiers {
    if promises.is_verified(dossier, catalog, target) and dossier.requirement.children.is_empty() {
      promises.has_formal_pass(dossier, dossier.requirement.procedures[0], target)
    }
  }
}

// No credited hardware looks like the chosen one, so none can clear a failure on it.
proof fn own_failures_are_cleared_there(dossiers: [Dossier], target: Target) {
  claim every dossier in dossiers {
    every failure in dossier.runs {
      if failure.hardware is some(name)
          and (name == target.hardware or looks_alike(name, target.hardware))
          and promises.is_cleared(dossier, failure, target) {
        any pass in dossier.runs {
          promises.is_retest(dossier, pass, failure, target)
            and pass.hardware == target.hardware
            and pass.revision is some(tested)
            and tested >= (failure.revision else dossier.requirement.revision)
        }
      }
    }
  }
}

// A cited pass's wording is approved, so a failure against later wording applies, and was cleared.
proof fn evidence_hides_no_failure(
  dossiers: [Dossier],
  rows: [Row],
  catalog: Set<Id>,
  target: Target,
) {
  require rows.size == dossiers.size
  require every i, row in rows {
    row.requirement == dossiers[i].requirement
      and promises.is_all_the_evidence(dossiers[i], row.evidence, catalog, target)
  }

  claim every i, row in rows {
    harms.hides_no_failure_of_later_wording(dossiers[i], row, target)
  }

  own_failures_are_cleared_there(dossiers, target)
}

// Whether each step down from a satisfied row leads to a satisfied row on a lower level, and each
// one that has no children has passed.
spec fn steps_down_to_tests(
  dossiers: [Dossier],
  rows: [Row],
  levels: [Int],
  target: Target,
) -> Bool {
  rows.size == dossiers.size
    and levels.size == dossiers.size
    and every level in levels { level >= 0 }
    and every i, row in rows {
      if row.gaps.is_empty() {
        children = dossiers[i].requirement.children
        are_children_listed(dossiers, dossiers[i].requirement)
          and (children.size > 0 or promises.rests_on_tests(dossiers, dossiers[i], target, 0))
          and every j, below in dossiers {
            if children.has(below.requirement.id) {
              rows[j].gaps.is_empty() and levels[j] < levels[i]
            }
          }
      }
    }
}

proof fn satisfied_rows_rest_on_tests(
  dossiers: [Dossier],
  rows: [Row],
  levels: [Int],
  target: Target,
) {
  require steps_down_to_tests(dossiers, rows, levels, target)
  claim every i, row in rows {
    if row.is_satisfied() {
      promises.rests_on_tests(dossiers, dossiers[i], target, levels[i] + 1)
    }
  } by {
    satisfied_rests_on_tests(dossiers, rows, levels, target, i, levels[i] + 1)
  }
}

// The levels fall with each step down, so the steps end.
proof fn satisfied_rests_on_tests(
  dossiers: [Dossier],
  rows: [Row],
  levels: [Int],
  target: Target,
  at: Int,
  depth: Int,
) {
  require steps_down_to_tests(dossiers, rows, levels, target), 0 <= at < rows.size
  require rows[at].gaps.is_empty(), levels[at] < depth
  decreases depth
  claim promises.rests_on_tests(dossiers, dossiers[at], target, depth)

  prove every j, below in dossiers {
    if dossiers[at].requirement.children.has(below.requirement.id) {
      promises.rests_on_tests(dossiers, below, target, depth - 1)
    }
  } by {
    satisfied_rests_on_tests(dossiers, rows, levels, target, j, depth - 1)
  }
}

// ## For `rolled_up`

// The set has exactly the ids of the rows that end up with a gap.
proof fn unsatisfied_has_the_rows_with_gaps(own: [Row], rolled: [Row], unsatisfied: Set<Id>) {
  require rolled.size == own.size
  require every i, row in rolled {
    row.requirement == own[i].requirement
      and row.gaps.is_empty()
        == (own[i].gaps.is_empty()
          and every child in own[i].requirement.children { not unsatisfied.has(child) })
  }

  require is_with_ancestors(unsatisfied, own, row => not row.is_satisfied())
  claim every row in rolled { row.gaps.is_empty() or unsatisfied.has(row.requirement.id) }
  claim every id in unsatisfied {
    any row in rolled { row.requirement.id == id and not row.gaps.is_empty() }
  }
}

// The set has exactly the ids of the rows that cite credit, or have some below them.
proof fn credited_has_the_rows_with_credit(own: [Row], rolled: [Row], credited: Set<Id>) {
  require rolled.size == own.size
  require every i, row in rolled {
    row.requirement == own[i].requirement
      and row.cites_credit() == own[i].cites_credit()
      and row.has_credit_below == own[i].requirement.children.any(child => credited.has(child))
  }

  require is_with_ancestors(credited, own, row => row.cites_credit())
  claim every row in rolled {
    if row.cites_credit() or row.has_credit_below { credited.has(row.requirement.id) }
  }

  claim every id in credited {
    any row in rolled {
      row.requirement.id == id and (row.cites_credit() or row.has_credit_below)
    }
  }
}

// Whether `ids` has just the rows that are marked, or have a child in it.
spec fn is_with_ancestors(ids: Set<Id>, rows: [Row], is_marked: fn(Row) -> Bool) -> Bool {
  every row in rows {
    if is_marked(row) or row.requirement.children.any(child => ids.has(child)) {
      ids.has(row.requirement.id)
    }
  }
    and every id in ids {
      any row in rows {
        row.requirement.id == id
          and (is_marked(row) or row.requirement.children.any(child => ids.has(child)))
      }
    }
}
