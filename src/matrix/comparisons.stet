// Compares the rows that are made with an option and without it.
//
// Nothing calls the three public functions. Each makes both sets of rows, states a rule about them,
// and claims that it holds. Its proof shows that a row could only be an exception to the rule if
// one of its children were too, and `no_exceptions` does the rest.
part of matrix

// The harm: a row says just "satisfied", so that nobody reviews the statement that it depends on.
pub fn plain_rows_need_no_credit(
  dossiers: [Dossier],
  catalog: Set<Id>,
  target: Target,
) -> ProofOnly<Bool> {
  claim result

  plain = Target { ..target, takes_credit: false }
  with_credit = rows(dossiers, catalog, target)
  without = rows(dossiers, catalog, plain)
  spec rule = every i, row in with_credit {
    if row.is_satisfied() and not row.is_by_similarity() { without[i].is_satisfied() }
  }

  prove every i, row in with_credit {
    if row.is_satisfied() and not row.is_by_similarity() {
      promises.is_verified(dossiers[i], catalog, plain)
    }
  } by {
    verified_without_credit(dossiers[i], row, catalog, target)
  }

  spec requirements = dossiers.map(dossier => dossier.requirement)
  spec levels = requirements.map(each => breakdown.level_of(requirements, each.id))
  proof no_exceptions(with_credit, :plain, without, :satisfied, levels)
  proof_only(rule)
}

// The harm: a well-chosen time hides a failure, and signs off what wouldn't be signed off without.
pub fn since_satisfies_nothing_new(
  dossiers: [Dossier],
  catalog: Set<Id>,
  target: Target,
) -> ProofOnly<Bool> {
  claim result

  plain = Target { ..target, since: none }
  with_since = rows(dossiers, catalog, target)
  without = rows(dossiers, catalog, plain)
  spec rule = every i, row in with_since {
    if row.is_satisfied() { without[i].is_satisfied() }
  }

  prove every dossier in dossiers {
    if promises.is_verified(dossier, catalog, target) {
      promises.is_verified(dossier, catalog, plain)
    }
  } by {
    verified_without_since(dossier, catalog, target)
  }

  spec requirements = dossiers.map(dossier => dossier.requirement)
  spec levels = requirements.map(each => breakdown.level_of(requirements, each.id))
  proof no_exceptions(with_since, :satisfied, without, :satisfied, levels)
  proof_only(rule)
}

// If no run is a dry run, the option changes no row's status or evidence.
pub fn since_changes_nothing_without_dry_runs(
  dossiers: [Dossier],
  catalog: Set<Id>,
  target: Target,
) -> ProofOnly<Bool> {
  require dossiers.all(dossier => {
    dossier.runs.all(run => run.finished_at >= (target.since else run.finished_at))
  })

  claim result

  plain = Target { ..target, since: none }
  with_since = rows(dossiers, catalog, target)
  without = rows(dossiers, catalog, plain)
  spec rule = every i, row in with_since {
    row.is_satisfied() == without[i].is_satisfied()
      and row.is_by_similarity() == without[i].is_by_similarity()
      and is_matched(row.evidence, without[i].evidence, target)
      and is_matched(without[i].evidence, row.evidence, target)
  }

  prove every i, dossier in dossiers {
    promises.is_verified(dossier, catalog, target) == promises.is_verified(dossier, catalog, plain)
      and is_matched(with_since[i].evidence, without[i].evidence, target)
      and is_matched(without[i].evidence, with_since[i].evidence, target)
  } by {
    same_without_dry_runs(dossier, with_since[i].evidence, without[i].evidence, catalog, target)
  }

  spec requirements = dossiers.map(dossier => dossier.requirement)
  spec levels = requirements.map(each => breakdown.level_of(requirements, each.id))
  proof no_exceptions(with_since, :satisfied, without, :satisfied, levels)
  proof no_exceptions(without, :satisfied, with_since, :satisfied, levels)
  proof no_exceptions(with_since, :by_similarity, without, :by_similarity, levels)
  proof no_exceptions(without, :by_similarity, with_since, :by_similarity, levels)
  proof_only(rule)
}

// ## From children to parents

// A satisfied row is either plain or by similarity.
spec type Status = satisfied | plain | by_similarity

spec fn has_status(row: Row, status: Status) -> Bool {
  match status {
    :satisfied => row.is_satisfied()
    :plain => row.is_satisfied() and not row.is_by_similarity()
    :by_similarity => row.is_by_similarity()
  }
}

// Whether each satisfied row's children are satisfied, and on a lower level.
spec fn is_layered(rows: [Row], levels: [Int]) -> Bool {
  levels.size == rows.size and every level in levels { level >= 0 } and every i, row in rows {
    every j, below in rows {
      if row.is_satisfied() and row.requirement.children.has(below.requirement.id) {
        below.is_satisfied() and levels[j] < levels[i]
      }
    }
  }
}

// An exception is a row that has status `given` in `these`, and lacks status `implied` in `those`.
// If each has a child that's an exception too, none can be the lowest, so there are none.
proof fn no_exceptions(these: [Row], given: Status, those: [Row], implied: Status, levels: [Int]) {
  require these.size == those.size, is_layered(these, levels)
  require every i, row in these {
    if has_status(row, given) and not has_status(those[i], implied) {
      any j, child in these {
        row.requirement.children.has(child.requirement.id)
          and has_status(child, given)
          and not has_status(those[j], implied)
      }
    }
  }

  claim every i, row in these {
    if has_status(row, given) { has_status(those[i], implied) }
  }

  spec is_given = these.map(row => has_status(row, given))
  spec is_implied = those.map(row => has_status(row, implied))
  prove every i in 0..these.size {
    if is_given[i] { is_implied[i] }
  } by {
    holds_on_every_level(is_given, is_implied, levels, levels[i] + 1)
  }
}

// If there can only be an exception when there's one on a lower level, there's none below `depth`.
proof fn holds_on_every_level(given: [Bool], implied: [Bool], levels: [Int], depth: Int) {
  require given.size == levels.size, implied.size == levels.size
  require every level in levels { level >= 0 }
  require every i in 0..levels.size {
    if given[i] and not implied[i] {
      any j in 0..levels.size { given[j] and not implied[j] and levels[j] < levels[i] }
    }
  }

  decreases depth
  claim every i in 0..levels.size {
    if given[i] and levels[i] < depth { implied[i] }
  }

  if depth > 0 { holds_on_every_level(given, implied, levels, depth - 1) }
}

// ## One requirement's own tests

// A requirement that cites only the chosen hardware has cleared that hardware's failures there too.
proof fn verified_without_credit(dossier: Dossier, row: Row, catalog: Set<Id>, target: Target) {
  require promises.is_verified(dossier, catalog, target)
  require promises.is_all_the_evidence(dossier, row.evidence, catalog, target)
  require every shown in row.evidence { shown.pass.hardware == target.hardware }
  claim promises.is_verified(dossier, catalog, Target { ..target, takes_credit: false })

  spec plain = Target { ..target, takes_credit: false }
  prove every failure in dossier.runs {
    if promises.is_applicable_failure(dossier, failure, plain) {
      promises.is_applicable_failure(dossier, failure, target)
        and promises.is_cleared(dossier, failure, target)
        and promises.is_cleared(dossier, failure, plain)
    }
  }
}

// The option can only take passes out of the evidence. The same failures are open without it.
proof fn verified_without_since(dossier: Dossier, catalog: Set<Id>, target: Target) {
  require promises.is_verified(dossier, catalog, target)
  claim promises.is_verified(dossier, catalog, Target { ..target, since: none })
}

// Whether each pass in `these` has one in `those` from the same procedure and instant, which takes
// credit only if it does. So the two can differ only in which of several tied runs they name.
spec fn is_matched(these: [Evidence], those: [Evidence], target: Target) -> Bool {
  every shown in these {
    any other in those {
      other.pass.procedure == shown.pass.procedure
        and other.pass.finished_at == shown.pass.finished_at
        and (other.pass.hardware == target.hardware) == (shown.pass.hardware == target.hardware)
    }
  }
}

// With no dry runs, the same requirements are verified, and the same passes may be cited.
proof fn same_without_dry_runs(
  dossier: Dossier,
  these: [Evidence],
  those: [Evidence],
  catalog: Set<Id>,
  target: Target,
) {
  require every run in dossier.runs { promises.is_formal(run, target) }
  require promises.is_all_the_evidence(dossier, these, catalog, target)
  require promises.is_all_the_evidence(dossier, those, catalog, Target { ..target, since: none })
  claim promises.is_verified(dossier, catalog, target)
    == promises.is_verified(dossier, catalog, Target { ..target, since: none })
  claim is_matched(these, those, target) and is_matched(those, these, target)

  spec plain = Target { ..target, since: none }
  prove every procedure in dossier.requirement.procedures {
    promises.is_passing(dossier, procedure, catalog, target)
      == promises.is_passing(dossier, procedure, catalog, plain)
  }

  prove every shown in these {
    promises.is_passing(dossier, shown.pass.procedure, catalog, target)
  }

  prove every shown in those {
    promises.is_passing(dossier, shown.pass.procedure, catalog, plain)
  }

  prove every shown in those { promises.is_evidence(dossier, shown.pass, target) }

  prove every shown in these {
    every other in those {
      if other.pass.procedure == shown.pass.procedure {
        other.pass.finished_at == shown.pass.finished_at
          and (other.pass.hardware == target.hardware) == (shown.pass.hardware == target.hardware)
      }
    }
  } by {
    best_passes_tie(dossier, shown.pass, other.pass, target)
  }
}

// If each is the best pass of its procedure, neither is later or on better hardware.
proof fn best_passes_tie(dossier: Dossier, one: Run, other: Run, target: Target) {
  require promises.is_evidence(dossier, one, target), promises.is_evidence(dossier, other, target)
  require one.procedure == other.procedure
  claim one.finished_at == other.finished_at
  claim (one.hardware == target.hardware) == (other.hardware == target.hardware)
}
