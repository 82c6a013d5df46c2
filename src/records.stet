// The records that the two servers keep.
import json { Json }
import unicode

// Unicode calls these printable, but they draw nothing: the space, the empty Braille cell, two
// Egyptian blanks, the Khitan filler and the null notehead.
fn is_blank(c: Char) -> Bool {
  c is ' ' | '\u{2800}' | '\u{13441}' | '\u{13442}' | '\u{16fe4}' | '\u{1d159}'
}

fn is_visible(c: Char) -> Bool {
  not is_blank(c) and unicode.is_printable(c) and not unicode.is_default_ignorable(c)
}

// Ids are compared exactly, so one with a stray space or a character that nobody can see is refused
// rather than left to match nothing.
pub type Id = Text
  where not it.is_empty() and it == it.trim(), "can't be blank or padded",
    it.chars.all(c => c == ' ' or is_visible(c)),
    "can't have an invisible character or an odd space"

fn is_separator(c: Char) -> Bool { c is ' ' | '_' | '-' | '\u{2010}'..='\u{2015}' | '\u{2212}' }

// Names that look alike have the same bare spelling, and no others do.
pub fn bare_spelling(name: Id) -> List<Char> {
  name.lower_ascii().chars.filter(c => not is_separator(c))
}

// Whether one name of hardware could be the other, typed with different capitals or separators.
pub fn looks_alike(a: Id, b: Id) -> Bool { bare_spelling(a) == bare_spelling(b) }

// A person's name is only shown, and may be spelled with invisible characters.
pub type Name = Text where it.chars.any(is_visible), "can't be blank"

// The number of a requirement's wording, which rises each time that it's reworded.
pub type Revision = Int where it >= 0

// The lists have no defaults, because a parent whose children were left out would need less proof.
pub data Requirement is Json {
  id: Id,
  revision: Revision,
  text: Text,
  children: List<Id>,
  procedures: List<Id>,
}

// Someone's decision that tests of a requirement's older wording stand for a later one.
pub data Approval is Json {
  id: Id,
  requirement: Id,
  from_revision: Revision,
  to_revision: Revision,
  approved_by: Name,
}

// An engineer's statement that a change of hardware can't affect the requirements that it lists.
pub data Similarity is Json {
  id: Id,
  from_hardware: Id,
  to_hardware: Id,
  requirements: List<Id>,
  approved_by: Name,
}

// One statement may list a whole edition, so its requirements share it and don't each have a copy.
pub type Statement = Frozen<Similarity>

pub data Procedure is Json { id: Id, title: Text }

// A voided run was aborted or struck out, and shows nothing either way.
pub type Outcome = passed | failed | voided

// What one run of a procedure found about one requirement.
pub data Run is Json {
  id: Id,
  procedure: Id,
  requirement: Id,
  revision: Revision?,  // none if nobody recorded it
  hardware: Id?,        // none if nobody recorded it
  outcome: Outcome,
  finished_at: Moment,
}

const start_of_1971 = Moment.epoch() + 24h * 365

// Some servers give an unknown time as 1970 or the year 1, which any real run would seem to follow.
// A voided run's time is never used.
pub fn Run.has_placeholder_date(self) -> Bool {
  claim result == (@outcome is :passed | :failed and @finished_at.seconds() < 31_536_000)

  @outcome is not :voided and @finished_at < start_of_1971
}

// A requirement, and all that's on record about it. A run can only reach a report through this.
pub data Dossier {
  requirement: Requirement,
  approvals: List<Approval>,
  statements: List<Statement> = [],  // those that list it, in the server's order
  runs: List<Run>,
}
  where approvals.all(approval => approval.requirement == requirement.id),
    runs.all(run => run.requirement == requirement.id),
    runs.all(run => not run.has_placeholder_date())

fn statements_by_requirement(statements: [Statement]) -> Map<Id, List<Statement>> {
  claim every id: Id {
    (result.get(id) else []) == statements.filter(statement => statement.requirements.has(id))
  }

  var listing = Map<Id, List<Statement>>()
  for at, statement in statements {
    invariant every id: Id {
      (listing.get(id) else []) == statements[..at].filter(seen => seen.requirements.has(id))
    }

    spec earlier = listing
    listed = Set.of(statement.requirements)
    for id in listed {
      invariant every other: Id {
        is_done = listed.has(other) and not _rest.has(other)
        (listing.get(other) else [])
          == if is_done {
            (earlier.get(other) else []) + [statement]
          } else {
            earlier.get(other) else []
          }
      }

      listing.get_or_insert(id, []).push(statement)
    }
  }

  listing
}

// `runs` has a list for each requirement, in the same order.
pub fn dossiers(
  requirements: [Requirement],
  approvals: [Approval],
  statements: [Statement],
  take runs: List<List<Run>>,
) -> List<Dossier> {
  require runs.size == requirements.size
  claim result.size == requirements.size
  claim every i, dossier in result {
    dossier.requirement == requirements[i]
      and dossier.approvals
        == approvals.filter(approval => approval.requirement == dossier.requirement.id)
      and dossier.statements
        == statements.filter(statement => statement.requirements.has(dossier.requirement.id))
      and dossier.runs == (old runs)[i]
  }

  approvals_of = approvals.group_by(approval => approval.requirement)
  statements_of = statements_by_requirement(statements)
  var made = List<Dossier>()
  for at, its_runs in take runs {
    requirement = requirements[at]
    made.push(Dossier {
      requirement,
      approvals: approvals_of.get(requirement.id) else [],
      statements: statements_of.get(requirement.id) else [],
      runs: its_runs,
    })
  }

  made
}

// The hardware configuration that's being certified, the time of the report, whether it takes
// credit for tests on similar hardware, and when formal testing began, if that was given.
pub data Target { hardware: Id, now: Moment, takes_credit: Bool = false, since: Moment? = none }
