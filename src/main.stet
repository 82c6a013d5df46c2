// evidence-matrix EDITION --hardware CONFIGURATION [--similarity] [--since TIME] --out FOLDER
//
// Reads an edition of the requirements and the runs that tested them, and saves a report.
import cli
import file_trees
import io
import system
import ./busy
import ./records { Dossier, Id, Run, Statement, Target }
import ./report { Report }
import ./requirements_server { BadEdition, RequirementsServer }
import ./test_server { TestServer }

// Shows the test evidence for each requirement in a frozen edition, and what's lacking.
// REQUIREMENTS_URL and TESTS_URL say where the two servers are. If they need bearer tokens, set
// REQUIREMENTS_TOKEN and TESTS_TOKEN.
data Options {
  edition: Id,       // the frozen edition of the requirements
  hardware: Id,      // the hardware configuration that's being certified
  similarity: Bool,  // take credit for tests on other hardware, under similarity statements
  since: Moment?,    // when formal testing began, in RFC 3339. Earlier runs are dry runs
  out: cli.File,     // a new folder for the report
}

Options is cli.Cli {
  edition as "EDITION",
  hardware as "--hardware CONFIGURATION",
  since as "--since TIME",
  out as "--out FOLDER"
}

// A run that ends without a report.
data Failure { cause: Cause, message: Text }

table Cause   | exit_code: u8 {
  bad_request | 2
  server      | 3
  saving      | 4
}

// As a LogLine, an error gives its details, such as the status that a server sent.
fn unreadable(what: Str, why: LogLine) -> Failure {
  Failure { cause: :server, message: "can't read {what}: {why}" }
}

fn read_runs(tests: TestServer, id: Id) -> List<Run> {
  claim if succeeds {
    any TestServer.runs(_, asked) returned runs { asked == id and result == runs }
  }

  tests.runs(id) catch e { fail unreadable("the runs of {id}", "{e}") }
}

fn read_statements(requirements: RequirementsServer, edition: Id) -> List<Statement> {
  claim if succeeds {
    any RequirementsServer.similarities(_, asked) returned listed {
      asked == edition
        and result.size == listed.size
        and every i, statement in result { statement.value == listed[i] }
    }
  }

  listed = requirements.similarities(edition) catch e {
    fail unreadable("the similarity statements", "{e}")
  }

  listed.map(similarity => Frozen.of(similarity))
}

fn read_dossiers(
  requirements: RequirementsServer,
  tests: TestServer,
  edition: Id,
  takes_credit: Bool,
) -> List<Dossier> {
  // Each of the edition's requirements has a dossier, with all of its approvals.
  claim if succeeds {
    any RequirementsServer.frozen_requirements(_, asked) returned listed {
      asked == edition
        and result.size == listed.size
        and every i, dossier in result { dossier.requirement == listed[i] }
    }
  }

  claim if succeeds {
    any RequirementsServer.approvals(_, asked) returned approvals {
      asked == edition and every dossier in result {
        dossier.approvals
          == approvals.filter(approval => approval.requirement == dossier.requirement.id)
      }
    }
  }

  // Statements are only asked for with the option, and then each requirement has all that list it.
  claim if not takes_credit { RequirementsServer.similarities never called }
  claim if succeeds and takes_credit {
    any read_statements(_, asked) returned statements {
      asked == edition and every dossier in result {
        dossier.statements
          == statements.filter(statement => statement.requirements.has(dossier.requirement.id))
      }
    }
  }

  // Runs that couldn't be read are never taken for no runs.
  claim if succeeds { TestServer.runs never failed }

  listed = requirements.frozen_requirements(edition) catch e {
    BadEdition(reason) = e else fail unreadable("edition {edition}", "{e}")
    fail Failure { cause: :bad_request, message: "edition {edition} {reason.message}" }
  }

  approvals = requirements.approvals(edition) catch e { fail unreadable("the approvals", "{e}") }
  statements = if takes_credit { read_statements(requirements, edition) } else { [] }
  runs = busy.read_each(listed, requirement => read_runs(tests, requirement.id))
  records.dossiers(listed, approvals, statements, runs)
}

fn target_now(hardware: Id, takes_credit: Bool, since: Moment?) -> Target {
  claim last Clock.now returned now and result.now == now

  Target { hardware, now: Clock.now(), takes_credit, since }
}

fn make_report(edition: Id, hardware: Id, takes_credit: Bool, since: Moment?) -> Report {
  // The report is made from just what was asked for and what was read, at the clock's own time.
  claim if succeeds {
    any Report.new returned made { identical(result, made) }
  }

  claim before Report.new(title, target, dossiers, procedures) {
    title == edition
      and target.hardware == hardware
      and target.takes_credit == takes_credit
      and target.since == since
      and any target_now returned timed { target == timed }
      and any read_dossiers(edition: asked, takes_credit: with_statements) returned read_in {
        asked == edition and with_statements == takes_credit and dossiers == read_in
      }
      and any TestServer.procedures returned listed { procedures == listed }
  }

  // The time is read last, so that a run which finished meanwhile isn't in the future.
  claim before target_now(_, _, _) { read_dossiers returned _ }

  (requirements, tests) = (requirements_server.configured(), test_server.configured()) catch e {
    fail Failure { cause: :bad_request, message: "{e}" }
  }

  dossiers = read_dossiers(requirements, tests, edition, takes_credit)
  procedures = tests.procedures() catch e { fail unreadable("the procedures", "{e}") }

  Report(edition, target_now(hardware, takes_credit, since), dossiers, procedures)
}

// The folder appears whole or not at all, so its files are always from the same run.
fn save(made: Report, folder: Path) {
  options = system.TreeOptions { max_total_bytes: Size.largest(), mode: 0o666 }
  file_trees.save_tree_with(folder, options, tree => {
    for (name, contents) in made.files() { tree.add_file(name, add => add(contents)) }
  })
}

fn run(options: Options) -> Report {
  // Nothing is saved until all of the records have been read, and a failure to save isn't hidden.
  claim before save(saved, _) {
    any make_report(edition, hardware, takes_credit, since) returned made {
      edition == options.edition
        and hardware == options.hardware
        and takes_credit == options.similarity
        and since == options.since
        and identical(saved, made)
    }
  }

  claim if succeeds {
    any save(saved, _) returned _ { identical(result, saved) }
  }

  // Saving would refuse this too, but only after all of the calls.
  is_taken = io.exists(options.out.path()) catch e {
    fail Failure { cause: :saving, message: "{e}" }
  }

  if is_taken {
    fail Failure { cause: :bad_request, message: "{options.out.text()} already exists" }
  }

  made = make_report(options.edition, options.hardware, options.similarity, options.since)
  save(made, options.out.path()) catch e {
    fail Failure { cause: :saving, message: "can't save the report: {e}" }
  }

  made
}

fn main() -> u8 {
  // A script can rely on the exit code: 0 and 1 say whether the saved report has gaps.
  claim every run returned made {
    result == if made.has_gaps() { 1 } else { 0 }
  }

  claim if run failed _ { result >= 2 }

  options = cli.read<Options>("evidence-matrix") catch e { return cli.report(e) }
  made = run(options) catch failure {
    message = system.unquoted_line(failure.message)
    return io.report(failure.cause.exit_code, "evidence-matrix: {message}")
  }

  Console.print(made.summary())
  if made.has_gaps() { 1 } else { 0 }
}
