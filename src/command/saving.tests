// The report's folder is new, and appears whole or not at all.
import csv
import tasks
import server/scenarios { Peers, read_file, run_command, write_file }
import ../main {
  brake_unit, command, expect_refusal, expect_right_report, saved_file, with_servers,
  without_servers,
}

with scenarios
with Peers = brake_unit()

test "an earlier report is never replaced" {
  with_servers(() => {
    write_file("report/gaps.csv", "signed")
    expect_refusal(command, 2, "report already exists")
    expect read_file("report/gaps.csv") == "signed"
  })
}

test "an earlier table of statements is never replaced" {
  without_servers(() => {
    write_file("report/similarities.csv", "kept\n")
    expect_refusal("ED --hardware CFG-B --out report --similarity", 2, "exists")
    expect read_file("report/similarities.csv") == "kept\n"
  })
}

test "a file that has the folder's name is never replaced" {
  without_servers(() => {
    write_file("report", "a file, not a folder\n")
    expect_refusal("ED --hardware CFG-B --out report", 2, "exists")
    expect read_file("report") == "a file, not a folder\n"
  })
}

test "a folder that can't be made exits with 4" {
  with_servers(() => {
    expect_refusal("ED-7 --hardware CFG-B --out absent/report", 4, "can't save the report")
  })
}

test "whatever fails, the report is right or it isn't there" {
  with_servers(() => {
    ended = simulate(() => run_command(command))
    expect ended.exit_code != 0

    // If nothing was saved, running the command again is all that it takes.
    if read_file("report/evidence.csv") is none {
      expect ended.exit_code != 1
      expect run_command(command).exit_code == 1
    }

    expect_right_report()
  })
}

test "two runs at once never mix their files" {
  with_servers(() => {
    (ours, theirs) = simulate(
      only: [],
      () => tasks.all(
        () => run_command(command),
        () => run_command("ED-7 --hardware CFG-C --out report"),
      ),
    )

    expect (ours.exit_code == 1) != (theirs.exit_code == 1)
    hardware = if ours.exit_code == 1 { "CFG-B" } else { "CFG-C" }
    for name in ["evidence", "gaps", "unlinked-tests"] {
      text = saved_file("report/{name}.csv")
      expect csv.rows(text, ',')[1].last() == hardware
    }
  })
}
