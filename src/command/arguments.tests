// The command line and the settings.
import json
import server/scenarios { CommandResult, Peers, checkpoint, run_command }
import ../main {
  brake_unit, command, expect_evidence, expect_refusal, expect_right_report, run_in, serve_one,
  since_march, told, with_servers, without_servers,
}
import ../records { Run }

with scenarios
with Peers = brake_unit()

test "--help gives every option and setting" {
  stdout = """
    usage: evidence-matrix [options] EDITION
    Shows the test evidence for each requirement in a frozen edition, and what's lacking.
    REQUIREMENTS_URL and TESTS_URL say where the two servers are. If they need bearer tokens, set
    REQUIREMENTS_TOKEN and TESTS_TOKEN.
      EDITION                   the frozen edition of the requirements
      --hardware CONFIGURATION  the hardware configuration that's being certified (required)
      --similarity              take credit for tests on other hardware, under similarity statements
      --since TIME              when formal testing began, in RFC 3339. Earlier runs are dry runs
      --out FOLDER              a new folder for the report (required)
      -h, --help

    """
  without_servers(() => { expect run_command("--help") == CommandResult { stdout } })
}

test "a missing or unknown argument is named" {
  (arguments, message) = each(
    ("ED --hardware CFG-B", "--out"),
    ("--hardware CFG-B --out report", "EDITION"),
    ("ED --hardware CFG-B --out report --verbose", "--verbose"),
  )
  without_servers(() => expect_refusal(arguments, 2, message))
}

test "if --hardware or --since is given twice, the last wins" {
  serve_one(1, [run_in(4, :passed)])
  expect_evidence(told(4, :passed), "--hardware CFG-A --since 2026-05-01T00:00:00Z {since_march}")
}

test "a mistake in the request exits with 2" {
  with_servers(() => {
    expect_refusal("ED-7 --out report", 2, "--hardware")
    expect_refusal("ED-7 --hardware '' --out report", 2, "can't be blank")
    expect_refusal("TESTS_URL= {command}", 2, "TESTS_URL")
    expect_refusal("ED-8 --hardware CFG-B --out report", 2, "ED-8 isn't on the requirements server")
    Peers.is_frozen = false
    expect_refusal(command, 2, "edition ED-7 isn't frozen")
  })
}

test "the chosen hardware may have a space or a dash in it, but none that can't be seen" {
  (hardware, message) = each(
    ("cfg b", "REQUIREMENTS_URL"),
    ("CFG\u{2013}B", "REQUIREMENTS_URL"),
    ("CFG\u{a0}B", "invisible"),
    ("CFG-B\u{2800}", "invisible"),
    ("CFG-\u{2801}", "REQUIREMENTS_URL"),
    ("CFG-B ", "padded"),
  )
  without_servers(() => {
    expect_refusal("ED --hardware '{hardware}' --out report", 2, message)
  })
}

test "the edition's name can't have an empty Braille cell" {
  without_servers(() => {
    expect_refusal("E\u{2800}D --hardware CFG-B --out report", 2, "invisible")
  })
}

test "--similarity goes anywhere, takes no value and excuses no other mistake" {
  (arguments, message) = each(
    ("ED --hardware CFG-B --similarity --out report", "REQUIREMENTS_URL"),
    ("--similarity ED --hardware CFG-B --out report", "REQUIREMENTS_URL"),
    ("ED --similarity --out report", "--hardware"),
    ("ED --hardware CFG-B --similarity=yes --out report", "--similarity"),
  )
  without_servers(() => expect_refusal(arguments, 2, message))
}

test "--since goes anywhere, and takes a whole time in any zone, even in the future" {
  (arguments, message) = each(
    ("ED --hardware CFG-B --since 2026-03-01T00:00:00Z --out report", "REQUIREMENTS_URL"),
    (
      "--since 2099-03-01T02:00:00+02:00 ED --similarity --hardware CFG-B --out report",
      "REQUIREMENTS_URL",
    ),
    ("ED --hardware CFG-B --since '2026-03-01 02:00:00+0200' --out report", "REQUIREMENTS_URL"),
    ("ED --hardware CFG-B --since 1970-01-01T00:00:00Z --out report", "REQUIREMENTS_URL"),
    ("ED --hardware CFG-B --since 2026-03-01 --out report", "--since"),
    ("ED --hardware CFG-B --since 2026-03-01T00:00:00 --out report", "--since"),
    ("ED --hardware CFG-B --since 2026-02-30T00:00:00Z --out report", "--since"),
    ("ED --hardware CFG-B --since 1772323200 --out report", "--since"),
    ("ED --hardware CFG-B --since '' --out report", "--since"),
    ("ED --hardware CFG-B --since --out report", "--since"),
  )
  without_servers(() => expect_refusal(arguments, 2, message))
}

test "--since takes just the spellings that a run's finishing time may have" {
  spelling = each(
    "2026-03-01t00:00:00z",
    "2026-03-01 00:00:00Z",
    "2026-03-01T02:00:00+0200",
    "2026-03-01T02:00:00+02",
    "2026-03-01T00:00:00.000000001Z",
    "2026-03-01T00:00Z",
    "2026-03-01T24:00:00Z",
    "20260301T000000Z",
  )
  record = json.encode(run_in(3, :passed)).replace("2026-03-01T00:00:00.000Z", spelling)
  expect record.contains(spelling)
  is_time = (json.decode_strict<Run>(record).id == "T3") catch _ { false }
  without_servers(() => {
    message = if is_time { "REQUIREMENTS_URL" } else { "--since" }
    expect_refusal("{command} --since '{spelling}'", 2, message)
  })
}

test "--since may be before 1971" {
  serve_one(1, [run_in(4, :passed)])
  with_servers(() => {
    expect run_command("{command} --since 1970-01-01T00:00:00Z").exit_code == 0
  })
}

// ## Tokens

test "a token isn't sent in the clear" {
  server = each("REQUIREMENTS", "TESTS")
  with_servers(() => {
    expect_refusal("{server}_URL=http://server.example {server}_TOKEN=secret {command}", 2, "https")
  })
}

test "each server gets its own token" {
  with_servers(() => {
    from_here = checkpoint()
    _ = run_command("REQUIREMENTS_TOKEN=for-requirements TESTS_TOKEN=for-tests {command}")
    expect from_here.outgoing_calls("GET")
      .all(call => call.header("authorization") == "Bearer for-{call.peer}")
    expect_right_report()
  })
}
