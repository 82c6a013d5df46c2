// Servers that limit the rate of calls, or say when to call again.
import server/scenarios {
  Behavior, CommandResult, FakeResponse, Peers, run_command, set_peer_behavior,
}
import ../fake_servers { RateLimit, refusal }
import ../main {
  brake_unit, command, expect_no_folder, run_in, saved_file, serve_one, with_servers,
}
import ../records { Requirement, Run }
import ../samples { requirement }

with scenarios
with Peers = brake_unit()

// R0, R1 and so on are like R, and each has a pass of its own.
fn serve_many(count: Size) {
  serve_one(1, List.filled_by(count, i => Run { ..run_in(4, :passed), requirement: "R{i}" }))
  Peers.requirements =
    List.filled_by(count, i => Requirement { ..Peers.requirements[0], id: "R{i}" })
}

data Timed { ended: CommandResult, took: Duration }

fn run_timed() -> Timed {
  started_at = Clock.now()
  Timed { ended: run_command(command), took: Clock.now() - started_at }
}

// Runs the command on the edition of `serve_many`, which should be satisfied.
fn run_to_report() -> Timed {
  timed = run_timed()
  count = Peers.requirements.size.with_commas()
  expect timed.ended.stdout
    == "Edition ED-7 on CFG-B: {count} of {count} satisfied, 0 gaps, 0 unlinked tests.\n"
  expect timed.ended.exit_code == 0
  timed
}

// Returns how long the command took to stop with this message.
fn time_to_give_up(message: Str) -> Duration {
  Timed { ended, took } = run_timed()
  expect (ended.stderr.lines().last() else "").contains(message)
  expect ended.exit_code == 3 and ended.stdout.is_empty()
  expect_no_folder()
  took
}

test "a limit of two calls a second only slows the report" {
  serve_many(20)
  Peers.rate_limits["tests"] = RateLimit { calls: 2, window: 1s, status: each(429, 503) }
  with_servers(() => {
    timed = run_to_report()
    expect timed.took < 12s and timed.ended.stderr.is_empty()
  })
}

test "a limit may slow the report by over 15 minutes" {
  set_time_limit(120s)
  serve_many(2000)
  Peers.rate_limits["tests"] = RateLimit { calls: 2, window: 1s }
  with_servers(() => { expect run_to_report().took > 15m })
}

test "a Retry-After is waited out, for at least a second, and told if it's over ten" {
  (seconds, least) = each((0, 1s), (10, 10s), (11, 11s), (180, 180s), (900, 900s))
  serve_many(1)
  Peers.first_replies[each("R0", "approvals")] = [refusal(seconds, each(429, 503))]
  with_servers(() => {
    Timed { ended, took } = run_to_report()
    expect least <= took < least + 1s
    expect if seconds > 10 {
      ended.stderr.contains(" {seconds} seconds")
    } else {
      ended.stderr == ""
    }
  })
}

test "ten refusals in a row use up no tries, and each server has its own 15 minutes" {
  serve_many(1)
  Peers.first_replies["approvals"] = List.filled(10, refusal(60))
  Peers.first_replies["R0"] = List.filled(10, refusal(60))
  with_servers(() => { expect 20m <= run_to_report().took < 21m })
}

test "a wait of over 15 minutes stops the command at once" {
  seconds = each(901, 100_000)
  serve_many(each(1, 20))
  Peers.first_replies[each("R0", "ED-7", "procedures")] = [refusal(seconds)]
  with_servers(() => { expect time_to_give_up(" {seconds} seconds") < 1s })
}

test "a server that does nothing but refuse is given about 15 minutes" {
  serve_many(each(1, 20))
  with_servers(() => {
    headers: List<(Text, Text)> = [("retry-after", "60")]
    set_peer_behavior("tests", Behavior { path: "/runs", response: :status(429), headers })
    expect 14m <= time_to_give_up(" 60 seconds") <= 15m + 1s
  })
}

test "any other failed call gets four tries" {
  reply = each(
    FakeResponse { status: 429 },
    FakeResponse { status: 503, headers: [("retry-after", "soon")] },
    refusal(1, 500),
  )
  serve_many(1)
  Peers.first_replies["R0"] = List.filled(5, reply)
  with_servers(() => {
    expect time_to_give_up("{reply.status}") < 5s
    expect Peers.first_replies["R0"].size == 1
  })
}

// A rate limit under which some call is answered every 15 minutes, if Retry-After is obeyed.
data Throttle { calls: Count, window: Window, refusals_per_window: Count, is_503: Bool }

type Count = Int where 1 <= it <= 6
type Window = Int where 1 <= it <= 880
type Setback = refused(seconds: Window) | failed

fn Throttle.limit(self) -> RateLimit {
  retry_after = @window / @refusals_per_window
  window = 1s * max(retry_after, 1) * @refusals_per_window
  RateLimit { calls: @calls, window, status: if @is_503 { 503 } else { 429 }, retry_after }
}

// Returns the report's files, without the time at which it was made.
fn files_in(folder: Str) -> List<Text> {
  ["evidence.csv", "gaps.csv", "unlinked-tests.csv", "report.html"].map(name => {
    text = saved_file("{folder}/{name}")
    text.lines().filter(line => not line.contains("Made at ")).join("\n")
  })
}

fn expect_same_report_after(slow_down: fn()) {
  with_servers(() => {
    unhindered = run_command("ED-7 --hardware CFG-B --out unhindered")
    slow_down()
    ended = run_command(command)
    expect (ended.exit_code, ended.stdout) == (unhindered.exit_code, unhindered.stdout)
    expect files_in("report") == files_in("unhindered")
  })
}

test "servers that answer some call every 15 minutes give the same report as with no limit" (
  requirements: Throttle,
  tests: Throttle,
  has_slow_answers: Bool,
) {
  Peers.requirements += List.filled_by(9, i => requirement("N{i}"))
  expect_same_report_after(() => {
    Peers.rate_limits["requirements"] = requirements.limit()
    Peers.rate_limits["tests"] = tests.limit()
    if has_slow_answers { Peers.runs_delay = 2s }
  })
}

test "a call gets through refusals and three failures in any order" (setbacks: [Setback; 9]) {
  var replies = List<FakeResponse>(), failures = 0, refused_for = 0
  for setback in setbacks {
    match setback {
      :refused(seconds) if refused_for + seconds < 900 => {
        replies.push(refusal(seconds))
        refused_for += seconds
      }
      _ if failures < 3 => {
        replies.push(FakeResponse { status: 502 })
        failures += 1
        refused_for = 0
      }
      _ => {}
    }
  }

  expect_same_report_after(() => { Peers.first_replies["R1"] = replies })
}

test "a refusal that overtakes a slow answer doesn't end a second long wait" {
  serve_many(3)
  Peers.rate_limits["tests"] = RateLimit { calls: 1, window: 10m, retry_after: 600 }
  Peers.runs_delay = 2s
  with_servers(() => { expect run_to_report().took > 20m })
}

test "calls may wait for over 15 minutes while the server answers others" {
  serve_many(60)
  for i in 0..each(1, 7) { Peers.first_replies["R{i}"] = [refusal(1000)] }
  Peers.runs_delay = 20s
  with_servers(() => { expect run_to_report().took >= 1000s })
}

test "once the other calls are answered, a wait that's still too long stops the command" {
  serve_many(9)
  Peers.first_replies["R0"] = [refusal(1000)]
  Peers.runs_delay = 20s
  with_servers(() => { expect 40s <= time_to_give_up(" 1000 seconds") < 41s })
}

test "a call that fails for good ends the others' waits" {
  serve_many(2)
  Peers.first_replies["R0"] = [refusal(600)]
  Peers.first_replies["R1"] = List.filled(4, FakeResponse { status: 500 })
  with_servers(() => { expect time_to_give_up("can't read the runs of R1") < 5s })
}
