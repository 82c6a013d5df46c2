// Paces the calls to a server. `read_each` makes eight at a time, and `until_answered` waits when
// the server says when to call again. They share a Backlog, because we only give up on a server
// once all of the calls that we could make are waiting until too late.
import tasks
import web

const max_calls_at_once = 8
const patience = 15m  // how long a server may send nothing but refusals
const longest_silent_wait = 10s
const item_finished = tasks.Notify.new()

// What the calls to a server know together. The two servers are read in turn, and the first ends
// with an answer, so each starts afresh.
type Backlog {
  is_refusing: Bool = false,  // whether the latest try was refused
  unanswered_since: MonotonicTime = MonotonicTime.distant_past(),
  due: List<MonotonicTime> = [],  // when each call that's waiting will be repeated
  unread: Int = 0,                // the items that `read_each` hasn't finished
}

shared port Calls = Backlog {
  note_try,
  begin_wait,
  end_wait,
  begin_reading,
  finish_item,
  is_hopeless,
}

default Calls = Backlog {}

// The time runs from the first of a row of refusals, or from the latest try if that wasn't one.
fn Backlog.note_try(edit self, now: MonotonicTime, is_refused: Bool) {
  if not (@is_refusing and is_refused) { @unanswered_since = now }
  @is_refusing = is_refused
}

fn Backlog.begin_wait(edit self, due: MonotonicTime) { @due.push(due) }

fn Backlog.end_wait(edit self, due: MonotonicTime) {
  _ = @due.swap_remove(@due.find(due) else panic("the wait has begun"))
}

fn Backlog.begin_reading(edit self, items: Size) { @unread += items }

// This may leave one reader fewer, so those that are waiting have to ask `is_hopeless` again.
fn Backlog.finish_item(edit self) {
  @unread -= 1
  item_finished.wake_all()
}

// How many tasks are making calls. In `read_each`, there's one for each unread item, up to the
// limit. Outside it nothing is unread, and the main task is the only one.
fn Backlog.readers(self) -> Int {
  if @unread == 0 { 1 } else { min(@unread, max_calls_at_once) }
}

// Whether every reader is waiting until it's too late. Until then, another's call may be answered.
fn Backlog.is_hopeless(self) -> Bool {
  @due.count(due => due - @unanswered_since > patience) >= @readers()
}

// Reads several items at a time from one server. `read_one` makes one call at a time.
pub fn read_each<X, T, E>(items: [X], read_one: concurrent fn(X) -> T fails E) -> List<T> {
  Calls.begin_reading(items.size)
  tasks.map(items, max_tasks: max_calls_at_once, item => {
    found = read_one(item)
    Calls.finish_item()
    found
  })
}

pub data TooBusy { asked: Duration }

pub TooBusy is Shown {
  fn text(self) -> LogLine {
    minutes = patience / 1m
    "the server asked for a wait of {in_seconds(@asked)}, making over {minutes} minutes of refusals"
  }
}

fn in_seconds(wait: Duration) -> LogLine {
  seconds = wait.round_up(1s).seconds()
  if seconds == 1 { "1 second" } else { "{seconds} seconds" }
}

// Returns how long to wait, if this is a refusal that says when to call again.
fn wait_asked_by(sent: web.SendResult) -> Duration? {
  :response(response) = sent else return none
  if response.status is not 429 | 503 { return none }
  response.retry_after(Clock.now(), limit: forever)
}

fn wait_out(asked: Duration, now: MonotonicTime) {
  wait = max(asked, 1s)
  Calls.begin_wait(now + wait)
  if wait > longest_silent_wait and not Calls.is_hopeless() {
    Log.line("evidence-matrix: a server is busy, so a call will wait {in_seconds(wait)}")
  }

  is_hopeless = item_finished.wait_until(wait, () => Calls.is_hopeless())
  Calls.end_wait(now + wait)
  if is_hopeless { fail TooBusy { asked } }
}

// Makes one try, which is repeated for as long as the server says when to call again.
pub fn until_answered(send: fn() -> web.SendResult) -> web.SendResult {
  claim if succeeds { wait_out never failed }

  loop {
    sent = send()
    (now, asked) = (Clock.monotonic(), wait_asked_by(sent))
    Calls.note_try(now, is_refused: asked is not none)
    wait_out(asked else return sent, now)
  }
}
