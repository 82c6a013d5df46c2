import ./records { Run }
import ./samples

fn page(total: Size, take items: List<Id>) -> Page<Id> { Page { total, items } }

// Reads a list from a server that sends these pages in turn, whatever it's asked for.
fn list_from(pages: [Page<Id>]) -> List<Id> {
  var calls = 0
  whole_list<Id>(
    id => id,
    _ => {
      calls += 1
      pages[calls - 1]
    },
  )
}

// Reads a list from a server that counts `total`, and has `ids` to send.
fn list_of(total: Size, ids: [Id], page_size: Size) -> List<Id> {
  whole_list<Id>(id => id, at => page(total, copy ids[at..].first_items(page_size)))
}

test "a list is read whole, whatever the size of its pages" {
  ids = List<Id>.filled_by(each(0..7), i => "R{i}")
  page_size = each(1, 2, 3, 100)
  expect list_of(ids.size, ids, page_size) == ids
}

test "a list that's short, long, changing or repeated is refused" {
  expect list_from([page(3, ["a", "b"]), page(3, [])]) fails :wrong_size(3, 2)
  expect list_from([page(0, ["a"])]) fails :wrong_size(0, 1)
  expect list_from([page(2, ["a"]), page(3, ["b"])]) fails :changed
  expect list_from([page(3, ["a"]), page(2, ["b", "c"])]) fails :changed
  expect list_from([page(2, ["a"]), page(2, ["b", "c"])]) fails :wrong_size(2, 3)
  expect list_from([page(2, ["a"]), page(2, ["a"])]) fails :repeated("a")
}

test "a list of one page is read once, and a longer one has to be the same twice" {
  expect list_from([page(2, ["a", "b"])]) == ["a", "b"]

  pages: List<Page<Id>> = [page(2, ["a"]), page(2, ["b"])]
  expect list_from(pages + pages) == ["a", "b"]
  expect list_from(pages + [page(2, ["a"]), page(2, ["c"])]) fails :changed
}

const sample_run = `
  {"id":"T1","procedure":"P1","requirement":"R1","revision":3,"hardware":"CFG-B",
  "outcome":"failed","finished_at":"2027-01-05T10:00:00+01:00","operator":"Sam"}
  `

fn run_from(take replies: List<web.SendResult>) -> Run {
  with Http = web.FakeHttp { replies } { get<Run>(client("https://tests.example", none), "/run") }
}

test "a call is tried again, and fields that we don't know are skipped" {
  run = run_from([web.reply(503), web.reply(200, sample_run)])
  expect run.outcome is :failed and "{run.finished_at}" == "2027-01-05T09:00:00.000Z"
}

test "a record that could be misread is refused" {
  (good, bad) = each(
    (`"failed"`, `"failed","outcome":"passed"`),
    (`"failed"`, `"FAIL"`),
    (`"CFG-B"`, `"CFG-B "`),
    (`"CFG-B"`, `""`),
    (`:3`, `:-3`),
    ("+01:00", ""),
  )
  expect run_from([web.reply(200, sample_run.replace(good, bad))]) fails json.Error { .. }
}

type Length = Int where 0 <= it <= 40
type PageSize = Int where 1 <= it <= 9

test "a server that stops short never gives a list" (
  size: Length,
  kept: Length,
  page_size: PageSize,
) {
  ids = List<Id>.filled_by(size, i => "R{i}")
  sent = ids.first_items(kept)
  if kept < size {
    expect list_of(size, sent, page_size) fails :wrong_size(size, kept)
  } else {
    expect list_of(size, sent, page_size) == ids
  }
}

type Place = Int where 0 <= it <= 7

type Edit =
  | add(at: Place)
  | remove(at: Place)
  | replace(from: Place, to: Place)
  | move(from: Place, to: Place)

fn apply(edit ids: List<Id>, change: Edit, new_id: Id) {
  match change {
    :add(at) => ids.insert(at % (ids.size + 1), new_id)
    _ if ids.is_empty() => {}
    :remove(at) => _ = ids.remove(at % ids.size)
    :replace(from, to) | :move(from, to) => {
      removed = ids.remove(from % ids.size)
      ids.insert(to % (ids.size + 1), if change is :move(_, _) { removed } else { new_id })
    }
  }
}

// The server makes one of the edits, or none, after each page that it sends.
test "a list that's edited while it's read is refused, or has all that it had at one time" (
  edits: List<Edit?>,
) {
  page_size = each(1, 2, 3)
  var ids = List<Id>.filled_by(each(2, 5, 8), i => "R{i}")
  var versions = List<Set<Id>>()
  listed = whole_list<Id>(
    id => id,
    offset => {
      sent = page(ids.size, copy ids[min(offset, ids.size)..].first_items(page_size))
      versions.push(Set.of(ids))
      if edits.get(versions.size - 1) is some(some(change)) {
        apply(edit ids, change, "N{versions.size}")
      }

      sent
    },
  ) catch _ {
    expect edits.first_items(versions.size - 1).any(change => change is not none)
    return
  }

  expect versions.has(Set.of(listed))
}

// The server sends new ids, apart from the one at `repeat_at`, which it has sent before.
test "no page is asked for after one that repeats an id, in either reading" (
  first_at: Length,
  distance: Length,
  page_size: PageSize,
  is_second_reading: Bool,
) {
  repeat_at = first_at + distance + 1
  total = if is_second_reading { 100 } else { 1_000_000_000 }
  var readings = 0, has_repeated = false
  expect whole_list<Id>(
    id => id,
    offset => {
      expect not has_repeated
      if offset == 0 { readings += 1 }
      var ids = List<Id>.filled_by(min(page_size, total - offset), i => "R{offset + i}")
      if (readings == 2) == is_second_reading and offset <= repeat_at < offset + ids.size {
        ids[repeat_at - offset] = "R{first_at}"
        has_repeated = true
      }

      page(total, ids)
    },
  ) fails :repeated("R{first_at}")
}

test "a repeated id is named even if its page has the wrong size too" {
  expect list_from([page(2, ["a"]), page(3, ["a"])]) fails :repeated("a")
  expect list_from([page(1, ["a", "a"])]) fails :repeated("a")
}

test "there's no limit on the number of pages" {
  ids = List<Id>.filled_by(5000, i => "R{i}")
  expect list_of(ids.size, ids, 1) == ids
}

// Expects that each of these fields has to be there, since a default could stand for better news.
fn expect_required<T: Json + Owned>(record: T, fields: [Str]) {
  body = json.encode(record)
  replies: List<web.SendResult> = [
    web.reply(200, body),
    web.reply(200, body.replace("\"{each(fields)}\":", "\"other\":")),
  ]
  api = client("https://tests.example", none)
  with Http = web.FakeHttp { replies } {
    expect get<T>(api, "/record") succeeds
    expect get<T>(api, "/record") fails json.Error { .. }
  }
}

test "a record or a page that leaves out a field is refused" {
  match each(0..5) {
    0 => expect_required(samples.requirement("R1"), [
      "id", "revision", "text", "children", "procedures",
    ])
    1 => expect_required(samples.approval(2, 3), [
      "id", "requirement", "from_revision", "to_revision", "approved_by",
    ])
    2 => expect_required(samples.run(:failed, 1), [
      "id", "procedure", "requirement", "outcome", "finished_at",
    ])
    3 => expect_required(records.Procedure { id: "P1", title: "Bench" }, ["id", "title"])
    else => expect_required(page(0, []), ["total", "items"])
  }
}

test "a run may leave out its wording and its hardware" {
  run = run_from([web.reply(200, sample_run.replace(`"revision":3,"hardware":"CFG-B",`, ""))])
  expect run.revision is none and run.hardware is none
}
