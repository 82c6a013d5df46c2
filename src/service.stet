// What the two servers have in common: JSON over HTTP, and lists that come a page at a time.
import error
import json { Json }
import web
import ./busy { TooBusy }
import ./records { Id }

const max_response_mib = 16

pub fn client(url: Url, take auth: web.Auth?) -> web.Client {
  web.Client { site: web.site(url), auth }
}

// Every call only reads, so one that goes wrong is simply made again, for up to four tries. But if
// `try_once` itself fails, this fails at once in the same way.
fn with_retries(
  call: web.Request,
  try_once: fn() -> web.SendResult fails TooBusy,
) -> web.SendResult {
  retry = web.Retry { max_attempts: 4, statuses: [429, 500, 502, 503, 504], retry_truncated: true }

  // The library doesn't let a try fail. So the failure is kept here, and the library is told that
  // the try was canceled, which it never repeats.
  var too_busy: TooBusy? = none
  sent = web.with_retries(call, retry, () => {
    try_once() catch e {
      too_busy = e
      :canceled(none)
    }
  })

  if too_busy is some(reason) { fail reason }
  sent
}

// Returns a whole, successful response. Waiting for a busy server is part of one try.
fn fetch(api: web.Client, path: Url) -> web.Response {
  // A server that we've given up on is never taken to have answered.
  claim if succeeds { busy.until_answered never failed }
  claim if succeeds { not result.truncated }

  call = web.Request {
    timeout: 30s,
    decompress: true,
    max_body: max_response_mib << 20,
    // Without this, a refusal whose body broke off would lose its Retry-After.
    truncate_body: true,
  }

  sent = with_retries(call, () => busy.until_answered(() => api.send(path, call)))
  response = sent.require_success(call)
  if response.truncated {
    fail error.other("the response was too large, at over {max_response_mib} MiB")
  }

  response
}

// The reading is strict, so that a record with two outcomes is refused and not taken for either.
pub fn get<T: Json + Owned>(api: web.Client, path: Url) -> T {
  claim if succeeds { fetch never failed }

  json.decode_strict<T>(fetch(api, path).body, ignores_unknown_names: true)
}

// `total` is the size of the whole list.
pub data Page<T> { total: Size, items: List<T> }

pub Page<T: Json> is Json

pub type BrokenList = changed | wrong_size(total: Size, received: Size) | repeated(Id)

pub BrokenList is Shown {
  fn text(self) -> LogLine {
    match self {
      :changed => "the list changed while it was being read"
      :wrong_size(total, received) => "the server counts {total}, but sent {received}"
      :repeated(id) => "{id} is listed twice"
    }
  }
}

// A claim can't name the calls of a parameter, so each page is asked for through this.
fn ask<T: Owned, E>(offset: Int, page_at: fn(Int) -> Page<T> fails E) -> Page<T> { page_at(offset) }

// Each page goes through this as it arrives, since a server that ignores the offset may never
// reach its total.
fn refuse_repeats<T>(edit seen: Set<Id>, items: [T], id_of: fn(T) -> Id) {
  claim every id in old seen { seen.has(id) }
  claim if succeeds {
    items.all_distinct(id_of)
      and every item in items { seen.has(id_of(item)) and not (old seen).has(id_of(item)) }
  }

  for item in items {
    if not seen.add(id_of(item)) { fail BrokenList.repeated(id_of(item)) }
  }
}

// Reads a list's pages once, from the first to the last.
fn read_through<T: Owned, E>(id_of: fn(T) -> Id, page_at: fn(Int) -> Page<T> fails E) -> List<T> {
  claim if succeeds { result.all_distinct(id_of) }

  // The list is as long as every page says, and has each page at the place that was asked for.
  claim if succeeds { ask returned _ and ask never failed }
  claim if succeeds {
    every ask<T>(offset, _) returned page {
      result.size == page.total
        and 0 <= offset <= result.size - page.items.size
        and identical(result[offset..offset + page.items.size], page.items)
    }
  }

  // It has nothing else.
  claim if succeeds {
    every at in 0..result.size {
      any ask<T>(offset, _) returned page { offset <= at < offset + page.items.size }
    }
  }

  Page { total, items: first_items } = take ask(0, page_at)
  var items = first_items, seen = Set<Id>()
  refuse_repeats(edit seen, items, id_of)
  while items.size < total {
    invariant items.all_distinct(id_of) and every item in items { seen.has(id_of(item)) }

    page = ask(items.size, page_at)
    refuse_repeats(edit seen, page.items, id_of)
    if page.total != total { fail BrokenList.changed }
    if page.items.is_empty() { break }
    items.append(take page.items)
  }

  if items.size != total { fail BrokenList.wrong_size(total, items.size) }
  items
}

// Returns a whole list or fails, since a record that went missing could be a failed run.
// `page_at` is given the number of items to skip.
pub fn whole_list<T: Owned + Equal, E>(
  id_of: fn(T) -> Id,
  page_at: fn(Int) -> Page<T> fails E,
) -> List<T> {
  claim if succeeds { result.all_distinct(id_of) }
  claim if succeeds { read_through never failed }
  claim if succeeds {
    any read_through<T> returned list { identical(result, list) }
  }

  var pages = 0
  items = read_through(id_of, offset => {
    pages += 1
    page_at(offset)
  })

  // If one item is removed and another added between two pages, the total stays the same and a
  // third can be skipped. Only a second reading shows that, by lacking the one that was removed.
  if pages > 1 and read_through(id_of, page_at) != items { fail BrokenList.changed }
  items
}
