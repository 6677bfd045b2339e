fn only_page(items: Str, complete_through: Moment) -> Text {
  """
    \{"items": [{items}], "next_cursor": null, "complete_through": "{complete_through}"\}
    """
}

fn download_from(events_page: Str, links_page: Str) -> Exports {
  var http = web.FakeHttp { replies: [web.reply(200, events_page), web.reply(200, links_page)] }
  api = web.Client { site: web.site("https://exports.example") }
  with Http = edit http {
    Servers { analytics: copy api, accounts: api }.download(["visit", "join"], Clock.now())
  }
}

fn download_items(events: [Text], links: Str = "") -> Exports {
  download_from(only_page(events.join(","), Clock.now()), only_page(links, Clock.now()))
}

fn event(name: Str, ids: Str) -> Text {
  """
    \{"id": "1", "name": "{name}", "time": "2027-01-04T00:00:00+01:00", {ids}\}
    """
}

test "an event's sender is its account, or else its session" {
  exports = download_items([
    event("join", `"session_id": "phone", "account_id": "ann"`),
    event("visit", `"session_id": "phone", "account_id": ""`),
    event("visit", `"session_id": "", "account_id": null`),
  ])
  expect exports.events.map(each => each.sender)
    == [some(:account("ann")), some(:anonymous("phone")), none]
}

test "any signed-in event can show that a device is shared" {
  exports = download_items(
    [event("scroll", `"session_id": "kiosk", "account_id": "bob"`)],
    `{"session_id": "kiosk", "account_id": "ann"}`,
  )
  expect exports.events.is_empty()
  expect exports.sessions.credit(:anonymous("kiosk")) is none
}

test "a link to an empty account is refused" {
  expect download_items([], `{"session_id": "phone", "account_id": ""}`) fails DownloadFailed { .. }
}

test "a malformed event is refused, whether or not it's a step" {
  good = event(each("visit", "scroll"), `"session_id": "phone", "account_id": "ann"`)
  (part, damaged) = each(
    (`"id"`, `"other"`),
    (`"name"`, `"other"`),
    (`"time"`, `"other"`),
    (`"1"`, `""`),
    (`"1"`, "1"),
    (`"phone"`, "7"),
    (`"ann"`, "7"),
  )
  expect download_items([good]) succeeds
  expect download_items([good, good.replace(part, damaged)]) fails DownloadFailed { .. }
}

test "the exports are complete as far as the slower one, and never into the future" {
  now = Clock.now()
  (events, links, expected) = each((-2h, -1h, -2h), (-1h, -2h, -2h), (1h, 2h, 0h))
  exports = download_from(only_page("", now + events), only_page("", now + links))
  expect exports.complete_through == now + expected
}

// Both times are JSON values.
fn download_with_times(event_time: Str, complete_through: Str) -> Exports {
  rest = "\"next_cursor\": null, \"complete_through\": {complete_through}"
  events_page = """
    \{"items": [\{"id": "1", "name": "visit", "time": {event_time}\}], {rest}\}
    """
  download_from(events_page, "\{\"items\": [], {rest}\}")
}

test "a time with a UTC offset stands for the same moment everywhere" {
  midnight = Moment.from_seconds(1_799_020_800)  // This starts 2027-01-04 in UTC.
  (text, since_midnight) = each(
    ("2027-01-04T00:00:00Z", 0h),
    ("2027-01-04T00:00:00-00:00", 0h),
    ("2027-01-04T00:00:00+01:00", -1h),
    ("2027-01-04T00:00:00+05:45", -345m),
    ("2027-01-04T00:00:00-03:30", 210m),
    ("2027-01-04T00:00:00-00:30", 30m),
    ("2027-01-04T14:00:00+14:00", 0h),
    ("2027-01-03T16:00:00.000001000-08:00", 1us),
  )
  exports = download_with_times(json.quote(text), json.quote(text))
  expect exports.events[0].action.time == midnight + since_midnight
  expect exports.complete_through == midnight + since_midnight
}

test "an event's time is rounded up to the microsecond, and complete_through down" {
  text = json.quote("2027-01-03T16:00:00.000001{each("001", "999")}-08:00")
  midnight = time.Date { year: 2027, month: 1, day: 4 }.start_of_day()
  exports = download_with_times(text, text)
  expect exports.events[0].action.time == midnight + 2us
  expect exports.complete_through == midnight + 1us
}

test "a time that names no one moment is refused" {
  good = `"2027-01-04T00:00:00Z"`
  bad = each(
    `"2027-01-04T00:00:00"`,
    `"2027-01-04"`,
    `"2027-02-30T00:00:00Z"`,
    `"2027-01-04T00:00:00+24:00"`,
    "1799020800",
    "null",
  )
  expect download_with_times(bad, good) fails DownloadFailed { .. }
  expect download_with_times(good, bad) fails DownloadFailed { .. }
}

// The budget runs out after half a minute of pages that each fail once. A simulated download can't
// show that, since its waits have no jitter and are just too long.
test "a page is tried again without asking the client's retry budget" {
  var http = web.FakeHttp { replies: [web.reply(503), web.reply(200, "[7]")] }
  api = patient(web.Client { site: web.site("https://exports.example") })
  with Http = edit http {
    expect api.get_json<List<Int>>("/numbers") == [7]
    expect Http.count_try(is_retry: true) never called
  }
}
