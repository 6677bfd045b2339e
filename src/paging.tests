import time

fn page(items: Str, cursor: Str, day: Int = 1) -> Text {
  """
    \{"items": [{items}], "next_cursor": {cursor}, "complete_through": "2027-01-0{day}T00:00:00Z"\}
    """
}

// Returns the items, and the day through which they're complete.
fn read_all(bodies: [Text]) -> (List<Int>, Int) {
  var http = web.FakeHttp { replies: bodies.map(body => web.reply(200, body)) }
  var items = List<Int>(), reader = Reader(Clock.now())
  api = web.Client { site: web.site("https://analytics.example") }
  with Http = edit http {
    while reader.has_more { items.append(reader.next_page<Int>(api, "/numbers")) }
  }

  (items, time.date(reader.complete_through).day)
}

test "an empty page isn't the end" {
  expect read_all([page("1,2", `"a"`), page("", `"b"`), page("3", "null")]).0 == [1, 2, 3]
}

test "an export is only as complete as its least complete page" {
  expect read_all([page("", `"a"`, 2), page("", "null", 5)]).1 == 2
  expect read_all([page("", `"a"`, 4), page("", `"b"`, 3), page("", "null", 5)]).1 == 3
}

test "pages that never end are refused" {
  expect read_all([
    page("1", `"a"`),
    page("2", `"b"`),
    page("3", `"a"`),
    page("", "null"),
  ]) fails error.Error { .. }
}

test "a page has to say whether it's the last, and how complete it is" {
  expect read_all([
    page("1", "null").replace(each("items", "next_cursor", "complete_through"), "other"),
  ]) fails error.Error { .. }
}
