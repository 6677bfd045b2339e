// Reads an export that comes a page at a time. Both servers page in the same way.
import error
import json { Json }
import web

// `next_cursor` is null on the last page. It can't just be left out, or a server that pages in some
// other way would have its first page taken for the whole export.
pub data Page<T> { items: List<T>, next_cursor: Text??, complete_through: Moment }

Page<T: Json> is Json

// Every page of T's that has been read promises that nothing is missing through `moment`.
pub spec fn every_page_covers<T: Json + Owned>(moment: Moment) -> Bool {
  every web.Client.get_json<Page<T>> returned page { moment <= page.complete_through }
}

pub spec fn any_page_stops_at<T: Json + Owned>(moment: Moment) -> Bool {
  any web.Client.get_json<Page<T>> returned page { moment == page.complete_through }
}

pub spec fn was_read_to_end<T: Json + Owned>() -> Bool {
  any web.Client.get_json<Page<T>> returned page { page.next_cursor is some(none) }
}

// Passes on every item, and returns the last moment for which none can be missing. That's the
// earliest that any page gives, since what arrived during the download may belong to a page that
// had already been read.
pub fn each_item<T: Json + Owned>(api: web.Client, path: Url, handle: fn(T)) -> Moment {
  claim if succeeds {
    every_page_covers<T>(result) and any_page_stops_at<T>(result)
  }

  claim if succeeds { web.Client.get_json never failed and was_read_to_end<T>() }

  var page = api.get_json<Page<T>>(path)
  var complete_through = page.complete_through, followed = Set<Text>()
  loop {
    for item in page.items { handle(item) }

    next = page.next_cursor else fail error.other("a page has no next_cursor")
    cursor = next else return complete_through
    if followed.has(cursor) { fail error.other("its pages go round in a circle") }
    followed.add(cursor)

    page = api.get_json<Page<T>>("{path}?cursor={cursor}")
    complete_through = min(complete_through, page.complete_through)
  }
}
