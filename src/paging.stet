// Reads an export that comes a page at a time. Both servers page in the same way.
import error
import json { Json }
import web

// `next_cursor` is null on the last page. It can't just be left out, or a server that pages in some
// other way would have its first page taken for the whole export.
pub data Page<T> { items: List<T>, next_cursor: Text??, complete_through: Moment }

Page<T: Json> is Json

// Every page of T's that has been read promises that nothing is missing through `moment`.
pub spec fn every_page_covers<T: Json + Owned>(moment: Moment) -> Bool {
  every web.Client.get_json<Page<T>> returned page { moment <= page.complete_through }
}

pub spec fn any_page_stops_at<T: Json + Owned>(moment: Moment) -> Bool {
  any web.Client.get_json<Page<T>> returned page { moment == page.complete_through }
}

pub spec fn was_read_to_end<T: Json + Owned>() -> Bool {
  any web.Client.get_json<Page<T>> returned page { page.next_cursor is some(none) }
}

// `complete_through` is the last moment for which no item can be missing. That's the earliest that
// any page gives, since what arrived during the download may belong to a page that had already been
// read.
pub type Reader {
  cursor: Text? = none,
  followed: Set<Text> = Set(),
  pub readonly has_more: Bool = true,
  pub readonly complete_through: Moment,
}

pub fn Reader.new(at_most_through: Moment) -> Reader {
  Reader { complete_through: at_most_through }
}

pub fn Reader.next_page<T: Json + Owned>(edit self, api: web.Client, path: Url) -> List<T> {
  require @has_more

  address: Url = if @cursor is some(cursor) { "{path}?cursor={cursor}" } else { path }
  page = api.get_json<Page<T>>(address)
  @cursor = page.next_cursor else fail error.other("a page has no next_cursor")
  if @cursor is some(cursor) {
    if @followed.has(cursor) { fail error.other("its pages go round in a circle") }
    @followed.add(cursor)
  }

  @has_more = @cursor is not none
  @complete_through = min(@complete_through, page.complete_through)
  take page.items
}
