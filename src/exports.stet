// Downloads the events from the analytics service, and the links from the accounts server.
import json { Json }
import time
import web
import ./activity { Event }
import ./funnel { Action }
import ./identity { Id, Link, Sessions, Visitor }
import ./paging

pub type Servers { analytics: web.Client, accounts: web.Client }

// `events` has those that are named after a step, including any that were resent.
pub data Exports { events: List<Event>, sessions: Sessions, complete_through: Moment }

pub data DownloadFailed { message: LogLine }

data ExportedEvent is Json {
  id: Id,
  name: Text,
  time: time.Timestamp,
  session_id: Text?,
  account_id: Text?,
}

// One page that fails loses the whole download, and asking again changes nothing.
fn patient(take api: web.Client) -> web.Client {
  retry = web.Retry {
    max_attempts: 5,
    statuses: [429, 500, 502, 503, 504],
    first_delay: 1s,
    max_delay: 8s,
    budget: false,  // A busy server's earlier pages would use up the tries of its later ones.
  }

  web.Client { ..api, timeout: 60s, retry }
}

pub fn Servers.from_env() -> Servers {
  Servers {
    analytics: patient(web.from_env(url: "ANALYTICS_URL", bearer: "ANALYTICS_TOKEN")),
    accounts: patient(web.from_env(url: "ACCOUNTS_URL", bearer: "ACCOUNTS_TOKEN")),
  }
}

// Some exporters write an empty string for an id that they don't have.
fn given(id: Text?) -> Id? { Id.of(try id) }

spec fn is_missing(id: Text?) -> Bool { id is none or id == "" }

fn ExportedEvent.sender(self) -> Visitor? {
  // A signed-in event is its account's, whatever device it came from.
  claim match result {
    some(:account(account)) => @account_id == account
    some(:anonymous(session)) => @session_id == session and is_missing(@account_id)
    none => is_missing(@session_id) and is_missing(@account_id)
  }

  if given(@account_id) is some(account) {
    :account(account)
  } else {
    :anonymous(try given(@session_id))
  }
}

// A signed-in event shows that its account used its session, even if the accounts server hasn't
// said so.
fn ExportedEvent.link(self) -> Link? {
  claim match result {
    some(link) => @session_id == link.session_id and @account_id == link.account_id
    none => is_missing(@session_id) or is_missing(@account_id)
  }

  Link { session_id: try given(@session_id), account_id: try given(@account_id) }
}

fn rounded_up(stamp: time.Timestamp) -> Moment {
  (_, nanos) = stamp.to_parts()
  if nanos % 1000 == 0 { stamp.moment() } else { stamp.moment() + 1us }
}

spec fn is_at_or_before(stamp: time.Timestamp, moment: Moment) -> Bool {
  (seconds, nanos) = stamp.to_parts()
  seconds * 1_000_000_000 + nanos <= moment.micros() * 1000
}

fn ExportedEvent.event(self) -> Event {
  claim result.id == @id and result.sender == @sender() and result.action.name == @name

  // Rounding never moves an event to the other side of a moment, such as `complete_through`.
  claim every moment: Moment {
    (result.action.time <= moment) == is_at_or_before(@time, moment)
  }

  Event { id: @id, sender: @sender(), action: Action { name: @name, time: rounded_up(@time) } }
}

// The items on all the pages that have arrived, in order.
spec fn events_read() -> [ExportedEvent] {
  web.Client.get_json<paging.Page<ExportedEvent>>.calls.flat_map(call => call.result?.items else [])
}

spec fn links_read() -> [Link] {
  web.Client.get_json<paging.Page<Link>>.calls.flat_map(call => call.result?.items else [])
}

spec fn step_events(items: [ExportedEvent], steps: [Text]) -> [Event] {
  items.filter(item => steps.has(item.name)).map(item => item.event())
}

spec fn links_in(items: [ExportedEvent]) -> [Link] { items.filter_map(item => item.link()) }

pub fn Servers.download(self, steps: [Text], started: Moment) -> Exports {
  // The exports are never taken to be more complete than any page of either says, or past
  // `started`.
  claim if succeeds {
    paging.every_page_covers<ExportedEvent>(result.complete_through)
      and paging.every_page_covers<Link>(result.complete_through)
      and result.complete_through <= started
  }

  // They're taken to be as complete as that allows, or nobody would ever have to give up.
  claim if succeeds {
    paging.any_page_stops_at<ExportedEvent>(result.complete_through)
      or paging.any_page_stops_at<Link>(result.complete_through)
      or result.complete_through == started
  }

  // A download that stops part of the way fails.
  claim if succeeds {
    web.Client.get_json never failed
      and paging.was_read_to_end<ExportedEvent>()
      and paging.was_read_to_end<Link>()
  }

  // No item is lost, repeated, reordered or made up.
  claim if succeeds {
    result.events == step_events(events_read(), steps)
      and result.sessions.links == links_in(events_read()) + links_read()
  }

  // Whatever a server's clock says, it can't have exported what hasn't happened yet.
  var exports = Exports { events: [], sessions: Sessions(), complete_through: started }
  exports.download_events(@analytics, steps) catch e {
    fail DownloadFailed { message: "can't download the events: {e}" }
  }

  // The links come second, so that they're no older than the events that need them.
  exports.download_links(@accounts) catch e {
    fail DownloadFailed { message: "can't download the links: {e}" }
  }

  exports
}

fn Exports.download_events(edit self, api: web.Client, steps: [Text]) {
  claim if succeeds {
    @events == old @events + step_events(events_read(), steps)
      and @sessions.links == old @sessions.links + links_in(events_read())
  }

  var reader = paging.Reader(@complete_through)
  while reader.has_more {
    invariant @events == old @events + step_events(events_read(), steps)
    invariant @sessions.links == old @sessions.links + links_in(events_read())

    @add_events(reader.next_page<ExportedEvent>(api, "/events"), steps)
  }

  @complete_through = reader.complete_through
}

fn Exports.add_events(edit self, items: [ExportedEvent], steps: [Text]) {
  claim @events == old @events + step_events(items, steps)
  claim @sessions.links == old @sessions.links + links_in(items)

  for item in items {
    if item.link() is some(link) { @sessions.add(link) }
    if steps.has(item.name) { @events.push(item.event()) }
  }
}

fn Exports.download_links(edit self, api: web.Client) {
  claim if succeeds { @sessions.links == old @sessions.links + links_read() }

  var reader = paging.Reader(@complete_through)
  while reader.has_more {
    invariant @sessions.links == old @sessions.links + links_read()

    spec earlier = @sessions.links
    links = reader.next_page<Link>(api, "/links")
    for done, link in links {
      invariant @sessions.links == earlier + links[..done]

      @sessions.add(link)
    }
  }

  @complete_through = reader.complete_through
}
