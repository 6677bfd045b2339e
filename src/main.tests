// These tests run the real main against two fake servers, on a simulated network and clock. Each
// begins on 2027-03-01.
import json
import random
import time
import server/scenarios {
  Behavior, CommandResult, FakeResponse, PeerRequest, Peers, peer_address, run_command, set_peer,
  set_peer_behavior, start_command, wait,
}

with scenarios

// ## The fake servers

// Hours count from Monday, 2027-01-04.
fn hour(n: Int) -> Moment {
  time.Date { year: 2027, month: 1, day: 4 }.start_of_day() + 1h * n
}

// The first pages are complete through their `page_hours`, and any others through `complete_hour`.
data Export { items: List<Text> = [], page_hours: List<Int> = [], complete_hour: Int = 0 }

// A page has two items, and its cursor has characters that a URL has to escape.
fn Export.page(self, cursor: Str) -> FakeResponse {
  start = cursor.trim_prefix("a+b/&=").to_int() else return FakeResponse { status: 400 }
  end = min(start + 2, @items.size)
  next = if end < @items.size { json.quote("a+b/&={end}") } else { "null" }
  body = """
    \{"items": [{@items[start..end].join(",")}], "next_cursor": {next},
    "complete_through": "{hour(@page_hours.get(start / 2) else @complete_hour)}"\}
    """
  FakeResponse { body }
}

shared type FakeServers {
  events: Export = Export {},
  links: Export = Export {},
  // What to send in place of a page, by the request's number. Both servers count together, from 0.
  failures: Map<Int, FakeResponse> = Map(),
  requests: Int = 0,
}

fn FakeServers.publish(edit self, take events: Export, take links: Export) {
  @events = events
  @links = links
}

fn FakeServers.fail_requests(edit self, first: Int, count: Int, failure: FakeResponse) {
  for number in first..first + count { @failures[number] = failure }
}

FakeServers is Peers {
  fn respond(edit self, request: PeerRequest) -> FakeResponse {
    // Each server gets its own token, and never the other's.
    expect request.header("authorization") == "Bearer {request.peer}-token"

    @requests += 1
    if @failures.get(@requests - 1) is some(failure) { return failure }

    cursor = request.query.get("cursor") else "0"
    match request.route {
      ["GET", "events"] if request.peer == "analytics" => @events.page(cursor)
      ["GET", "links"] if request.peer == "accounts" => @links.page(cursor)
      else => FakeResponse { status: 404 }
    }
  }
}

with Peers = FakeServers {}

fn stamped_event(id: Int, name: Str, stamp: Str, session: Str, account: Str = "") -> Text {
  """
    \{"id": "{id}", "name": "{name}", "time": "{stamp}",
    "session_id": "{session}", "account_id": "{account}"\}
    """
}

fn event(id: Int, name: Str, at: Int, session: Str, account: Str = "") -> Text {
  stamped_event(id, name, "{hour(at)}", session, account)
}

fn link(session: Str, account: Str) -> Text {
  json.object().put("session_id", session).put("account_id", account).finish()
}

fn with_servers(scene: fn()) {
  variables: [Str] = [
    "ANALYTICS_URL={peer_address("analytics")}",
    "ANALYTICS_TOKEN=analytics-token",
    "ACCOUNTS_URL={peer_address("accounts")}",
    "ACCOUNTS_TOKEN=accounts-token",
  ]
  scenarios.run(main, autostart: false, settings: variables, scene)
}

// ## Tests

const two_steps = "visit join --within 2d"

// Returns the table's rows, with one space between cells.
fn rows(run: CommandResult) -> List<Text> {
  expect run.exit_code == 0
  table_text = run.stdout.cut_text("Left out").0
  table_text.lines()[3..]
    .filter(line => not line.is_blank())
    .map(line => line.words().list().join(" "))
}

// There are two pages of events, and then one of links.
fn publish_ann() {
  visit = event(1, "visit", 0, "phone")
  Peers.publish(
    Export { items: [visit, visit, event(2, "join", 5, "", "ann")], complete_hour: 99 },
    Export { items: [link("phone", "ann")], complete_hour: 99 },
  )
}

const report_on_ann = CommandResult {
  stdout: """
    The exports are complete through 2027-01-08T03:00:00Z.

    Week of     Step   Reached  Gave up  Still have time  Median wait
    2027-01-04  visit        1        -                -            -
                join         1        0                0        5h 0m

    All weeks   visit        1        -                -            -
                join         1        0                0        5h 0m

    Left out
      Resent events: 1

    """,
}

test "it joins the two exports into a report" {
  with_servers(() => {
    publish_ann()
    expect run_command(two_steps) == report_on_ann
  })
}

test "nobody gives up while either export is behind, however long ago their deadline was" {
  (events_hour, links_hour, row) =
    each((47, 99, "join 0 0 1 -"), (99, 47, "join 0 0 1 -"), (48, 48, "join 0 1 0 -"))
  with_servers(() => {
    items: List<Text> = [event(1, "visit", 0, "phone"), event(2, "join", 5, "", "ann")]
    Peers.publish(
      Export { items, complete_hour: events_hour },
      Export { complete_hour: links_hour },
    )
    expect rows(run_command(two_steps))[1] == row
  })
}

test "nobody gives up at a deadline that passes during the download" {
  with_servers(() => {
    visit = stamped_event(1, "visit", "{Clock.now() + 10s - 48h}", "phone")
    Peers.publish(Export { items: [visit], complete_hour: 9999 }, Export { complete_hour: 9999 })
    set_peer("analytics", :slow(30s))
    expect rows(run_command(two_steps))[1] == "join 0 0 1 -"
  })
}

test "someone who gave up only gets further if a link finds them an earlier event" {
  (arrived, row) = each(
    (event(3, "join", 49, "phone"), "join 0 1 0 -"),
    (event(3, "join", 49, "phone", "bob"), "join 0 1 0 -"),  // They sign up too late.
    (event(1, "visit", 200, "phone"), "join 0 1 0 -"),       // Their visit is restamped.
    (event(1, "visit", 49, "laptop"), "join 0 1 0 -"),
    (event(3, "scroll", 49, "phone", "ann"), "join 1 0 0 5h 0m"),  // They were Ann all along.
  )
  position = each(0..=2)
  with_servers(() => {
    var items: List<Text> = [event(1, "visit", 0, "phone"), event(2, "join", 5, "", "ann")]
    Peers.publish(Export { items, complete_hour: 48 }, Export { complete_hour: 48 })
    expect rows(run_command(two_steps))[1] == "join 0 1 0 -"

    items.insert(position, arrived)
    Peers.publish(Export { items, complete_hour: 200 }, Export { complete_hour: 200 })
    expect rows(run_command(two_steps))
      == ["2027-01-04 visit 1 - - -", row, "All weeks visit 1 - - -", row]
  })
}

test "a visitor's week is the one in UTC, whatever the date was where they were" {
  (stamp, monday) = each(
    ("2027-01-04T00:59:59.999999+01:00", "2026-12-28"),
    ("2027-01-04T01:00:00+01:00", "2027-01-04"),
    ("2027-01-03T15:59:59.999999-08:00", "2026-12-28"),
    ("2027-01-03T16:00:00-08:00", "2027-01-04"),
  )
  with_servers(() => {
    Peers.publish(Export { items: [stamped_event(1, "visit", stamp, "phone")] }, Export {})
    expect rows(run_command(two_steps))[0] == "{monday} visit 1 - - -"
  })
}

test "order and deadlines go by moments, and not by what the clocks read" {
  // The visit is at 00:00 UTC on the 4th, so its deadline is at hour 48, or 00:00 UTC on the 6th.
  visit = stamped_event(1, "visit", "2027-01-04T05:30:00+05:30", "phone")
  (joined, complete_hour, row) = each(
    ("2027-01-06T09:00:00+09:00", 48, "join 1 0 0 2d 0h"),
    ("2027-01-05T16:00:00.000001-08:00", 48, "join 0 1 0 -"),
    ("2027-01-05T16:00:00.000001-08:00", 47, "join 0 0 1 -"),
    ("2027-01-03T16:10:00-08:00", 48, "join 1 0 0 10m 0s"),
    ("2027-01-04T08:59:59+09:00", 48, "join 0 1 0 -"),
  )
  with_servers(() => {
    items: List<Text> = [visit, stamped_event(2, "join", joined, "phone")]
    Peers.publish(Export { items, complete_hour }, Export { complete_hour })
    expect rows(run_command(two_steps))[1] == row
  })
}

test "part of a microsecond neither brings giving up forward nor undoes it" {
  (visited, joined, row) = each(
    ("2027-01-04T00:00:00.0000009Z", "2027-01-07T00:00:00Z", "join 0 0 1 -"),
    ("2027-01-04T00:00:00.0000009Z", "2027-01-06T00:00:00.0000005Z", "join 1 0 0 2d 0h"),
    ("2027-01-04T00:00:00Z", "2027-01-06T00:00:00.0000005Z", "join 0 1 0 -"),
  )
  with_servers(() => {
    items: List<Text> = [
      stamped_event(1, "visit", visited, "phone"),
      stamped_event(2, "join", joined, "phone"),
    ]
    Peers.publish(Export { items, complete_hour: 48 }, Export { complete_hour: 48 })
    expect rows(run_command(two_steps))[1] == row
  })
}

test "a copy that isn't named after a step doesn't displace one that is" {
  with_servers(() => {
    items: List<Text> = [event(1, "scroll", 0, "phone"), event(1, "visit", 1, "phone")]
    Peers.publish(Export { items }, Export {})
    expect rows(run_command(two_steps))[0] == "2027-01-04 visit 1 - - -"
  })
}

test "a device that turns out to be shared loses its earlier signed-out steps" {
  by_bob = each(event(3, "scroll", 90, "phone", "bob"), event(1, "visit", 90, "phone", "bob"))
  with_servers(() => {
    var items: List<Text> = [event(1, "visit", 0, "phone", "ann"), event(2, "join", 5, "phone")]
    Peers.publish(Export { items, complete_hour: 48 }, Export { complete_hour: 48 })
    expect rows(run_command(two_steps))[1] == "join 1 0 0 5h 0m"

    items.push(by_bob)
    Peers.publish(Export { items, complete_hour: 99 }, Export { complete_hour: 99 })
    expect rows(run_command(two_steps))[1] == "join 0 1 0 -"
  })
}

test "a step that no event has gets a warning" {
  with_servers(() => {
    publish_ann()
    run = run_command("visit jion --within 2d")
    expect run.exit_code == 0
    expect run.stderr == "signup-funnel: no event is named jion, so check its spelling\n"
  })
}

test "a server that keeps failing gives no report" {
  (peer, export) = each(("analytics", "events"), ("accounts", "links"))
  behavior = each(
    Behavior { response: :status(401) },
    Behavior { response: :status(503) },
    Behavior { response: :down },
    Behavior { response: :stall },
    Behavior { body: `{"items": [` },
  )
  with_servers(() => {
    publish_ann()
    set_peer_behavior(peer, behavior)
    run = run_command(two_steps)
    expect run.exit_code == 1 and run.stdout == ""
    expect run.stderr.contains("can't download the {export}")
  })
}

test "any page is tried five times, and no more" {
  page = each(0..3)
  failure = each(
    FakeResponse { status: 429 },
    FakeResponse { status: 500 },
    FakeResponse { status: 502 },
    FakeResponse { status: 503 },
    FakeResponse { status: 504 },
    FakeResponse { status: 0 },  // The connection is dropped.
    FakeResponse { delay_ms: 61_000 },
  )
  failed_tries = each(4, 5)
  with_servers(() => {
    publish_ann()
    Peers.fail_requests(page, failed_tries, failure)
    run = run_command(two_steps)
    if failed_tries < 5 {
      expect run.exit_code == 0 and run.stdout == report_on_ann.stdout
    } else {
      expect run.exit_code == 1 and run.stdout == "" and Peers.requests == page + 5
    }
  })
}

test "Retry-After is obeyed, until a page's add up to more than 340 seconds" {
  (seconds, failed_tries, exit_code) = each((340, 1, 0), (341, 1, 1), (85, 4, 0), (86, 4, 1))
  busy = FakeResponse { status: each(429, 503), headers: [("retry-after", "{seconds}")] }
  with_servers(() => {
    publish_ann()
    Peers.fail_requests(1, failed_tries, busy)
    started = Clock.now()
    run = run_command(two_steps)
    expect run.exit_code == exit_code
    if exit_code == 0 {
      expect run.stdout == report_on_ann.stdout
      expect Clock.now() - started >= 1s * seconds * failed_tries
    } else {
      expect run.stdout == "" and Peers.requests == 1 + failed_tries
    }
  })
}

test "a page that's refused or malformed isn't tried again, or taken for the end" {
  page = each(0..3)
  failure =
    each(FakeResponse { status: 401 }, FakeResponse { status: 404 }, FakeResponse { body: "" })
  with_servers(() => {
    publish_ann()
    Peers.fail_requests(page, 1, failure)
    run = run_command(two_steps)
    expect run.exit_code == 1 and run.stdout == "" and Peers.requests == page + 1
  })
}

test "a server that's down for a few seconds still gives the report" {
  peer = each("analytics", "accounts")
  with_servers(() => {
    publish_ann()
    set_peer(peer, :down)
    run = start_command(two_steps)
    wait(7s)
    expect run.exit_code() is none

    set_peer(peer, :ok)
    expect run.wait_for_exit(1m) == 0 and run.stdout() == report_on_ann.stdout
  })
}

test "a page may take almost a minute" {
  peer = each("analytics", "accounts")
  with_servers(() => {
    publish_ann()
    set_peer(peer, :slow(59s))
    expect run_command(two_steps) == report_on_ann
  })
}

test "whatever fails, the report is right or there is none" {
  with_servers(() => {
    publish_ann()
    set_peer("analytics", :flaky(50))
    run = simulate(() => run_command(two_steps))
    match run.exit_code {
      0 => expect run.stdout == report_on_ann.stdout
      // SIGKILL or SIGTERM may end it before it prints, or between printing and exiting.
      137 | 143 => expect run.stdout == "" or run.stdout == report_on_ann.stdout
      3 => expect run.stdout == ""  // The write failed.
      else => expect run.exit_code == 1 and run.stdout == ""
    }
  })
}

test "a run that loses power just before it exits has printed the whole report" {
  faults = "random_fault(step, 1), random_fault(step, 2), random_fault(step, 4), "
    + "order(3850500000), dice(962625)"
  with_servers(() => {
    publish_ann()
    set_peer("analytics", :flaky(50))
    run = simulate(replay: faults, () => run_command(two_steps))
    expect run.exit_code == 137 and run.stdout == report_on_ann.stdout
    expect Peers.requests >= 3
  })
}

test "a report that can't be written exits with 3" {
  with_servers(() => {
    publish_ann()
    run = start_command(two_steps)
    run.close_output()
    expect run.wait_for_exit(1m) == 3
    expect run.stderr().starts_with("signup-funnel: the report is incomplete: ")
  })
}

test "a bad command line or setting is refused" {
  (arguments, message) = each(
    ("visit --within 2d", "at least two steps"),
    ("visit join", "--within"),
    ("visit join --within 0s", "longer than zero"),
    ("ACCOUNTS_URL=nowhere visit join --within 2d", "ACCOUNTS_URL"),
    ("ANALYTICS_TOKEN= visit join --within 2d", "ANALYTICS_TOKEN"),
  )
  with_servers(() => {
    run = run_command(arguments)
    expect run.exit_code == 2 and run.stdout == "" and run.stderr.contains(message)
  })
}

// ## A plain model of the whole command, which calls none of its code

type Name = visit | join | pay | scroll
type Device = phone | laptop | kiosk
type Account = ann | bob
type Day = Int where 0 <= it <= 9
type EventId = Int where 0 <= it <= 99
type UtcOffset = Int where -12 <= it <= 14

// One copy of an event, at the start of a day in UTC. Copies with the same id may differ in any
// way.
data Sent {
  id: EventId,
  name: Name,
  day: Day,
  offset: UtcOffset,
  device: Device?,
  account: Account?,
}

// How far an export's first pages say that it's complete, and how far any others do.
data Complete { first_pages: List<Day>, other_pages: Day }

data History {
  received: List<Sent>,
  links: List<(Device, Account)>,
  events_through: Complete,
  links_through: Complete,
}

const model_steps: [Name] = [:visit, :join, :pay]
const model_days = 3

fn model_complete_day(complete: Complete, items: Int) -> Int {
  pages = max(1, items.ceil_div(2))
  List
    .filled_by(pages, page => complete.first_pages.get(page) else complete.other_pages)
    .sorted()[0]
}

// Returns the copies that count. The sort leaves those of one day in the order received.
fn model_kept(history: History) -> List<Sent> {
  var kept = List<Sent>()
  for event in history.received.sorted_by(event => event.day) {
    if model_steps.has(event.name) and kept.all(other => other.id != event.id) { kept.push(event) }
  }

  kept
}

fn model_owner(event: Sent, history: History) -> Text? {
  if event.account is some(account) { return account.name }
  device = try event.device
  users = Account.all.filter(
    account => history.links.has((device, account))
      or history.received.any(other => other.device == device and other.account == account)
  )
  match users {
    [] => device.name
    [account] => account.name
    else => none
  }
}

// Returns the day of each step that a visitor reached with their own events.
fn model_days_reached(events: [Sent]) -> List<Int> {
  var days = List<Int>()
  for event in events.sorted_by(event => (event.day, model_steps.find(event.name) else 0)) {
    if event.name != model_steps.get(days.size) { continue }
    if days.is_empty() or event.day <= days[0] + model_days { days.push(event.day) }
  }

  days
}

fn model_median(days: [Int]) -> Text {
  var middle = days.sorted()
  while middle.size > 2 { middle = copy middle[1..middle.size - 1] }
  if middle.is_empty() { return "-" }
  match middle.sum() * 24 / middle.size {
    0 => "0s"
    12 => "12h 0m"
    hours => "{hours / 24}d {hours % 24}h"
  }
}

fn model_rows(label: Str, visitors: [List<Int>], complete_day: Int) -> List<Text> {
  if visitors.is_empty() { return [] }
  var lines: List<Text> = ["{label} visit {visitors.size} - - -"]
  for step in 1..model_steps.size {
    waits = visitors.filter(days => days.size > step).map(days => days[step] - days[step - 1])
    deadlines = visitors.filter(days => days.size == step).map(days => days[0] + model_days)
    gave_up = deadlines.count(day => day <= complete_day)
    have_time = deadlines.count(day => day > complete_day)
    lines.push("{model_steps[step].name} {waits.size} {gave_up} {have_time} {model_median(waits)}")
  }

  lines
}

fn model_left_out(history: History, never_started: Int) -> List<Text> {
  kept = model_kept(history)
  unowned = kept.filter(event => model_owner(event, history) is none)
  reasons: [(Str, Int)] = [
    ("Resent events", history.received.count(event => model_steps.has(event.name)) - kept.size),
    ("Anonymous events on shared devices", unowned.count(event => event.device is not none)),
    ("Events with no session or account", unowned.count(event => event.device is none)),
    ("Visitors who never took the first step", never_started),
  ]
  reasons.filter(reason => reason.1 > 0).map(((label, count)) => "  {label}: {count}\n")
}

fn Sent.item(self) -> Text {
  local_time = time.Timestamp.of(hour(@day * 24 + @offset)).format_fixed(0)
  sign = if @offset < 0 { "-" } else { "+" }
  stamp = local_time.replace("Z", "{sign}{@offset.abs().zero_pad(2)}:00")
  stamped_event(@id, @name.name, stamp, @device?.name else "", @account?.name else "")
}

fn Complete.export(self, take items: List<Text>) -> Export {
  Export { items, page_hours: @first_pages.map(day => day * 24), complete_hour: @other_pages * 24 }
}

fn expect_model_report(history: History) {
  kept = model_kept(history)
  visitors = ["phone", "laptop", "kiosk", "ann", "bob"]
    .map(visitor => kept.filter(event => model_owner(event, history) == visitor))
    .filter(events => not events.is_empty())
    .map(events => model_days_reached(events))
  starters = visitors.filter(days => not days.is_empty())
  complete_day = min(
    model_complete_day(history.events_through, history.received.size),
    model_complete_day(history.links_through, history.links.size),
  )
  heading = "The exports are complete through 2027-01-{(4 + complete_day).zero_pad(2)}T00:00:00Z."
  expected_rows = model_rows("2027-01-04", starters.filter(days => days[0] < 7), complete_day)
    + model_rows("2027-01-11", starters.filter(days => days[0] >= 7), complete_day)
    + model_rows("All weeks", starters, complete_day)
  left_out = model_left_out(history, visitors.size - starters.size)
  warnings = model_steps
    .filter(step => kept.all(event => event.name != step))
    .map(step => "signup-funnel: no event is named {step.name}, so check its spelling\n")

  with_servers(() => {
    Peers.publish(
      history.events_through.export(history.received.map(sent => sent.item())),
      history.links_through.export(history.links.map(pair => link(pair.0.name, pair.1.name))),
    )
    run = run_command("visit join pay --within {model_days}d")
    expect rows(run) == expected_rows
    expect run.stdout.lines()[0] == heading
    expect (run.stdout.cut_text("Left out\n").1 else "") == left_out.join("")
    expect run.stderr == warnings.join("")
  })
}

test "the report matches the model" (history: History) { expect_model_report(history) }

fn random_event(edit rng: random.Rng, id: EventId) -> Sent {
  name = Name.all[rng.below(4)]
  day = rng.below(10)
  offset = rng.below(27) - 12
  device = Device.all.get(rng.below(10) / 3)  // One in ten has no session.
  account = Account.all.get(rng.below(10))    // Most events are anonymous.
  Sent { id, name, day, offset, device, account }
}

// It's an exact copy, or only has another time, or has the same time and may differ in the rest.
fn random_resend(edit rng: random.Rng, original: Sent) -> Sent {
  other = random_event(edit rng, original.id)
  [original, Sent { ..original, day: other.day }, Sent { ..other, day: original.day }][rng.below(3)]
}

// One page, anywhere in the export, is behind the others.
fn random_complete(edit rng: random.Rng, items: Int) -> Complete {
  var first_pages = List<Day>.filled(rng.below(items.ceil_div(2)), 9)
  first_pages.push(rng.below(10))
  Complete { first_pages, other_pages: 9 }
}

// Generated lists are short, so their visitors seldom get far or land exactly on a deadline.
test "the report matches the model on busy exports" {
  var rng = random.new(each(0..60))
  var received = List<Sent>()
  for id in 0..20 {
    original = random_event(edit rng, id)
    received.push(original)
    if rng.below(3) == 0 {
      resend = random_resend(edit rng, original)
      received.insert(rng.below(2) * received.size, resend)
    }
  }

  links = List.filled(1 + rng.below(5), (Device.phone, Account.ann))
  events_through = random_complete(edit rng, received.size)
  links_through = random_complete(edit rng, links.size)
  expect_model_report(History { received, links, events_through, links_through })
}
