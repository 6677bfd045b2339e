// These tests run the real main against two fake servers, on a simulated network and clock. Each
// begins on 2027-03-01.
import json
import random
import time
import server/scenarios {
  Behavior, CommandResult, FakeResponse, PeerRequest, Peers, peer_address, run_command, set_peer,
  set_peer_behavior, start_command, wait,
}

with scenarios

// ## The fake servers

// Hours count from Monday, 2027-01-04.
fn hour(n: Int) -> Moment {
  time.Date { year: 2027, month: 1, day: 4 }.start_of_day() + 1h * n
}

data Export { items: List<Text> = [], complete_hour: Int = 0 }

// A page has two items, and its cursor has characters that a URL has to escape.
fn Export.page(self, cursor: Str) -> FakeResponse {
  start = cursor.trim_prefix("a+b/&=").to_int() else return FakeResponse { status: 400 }
  end = min(start + 2, @items.size)
  next = if end < @items.size { json.quote("a+b/&={end}") } else { "null" }
  body = """
    \{"items": [{@items[start..end].join(",")}], "next_cursor": {next},
    "complete_through": "{hour(@complete_hour)}"\}
    """
  FakeResponse { body }
}

shared type FakeServers {
  events: Export = Export {},
  links: Export = Export {},
  // What to send in place of a page, by the request's number. Both servers count together, from 0.
  failures: Map<Int, FakeResponse> = Map(),
  requests: Int = 0,
}

fn FakeServers.publish(edit self, take events: Export, take links: Export) {
  @events = events
  @links = links
}

fn FakeServers.fail_requests(edit self, first: Int, count: Int, failure: FakeResponse) {
  for number in first..first + count { @failures[number] = failure }
}

FakeServers is Peers {
  fn respond(edit self, request: PeerRequest) -> FakeResponse {
    // Each server gets its own token, and never the other's.
    expect request.header("authorization") == "Bearer {request.peer}-token"

    @requests += 1
    if @failures.get(@requests - 1) is some(failure) { return failure }

    cursor = request.query.get("cursor") else "0"
    match request.route {
      ["GET", "events"] if request.peer == "analytics" => @events.page(cursor)
      ["GET", "links"] if request.peer == "accounts" => @links.page(cursor)
      else => FakeResponse { status: 404 }
    }
  }
}

with Peers = FakeServers {}

fn stamped_event(id: Int, name: Str, stamp: Str, session: Str, account: Str = "") -> Text {
  """
    \{"id": "{id}", "name": "{name}", "time": "{stamp}",
    "session_id": "{session}", "account_id": "{account}"\}
    """
}

fn event(id: Int, name: Str, at: Int, session: Str, account: Str = "") -> Text {
  stamped_event(id, name, "{hour(at)}", session, account)
}

fn link(session: Str, account: Str) -> Text {
  json.object().put("session_id", session).put("account_id", account).finish()
}

fn with_servers(scene: fn()) {
  variables: [Str] = [
    "ANALYTICS_URL={peer_address("analytics")}",
    "ANALYTICS_TOKEN=analytics-token",
    "ACCOUNTS_URL={peer_address("accounts")}",
    "ACCOUNTS_TOKEN=accounts-token",
  ]
  scenarios.run(main, autostart: false, settings: variables, scene)
}

// ## Tests

const two_steps = "visit join --within 2d"

// Returns the table's rows, with one space between cells.
fn rows(run: CommandResult) -> List<Text> {
  expect run.exit_code == 0
  table_text = run.stdout.cut_text("Left out").0
  table_text.lines()[3..]
    .filter(line => not line.is_blank())
    .map(line => line.words().list().join(" "))
}

// There are two pages of events, and then one of links.
fn publish_ann() {
  visit = event(1, "visit", 0, "phone")
  Peers.publish(
    Export { items: [visit, visit, event(2, "join", 5, "", "ann")], complete_hour: 99 },
    Export { items: [link("phone", "ann")], complete_hour: 99 },
  )
}

const report_on_ann = CommandResult {
  stdout: """
    The exports are complete through 2027-01-08T03:00:00Z.

    Week of     Step   Reached  Gave up  Still have time  Median wait
    2027-01-04  visit        1        -                -            -
                join         1        0                0        5h 0m

    All weeks   visit        1        -                -            -
                join         1        0                0        5h 0m

    Left out
      Resent events: 1

    """,
}

test "it joins the two exports into a report" {
  with_servers(() => {
    publish_ann()
    expect run_command(two_steps) == report_on_ann
  })
}

test "nobody gives up while either export is behind, however long ago their deadline was" {
  (events_hour, links_hour, row) =
    each((47, 99, "join 0 0 1 -"), (99, 47, "join 0 0 1 -"), (48, 48, "join 0 1 0 -"))
  with_servers(() => {
    items: List<Text> = [event(1, "visit", 0, "phone"), event(2, "join", 5, "", "ann")]
    Peers.publish(
      Export { items, complete_hour: events_hour },
      Export { complete_hour: links_hour },
    )
    expect rows(run_command(two_steps))[1] == row
  })
}

test "nobody gives up at a deadline that passes during the download" {
  with_servers(() => {
    visit = stamped_event(1, "visit", "{Clock.now() + 10s - 48h}", "phone")
    Peers.publish(Export { items: [visit], complete_hour: 9999 }, Export { complete_hour: 9999 })
    set_peer("analytics", :slow(30s))
    expect rows(run_command(two_steps))[1] == "join 0 0 1 -"
  })
}

test "someone who gave up only gets further if a link finds them an earlier event" {
  (arrived, row) = each(
    (event(3, "join", 49, "phone"), "join 0 1 0 -"),
    (event(3, "join", 49, "phone", "bob"), "join 0 1 0 -"),  // They sign up too late.
    (event(1, "visit", 200, "phone"), "join 0 1 0 -"),       // Their visit is restamped.
    (event(1, "visit", 49, "laptop"), "join 0 1 0 -"),
    (event(3, "scroll", 49, "phone", "ann"), "join 1 0 0 5h 0m"),  // They were Ann all along.
  )
  position = each(0..=2)
  with_servers(() => {
    var items: List<Text> = [event(1, "visit", 0, "phone"), event(2, "join", 5, "", "ann")]
    Peers.publish(Export { items, complete_hour: 48 }, Export { complete_hour: 48 })
    expect rows(run_command(two_steps))[1] == "join 0 1 0 -"

    items.insert(position, arrived)
    Peers.publish(Export { items, complete_hour: 200 }, Export { complete_hour: 200 })
    expect rows(run_command(two_steps))
      == ["2027-01-04 visit 1 - - -", row, "All weeks visit 1 - - -", row]
  })
}

test "a visitor's week is the one in UTC, whatever the date was where they were" {
  (stamp, monday) = each(
    ("2027-01-04T00:59:59.999999+01:00", "2026-12-28"),
    ("2027-01-04T01:00:00+01:00", "2027-01-04"),
    ("2027-01-03T15:59:59.999999-08:00", "2026-12-28"),
    ("2027-01-03T16:00:00-08:00", "2027-01-04"),
  )
  with_servers(() => {
    Peers.publish(Export { items: [stamped_event(1, "visit", stamp, "phone")] }, Export {})
    expect rows(run_command(two_steps))[0] == "{monday} visit 1 - - -"
  })
}

test "order and deadlines go by moments, and not by what the clocks read" {
  // The visit is at 00:00 UTC on the 4th, so its deadline is at hour 48, or 00:00 UTC on the 6th.
  visit = stamped_event(1, "visit", "2027-01-04T05:30:00+05:30", "phone")
  (joined, complete_hour, row) = each(
    ("2027-01-06T09:00:00+09:00", 48, "join 1 0 0 2d 0h"),
    ("2027-01-05T16:00:00.000001-08:00", 48, "join 0 1 0 -"),
    ("2027-01-05T16:00:00.000001-08:00", 47, "join 0 0 1 -"),
    ("2027-01-03T16:10:00-08:00", 48, "join 1 0 0 10m 0s"),
    ("2027-01-04T08:59:59+09:00", 48, "join 0 1 0 -"),
  )
  with_servers(() => {
    items: List<Text> = [visit, stamped_event(2, "join", joined, "phone")]
    Peers.publish(Export { items, complete_hour }, Export { complete_hour })
    expect rows(run_command(two_steps))[1] == row
  })
}

test "a step that no event has gets a warning" {
  with_servers(() => {
    publish_ann()
    run = run_command("visit jion --within 2d")
    expect run.exit_code == 0
    expect run.stderr == "signup-funnel: no event is named jion, so check its spelling\n"
  })
}

test "a server that keeps failing gives no report" {
  (peer, export) = each(("analytics", "events"), ("accounts", "links"))
  behavior = each(
    Behavior { response: :status(401) },
    Behavior { response: :status(503) },
    Behavior { response: :down },
    Behavior { response: :stall },
    Behavior { body: `{"items": [` },
  )
  with_servers(() => {
    publish_ann()
    set_peer_behavior(peer, behavior)
    run = run_command(two_steps)
    expect run.exit_code == 1 and run.stdout == ""
    expect run.stderr.contains("can't download the {export}")
  })
}

test "any page is tried five times, and no more" {
  page = each(0..3)
  failure = each(
    FakeResponse { status: 429 },
    FakeResponse { status: 500 },
    FakeResponse { status: 502 },
    FakeResponse { status: 503 },
    FakeResponse { status: 504 },
    FakeResponse { status: 0 },  // The connection is dropped.
    FakeResponse { delay_ms: 61_000 },
  )
  failed_tries = each(4, 5)
  with_servers(() => {
    publish_ann()
    Peers.fail_requests(page, failed_tries, failure)
    run = run_command(two_steps)
    if failed_tries < 5 {
      expect run.exit_code == 0 and run.stdout == report_on_ann.stdout
    } else {
      expect run.exit_code == 1 and run.stdout == "" and Peers.requests == page + 5
    }
  })
}

test "a page that's refused or malformed isn't tried again, or taken for the end" {
  page = each(0..3)
  failure =
    each(FakeResponse { status: 401 }, FakeResponse { status: 404 }, FakeResponse { body: "" })
  with_servers(() => {
    publish_ann()
    Peers.fail_requests(page, 1, failure)
    run = run_command(two_steps)
    expect run.exit_code == 1 and run.stdout == "" and Peers.requests == page + 1
  })
}

test "a server that's down for a few seconds still gives the report" {
  peer = each("analytics", "accounts")
  with_servers(() => {
    publish_ann()
    set_peer(peer, :down)
    run = start_command(two_steps)
    wait(7s)
    expect run.exit_code() is none

    set_peer(peer, :ok)
    expect run.wait_for_exit(1m) == 0 and run.stdout() == report_on_ann.stdout
  })
}

test "a page may take almost a minute" {
  peer = each("analytics", "accounts")
  with_servers(() => {
    publish_ann()
    set_peer(peer, :slow(59s))
    expect run_command(two_steps) == report_on_ann
  })
}

test "whatever fails, the report is right or there is none" {
  with_servers(() => {
    publish_ann()
    set_peer("analytics", :flaky(50))
    run = simulate(() => run_command(two_steps))
    expect run.stdout == if run.exit_code == 0 { report_on_ann.stdout } else { "" }
  })
}

test "a report that can't be written exits with 3" {
  with_servers(() => {
    publish_ann()
    run = start_command(two_steps)
    run.close_output()
    expect run.wait_for_exit(1m) == 3
    expect run.stderr().starts_with("signup-funnel: the report is incomplete: ")
  })
}

test "a bad command line or setting is refused" {
  (arguments, message) = each(
    ("visit --within 2d", "at least two steps"),
    ("visit join", "--within"),
    ("visit join --within 0s", "longer than zero"),
    ("ACCOUNTS_URL=nowhere visit join --within 2d", "ACCOUNTS_URL"),
    ("ANALYTICS_TOKEN= visit join --within 2d", "ANALYTICS_TOKEN"),
  )
  with_servers(() => {
    run = run_command(arguments)
    expect run.exit_code == 2 and run.stdout == "" and run.stderr.contains(message)
  })
}

// ## A plain model of the whole command, which calls none of its code

type Name = visit | join | pay | scroll
type Device = phone | laptop | kiosk
type Account = ann | bob
type Day = Int where 0 <= it <= 9

data Sent { name: Name, day: Day, device: Device, account: Account?, is_resent: Bool }

const model_steps: [Name] = [:visit, :join, :pay]
const model_days = 3

fn model_owner(event: Sent, events: [Sent], links: [(Device, Account)]) -> Text? {
  if event.account is some(account) { return account.name }
  users = Account.all.filter(
    account => links.has((event.device, account))
      or events.any(other => other.device == event.device and other.account == account)
  )
  match users {
    [] => event.device.name
    [account] => account.name
    else => none
  }
}

// Returns the day of each step that a visitor reached.
fn model_days_reached(visitor: Str, events: [Sent], links: [(Device, Account)]) -> List<Int> {
  var days = List<Int>()
  for event in events.sorted_by(event => (event.day, model_steps.find(event.name) else 0)) {
    if model_owner(event, events, links) != visitor or event.name != model_steps.get(days.size) {
      continue
    }

    if days.is_empty() or event.day <= days[0] + model_days { days.push(event.day) }
  }

  days
}

fn model_median(days: [Int]) -> Text {
  var middle = days.sorted()
  while middle.size > 2 { middle = copy middle[1..middle.size - 1] }
  if middle.is_empty() { return "-" }
  match middle.sum() * 24 / middle.size {
    0 => "0s"
    12 => "12h 0m"
    hours => "{hours / 24}d {hours % 24}h"
  }
}

fn model_rows(label: Str, visitors: [List<Int>], complete_day: Int) -> List<Text> {
  if visitors.is_empty() { return [] }
  var lines: List<Text> = ["{label} visit {visitors.size} - - -"]
  for step in 1..model_steps.size {
    waits = visitors.filter(days => days.size > step).map(days => days[step] - days[step - 1])
    deadlines = visitors.filter(days => days.size == step).map(days => days[0] + model_days)
    gave_up = deadlines.count(day => day <= complete_day)
    have_time = deadlines.count(day => day > complete_day)
    lines.push("{model_steps[step].name} {waits.size} {gave_up} {have_time} {model_median(waits)}")
  }

  lines
}

fn expect_model_table(events: [Sent], links: [(Device, Account)], events_day: Day, links_day: Day) {
  visitors = ["phone", "laptop", "kiosk", "ann", "bob"]
    .map(visitor => model_days_reached(visitor, events, links))
    .filter(days => not days.is_empty())
  complete_day = min(events_day, links_day)
  expected = model_rows("2027-01-04", visitors.filter(days => days[0] < 7), complete_day)
    + model_rows("2027-01-11", visitors.filter(days => days[0] >= 7), complete_day)
    + model_rows("All weeks", visitors, complete_day)

  var items = List<Text>()
  for id, sent in events {
    item = event(id, sent.name.name, sent.day * 24, sent.device.name, sent.account?.name else "")
    if sent.is_resent { items.insert(0, item) }
    items.push(item)
  }

  with_servers(() => {
    Peers.publish(
      Export { items, complete_hour: events_day * 24 },
      Export {
        items: links.map(pair => link(pair.0.name, pair.1.name)),
        complete_hour: links_day * 24,
      },
    )
    expect rows(run_command("visit join pay --within {model_days}d")) == expected
  })
}

test "the table matches the model" (
  events: List<Sent>,
  links: List<(Device, Account)>,
  events_day: Day,
  links_day: Day,
) {
  expect_model_table(events, links, events_day, links_day)
}

// Generated lists are short, so their visitors seldom get far or land exactly on a deadline.
test "the table matches the model on busy exports" {
  var rng = random.new(each(0..40))
  var events = List<Sent>()
  for _ in 0..20 {
    name = Name.all[rng.below(4)]
    day = rng.below(10)
    device = Device.all[rng.below(3)]
    account = Account.all.get(rng.below(8))  // Most events are anonymous.
    events.push(Sent { name, day, device, account, is_resent: rng.below(4) == 0 })
  }

  events_day = rng.below(10)
  expect_model_table(events, [(:phone, :ann)], events_day, rng.below(10))
}
