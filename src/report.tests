import ./activity { Event }
import ./funnel { Action }
import ./identity { Link, Sessions, Visitor }

const signup = Funnel { steps: ["visit", "join", "pay"], time_limit: 48h }

fn hour(n: Int) -> Moment {
  time.Date { year: 2027, month: 1, day: 4 }.start_of_day() + 1h * n
}

fn event(id: Str, sender: Visitor?, name: Str, at: Int) -> Event {
  Event { id, sender, action: Action { name, time: hour(at) } }
}

test "the report has each week, the total and what was left out" {
  var sessions = Sessions()
  for (session_id, account_id) in [("phone", "ann"), ("kiosk", "ann"), ("kiosk", "bob")] {
    sessions.add(Link { session_id, account_id })
  }

  events: List<Event> = [
    event("1", :anonymous("phone"), "visit", 0),
    event("2", :account("ann"), "join", 26),
    event("2", :account("ann"), "join", 26),
    event("3", :anonymous("kiosk"), "visit", 27),
    event("4", :account("bob"), "join", 28),
    event("5", none, "visit", 29),
    event("6", :anonymous("tablet"), "visit", 168),
  ]
  report = assemble(signup, Exports { events, sessions, complete_through: hour(170) })
  expect report.unseen_steps == ["pay"]
  expect report.text() == """
    The exports are complete through 2027-01-11T02:00:00Z.

    Week of     Step   Reached  Gave up  Still have time  Median wait
    2027-01-04  visit        1        -                -            -
                join         1        0                0        1d 2h
                pay          0        1                0            -

    2027-01-11  visit        1        -                -            -
                join         0        0                1            -
                pay          0        0                0            -

    All weeks   visit        2        -                -            -
                join         1        0                1        1d 2h
                pay          0        1                0            -

    Left out
      Resent events: 1
      Anonymous events on shared devices: 1
      Events with no session or account: 1
      Visitors who never took the first step: 1

    """
}

test "an empty export says so" {
  exports = Exports { events: [], sessions: Sessions(), complete_through: hour(0) }
  expect assemble(signup, exports).text()
    == "The exports are complete through 2027-01-04T00:00:00Z.\n\nNobody has taken the first step.\n"
}

test "a wait is shown in its two largest units" {
  expect [0s, 59.9s, 60s, 3599s, 1h, 24h - 1s, 49h].map(wait => rough_duration(wait))
    == ["0s", "59s", "1m 0s", "59m 59s", "1h 0m", "23h 59m", "2d 1h"]
}
