import ./identity { Link }

fn event(id: Str, sender: Visitor?, name: Str, hour: Int) -> Event {
  Event { id, sender, action: Action { name, time: Moment.epoch() + 1h * hour } }
}

test "a resent event counts once, at its earliest time" {
  original = event("1", :account("ann"), "invite", 1)
  restamped = event("1", :account("ann"), "invite", 5)
  another = event("2", :account("ann"), "invite", 1)
  expect without_resends([restamped, original, another, original, restamped]) == [original, another]
}

test "a tie between copies that differ goes to the first that was received" {
  original = event("1", :account("ann"), "invite", 1)
  altered = each(
    event("1", :account("bob"), "invite", 1),
    event("1", none, "invite", 1),
    event("1", :account("ann"), "pay", 1),
  )
  restamped = event("1", :account("ann"), "invite", 5)
  expect without_resends([original, altered]) == [original]
  expect without_resends([restamped, altered, original]) == [altered]
}

test "a visitor's devices are joined, and a shared one joins nobody" {
  var sessions = Sessions()
  for (session_id, account_id) in [("phone", "ann"), ("kiosk", "ann"), ("kiosk", "bob")] {
    sessions.add(Link { session_id, account_id })
  }

  events = [
    event("1", :anonymous("phone"), "visit", 1),
    event("2", :account("ann"), "join", 2),
    event("3", :anonymous("kiosk"), "pay", 3),
    event("4", :account("bob"), "pay", 4),
    event("5", :anonymous("tablet"), "visit", 5),
    event("6", none, "visit", 6),
  ]
  activity = by_visitor(events, sessions)
  expect activity.size == 3
  expect activity[:account("ann")] == [events[0].action, events[1].action]
  expect activity[:account("bob")] == [events[3].action]
  expect activity[:anonymous("tablet")] == [events[4].action]
}
