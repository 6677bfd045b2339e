// Removes resent events, and joins the rest into each visitor's activity.
import ./funnel { Action }
import ./identity { Id, Sessions, Visitor }

// `sender` is none if the event names neither a session nor an account.
pub data Event { id: Id, sender: Visitor?, action: Action }

// The first to be received of the copies that have this event's id and time.
pub spec fn first_copy(received: [Event], event: Event) -> Event? {
  received.first_where(other => other.id == event.id and other.action.time == event.action.time)
}

// Keeps one copy of each event, by its id. It's the earliest, since a sender may stamp a retry with
// a new time.
pub fn without_resends(received: [Event]) -> List<Event> {
  claim every event in result { received.has(event) }
  claim every a in 0..result.size {
    every b in 0..a { result[a].id != result[b].id }
  }

  claim every event in received {
    any kept in result {
      kept.id == event.id and kept.action.time <= event.action.time
    }
  }

  // A tie goes to the first that was received, however the copies differ.
  claim every kept in result { first_copy(received, kept) == kept }

  var by_id = Map<Text, Event>()
  for event in received {
    if by_id.get(event.id) is some(kept) and kept.action.time <= event.action.time { continue }
    by_id[event.id] = event
  }

  by_id.values()
}

pub fn Event.visitor(self, sessions: Sessions) -> Visitor? { sessions.credit(try @sender) }

pub fn by_visitor(events: [Event], sessions: Sessions) -> Map<Visitor, List<Action>> {
  // Each visitor has all of their own actions, and nobody else's.
  claim every event in events {
    if event.visitor(sessions) is some(visitor) { result.has(visitor) }
  }

  claim every visitor, actions in result {
    actions == events.filter(event => event.visitor(sessions) == visitor).map(event => event.action)
  }

  var activity = Map<Visitor, List<Action>>()
  for event in events {
    visitor = event.visitor(sessions) else continue
    activity.get_or_insert(visitor, []).push(event.action)
  }

  activity
}
