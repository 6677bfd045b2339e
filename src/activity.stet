// Removes resent events, and joins the rest into each visitor's activity.
part proofs/activity

import ./funnel { Action }
import ./identity { Id, Sessions, Visitor }

// `sender` is none if the event names neither a session nor an account.
pub data Event { id: Id, sender: Visitor?, action: Action }

// The first to be received of the copies that have this event's id and time.
pub spec fn first_copy(received: [Event], event: Event) -> Event? {
  received.first_where(other => other.id == event.id and other.action.time == event.action.time)
}

// Keeps one copy of each event, by its id. It's the earliest, since a sender may stamp a retry with
// a new time.
pub fn without_resends(received: [Event]) -> List<Event> {
  claim every event in result { received.has(event) }
  claim every a in 0..result.size {
    every b in 0..a { result[a].id != result[b].id }
  }

  claim every event in received {
    any kept in result {
      kept.id == event.id and kept.action.time <= event.action.time
    }
  }

  // A tie goes to the first that was received, however the copies differ.
  claim every kept in result { first_copy(received, kept) == kept }

  var by_id = Map<Text, Event>()
  for event in received {
    if by_id.get(event.id) is some(kept) and kept.action.time <= event.action.time { continue }
    by_id[event.id] = event
  }

  by_id.values()
}

pub fn Event.visitor(self, sessions: Sessions) -> Visitor? {
  // Other claims say whose an event is by calling this, so it has to keep `credit`'s rules.
  claim if @sender is some(sender) { result == sessions.credit(sender) } else { result is none }

  sessions.credit(try @sender)
}

pub fn by_visitor(events: [Event], sessions: Sessions) -> Map<Visitor, List<Action>> {
  // Each visitor has all of their own actions, and nobody else's.
  claim every event in events {
    if event.visitor(sessions) is some(visitor) { result.has(visitor) }
  }

  claim every visitor, actions in result {
    actions == events.filter(event => event.visitor(sessions) == visitor).map(event => event.action)
  }

  var activity = Map<Visitor, List<Action>>()
  for event in events {
    visitor = event.visitor(sessions) else continue
    activity.get_or_insert(visitor, []).push(event.action)
  }

  activity
}

// Both have the same events up to `moment`, in any order and however often they were resent. Where
// copies that differ have the same time, the same one is first.
pub spec fn same_events_through(a: [Event], b: [Event], moment: Moment) -> Bool {
  every event: Event {
    event.action.time > moment or first_copy(a, event) == first_copy(b, event)
  }
}

// That's so if all that's added, anywhere in the list, is from after `moment`.
pub proof fn late_events_leave_the_rest(known: [Event], eventually: [Event], moment: Moment) {
  require known.filter(event => event.action.time <= moment)
    == eventually.filter(event => event.action.time <= moment)
  claim same_events_through(known, eventually, moment)

  prove every event: Event {
    if event.action.time <= moment { first_copy(known, event) == first_copy(eventually, event) }
  } by {
    first_copy_is_not_late(known, event, moment)       // A first copy is never a late event.
    first_copy_is_not_late(eventually, event, moment)  // So both are in the part that's the same.
  }
}

// No later event or restamped resend changes what's kept up to `moment`.
pub proof fn kept_events_are_settled(known: [Event], eventually: [Event], moment: Moment) {
  require same_events_through(known, eventually, moment)
  claim is_permutation(
    without_resends(known).filter(event => event.action.time <= moment),
    without_resends(eventually).filter(event => event.action.time <= moment),
  )

  before = without_resends(known)
  after = without_resends(eventually)
  stays_kept(known, eventually, moment)
  stays_kept(eventually, known, moment)
  prove every event: Event {
    before.filter(each => each.action.time <= moment).count_of(event)
      == after.filter(each => each.action.time <= moment).count_of(event)
  } by {
    counts_once(before, event, moment)
    counts_once(after, event, moment)
  }
}
