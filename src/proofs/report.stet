// Lemmas about what each visitor is credited with as an export grows.
part of report

spec fn actions_of(events: [Event], sessions: Sessions, visitor: Visitor) -> [Action] {
  events.filter(event => event.visitor(sessions) == visitor).map(event => event.action)
}

proof fn actions_are_settled(
  before: [Event],
  old_links: Sessions,
  visitor: Visitor,
  after: [Event],
  new_links: Sessions,
  successor: Visitor,
  moment: Moment,
) {
  require is_permutation(
    before.filter(event => event.action.time <= moment),
    after.filter(event => event.action.time <= moment),
  )
  require every event in before {
    event.action.time > moment
      or (event.visitor(old_links) == visitor) == (event.visitor(new_links) == successor)
  }

  claim same_through(
    actions_of(before, old_links, visitor),
    actions_of(after, new_links, successor),
    moment,
  )

  prove every action: Action {
    if action.time <= moment {
      actions_of(before, old_links, visitor).count_of(action)
        == actions_of(after, new_links, successor).count_of(action)
    }
  } by {
    count_by_events(before, old_links, visitor, action, moment)
    count_by_events(after, new_links, successor, action, moment)
    count_same(
      before.filter(event => event.action.time <= moment),
      event => event.action == action and event.visitor(old_links) == visitor,
      event => event.action == action and event.visitor(new_links) == successor,
    )
  }
}

proof fn count_by_events(
  events: [Event],
  sessions: Sessions,
  visitor: Visitor,
  action: Action,
  moment: Moment,
) {
  require action.time <= moment
  claim actions_of(events, sessions, visitor).count_of(action)
    == events
      .filter(event => event.action.time <= moment)
      .count(event => event.action == action and event.visitor(sessions) == visitor)

  if events.size > 0 {
    count_by_events(events[..events.size - 1], sessions, visitor, action, moment)
  }
}
