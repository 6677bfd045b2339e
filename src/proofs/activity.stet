// Lemmas about which copies of events are kept as an export grows.
part of activity

proof fn first_copy_is_not_late(received: [Event], event: Event, moment: Moment) {
  require event.action.time <= moment
  claim first_copy(received.filter(each => each.action.time <= moment), event)
    == first_copy(received, event)

  if received.size > 0 {
    first_copy_is_not_late(received[..received.size - 1], event, moment)
  }
}

proof fn stays_kept(a: [Event], b: [Event], moment: Moment) {
  require same_events_through(a, b, moment)
  claim every event in without_resends(a) {
    if event.action.time <= moment { without_resends(b).has(event) }
  } by {
    if without_resends(b).first_where(kept => kept.id == event.id) is some(rival) {
      prove rival.action.time <= event.action.time  // `b` has the event, and keeps the earliest.
      prove rival.action.time == event.action.time  // `a` has the rival, and does the same.
      prove first_copy(a, rival) == first_copy(a, event)  // Both break that tie alike.
    }
  }
}

proof fn counts_once(kept: [Event], event: Event, moment: Moment) {
  require kept.all_distinct(each => each.id)
  claim kept.filter(each => each.action.time <= moment).count_of(event)
    == Int(event.action.time <= moment and kept.has(event))

  if kept.size > 0 { counts_once(kept[..kept.size - 1], event, moment) }
}
