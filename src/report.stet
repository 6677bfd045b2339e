// Assembles the downloaded exports into a report, and lays it out as text.
part proofs/report

import time
import unicode
import ./activity { Event }
import ./exports { Exports }
import ./funnel { Action, Funnel, journey_is_settled, same_through }
import ./identity { Sessions, Visitor }
import ./tally { StepCounts, Tally }

pub data Report {
  funnel: Funnel,
  complete_through: Moment,
  counts: Tally,
  left_out: LeftOut,
  // No event has these names, so they may be misspelled.
  unseen_steps: List<Text>,
}

pub data LeftOut {
  resent_events: Size,
  shared_device_events: Size,
  senderless_events: Size,
  visitors_who_never_started: Size,
}

pub fn assemble(funnel: Funnel, exports: Exports) -> Report {
  claim tally.adds_up(funnel, result.counts.all_weeks, visitors_in(exports).size)
  claim every week in result.counts.weeks {
    tally.adds_up(funnel, week.steps, visitors_in(exports).size)
  }

  // The counts are of one journey for each visitor, judged by how complete the exports really are.
  claim result.counts == tally.count(
    funnel,
    visitors_in(exports).filter_map((_, actions) => funnel.follow(actions)),
    exports.complete_through,
  )

  claim result.complete_through == exports.complete_through and result.funnel == funnel

  events = activity.without_resends(exports.events)
  visitors = activity.by_visitor(events, exports.sessions)
  journeys = visitors.filter_map((_, actions) => funnel.follow(actions))
  Report {
    funnel,
    complete_through: exports.complete_through,
    counts: tally.count(funnel, journeys, exports.complete_through),
    left_out: LeftOut {
      resent_events: exports.events.size - events.size,
      shared_device_events: events.count(
        event => event.sender is not none and event.visitor(exports.sessions) is none
      ),
      senderless_events: events.count(event => event.sender is none),
      visitors_who_never_started: visitors.size - journeys.size,
    },
    unseen_steps: Set.of(funnel.steps)
      .keys()
      .filter(step => not events.any(event => event.action.name == step)),
  }
}

// Only the claims use this.
fn visitors_in(exports: Exports) -> Map<Visitor, List<Action>> {
  activity.by_visitor(activity.without_resends(exports.events), exports.sessions)
}

// Nobody who was said to give up gets any further in a later export, unless a new link changes
// which of the earlier events are theirs. `successor` is the same visitor, or an account that
// they've signed up for since.
pub proof fn giving_up_outlasts_growth(
  funnel: Funnel,
  known: Exports,
  visitor: Visitor,
  eventually: Exports,
  successor: Visitor,
) {
  require activity.same_events_through(known.events, eventually.events, known.complete_through)
  require every event in known.events {
    was_theirs = event.visitor(known.sessions) == visitor
    is_theirs = event.visitor(eventually.sessions) == successor
    event.action.time > known.complete_through or is_theirs == was_theirs
  }

  claim if visitors_in(known).get(visitor) is some(actions)
      and funnel.follow(actions) is some(journey)
      and funnel.outcome(journey, known.complete_through) is :gave_up {
    visitors_in(eventually).get(successor) is some(later) and funnel.follow(later) == journey
  }

  if visitors_in(known) returns visitors
      and visitors_in(eventually) returns later_visitors
      and visitors.get(visitor) is some(actions) {
    moment = known.complete_through
    before = activity.without_resends(known.events)
    after = activity.without_resends(eventually.events)
    activity.kept_events_are_settled(known.events, eventually.events, moment)
    actions_are_settled(
      before, known.sessions, visitor, after, eventually.sessions, successor, moment,
    )
    if later_visitors.get(successor) is some(later) {
      journey_is_settled(funnel, actions, later, moment)
    } else {
      prove actions_of(after, eventually.sessions, successor).size == 0
      journey_is_settled(funnel, actions, [], moment)
    }
  }
}

// Gives the two largest units, rounded down.
fn rough_duration(duration: Duration) -> Text {
  days = duration / 24h
  hours = duration / 1h % 24
  minutes = duration / 1m % 60
  seconds = duration / 1s % 60
  if days > 0 { return "{days}d {hours}h" }
  if hours > 0 { return "{hours}h {minutes}m" }
  if minutes > 0 { "{minutes}m {seconds}s" } else { "{seconds}s" }
}

fn week_rows(week: Str, names: [Text], steps: [StepCounts]) -> List<List<Text>> {
  // Nobody is in the funnel before its first step, so only one count applies to that.
  var rows: List<List<Text>> = [[week, names[0], "{steps[0].reached}", "-", "-", "-"]]
  for step in 1..steps.size {
    counts = steps[step]
    wait = counts.median_wait.map(median => rough_duration(median)) else "-"
    rows.push([
      "",
      names[step],
      "{counts.reached}",
      "{counts.gave_up}",
      "{counts.still_have_time}",
      wait,
    ])
  }

  rows
}

fn Report.table(self) -> Text {
  if @counts.weeks.is_empty() { return "Nobody has taken the first step.\n" }

  var rows: List<List<Text>> = [
    ["Week of", "Step", "Reached", "Gave up", "Still have time", "Median wait"],
  ]
  for week in @counts.weeks {
    rows.append(week_rows("{week.monday}", @funnel.steps, week.steps))
    rows.push([])
  }

  rows.append(week_rows("All weeks", @funnel.steps, @counts.all_weeks))
  unicode.format_table(rows, [:left, :left, :right, :right, :right, :right])
}

fn LeftOut.footnote(self) -> Text {
  reasons: [(Size, Str)] = [
    (@resent_events, "Resent events"),
    (@shared_device_events, "Anonymous events on shared devices"),
    (@senderless_events, "Events with no session or account"),
    (@visitors_who_never_started, "Visitors who never took the first step"),
  ]
  lines = reasons.filter(reason => reason.0 > 0).map(((count, label)) => "  {label}: {count}\n")
  if lines.is_empty() { "" } else { "\nLeft out\n{lines.join("")}" }
}

pub fn Report.text(self) -> Text {
  complete_through = time.Timestamp.of(@complete_through).format_fixed(0)
  "The exports are complete through {complete_through}.\n\n{@table()}{@left_out.footnote()}"
}
