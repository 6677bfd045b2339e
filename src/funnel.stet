// Follows one visitor through the chosen steps, in order and within the time limit.
part proofs/funnel

// A name may be there twice, as for a second project. It then takes two actions.
pub type Steps = List<Text> where it.size >= 2, "needs at least two steps"
pub type TimeLimit = Duration where it > 0s, "has to be longer than zero"
pub data Funnel { steps: Steps, time_limit: TimeLimit }

// Something that a visitor did.
pub data Action { name: Text, time: Moment }

// When a visitor took each step, as far as they got.
pub data Journey { times: List<Moment> } where times.size > 0

// A path has the position in `actions` of each step that was taken. This says whether the action
// at `next` can be the step that follows the first `step` of them.
spec fn can_follow(funnel: Funnel, actions: [Action], path: [Int], step: Int, next: Int) -> Bool {
  0 <= next < actions.size
    and actions[next].name == funnel.steps[step]
    and (every earlier in 0..step { path[earlier] != next })
    and if step > 0 {
      actions[path[step - 1]].time <= actions[next].time
        and actions[next].time - actions[path[0]].time <= funnel.time_limit
    }
}

// A tie goes to the action that's listed first.
spec fn is_no_later(actions: [Action], a: Int, b: Int) -> Bool {
  actions[a].time < actions[b].time or (actions[a].time == actions[b].time and a <= b)
}

spec fn is_earliest_path(funnel: Funnel, actions: [Action], path: [Int]) -> Bool {
  path.size <= funnel.steps.size
    and (every position in path { 0 <= position < actions.size })
    // Each step is an action of its own, taken in order and within the time limit.
    and (every step in 0..path.size { can_follow(funnel, actions, path, step, path[step]) })
    // No earlier action would have done, and the path only stops when none can continue it.
    and every step in 0..min(path.size + 1, funnel.steps.size) {
      every other in 0..actions.size {
        if can_follow(funnel, actions, path, step, other) {
          step < path.size and is_no_later(actions, path[step], other)
        }
      }
    }
}

// Takes the earliest action that fits each step, since that leaves the most room for the rest. The
// actions needn't be sorted, and those at the same moment count in whichever order fits.
fn Funnel.path(self, actions: [Action]) -> List<Int> {
  claim is_earliest_path(self, actions, result)

  var path = List<Int>()
  while path.size < @steps.size { path.push(@next_action(actions, path) else break) }
  path
}

fn Funnel.next_action(self, actions: [Action], path: [Int]) -> Int? {
  require path.size < @steps.size
  require every position in path { 0 <= position < actions.size }
  claim if result is some(next) { can_follow(self, actions, path, path.size, next) }
  claim every other in 0..actions.size {
    if can_follow(self, actions, path, path.size, other) {
      result is some(next) and is_no_later(actions, next, other)
    }
  }

  var earliest: Int? = none
  for position, action in actions {
    if action.name != @steps[path.size] or path.has(position) { continue }
    if path.last() is some(previous) {
      if action.time < actions[previous].time { continue }
      if action.time - actions[path[0]].time > @time_limit { continue }
    }

    if earliest is some(best) and actions[best].time <= action.time { continue }
    earliest = position
  }

  earliest
}

// Returns none for a visitor who never took the first step.
pub fn Funnel.follow(self, actions: [Action]) -> Journey? {
  claim (result is not none) == actions.any(action => action.name == @steps[0])
  claim if result is some(journey) {
    journey.times == @path(actions).map(position => actions[position].time)
  }

  path = @path(actions)
  if path.is_empty() { return none }
  Journey { times: path.map(position => actions[position].time) }
}

pub type Outcome = finished | gave_up | still_has_time

// `complete_through` is the last moment for which nothing is still on its way to the export.
pub fn Funnel.outcome(self, journey: Journey, complete_through: Moment) -> Outcome {
  claim (result is :finished) == (journey.times.size >= @steps.size)
  claim (result is :gave_up)
    == (journey.times.size < @steps.size and complete_through - journey.times[0] >= @time_limit)

  if journey.times.size >= @steps.size { return :finished }
  if complete_through - journey.times[0] >= @time_limit { :gave_up } else { :still_has_time }
}

// Whatever arrives late, it can't show that someone who was said to give up got any further.
pub proof fn giving_up_is_final(
  funnel: Funnel,
  known: [Action],
  eventually: [Action],
  complete_through: Moment,
) {
  require known.size <= eventually.size
  require every at in 0..known.size { eventually[at] == known[at] }
  require every at in known.size..eventually.size { eventually[at].time > complete_through }
  claim if funnel.follow(known) is some(journey)
      and funnel.outcome(journey, complete_through) is :gave_up {
    funnel.follow(eventually) == journey
  }

  journey_is_settled(funnel, known, eventually, complete_through)
}

// Both have the same actions up to `moment`, equally often and in any order.
pub spec fn same_through(a: [Action], b: [Action], moment: Moment) -> Bool {
  every action: Action {
    action.time > moment or a.count_of(action) == b.count_of(action)
  }
}

// Once the export is complete through a visitor's deadline, their journey doesn't depend on the
// order of their actions, or on later ones that come or go.
pub proof fn journey_is_settled(
  funnel: Funnel,
  known: [Action],
  eventually: [Action],
  complete_through: Moment,
) {
  require same_through(known, eventually, complete_through)
  claim if funnel.follow(known) is some(journey)
      and complete_through - journey.times[0] >= funnel.time_limit {
    funnel.follow(eventually) == journey
  }

  if funnel.follow(known) is some(journey)
      and complete_through - journey.times[0] >= funnel.time_limit {
    before = funnel.path(known)
    after = funnel.path(eventually)
    paths_agree(funnel, known, before, eventually, after, complete_through, before.size)
    if after.size > before.size {
      keeps_up(funnel, eventually, after, known, before, before.size)
    }
  }
}
