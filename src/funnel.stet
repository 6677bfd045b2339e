// Follows one visitor through the chosen steps, in order and within the time limit.

// A name may be there twice, as for a second project. It then takes two actions.
pub type Steps = List<Text> where it.size >= 2, "needs at least two steps"
pub type TimeLimit = Duration where it > 0s, "has to be longer than zero"
pub data Funnel { steps: Steps, time_limit: TimeLimit }

// Something that a visitor did.
pub data Action { name: Text, time: Moment }

// When a visitor took each step, as far as they got.
pub data Journey { times: List<Moment> } where times.size > 0

// The last moment at which a step still counts.
pub fn Funnel.deadline(self, start: Moment) -> Moment { start + @time_limit }

// A path has the position in `actions` of each step that was taken. This says whether the action
// at `next` can be the step that follows the first `step` of them.
spec fn can_follow(funnel: Funnel, actions: [Action], path: [Int], step: Int, next: Int) -> Bool {
  0 <= next < actions.size
    and actions[next].name == funnel.steps[step]
    and (every earlier in 0..step { path[earlier] != next })
    and if step > 0 {
      actions[path[step - 1]].time <= actions[next].time
        and actions[next].time - actions[path[0]].time <= funnel.time_limit
    }
}

// Takes the earliest action that fits each step, since that leaves the most room for the rest. The
// actions needn't be sorted, and those at the same moment count in whichever order fits.
fn Funnel.path(self, actions: [Action]) -> List<Int> {
  claim result.size <= @steps.size
  claim every position in result { 0 <= position < actions.size }

  // Each step is an action of its own, taken in order and within the time limit.
  claim every step in 0..result.size { can_follow(self, actions, result, step, result[step]) }

  // No earlier action would have done.
  claim every step in 0..result.size {
    every other in 0..actions.size {
      if can_follow(self, actions, result, step, other) {
        actions[result[step]].time <= actions[other].time
      }
    }
  }

  // The path only stops short when no action can continue it.
  claim if result.size < @steps.size {
    every other in 0..actions.size { not can_follow(self, actions, result, result.size, other) }
  }

  var path = List<Int>()
  while path.size < @steps.size { path.push(@next_action(actions, path) else break) }
  path
}

fn Funnel.next_action(self, actions: [Action], path: [Int]) -> Int? {
  require path.size < @steps.size
  require every position in path { 0 <= position < actions.size }
  claim if result is some(next) { can_follow(self, actions, path, path.size, next) }
  claim every other in 0..actions.size {
    if can_follow(self, actions, path, path.size, other) {
      result is some(next) and actions[next].time <= actions[other].time
    }
  }

  var earliest: Int? = none
  for position, action in actions {
    if action.name != @steps[path.size] or path.has(position) { continue }
    if path.last() is some(previous)
        and not (actions[previous].time <= action.time <= @deadline(actions[path[0]].time)) {
      continue
    }

    if earliest is some(best) and actions[best].time <= action.time { continue }
    earliest = position
  }

  earliest
}

// Returns none for a visitor who never took the first step.
pub fn Funnel.follow(self, actions: [Action]) -> Journey? {
  claim (result is not none) == actions.any(action => action.name == @steps[0])
  claim if result is some(journey) {
    journey.times == @path(actions).map(position => actions[position].time)
  }

  path = @path(actions)
  if path.is_empty() { return none }
  Journey { times: path.map(position => actions[position].time) }
}
