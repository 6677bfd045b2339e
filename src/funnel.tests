fn hour(n: Int) -> Moment { Moment.epoch() + 1h * n }

// Returns the hour of each step that was reached, with a limit of ten hours.
fn hours_reached(steps: Str, actions: [(Str, Int)]) -> List<Int> {
  funnel = Funnel { steps: steps.words().map(word => "{word}"), time_limit: 10h }
  journey =
    funnel.follow(actions.map(((name, at)) => Action { name, time: hour(at) })) else return []
  journey.times.map(time => (time - hour(0)) / 1h)
}

test "steps count in the order that they happened, however they arrived" {
  expect hours_reached("visit join pay", [("pay", 3), ("visit", 1), ("join", 2)]) == [1, 2, 3]
  expect hours_reached("visit join pay", [("visit", 1), ("join", 3), ("pay", 2)]) == [1, 3]
}

test "a step can't be skipped" {
  expect hours_reached("visit join pay", [("visit", 1), ("pay", 2)]) == [1]
  expect hours_reached("visit join pay", [("join", 1), ("pay", 2)]).is_empty()
  expect hours_reached("visit join", []).is_empty()
}

test "the limit runs from the first step, and includes its last moment" {
  expect hours_reached("visit join pay", [("visit", 1), ("join", 11), ("pay", 12)]) == [1, 11]
}

test "coming back doesn't restart the clock" {
  expect hours_reached("visit join", [("visit", 20), ("visit", 1), ("join", 21)]) == [1]
}

test "steps at the same moment count" {
  expect hours_reached("visit join", [("join", 1), ("visit", 1)]) == [1, 1]
}

test "a step that's listed twice takes two actions" {
  expect hours_reached("invite invite", [("invite", 1)]) == [1]
  expect hours_reached("invite invite", [("invite", 1), ("invite", 1)]) == [1, 1]
}

type Name = visit | join | pay
type Hour = Int where 0 <= it <= 15
type FewSteps = List<Name> where 2 <= it.size <= 4
type FewActions = List<(Name, Hour)> where it.size <= 10

// Tries every way to take the steps between two hours, and returns the most that can be taken.
fn most_steps(steps: [Name], actions: [(Name, Hour)], from: Int, through: Int) -> Int {
  var most = 0
  for position, (name, at) in actions {
    if name != steps.first() or at < from or at > through { continue }
    others = actions[..position] + actions[position + 1..]
    most = max(most, 1 + most_steps(steps[1..], others, at, through))
  }

  most
}

test "no other choice of actions gets further" (steps: FewSteps, actions: FewActions) {
  start = actions.filter(action => action.0 == steps[0]).map(action => action.1).min()
  expected = if start is some(at) { most_steps(steps, actions, at, at + 10) } else { 0 }
  named = actions.map(((name, at)) => (name.name, Int(at)))
  expect hours_reached(steps.map(step => step.name).join(" "), named).size == expected
}

test "a visitor has time until the export reaches their deadline" {
  funnel = Funnel { steps: ["visit", "join"], time_limit: 10h }
  unfinished = Journey { times: [hour(1)] }
  expect funnel.outcome(unfinished, hour(0)) == :still_has_time
  expect funnel.outcome(unfinished, hour(11) - 1us) == :still_has_time
  expect funnel.outcome(unfinished, hour(11)) == :gave_up
  expect funnel.outcome(Journey { times: [hour(1), hour(2)] }, hour(each(0, 99))) == :finished
}
