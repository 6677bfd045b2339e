// Lemmas that compare a visitor's paths through two lists of actions, `a` and `b`.
part of funnel

// The first `count` steps are equal actions, though they may be at other positions.
spec fn start_alike(a: [Action], a_path: [Int], b: [Action], b_path: [Int], count: Int) -> Bool {
  0 <= count <= a_path.size
    and count <= b_path.size
    and every step in 0..count { a.get(a_path[step]) == b.get(b_path[step]) }
}

// Actions that come after a visitor's deadline don't change the first `count` steps of their path.
proof fn paths_agree(
  funnel: Funnel,
  a: [Action],
  a_path: [Int],
  b: [Action],
  b_path: [Int],
  complete_through: Moment,
  count: Int,
) {
  require is_earliest_path(funnel, a, a_path), is_earliest_path(funnel, b, b_path)
  require 0 <= count <= a_path.size, a_path.size > 0, same_through(a, b, complete_through)
  require complete_through - a[a_path[0]].time >= funnel.time_limit
  claim start_alike(a, a_path, b, b_path, count)

  if count > 0 {
    step = count - 1
    paths_agree(funnel, a, a_path, b, b_path, complete_through, step)
    keeps_up(funnel, a, a_path, b, b_path, step)
    keeps_up(funnel, b, b_path, a, a_path, step)
  }
}

// If `b` has the action of `a`'s next step just as often, it takes that step too, and no later.
proof fn keeps_up(
  funnel: Funnel,
  a: [Action],
  a_path: [Int],
  b: [Action],
  b_path: [Int],
  step: Int,
) {
  require is_earliest_path(funnel, a, a_path), is_earliest_path(funnel, b, b_path)
  require start_alike(a, a_path, b, b_path, step), step < a_path.size
  require a.count_of(a[a_path[step]]) == b.count_of(a[a_path[step]])
  claim step < b_path.size and b[b_path[step]].time <= a[a_path[step]].time

  action = a[a_path[step]]
  used_or_unused(a, a_path[..step], action)
  used_or_unused(b, b_path[..step], action)
  used_alike(a, a_path, b, b_path, step, action)
  prove range_list(0, a.size)[a_path[step]] == a_path[step]
  prove unused_copies(a, a_path[..step], action) > 0
  prove any spare in 0..b.size { b[spare] == action and not b_path[..step].has(spare) }
}

spec fn used_copies(actions: [Action], path: [Int], action: Action) -> Int {
  path.count(at => actions.get(at) == action)
}

spec fn unused_copies(actions: [Action], path: [Int], action: Action) -> Int {
  range_list(0, actions.size).count(at => actions.get(at) == action and not path.has(at))
}

proof fn used_alike(
  a: [Action],
  a_path: [Int],
  b: [Action],
  b_path: [Int],
  count: Int,
  action: Action,
) {
  require start_alike(a, a_path, b, b_path, count)
  claim used_copies(a, a_path[..count], action) == used_copies(b, b_path[..count], action)

  if count > 0 { used_alike(a, a_path, b, b_path, count - 1, action) }
}

proof fn used_or_unused(actions: [Action], path: [Int], action: Action) {
  require path.all_distinct(at => at), every at in path { 0 <= at < actions.size }
  claim used_copies(actions, path, action) + unused_copies(actions, path, action)
    == actions.count_of(action)

  if path.last() is some(latest) {
    earlier = path[..path.size - 1]
    used_or_unused(actions, earlier, action)
    count_differs_at(
      range_list(0, actions.size),
      latest,
      at => actions.get(at) == action and not earlier.has(at),
      at => actions.get(at) == action and not path.has(at),
    )
  }
}
