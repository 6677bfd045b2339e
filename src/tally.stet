// Adds visitors' journeys up into counts for each step and each week.
import time
import ./funnel { Funnel, Journey }

// What became of the visitors who reached the step before this one. `median_wait` is the time from
// that step to this one, among those who got here.
pub data StepCounts { reached: Size, gave_up: Size, still_have_time: Size, median_wait: Duration? }

// The visitors who took the first step in one week, whenever they took the others.
pub data Week { monday: time.Date, steps: List<StepCounts> }

pub data Tally { weeks: List<Week>, all_weeks: List<StepCounts> }

fn median(take waits: List<Duration>) -> Duration? {
  if waits.is_empty() { return none }
  waits.sort()
  (waits[(waits.size - 1) / 2] + waits[waits.size / 2]) / 2
}

fn wait_before(journey: Journey, step: Size) -> Duration? {
  if 0 < step < journey.times.size { journey.times[step] - journey.times[step - 1] } else { none }
}

// Each journey counts once if it reached the step. If it stopped just short, it gave up only if the
// export is complete through its deadline, and otherwise still has time.
pub spec fn is_count_of(
  counts: StepCounts,
  funnel: Funnel,
  journeys: [Journey],
  step: Int,
  complete_through: Moment,
) -> Bool {
  counts.reached == journeys.count(journey => journey.times.size > step)
    and counts.gave_up == journeys.count(
      journey => journey.times.size == step
        and journey.times[0].micros() + funnel.time_limit.micros() <= complete_through.micros()
    )
    and counts.reached + counts.gave_up + counts.still_have_time
      == journeys.count(journey => journey.times.size > step - 1)
}

fn count_step(
  funnel: Funnel,
  journeys: [Journey],
  step: Size,
  complete_through: Moment,
) -> StepCounts {
  require step < funnel.steps.size
  claim is_count_of(result, funnel, journeys, step, complete_through)

  median_wait = median(journeys.filter_map(journey => wait_before(journey, step)))
  var counts = StepCounts { reached: 0, gave_up: 0, still_have_time: 0, median_wait }
  for done, journey in journeys {
    invariant is_count_of(counts, funnel, journeys[..done], step, complete_through)

    if journey.times.size > step {
      counts.reached += 1
    } else if journey.times.size == step {
      if funnel.outcome(journey, complete_through) is :gave_up {
        counts.gave_up += 1
      } else {
        counts.still_have_time += 1
      }
    }
  }

  counts
}

// No step counts more visitors than there are, and everyone who reached a step is in just one of
// the next step's columns. So no step has more visitors than the one before it.
pub spec fn adds_up(funnel: Funnel, steps: [StepCounts], visitors: Int) -> Bool {
  steps.size == funnel.steps.size
    and (every counts in steps { counts.reached <= visitors })
    and every step in 1..steps.size {
      steps[step].reached <= steps[step - 1].reached
        and steps[step].reached + steps[step].gave_up + steps[step].still_have_time
          == steps[step - 1].reached
    }
}

fn count_steps(funnel: Funnel, journeys: [Journey], complete_through: Moment) -> List<StepCounts> {
  claim adds_up(funnel, result, journeys.size)
  claim every step, counts in result {
    is_count_of(counts, funnel, journeys, step, complete_through)
  }

  List.filled_by(funnel.steps.size, step => count_step(funnel, journeys, step, complete_through))
}

fn week_of(journey: Journey) -> time.Date { time.date(journey.times[0]).monday() }

pub fn count(funnel: Funnel, journeys: [Journey], complete_through: Moment) -> Tally {
  claim adds_up(funnel, result.all_weeks, journeys.size)
  claim every step, counts in result.all_weeks {
    is_count_of(counts, funnel, journeys, step, complete_through)
  }

  claim every week in result.weeks {
    cohort = journeys.filter(journey => week_of(journey) == week.monday)
    adds_up(funnel, week.steps, cohort.size) and every step, counts in week.steps {
      is_count_of(counts, funnel, cohort, step, complete_through)
    }
  }

  // Each journey is in exactly one week.
  claim every journey in journeys {
    result.weeks.count(week => week.monday == week_of(journey)) == 1
  }

  cohorts = journeys.group_by(journey => week_of(journey))
  var weeks = cohorts.map((monday, cohort) => Week {
    monday,
    steps: count_steps(funnel, cohort, complete_through),
  })

  weeks.sort_by(week => week.monday)
  Tally { weeks, all_weeks: count_steps(funnel, journeys, complete_through) }
}
