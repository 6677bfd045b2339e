const signup = Funnel { steps: ["visit", "join", "pay"], time_limit: 48h }

fn at(text: Str) -> Moment { time.parse("{text}:00:00Z") else panic("bad time in a test") }

// Each visitor is given as the time of each step that they took, to the hour.
fn tally_of(visitors: [Str], complete_through: Str) -> Tally {
  journeys = visitors.map(times => Journey { times: times.words().map(text => at(text)) })
  count(signup, journeys, at(complete_through))
}

test "those who are missing from a step gave up or still have time" {
  visitors: [Str] = [
    "2027-01-04T00 2027-01-04T01 2027-01-04T06",
    "2027-01-04T00 2027-01-04T02",
    "2027-01-05T00",
    "2027-01-05T01",
    "2027-01-06T00 2027-01-06T09",
  ]
  expect tally_of(visitors, "2027-01-07T00").all_weeks == [
    StepCounts { reached: 5, gave_up: 0, still_have_time: 0, median_wait: none },
    StepCounts { reached: 3, gave_up: 1, still_have_time: 1, median_wait: 2h },
    StepCounts { reached: 1, gave_up: 1, still_have_time: 1, median_wait: 5h },
  ]
}

test "a visitor stays in the week of their first step, and weeks are in order" {
  tally = tally_of(["2027-01-04T00", "2027-01-03T23 2027-01-04T01"], "2027-02-01T00")
  expect tally.weeks.map(week => "{week.monday} {week.steps.map(step => step.reached)}")
    == ["2026-12-28 [1, 1, 0]", "2027-01-04 [1, 0, 0]"]
}

test "a visitor from the far future still has time" {
  expect tally_of(["9999-12-31T23"], "2027-02-01T00").all_weeks[1].still_have_time == 1
}

test "the median is the middle wait, or halfway between the middle two" {
  expect median([]) is none
  expect median([90h, 1h, 2h]) == 2h
  expect median([90h, 1h, 3h, 2h]) == 150m
}
