import ./helpers { Line, cheapest, tangent }

fn report_on(lines: [Line], low: Int, high: Int) -> Report<Int> {
  explore(Fraction(low), Fraction(high), rate => cheapest(lines, rate))
}

fn ranges_text(lines: [Line], low: Int, high: Int) -> Text {
  report = report_on(lines, low, high)
  report.ranges.map(range => "{range.low} to {range.high}: {range.plan.details}").join(", ")
}

test "the best plan changes at exact rates" {
  expect ranges_text([(10, 3), (17, 0)], 0, 10) == "0 to 7/3: 0, 7/3 to 10: 1"
  expect ranges_text([(12, 0), (8, 2), (3, 2), (0, 4)], 0, 10)
    == "0 to 3/2: 3, 3/2 to 9/2: 2, 9/2 to 10: 0"
}

test "rates and costs may be negative" {
  expect ranges_text([(-1, -2), (0, 1)], -5, 5) == "-5 to -1/3: 1, -1/3 to 5: 0"
}

test "one plan may be best throughout" {
  expect ranges_text([(6, 1), (5, 1)], 0, 10) == "0 to 10: 1"
}

test "an interval may be a single rate" {
  expect ranges_text([(5, 1), (6, 0)], 4, 4) == "4 to 4: 1"
}

test "a plan that only ties at one rate gets no range" {
  expect ranges_text([(0, 2), (0, 1)], 0, 10) == "0 to 10: 1"
  expect ranges_text([(10, 0), (0, 1)], 0, 10) == "0 to 10: 1"
  expect ranges_text([(5, 1), (0, 2), (10, 0)], 0, 10) == "0 to 5: 1, 5 to 10: 2"
}

test "n ranges can take all of 2n + 1 calls" {
  report = report_on([(0, 1), (10, -1), (0, 0)], 0, 10)
  expect report.ranges.size == 1 and report.answers.size == 3
}

test "plans with the same costs share one range" {
  report = explore(Fraction(0), Fraction(10), rate => {
    Plan { details: "found at {rate}", cost: cheapest([(0, 4), (3, 2), (12, 0)], rate).cost }
  })

  expect report.ranges.map(range => range.plan.details)
    == ["found at 0", "found at 3", "found at 10"]
}

test "a backward interval is refused before the optimizer is asked" {
  var calls = 0
  _ = explore(Fraction(2), Fraction(1), rate => {
    calls += 1
    cheapest([(1, 1)], rate)
  }) catch BackwardInterval(problem) {
    expect "{problem}" == "the interval's low end, 2, is above its high end, 1" and calls == 0
    return
  }

  expect false
}

data OutOfCalls {}

test "the optimizer's own failure ends a search that has no end" {
  var calls = 0
  expect explore(Fraction(0), Fraction(1), rate => {
    calls += 1
    if calls > 20 { fail OutOfCalls {} }
    tangent(rate)
  }) fails OutOfCalls {}

  expect calls == 21
}

fn safest_text(lines: [Line], low: Int, high: Int) -> Text {
  safest = report_on(lines, low, high).safest
  "{safest.plan.details} loses {safest.worst_regret} at {safest.worst_at}"
}

test "the safest plan is the one whose worst regret is smallest" {
  expect safest_text([(0, 4), (3, 2), (12, 0)], 0, 10) == "1 loses 11 at 10"
  expect safest_text([(0, 4), (3, 2), (12, 0)], 0, 20) == "2 loses 12 at 0"
}

test "a plan that's best throughout has no regret" {
  expect safest_text([(0, 2), (0, 1)], 0, 10) == "1 loses 0 at 0"
  expect safest_text([(5, 1), (6, 0)], 4, 4) == "1 loses 0 at 4"
}

test "a plan that was found can be the safest without having a range" {
  expect safest_text([(5, 1), (0, 2), (10, 0)], 0, 10) == "0 loses 5 at 0"
}

test "of equally safe plans, the one for the lowest rate is chosen" {
  expect safest_text([(10, 0), (0, 2)], 0, 10) == "1 loses 10 at 10"
}
