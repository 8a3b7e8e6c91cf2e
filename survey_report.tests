import ./helpers { finding, knowledge_of }

fn report_of(answers: [Finding<Int>], low: Int, high: Int) -> SurveyReport<Int> {
  report_on(knowledge_of(answers), Fraction(low), Fraction(high), false)
}

fn SurveyReport.ranges_text<T: Owned + Shown>(self) -> Text {
  @ranges
    .map(range => "{range.low} to {range.high}: {range.plan.details} ({range.doubt})")
    .join(", ")
}

test "each range has the greatest doubt anywhere in it" {
  report = report_of([finding(0, (0, 4), 0), finding(10, (12, 0), 2)], 0, 10)
  expect report.ranges_text() == "0 to 3: 0 (57/5), 3 to 10: 10 (57/5)"

  weak_end = report_of([finding(0, (0, 4), 0), finding(10, (12, 0), -10)], 0, 10)
  expect weak_end.ranges_text() == "0 to 3: 0 (15), 3 to 10: 10 (22)"
  expect weak_end.doubt == Fraction(22)
}

test "a plan that only ties at an end of the interval gets no range" {
  answers = [finding(0, (0, 2), 0), finding(5, (0, 1), 5), finding(10, (10, 0), 10)]
  expect report_of(answers, 0, 10).ranges_text() == "0 to 10: 5 (0)"
}

test "a plan from outside the interval can have a range, and be the safest" {
  report = report_of([finding(0, (9, 0), 0), finding(4, (9, 0), 4), finding(7, (1, 1), 0)], 0, 4)
  expect report.ranges_text() == "0 to 4: 7 (1)"
  expect report.safest.plan.details == 7 and report.safest.worst_regret == Fraction(1)

  // Its regret is the same at both ends.
  expect report.safest.worst_at == Fraction(0)
}

test "at a single rate, the plan is the first of those that tie there" {
  answers = [finding(5, (0, 2), 7), finding(9, (10, 0), 0), finding(1, (5, 1), 0)]
  report = report_of(answers, 5, 5)
  expect report.ranges_text() == "5 to 5: 1 (3)" and report.safest.plan.details == 1
}
