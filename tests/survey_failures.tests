// What a survey refuses, and when it stops with an error.
import switchpoints {
  BackwardInterval, BrokenFloor, DuplicateAnswer, Estimate, Finding, Fraction, NegativeTolerance,
  NonPositiveStep, TooFewCalls, survey,
}
import ./survey_runs { Setup, barge, cent, exact, rail, rail_at_six, three_answers }

data GaveUp {}

fn refusal(setup: Setup) -> Text {
  run = setup.run(exact)
  expect run.asked == ""
  run.failure
}

fn error_from(floor_at_six: Int, earlier: [Finding<Text>]) -> BrokenFloor? {
  _ = survey(
    Fraction(1),
    Fraction(6),
    rate => rail_at_six(rate, floor_at_six),
    Fraction(0),
    100,
    earlier,
  ) catch BrokenFloor(error) {
    return error
  }

  none
}

test "a survey that makes no sense is refused with no call" {
  at_two = Finding { rate: Fraction(2), plan: rail(), floor: Fraction(70) }
  expect refusal(Setup { low: Fraction(6), high: Fraction(1) })
    == "the interval's low end, 6, is above its high end, 1"
  expect refusal(Setup { tolerance: Fraction(-1) }) == "the tolerance, -1, is negative"
  expect refusal(Setup { earlier: [at_two] + three_answers() + [at_two] })
    == "two earlier answers are for rate 2"
  expect refusal(Setup { max_calls: 1 })
    == "the limit on calls, 1, is below the 2 that the interval's ends need"
  expect refusal(Setup { max_calls: -1, earlier: three_answers() })
    == "the limit on calls, -1, is below the 0 that the interval's ends need"
}

test "a step of zero or less is refused with no call" {
  expect refusal(Setup { step: Fraction(0) }) == "the step, 0, is zero or less"
  expect refusal(Setup { step: Fraction(-1, 100) }) == "the step, -1/100, is zero or less"
}

test "the first reason to refuse is given, and comes before an error in the earlier answers" {
  wrong = Finding { rate: Fraction(1), plan: rail(), floor: Fraction(999) }
  (one, six, zero, bad_step) = (Fraction(1), Fraction(6), Fraction(0), Fraction(-1, 100))
  (limit, step) = each((0, none), (0, some(bad_step)), (9, some(bad_step)))
  expect survey(six, one, exact, zero, limit, [], step) fails BackwardInterval { .. }
  expect survey(one, six, exact, Fraction(-1), limit, [], step) fails NegativeTolerance { .. }

  twice = [wrong, wrong]
  expect survey(six, one, exact, Fraction(-1), limit, twice, step) fails BackwardInterval { .. }
  expect survey(one, six, exact, Fraction(-1), limit, twice, step) fails NegativeTolerance { .. }
  expect survey(one, six, exact, zero, limit, twice, step) fails DuplicateAnswer { .. }
  expect survey(one, six, exact, zero, 0, [wrong], step) fails TooFewCalls {
    max_calls: 0,
    needed: 1,
  }

  expect refusal(Setup { step: zero, max_calls: 1 })
    == "the limit on calls, 1, is below the 2 that the interval's ends need"
  expect survey(one, six, exact, zero, 9, [wrong], bad_step) fails NonPositiveStep {
    step: bad_step,
  }

  expect survey(one, six, exact, zero, 1, [wrong]) fails BrokenFloor { .. }
}

test "a floor that's broken is an optimizer error, and nothing more is asked" {
  earlier = [Finding { rate: Fraction(8), plan: barge(), floor: Fraction(140) }]
  expect Setup { earlier }.run(rate => rail_at_six(rate, 131)).asked == "1 6"
  expect error_from(131, earlier) == BrokenFloor {
    floor: Fraction(131),
    rate: Fraction(6),
    cost: barge().cost,
    found_at: Fraction(8),
  }

  expect error_from(151, []) == BrokenFloor {
    floor: Fraction(151),
    rate: Fraction(6),
    cost: rail().cost,
    found_at: Fraction(6),
  }
}

test "a plan is checked against its own floor before an earlier plan is" {
  earlier = [Finding { rate: Fraction(8), plan: barge(), floor: Fraction(140) }]
  expect Setup { earlier }.run(rate => rail_at_six(rate, 151)).asked == "1 6"
  expect error_from(151, earlier) == BrokenFloor {
    floor: Fraction(151),
    rate: Fraction(6),
    cost: rail().cost,
    found_at: Fraction(6),
  }
}

test "with a step, a broken floor names the rate that was really asked" {
  rate = Fraction(143, 50)
  too_high = Estimate { plan: rail(), floor: Fraction(88) }
  run = Setup { step: cent }.run(asked => if asked == rate { too_high } else { exact(asked) })
  error = BrokenFloor { floor: Fraction(88), rate, cost: rail().cost, found_at: rate }
  expect run.asked == "1 6 143/50" and run.failure == "{error}"
}

test "earlier answers are checked against each other before any call" {
  run = Setup {
    earlier: [
      Finding { rate: Fraction(8), plan: rail(), floor: Fraction(150) },
      Finding { rate: Fraction(9), plan: barge(), floor: Fraction(0) },
    ],
  }.run(exact)

  expect run.asked == ""
  expect run.failure
    == "optimizer error: its floor for rate 8 is 150, but its plan for rate 9 costs only 140 there"
}

test "the optimizer's own failure is passed on, and nothing more is asked" {
  last_call = each(1..=5)
  var calls = 0
  expect survey(Fraction(1), Fraction(6), rate => {
    calls += 1
    if calls == last_call { fail GaveUp {} }
    exact(rate)
  }, Fraction(0), 100) fails GaveUp {}

  expect calls == last_call
}
