// Surveys of three ways to ship, with each question and each number written out.
import switchpoints {
  BackwardInterval, BrokenFloor, Cost, DuplicateAnswer, Estimate, Finding, Fraction,
  NegativeTolerance, NonPositiveStep, Plan, SurveyReport, TooFewCalls, survey,
}
import ../helpers { cheapest_of, cubic, tangent, with_floor }

fn plan(name: Str, fixed: Int, per_unit: Int) -> Plan<Text> {
  Plan { details: name, cost: Cost { fixed: Fraction(fixed), per_unit: Fraction(per_unit) } }
}

fn rail() -> Plan<Text> { plan("rail", 30, 20) }
fn barge() -> Plan<Text> { plan("barge", 100, 5) }

// Returns the cheapest plan, with its cost as the floor.
fn best_of(plans: [Plan<Text>], rate: Fraction) -> Estimate<Text> {
  with_floor(cheapest_of(plans, rate), rate)
}

fn exact(rate: Fraction) -> Estimate<Text> {
  best_of([plan("truck", 0, 40), rail(), barge()], rate)
}

fn exact_tangent(rate: Fraction) -> Estimate<Text> { with_floor(tangent(rate), rate) }

data Setup {
  low: Fraction = Fraction(1),
  high: Fraction = Fraction(6),
  tolerance: Fraction = Fraction(0),
  max_calls: Int = 100,
  earlier: List<Finding<Text>> = [],
  step: Fraction? = none,
}

// It has the report, or else the failure's message.
data Run { asked: Text, report: SurveyReport<Text>?, failure: Text = "" }

fn Setup.run(self, optimizer: fn(Fraction) -> Estimate<Text>) -> Run {
  var asked = List<Text>()
  report = survey(
    @low,
    @high,
    rate => {
      asked.push("{rate}")
      optimizer(rate)
    },
    @tolerance,
    @max_calls,
    @earlier,
    @step,
  ) catch failure {
    return Run { asked: asked.join(" "), report: none, failure: "{failure}" }
  }

  Run { asked: asked.join(" "), report }
}

fn Run.result(self) -> SurveyReport<Text> { @report else panic("the survey failed") }

fn Run.ranges(self) -> Text {
  @result().ranges.map(range => "{range.plan.details} {range.low} to {range.high}").join(", ")
}

fn Run.doubts(self) -> Text { @result().ranges.map(range => "{range.doubt}").join(" ") }

fn Run.answered(self) -> Text { @result().answers.map(answer => "{answer.rate}").join(" ") }

fn Run.safest(self) -> Text {
  safest = @result().safest
  "{safest.plan.details} loses {safest.worst_regret} at {safest.worst_at}"
}

const usual_ranges = "truck 1 to 3/2, rail 3/2 to 14/3, barge 14/3 to 6"

fn three_answers() -> List<Finding<Text>> { Setup { max_calls: 3 }.run(exact).result().answers }

test "a survey of just the ends is cut short, and says what it may have missed" {
  run = Setup { max_calls: 2 }.run(exact)
  expect run.asked == "1 6" and run.ranges() == "truck 1 to 20/7, barge 20/7 to 6"
  expect run.doubts() == "286/7 286/7" and run.result().is_cut_short
  expect run.safest() == "barge loses 65 at 1"
}

test "a survey that needs all of its calls isn't cut short" {
  run = Setup { max_calls: 5 }.run(exact)
  expect run.asked == "1 6 20/7 14/3 3/2" and run.ranges() == usual_ranges
  expect run.doubts() == "0 0 0" and not run.result().is_cut_short
  expect run.safest() == "rail loses 20 at 6"
}

test "a survey that was cut short can be continued from its answers" {
  first = Setup { max_calls: 3 }.run(exact)
  expect first.asked == "1 6 20/7" and first.ranges() == usual_ranges
  expect first.doubts() == "95/13 380/33 380/33" and first.result().is_cut_short

  again = Setup { max_calls: 0, earlier: three_answers() }.run(exact)
  expect again.asked == "" and again.report == first.report

  further = Setup { max_calls: 1, earlier: three_answers().reversed() }.run(exact)
  expect further.asked == "14/3" and further.doubts() == "95/13 95/13 0"
  expect further.result().is_cut_short and further.answered() == "1 20/7 14/3 6"
}

test "a doubt that's within the tolerance isn't asked about" {
  loose = Setup { tolerance: Fraction(380, 33) }.run(exact)
  expect loose.asked == "1 6 20/7" and loose.result().doubt == Fraction(380, 33)

  tighter = Setup { tolerance: Fraction(10) }.run(exact)
  expect tighter.asked == "1 6 20/7 14/3" and tighter.result().doubt == Fraction(95, 13)
  expect not loose.result().is_cut_short and not tighter.result().is_cut_short
}

test "the doubt draws on all floors, and not just the nearest" {
  run = Setup { max_calls: 3 }.run(rate => {
    if rate == Fraction(20, 7) {
      Estimate { plan: rail(), floor: Fraction(260, 7) }
    } else {
      exact(rate)
    }
  })

  expect run.ranges() == usual_ranges and run.doubts() == "11 52/3 52/3"
}

fn rail_at_six(rate: Fraction, floor: Int) -> Estimate<Text> {
  if rate == Fraction(6) { Estimate { plan: rail(), floor: Fraction(floor) } } else { exact(rate) }
}

test "a plan that isn't the best leaves doubt, and no error" {
  run = Setup {}.run(rate => rail_at_six(rate, 128))
  expect run.asked == "1 6 3/2" and run.ranges() == "truck 1 to 3/2, rail 3/2 to 6"
  expect run.doubts() == "0 22" and not run.result().is_cut_short
  expect run.safest() == "rail loses 22 at 6"
}

fn error_from(floor_at_six: Int, earlier: [Finding<Text>]) -> BrokenFloor? {
  _ = survey(
    Fraction(1),
    Fraction(6),
    rate => rail_at_six(rate, floor_at_six),
    Fraction(0),
    100,
    earlier,
  ) catch BrokenFloor(error) {
    return error
  }

  none
}

test "a floor that's broken is an optimizer error, and nothing more is asked" {
  earlier = [Finding { rate: Fraction(8), plan: barge(), floor: Fraction(140) }]
  expect Setup { earlier }.run(rate => rail_at_six(rate, 131)).asked == "1 6"
  expect error_from(131, earlier) == BrokenFloor {
    floor: Fraction(131),
    rate: Fraction(6),
    cost: barge().cost,
    found_at: Fraction(8),
  }

  expect error_from(151, []) == BrokenFloor {
    floor: Fraction(151),
    rate: Fraction(6),
    cost: rail().cost,
    found_at: Fraction(6),
  }
}

test "a plan is checked against its own floor before an earlier plan is" {
  earlier = [Finding { rate: Fraction(8), plan: barge(), floor: Fraction(140) }]
  expect Setup { earlier }.run(rate => rail_at_six(rate, 151)).asked == "1 6"
  expect error_from(151, earlier) == BrokenFloor {
    floor: Fraction(151),
    rate: Fraction(6),
    cost: rail().cost,
    found_at: Fraction(6),
  }
}

test "with a step, a broken floor names the rate that was really asked" {
  rate = Fraction(143, 50)
  too_high = Estimate { plan: rail(), floor: Fraction(88) }
  run = Setup { step: cent }.run(asked => if asked == rate { too_high } else { exact(asked) })
  error = BrokenFloor { floor: Fraction(88), rate, cost: rail().cost, found_at: rate }
  expect run.asked == "1 6 143/50" and run.failure == "{error}"
}

test "earlier answers are checked against each other before any call" {
  run = Setup {
    earlier: [
      Finding { rate: Fraction(8), plan: rail(), floor: Fraction(150) },
      Finding { rate: Fraction(9), plan: barge(), floor: Fraction(0) },
    ],
  }.run(exact)

  expect run.asked == ""
  expect run.failure
    == "optimizer error: its floor for rate 8 is 150, but its plan for rate 9 costs only 140 there"
}

test "earlier answers count even outside the interval" {
  run = Setup { low: Fraction(2), high: Fraction(3), earlier: three_answers() }.run(rate => {
    best = exact(rate)
    Estimate { plan: best.plan, floor: best.floor.sub(Fraction(30)) }
  })

  expect run.asked == "2 3" and run.ranges() == "rail 2 to 3" and run.doubts() == "60/13"
  expect run.safest() == "rail loses 60/13 at 2" and run.answered() == "1 2 20/7 3 6"
}

test "a tolerance ends a search that always has a new plan" {
  run = Setup { low: Fraction(0), high: Fraction(8), tolerance: Fraction(1) }.run(exact_tangent)
  expect run.asked == "0 8 4 2 6 1 3 5 7" and not run.result().is_cut_short
  expect run.result().ranges.map(range => "{range.low}").join(" ")
    == "0 1/2 3/2 5/2 7/2 9/2 11/2 13/2 15/2"
  expect run.result().ranges.all(range => range.doubt == Fraction(1, 2))
  expect run.safest() == "4 loses 16 at 0"
}

test "a single rate takes one call" {
  run = Setup { low: Fraction(2), high: Fraction(2), max_calls: 1 }.run(exact)
  expect run.asked == "2" and run.ranges() == "rail 2 to 2" and run.doubts() == "0"
}

test "a single rate is asked about exactly whatever the step, and only once" {
  rate = Fraction(20, 7)
  setup = Setup { low: rate, high: rate, step: Fraction(1), max_calls: 1 }
  first = setup.run(exact)
  expect first.asked == "20/7" and first.ranges() == "rail 20/7 to 20/7"
  expect first.doubts() == "0" and not first.result().is_cut_short

  again = Setup { ..setup, max_calls: 0, earlier: first.result().answers }.run(exact)
  expect again.asked == "" and again.report == first.report
}

fn refusal(setup: Setup) -> Text {
  run = setup.run(exact)
  expect run.asked == ""
  run.failure
}

test "a survey that makes no sense is refused with no call" {
  at_two = Finding { rate: Fraction(2), plan: rail(), floor: Fraction(70) }
  expect refusal(Setup { low: Fraction(6), high: Fraction(1) })
    == "the interval's low end, 6, is above its high end, 1"
  expect refusal(Setup { tolerance: Fraction(-1) }) == "the tolerance, -1, is negative"
  expect refusal(Setup { earlier: [at_two] + three_answers() + [at_two] })
    == "two earlier answers are for rate 2"
  expect refusal(Setup { max_calls: 1 })
    == "the limit on calls, 1, is below the 2 that the interval's ends need"
  expect refusal(Setup { max_calls: -1, earlier: three_answers() })
    == "the limit on calls, -1, is below the 0 that the interval's ends need"
}

test "a refusal comes before an error in the earlier answers" {
  wrong = Finding { rate: Fraction(1), plan: rail(), floor: Fraction(999) }
  (one, six, zero) = (Fraction(1), Fraction(6), Fraction(0))
  expect survey(six, one, exact, Fraction(-1), 0, [wrong, wrong]) fails BackwardInterval { .. }
  expect survey(one, six, exact, Fraction(-1), 0, [wrong, wrong]) fails NegativeTolerance { .. }
  expect survey(one, six, exact, zero, 0, [wrong, wrong]) fails DuplicateAnswer { .. }
  expect survey(one, six, exact, zero, 0, [wrong]) fails TooFewCalls { max_calls: 0, needed: 1 }
  expect survey(one, six, exact, zero, 1, [wrong]) fails BrokenFloor { .. }
}

data GaveUp {}

test "the optimizer's own failure is passed on, and nothing more is asked" {
  last_call = each(1..=5)
  var calls = 0
  expect survey(Fraction(1), Fraction(6), rate => {
    calls += 1
    if calls == last_call { fail GaveUp {} }
    exact(rate)
  }, Fraction(0), 100) fails GaveUp {}

  expect calls == last_call
}

const cent = Fraction(1, 100)

test "with a step, the nearest multiple is asked about" {
  run = Setup { step: Fraction(1, 6) }.run(exact)
  expect run.asked == "1 6 17/6 14/3 3/2" and run.ranges() == usual_ranges
  expect run.doubts() == "0 0 0" and not run.result().is_cut_short
  expect run.safest() == "rail loses 20 at 6"
}

test "an answer is recorded for the rate that was really asked" {
  run = Setup { step: cent, max_calls: 3 }.run(exact)
  expect run.asked == "1 6 143/50" and run.ranges() == usual_ranges
  expect run.doubts() == "680/93 5420/471 5420/471" and run.result().is_cut_short
  expect run.result().answers[1]
    == Finding { rate: Fraction(286, 100), plan: rail(), floor: Fraction(872, 10) }
}

test "nothing in the report is rounded to the step" {
  run = Setup { step: cent, tolerance: Fraction(1) }.run(exact)
  expect run.asked == "1 6 143/50 467/100 3/2" and run.ranges() == usual_ranges
  expect run.doubts() == "0 271/5430 271/5430" and not run.result().is_cut_short
}

test "halfway between two multiples, the lower is asked about" {
  run = Setup { high: Fraction(2), step: Fraction(1, 5), tolerance: Fraction(2) }.run(exact)
  expect run.asked == "1 2 7/5" and run.ranges() == "truck 1 to 3/2, rail 3/2 to 2"
  expect run.doubts() == "5/3 5/3" and not run.result().is_cut_short
}

test "so it is for negative rates" {
  setup = Setup { low: Fraction(-5), high: Fraction(0), step: Fraction(1), tolerance: Fraction(3) }
  run = setup.run(exact_tangent)
  expect run.asked == "-5 0 -3 -2"
  expect run.ranges() == "-5 -5 to -4, -3 -4 to -5/2, -2 -5/2 to -1, 0 -1 to 0"
  expect run.doubts() == "2 2 2 2" and not run.result().is_cut_short
}

test "the ends and the earlier answers needn't be multiples of the step" {
  run = Setup {
    low: Fraction(4, 3),
    high: Fraction(16, 3),
    step: Fraction(1, 4),
    tolerance: Fraction(3),
    earlier: [Finding { rate: Fraction(20, 7), plan: rail(), floor: Fraction(610, 7) }],
  }.run(exact)

  expect run.asked == "4/3 16/3 19/4"
  expect run.ranges() == "truck 4/3 to 3/2, rail 3/2 to 14/3, barge 14/3 to 16/3"
  expect run.doubts() == "95/32 95/32 190/159" and not run.result().is_cut_short
}

test "a step doesn't hide a plan when the ends' plans meet close to an end" {
  plans = [plan("taxi", 0, 1_000), plan("rent", 10, 40), plan("buy", 400, 0)]
  setup = Setup { low: Fraction(0), high: Fraction(10), step: Fraction(1) }
  run = setup.run(rate => best_of(plans, rate))
  expect run.asked == "0 10 1 9"
  expect run.ranges() == "taxi 0 to 1/96, rent 1/96 to 39/4, buy 39/4 to 10"
  expect run.doubts() == "475/48 475/48 15/2" and not run.result().is_cut_short
  expect run.safest() == "rent loses 10 at 0"

  ends = Setup { ..setup, max_calls: 2 }.run(rate => best_of(plans, rate))
  expect ends.asked == "0 10" and ends.result().doubt == Fraction(384)
  expect ends.result().is_cut_short
}

test "a step doesn't hide a plan at negative rates" {
  plans = [plan("taxi", 0, -1_000), plan("rent", 10, -40), plan("buy", 400, 0)]
  setup = Setup { low: Fraction(-10), high: Fraction(0), step: Fraction(1) }
  run = setup.run(rate => best_of(plans, rate))
  expect run.asked == "-10 0 -1 -9"
  expect run.ranges() == "buy -10 to -39/4, rent -39/4 to -1/96, taxi -1/96 to 0"
  expect run.doubts() == "15/2 475/48 475/48" and not run.result().is_cut_short
  expect run.safest() == "rent loses 10 at -10"
}

test "continuing with no step clears the doubt that a step left" {
  first = Setup { step: Fraction(1) }.run(exact)
  expect first.asked == "1 6 3 5 2 4" and first.ranges() == usual_ranges
  expect first.doubts() == "5 5 10/3" and not first.result().is_cut_short

  rest = Setup { earlier: first.result().answers }.run(exact)
  expect rest.asked == "3/2 14/3" and rest.doubts() == "0 0 0" and not rest.result().is_cut_short
}

test "if the nearest multiple has an answer, the one on the other side is asked about" {
  run = Setup { step: cent, max_calls: each(6, 100) }.run(exact)
  expect run.asked == "1 6 143/50 467/100 3/2 233/50" and run.ranges() == usual_ranges
  expect run.doubts() == "0 1/30 1/30" and not run.result().is_cut_short
}

test "a survey is cut short until then, and can be continued" {
  first = Setup { step: cent, max_calls: 5 }.run(exact)
  expect first.asked == "1 6 143/50 467/100 3/2" and first.ranges() == usual_ranges
  expect first.doubts() == "0 271/5430 271/5430" and first.result().is_cut_short
  expect Setup { step: cent, earlier: first.result().answers }.run(exact).asked == "233/50"
}

test "if the nearest multiple is outside the interval, the one on the other side is asked about" {
  run = Setup { low: Fraction(6, 5), high: Fraction(5, 2), step: Fraction(1) }.run(exact)
  expect run.asked == "6/5 5/2 2" and run.ranges() == "truck 6/5 to 3/2, rail 3/2 to 5/2"
  expect run.doubts() == "15/4 15/4" and not run.result().is_cut_short
}

test "if neither can be asked, the rate is passed over, and doesn't cut the search short" {
  setup = Setup { low: Fraction(6, 5), high: Fraction(9, 5), step: Fraction(1) }
  run = Setup { ..setup, max_calls: each(2, 100) }.run(exact)
  expect run.asked == "6/5 9/5" and run.doubts() == "3 3" and not run.result().is_cut_short
}

test "so it is whichever of them is the nearer" {
  // Truck and barge meet at 20/7, which is nearest to 0 for one step and to 5 for the other.
  run = Setup { high: Fraction(49, 10), step: Fraction(each(10, 5)) }.run(exact)
  expect run.asked == "1 49/10" and run.ranges() == "truck 1 to 20/7, barge 20/7 to 49/10"
  expect Fraction(0).is_less_than(run.result().doubt) and not run.result().is_cut_short
}

test "the search goes on past such a rate, to one with less doubt" {
  // The doubt at 14/3 is the greater, but both of its multiples have weak earlier answers.
  weak =
    [9, 10].map(halves => Finding { rate: Fraction(halves, 2), plan: rail(), floor: Fraction(0) })
  setup = Setup { step: Fraction(1, 2), earlier: three_answers() + weak }
  expect Setup { ..setup, step: none }.run(exact).asked == "14/3 3/2"
  expect Setup { ..setup, earlier: three_answers() + weak[..1] }.run(exact).asked == "5 3/2"
  expect setup.run(exact).asked == "3/2"
}

test "a rate that has an earlier answer isn't open, even if its multiple has none" {
  weak = Finding { rate: Fraction(20, 7), plan: barge(), floor: Fraction(0) }
  expect Setup { step: cent, earlier: [weak] }.run(exact).asked == "1 6"
}

test "a step of zero or less is refused with no call" {
  expect refusal(Setup { step: Fraction(0) }) == "the step, 0, is zero or less"
  expect refusal(Setup { step: Fraction(-1, 100) }) == "the step, -1/100, is zero or less"
  expect refusal(Setup { step: Fraction(0), max_calls: 1 })
    == "the limit on calls, 1, is below the 2 that the interval's ends need"
}

test "that comes after the other refusals, and before an error in the earlier answers" {
  wrong = Finding { rate: Fraction(1), plan: rail(), floor: Fraction(999) }
  (one, six, zero, step) = (Fraction(1), Fraction(6), Fraction(0), Fraction(-1, 100))
  expect survey(six, one, exact, zero, 9, [], step) fails BackwardInterval { .. }
  expect survey(one, six, exact, Fraction(-1), 9, [], step) fails NegativeTolerance { .. }
  expect survey(one, six, exact, zero, 9, [wrong, wrong], step) fails DuplicateAnswer { .. }
  expect survey(one, six, exact, zero, 9, [wrong], step) fails NonPositiveStep { step }
}

// A ridge regression with five weights, whose penalty is the rate. Its costs have many times as
// many digits as the rate, and so does the next tie.
fn ridge(rate: Fraction) -> Estimate<Text> {
  var cost = Cost { fixed: Fraction(0), per_unit: Fraction(0) }
  for k in 1..=5 {
    weight = Fraction(k).div(Fraction(k).add(rate)) else panic("the rate is positive")
    miss = weight.sub(Fraction(1))
    cost.fixed = cost.fixed.add(Fraction(k).mul(miss).mul(miss))
    cost.per_unit = cost.per_unit.add(weight.mul(weight))
  }

  with_floor(Plan { details: "ridge", cost }, rate)
}

test "with a tolerance and no step, a smooth optimizer's rates stay short" {
  setup = Setup { high: Fraction(8), tolerance: cent }
  expect Setup { ..setup, max_calls: 4 }.run(ridge).asked
    == "1 8 86125213/29823065 4705604694594853961/1000000000000000000"

  short = Setup { ..setup, max_calls: 20 }.run(ridge).result()
  expect short.answers.size == 20 and short.doubt.to_fixed(6) == "0.016099" and short.is_cut_short

  whole = setup.run(ridge).result()
  expect whole.answers.size == 28 and whole.doubt.to_fixed(6) == "0.009897"
  expect not whole.is_cut_short
}

test "so they do through a thousand calls" {
  set_time_limit(120s)
  setup = Setup { high: Fraction(8), tolerance: Fraction(1, 10.pow(9)), max_calls: 1_000 }
  report = setup.run(ridge).result()
  expect report.answers.size == 1_000 and report.is_cut_short
  expect report.answers.all(
    answer => answer.rate.denominator.to_int() is some(n) and n <= 10.pow(18)
  )
}

test "so they do when the floors are a little low" {
  run = Setup { high: Fraction(8), tolerance: Fraction(1, 10) }.run(rate => {
    found = cubic(rate)
    Estimate { plan: found, floor: found.cost.at(rate).mul(Fraction(1_001, 1_000)) }
  })

  expect run.asked.starts_with("1 8 146/27 51974/14013 ") and run.result().answers.size == 100
  expect run.result().doubt == Fraction(64, 125) and run.result().is_cut_short
}

const tiny = Fraction(1, 10.pow(18))

// Surveys two plans that meet at this rate.
fn Setup.run_near(self, tie: Fraction) -> Run {
  flat = Plan<Text> {
    details: "flat",
    cost: Cost { fixed: tie.mul(Fraction(3)), per_unit: Fraction(0) },
  }

  @run(rate => best_of([plan("steep", 0, 3), flat], rate))
}

// Returns what's asked after the ends, of two plans that meet at this rate.
fn Setup.asked_near(self, tie: Fraction) -> Text {
  run = @run_near(tie)
  expect run.ranges() == "steep {@low} to {tie}, flat {tie} to {@high}"
  expect not run.result().is_cut_short
  run.asked.strip_prefix("{@low} {@high} ") else panic("the ends come first")
}

fn decimals(text: Str) -> Text {
  text.words().map(word => "{Fraction.parse(word) else panic("it's a decimal")}").join(" ")
}

test "a long rate is treated as if there were a fine step, and is still exact in the report" {
  tie = Fraction(10.pow(18) + 1, 3 * 10.pow(18))
  setup = Setup { low: Fraction(0), high: Fraction(2), tolerance: cent }
  expect setup.asked_near(tie) == decimals("0.333333333333333334")
  expect Setup { ..setup, tolerance: tiny.mul(Fraction(1, 10.pow(12))) }.asked_near(tie)
    == decimals("0.333333333333333334 0.333333333333333333")
  expect Setup { ..setup, low: Fraction(3, 10), high: Fraction(2, 5) }.asked_near(tie)
    == decimals("0.3333333333333333337")

  // It's asked about exactly if there's no tolerance, or if it's a multiple of my own step.
  expect Setup { ..setup, tolerance: Fraction(0) }.asked_near(tie) == "{tie}"
  expect Setup { ..setup, step: tiny.mul(Fraction(1, 3)) }.asked_near(tie) == "{tie}"
}

test "a denominator of just 10^18 isn't long" {
  // The fine step is 3/10^19.
  setup = Setup { low: Fraction(0), high: Fraction(3, 10), tolerance: tiny.mul(cent) }
  expect setup.asked_near(tiny) == "{tiny}"
  expect setup.asked_near(Fraction(1, 10.pow(18) + 1))
    == decimals("0.0000000000000000009 0.0000000000000000012")
}

test "halfway between two multiples of the fine step, the lower is asked about first" {
  tie = Fraction(-1, 2 * 10.pow(18))
  setup = Setup { low: Fraction(-1), high: Fraction(1), tolerance: cent }
  expect setup.asked_near(tie) == "-{tiny}"

  strict = Setup { ..setup, tolerance: tiny.mul(Fraction(1, 10.pow(12))) }
  expect strict.asked_near(tie) == "-{tiny} 0"
  expect strict.run_near(tie).result().doubt == Fraction(3, 4 * 10.pow(18))
}

test "an end that's a long rate is asked about exactly" {
  low = Fraction(1).add(Fraction(1, 3 * 10.pow(18)))
  run = Setup { low, tolerance: cent }.run(exact)
  expect run.asked == "{low} 6 20/7 14/3 3/2"
  expect run.result().ranges[0].low == low and run.doubts() == "0 0 0"
}

// README.md recommends this, and `read_step` below.
fn without_weak(answers: [Finding<Text>], max_gap: Fraction) -> List<Finding<Text>> {
  answers.filter(answer => {
    gap = answer.plan.cost.at(answer.rate).sub(answer.floor)
    not max_gap.is_less_than(gap)
  })
}

test "one weak answer can end a survey, which goes on if it's continued without that answer" {
  weak = Estimate { plan: plan("truck", 0, 40), floor: Fraction(0) }
  first = Setup {}.run(rate => if rate == Fraction(20, 7) { weak } else { exact(rate) })
  expect first.asked == "1 6 20/7" and first.result().doubt == Fraction(286, 7)
  expect not first.result().is_cut_short

  rest = Setup { earlier: without_weak(first.result().answers, Fraction(0)) }.run(exact)
  expect rest.asked == "20/7 14/3 3/2" and rest.doubts() == "0 0 0"
}

test "one weak floor can draw the calls to itself, until it's left out" {
  setup = Setup { low: Fraction(0), high: Fraction(8), max_calls: 6 }
  weak = Estimate { ..exact_tangent(Fraction(8)), floor: Fraction(-164) }
  first = setup.run(rate => if rate == Fraction(8) { weak } else { exact_tangent(rate) })
  expect first.asked == "0 8 4 6 7 15/2" and first.result().doubt == Fraction(100)

  earlier = without_weak(first.result().answers, Fraction(0))
  rest = Setup { ..setup, max_calls: 2, earlier }.run(exact_tangent)
  expect rest.asked == "8 2" and rest.result().doubt == Fraction(2)
  expect first.result().is_cut_short and rest.result().is_cut_short
}

data UnreadableStep { text: Text }

fn read_step(text: Str) -> Fraction { Fraction.parse(text) else fail UnreadableStep { text } }

test "a step that can't be read means no step, unless the caller checks it" {
  text = each("1e-2", "0.01\n")
  expect Setup { step: Fraction.parse(text), max_calls: 3 }.run(exact).asked == "1 6 20/7"
  expect read_step(text) fails UnreadableStep { .. }
  expect Setup { step: read_step("0.01"), max_calls: 3 }.run(exact).asked == "1 6 143/50"
}
