// A slow, plain model of a survey, and a check of one survey against it. It looks at every answer,
// or every pair of them, to decide anything.
import switchpoints { BrokenFloor, Estimate, Finding, Plan, SurveyReport, survey }
import ./line { Line, corners_of, least_cost }
import ./number { Number, in_order, is_same }

// A plan's details are its answer's rate, which tells apart plans that have the same costs.
pub data Said { rate: Number, line: Line, floor: Number }

fn Said.plan(self) -> Plan<Text> {
  Plan { details: "{@rate.to_fraction()}", cost: @line.to_cost() }
}

pub fn Said.to_finding(self) -> Finding<Text> {
  Finding { rate: @rate.to_fraction(), plan: @plan(), floor: @floor.to_fraction() }
}

pub data Request {
  low: Number,
  high: Number,
  tolerance: Number,
  max_calls: Int,
  earlier: List<Said>,
  step: Number? = none,
}

fn greatest(numbers: [Number]) -> Number { in_order(numbers)[numbers.size - 1] }

fn has_broken_floor(answers: [Said]) -> Bool {
  answers.any(said => answers.any(other => other.line.at(said.rate).is_below(said.floor)))
}

// A straight line that's above two floors is above the chord between them.
fn least_possible(answers: [Said], rate: Number) -> Number {
  var bounds = answers.filter(said => said.rate.equals(rate)).map(said => said.floor)
  for left in answers.filter(said => said.rate.is_below(rate)) {
    for right in answers.filter(said => rate.is_below(said.rate)) {
      share = rate.minus(left.rate).over(right.rate.minus(left.rate))
      bounds.push(left.floor.plus(right.floor.minus(left.floor).times(share)))
    }
  }

  greatest(bounds)
}

fn doubt_at(answers: [Said], rate: Number) -> Number {
  least_cost(answers.map(said => said.line), rate).minus(least_possible(answers, rate))
}

// The ends of all the ranges, in order.
fn Request.boundaries(self, answers: [Said]) -> List<Number> {
  corners_of(answers.map(said => said.line), @low, @high).map(corner => corner.rate)
}

// The multiples that are less than a step from the rate, nearest first, and the lower on a tie.
fn multiples_beside(rate: Number, step: Number) -> List<Number> {
  steps = rate.over(step)
  about = steps.top.div_rounded(steps.bottom, :down) else panic("the bottom isn't zero")
  var multiples =
    [-1, 0, 1].map(more => step.times(Number { ..Number(1), top: about.add_int(more) }))
  multiples.sort_with((a, b) => distance(a, rate).is_below(distance(b, rate)))
  multiples.filter(multiple => distance(multiple, rate).is_below(step))
}

fn distance(a: Number, b: Number) -> Number { greatest([a.minus(b), b.minus(a)]) }

fn Request.step_at(self, rate: Number) -> Number? {
  if @step is not none { return @step }
  limit = Number(1_000_000_000_000_000_000)
  is_long = limit.is_below(Number { ..Number(1), top: rate.to_fraction().denominator })
  if not is_long or @tolerance.equals(Number(0)) { return none }
  in_order([Number(1), @high.minus(@low)])[0].over(limit)
}

fn Request.can_ask(self, rate: Number, answers: [Said]) -> Bool {
  not (rate.is_below(@low) or @high.is_below(rate) or answers.any(said => said.rate.equals(rate)))
}

fn Request.next_rate(self, answers: [Said]) -> Number? {
  for end in [@low, @high] {
    if not answers.any(said => said.rate.equals(end)) { return end }
  }

  var most = @tolerance, next: Number? = none
  for rate in @boundaries(answers) {
    if not @can_ask(rate, answers) { continue }
    choices: List<Number> = if @step_at(rate) is some(step) {
      multiples_beside(rate, step)
    } else {
      [rate]
    }

    asked = choices.first_where(choice => @can_ask(choice, answers)) else continue
    doubt = doubt_at(answers, rate)
    if most.is_below(doubt) { (most, next) = (doubt, asked) }
  }

  next
}

// The most that a possible plan saves against the line, from one rate to another. The cheapest
// possible cost only bends at a floor.
fn most_saved(line: Line, low: Number, high: Number, answers: [Said]) -> Number {
  inside = answers.map(said => said.rate).filter(rate => low.is_below(rate) and rate.is_below(high))
  greatest((inside + [low, high]).map(rate => line.at(rate).minus(least_possible(answers, rate))))
}

fn Request.expect_good_questions(self, calls: [Said]) {
  expect calls.size <= @max_calls
  for at, call in calls {
    known = @earlier + calls[..at]
    expect not has_broken_floor(known)
    expect not known.any(said => said.rate.equals(call.rate))
    expect not call.rate.is_below(@low) and not @high.is_below(call.rate)
    expect @next_rate(known) is some(rate) and rate.equals(call.rate)
    if @step_at(call.rate) is some(step)
        and not call.rate.equals(@low)
        and not call.rate.equals(@high) {
      expect call.rate.over(step).to_fraction().denominator.to_int() == 1
    }
  }
}

fn expect_right_error(error: BrokenFloor, answers: [Said]) {
  promised = answers.first_where(said => is_same(error.rate, said.rate))
  cheaper = answers.first_where(said => is_same(error.found_at, said.rate))
  expect promised is some(promise)
    and cheaper is some(plan)
    and is_same(error.floor, promise.floor)
    and error.cost == plan.line.to_cost()
    and plan.line.at(promise.rate).is_below(promise.floor)
}

fn Request.expect_right_ranges(self, report: SurveyReport<Text>, answers: [Said]) {
  lines = answers.map(said => said.line)
  boundaries = @boundaries(answers)
  expect report.ranges.size == boundaries.size - 1
  for at, range in report.ranges {
    ends = boundaries[at..at + 2]
    expect is_same(range.low, ends[0]) and is_same(range.high, ends[1])

    first_best = answers.first_where(said => {
      ends.all(end => said.line.at(end).equals(least_cost(lines, end)))
    }) else panic("some plan is cheapest")

    expect range.plan == first_best.plan()
    expect is_same(range.doubt, most_saved(first_best.line, ends[0], ends[1], answers))
  }

  expect is_same(report.doubt, greatest(boundaries.map(rate => doubt_at(answers, rate))))
}

fn Request.expect_right_safest(self, report: SurveyReport<Text>, answers: [Said]) {
  regrets = answers.map(said => most_saved(said.line, @low, @high, answers))
  least = in_order(regrets)[0]
  safest = answers[regrets.find_where(regret => regret.equals(least)) else panic("it's listed")]
  expect report.safest.plan == safest.plan() and is_same(report.safest.worst_regret, least)

  is_worst_at_low = most_saved(safest.line, @low, @low, answers).equals(least)
  expect is_same(report.safest.worst_at, if is_worst_at_low { @low } else { @high })
}

// Surveys with an optimizer that's given the rate and the number of calls so far, and checks each
// question and the outcome. Returns none if there was an optimizer error.
pub fn Request.check(self, answer: fn(Number, Int) -> Said) -> SurveyReport<Text>? {
  var calls = List<Said>()
  earlier = @earlier.map(said => said.to_finding())
  report = survey(
    @low.to_fraction(),
    @high.to_fraction(),
    rate => {
      said = answer(Number.from_fraction(rate), calls.size)
      calls.push(said)
      Estimate { plan: said.plan(), floor: said.floor.to_fraction() }
    },
    @tolerance.to_fraction(),
    @max_calls,
    earlier,
    @step?.to_fraction(),
  ) catch BrokenFloor(error) {
    @expect_good_questions(calls)
    expect_right_error(error, @earlier + calls)
    return none
  }

  @expect_good_questions(calls)
  var answers = @earlier + calls
  answers.sort_with((a, b) => a.rate.is_below(b.rate))
  expect not has_broken_floor(answers)
  expect report.answers == answers.map(said => said.to_finding())
  expect report.is_cut_short == (@next_rate(answers) is not none)
  expect not report.is_cut_short or calls.size == @max_calls
  @expect_right_ranges(report, answers)
  @expect_right_safest(report, answers)
  report
}
