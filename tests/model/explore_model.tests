// A slow, plain model of `explore`, and a check of one search against it.
import switchpoints { Cost, Fraction, OptimizerError, Plan, Report, explore }
import ./line { Corner, Line, corners_of }
import ./number { Number, in_order, is_same }

fn regret_at(line: Line, corner: Corner) -> Number { line.at(corner.rate).minus(corner.least_cost) }

fn worst_regret(line: Line, corners: [Corner]) -> Number {
  in_order(corners.map(corner => regret_at(line, corner)))[corners.size - 1]
}

// A plan's details are the call's position, which tells apart plans that have the same costs.
data Call { position: Int, rate: Number, line: Line }

fn Call.plan(self) -> Plan<Int> { Plan { details: @position, cost: @line.to_cost() } }

fn Call.gave(self, cost: Cost, rate: Fraction) -> Bool {
  is_same(rate, @rate) and cost == @line.to_cost()
}

fn by_rate(calls: [Call]) -> List<Call> {
  var sorted = copy calls
  sorted.sort_with((a, b) => a.rate.is_below(b.rate))
  sorted
}

fn has_contradiction(calls: [Call]) -> Bool {
  calls.any(call => calls.any(other => other.line.beats(call.line, call.rate)))
}

// The rate to ask about after these calls, or none if the search is over.
fn next_rate(calls: [Call], low: Number, high: Number) -> Number? {
  if calls.size == 0 { return low }
  if calls.size == 1 and low.is_below(high) { return high }

  sorted = by_rate(calls)
  for at in 1..sorted.size {
    left = sorted[at - 1]
    right = sorted[at]
    if left.line.beats(right.line, left.rate) and right.line.beats(left.line, right.rate) {
      return left.line.tie_with(right.line)
    }
  }

  none
}

fn expect_good_questions(calls: [Call], low: Number, high: Number) {
  for at, call in calls {
    expect not calls[..at].any(earlier => earlier.rate.equals(call.rate))
    expect not call.rate.is_below(low) and not high.is_below(call.rate)
    expect next_rate(calls[..at], low, high) is some(rate) and rate.equals(call.rate)
  }

  expect not has_contradiction(calls[..calls.size - 1])
}

fn expect_right_error(error: OptimizerError, calls: [Call]) {
  blamed = calls.first_where(call => call.gave(error.answered, error.rate))
  better = calls.first_where(call => call.gave(error.better, error.better_found_at))
  expect blamed is some(wrong)
    and better is some(right)
    and right.line.beats(wrong.line, wrong.rate)
}

fn expect_right_ranges(report: Report<Int>, answers: [Call], corners: [Corner]) {
  expect report.ranges.size == corners.size - 1
  for at, range in report.ranges {
    ends = corners[at..at + 2]
    expect is_same(range.low, ends[0].rate) and is_same(range.high, ends[1].rate)

    first_best = answers.first_where(call => worst_regret(call.line, ends).equals(Number(0)))
    expect first_best?.plan() == range.plan
  }
}

fn expect_right_safest(report: Report<Int>, answers: [Call], corners: [Corner]) {
  regrets = answers.map(call => worst_regret(call.line, corners))
  least = in_order(regrets)[0]
  safest = answers[regrets.find_where(regret => regret.equals(least)) else panic("it's listed")]
  expect report.safest.plan == safest.plan() and is_same(report.safest.worst_regret, least)

  worst = corners.first_where(corner => regret_at(safest.line, corner).equals(least))
  expect worst is some(corner) and is_same(report.safest.worst_at, corner.rate)
}

// Explores with an optimizer that's given the rate and the number of calls so far, and checks each
// question and the outcome. A report has to be right for the lines that were returned, and for the
// `rivals` too. Returns false if there was an optimizer error.
pub fn check_search(
  low: Number,
  high: Number,
  rivals: [Line],
  choose: fn(Number, Int) -> Line,
) -> Bool {
  var calls = List<Call>()
  report = explore(low.to_fraction(), high.to_fraction(), asked => {
    rate = Number.from_fraction(asked)
    call = Call { position: calls.size, rate, line: choose(rate, calls.size) }
    calls.push(call)
    call.plan()
  }) catch OptimizerError(error) {
    expect_good_questions(calls, low, high)
    expect_right_error(error, calls)
    return false
  }

  expect_good_questions(calls, low, high)
  expect not has_contradiction(calls) and next_rate(calls, low, high) is none
  expect calls.size <= 2 * report.ranges.size + 1

  answers = by_rate(calls)
  expect report.answers.size == answers.size
  for at, answer in report.answers {
    expect is_same(answer.rate, answers[at].rate) and answer.plan == answers[at].plan()
  }

  var lines = copy rivals
  for call in calls { lines.push_unique(call.line) }
  corners = corners_of(lines, low, high)
  expect_right_ranges(report, answers, corners)
  expect_right_safest(report, answers, corners)
  true
}
