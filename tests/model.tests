// Compares the package with brute force in plain Ints, on worlds that are small enough for ties to
// be common.
import switchpoints { Cost, Fraction, OptimizerError, Plan, Report, explore }

type Small = Int where -6 <= it <= 6
data Line { fixed: Small, per_unit: Small }
type Lines = List<Line> where 1 <= it.size <= 8

// Two per-unit costs differ by at most 12, so every tie is a whole number of these parts of 1. The
// model measures rates and costs in them, and calls them ticks.
const ticks_per_unit = 27_720

fn to_ticks(number: Fraction) -> Int {
  numerator = number.numerator.to_int() else panic("the world is small")
  denominator = number.denominator.to_int() else panic("the world is small")
  if ticks_per_unit % denominator != 0 { panic("{number} isn't a tie of any two lines") }
  numerator * (ticks_per_unit / denominator)
}

fn Line.at(self, rate: Int) -> Int { @fixed * ticks_per_unit + @per_unit * rate }

fn least_cost(lines: [Line], rate: Int) -> Int {
  lines.map(line => line.at(rate)).min() else panic("there's a line")
}

fn best_lines(lines: [Line], rate: Int) -> List<Line> {
  least = least_cost(lines, rate)
  lines.filter(line => line.at(rate) == least)
}

// The two ends, and each rate between them at which different lines are best, in order.
fn corners(lines: [Line], low: Int, high: Int) -> List<Int> {
  var rates = List<Int>()
  for a in lines {
    for b in lines {
      if a.per_unit <= b.per_unit { continue }
      tie = (b.fixed - a.fixed) * ticks_per_unit / (a.per_unit - b.per_unit)
      if low < tie < high and a.at(tie) == least_cost(lines, tie) { rates.push_unique(tie) }
    }
  }

  [low] + rates.sorted() + [high]
}

fn worst_regret(line: Line, lines: [Line], rates: [Int]) -> Int {
  rates.map(rate => line.at(rate) - least_cost(lines, rate)).max() else panic("there's a rate")
}

data Call { rate: Int, line: Line }

// Explores with an optimizer that's given the rate and the number of calls so far. Returns the
// calls, and the report unless there was an optimizer error.
fn run(low: Int, high: Int, choose: fn(Int, Int) -> Line) -> (List<Call>, Report<Line>?) {
  var calls = List<Call>()
  report = explore(Fraction(low), Fraction(high), rate => {
    line = choose(to_ticks(rate), calls.size)
    calls.push(Call { rate: to_ticks(rate), line })
    Plan {
      details: line,
      cost: Cost { fixed: Fraction(line.fixed), per_unit: Fraction(line.per_unit) },
    }
  }) catch OptimizerError(_) {
    return (calls, none)
  }

  (calls, report)
}

fn expect_good_questions(calls: [Call], low: Int, high: Int) {
  expect Set.of(calls.map(call => call.rate)).size == calls.size
  expect calls.all(call => low * ticks_per_unit <= call.rate <= high * ticks_per_unit)
}

fn expect_right_report(report: Report<Line>, lines: [Line], calls: [Call], low: Int, high: Int) {
  rates = corners(lines, low * ticks_per_unit, high * ticks_per_unit)
  expect report.ranges.map(range => to_ticks(range.low)) == rates[..rates.size - 1]
  expect report.ranges.map(range => to_ticks(range.high)) == rates[1..]
  for at, range in report.ranges {
    expect best_lines(lines, rates[at]).has(range.plan.details)
    expect best_lines(lines, rates[at + 1]).has(range.plan.details)
  }

  safest = report.safest.plan.details
  regret = to_ticks(report.safest.worst_regret)
  expect calls.any(call => call.line == safest)
  expect regret == worst_regret(safest, lines, rates)
  expect regret == worst_regret(safest, lines, [to_ticks(report.safest.worst_at)])
  expect calls.all(call => regret <= worst_regret(call.line, lines, rates))

  listed =
    report.answers.map(answer => Call { rate: to_ticks(answer.rate), line: answer.plan.details })
  expect listed == calls.sorted_by(call => call.rate)
  expect calls.size <= 2 * report.ranges.size + 1
}

// The seed decides which of the plans that tie the optimizer returns.
fn try_correct_optimizer(lines: [Line], low: Int, high: Int, seed: Int) {
  (calls, outcome) = run(low, high, (rate, count) => {
    best = best_lines(lines, rate)
    best[(seed + count) % best.size]
  })

  report = outcome else panic("a correct optimizer was blamed")
  expect_good_questions(calls, low, high)
  expect_right_report(report, lines, calls, low, high)
}

test "a correct optimizer gets the brute-force answer" (
  lines: Lines,
  a: Small,
  b: Small,
  seed: u8,
) {
  try_correct_optimizer(lines, min(a, b), max(a, b), seed)
}

test "so does one with any subset of plans that meet in threes" {
  set_time_limit(120s)
  all = [(-6, 4), (-5, 3), (-4, 2), (-2, 1), (0, 0), (3, -1), (6, -2), (-6, 6)]
  for subset in 1..1 << all.size {
    var lines = List<Line>()
    for at, (fixed, per_unit) in all {
      if (subset >> at) % 2 == 1 { lines.push(Line { fixed, per_unit }) }
    }

    for seed in 0..3 {
      try_correct_optimizer(lines, 0, 4, seed)
      try_correct_optimizer(lines, 1, 3, seed)
    }
  }
}

fn has_contradiction(calls: [Call]) -> Bool {
  calls.any(call => calls.any(other => other.line.at(call.rate) < call.line.at(call.rate)))
}

type CallNumber = Int where 0 <= it <= 5

test "a faulty optimizer is stopped at its first contradiction, and only then" (
  lines: Lines,
  wrong_call: CallNumber,
  wrong_answer: Line,
) {
  (calls, outcome) = run(-3, 3, (rate, count) => {
    if count == wrong_call { wrong_answer } else { best_lines(lines, rate)[0] }
  })

  expect_good_questions(calls, -3, 3)
  expect (outcome is none) == has_contradiction(calls)
  expect not has_contradiction(calls[..calls.size - 1])
  if outcome is some(report) {
    expect_right_report(report, calls.map(call => call.line), calls, -3, 3)
  }
}
