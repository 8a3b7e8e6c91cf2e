// Surveys with no step, whose rates would grow too long if they weren't rounded to the fine step.
import switchpoints { Cost, Estimate, Fraction, Plan }
import ../helpers { cubic, with_floor }
import ./survey_runs { Run, Setup, best_of, cent, exact, plan }

const tiny = Fraction(1, 10.pow(18))

// A ridge regression with five weights, whose penalty is the rate. Its costs have many times as
// many digits as the rate, and so does the next tie.
fn ridge(rate: Fraction) -> Estimate<Text> {
  var cost = Cost { fixed: Fraction(0), per_unit: Fraction(0) }
  for k in 1..=5 {
    weight = Fraction(k).div(Fraction(k).add(rate)) else panic("the rate is positive")
    miss = weight.sub(Fraction(1))
    cost.fixed = cost.fixed.add(Fraction(k).mul(miss).mul(miss))
    cost.per_unit = cost.per_unit.add(weight.mul(weight))
  }

  with_floor(Plan { details: "ridge", cost }, rate)
}

// Surveys two plans that meet at this rate.
fn Setup.run_near(self, tie: Fraction) -> Run {
  flat = Plan<Text> {
    details: "flat",
    cost: Cost { fixed: tie.mul(Fraction(3)), per_unit: Fraction(0) },
  }

  @run(rate => best_of([plan("steep", 0, 3), flat], rate))
}

// Returns what's asked after the ends, of two plans that meet at this rate.
fn Setup.asked_near(self, tie: Fraction) -> Text {
  run = @run_near(tie)
  expect run.ranges() == "steep {@low} to {tie}, flat {tie} to {@high}"
  expect not run.result().is_cut_short
  run.asked.strip_prefix("{@low} {@high} ") else panic("the ends come first")
}

fn decimals(text: Str) -> Text {
  text.words().map(word => "{Fraction.parse(word) else panic("it's a decimal")}").join(" ")
}

test "a long rate is treated as if there were a fine step, and is still exact in the report" {
  tie = Fraction(10.pow(18) + 1, 3 * 10.pow(18))
  setup = Setup { low: Fraction(0), high: Fraction(2), tolerance: cent }
  expect setup.asked_near(tie) == decimals("0.333333333333333334")
  expect Setup { ..setup, tolerance: tiny.mul(Fraction(1, 10.pow(12))) }.asked_near(tie)
    == decimals("0.333333333333333334 0.333333333333333333")
  expect Setup { ..setup, low: Fraction(3, 10), high: Fraction(2, 5) }.asked_near(tie)
    == decimals("0.3333333333333333337")

  // It's asked about exactly if there's no tolerance, or if it's a multiple of my own step.
  expect Setup { ..setup, tolerance: Fraction(0) }.asked_near(tie) == "{tie}"
  expect Setup { ..setup, step: tiny.mul(Fraction(1, 3)) }.asked_near(tie) == "{tie}"
}

test "a denominator of just 10^18 isn't long" {
  // The fine step is 3/10^19.
  setup = Setup { low: Fraction(0), high: Fraction(3, 10), tolerance: tiny.mul(cent) }
  expect setup.asked_near(tiny) == "{tiny}"
  expect setup.asked_near(Fraction(1, 10.pow(18) + 1))
    == decimals("0.0000000000000000009 0.0000000000000000012")
}

test "halfway between two multiples of the fine step, the lower is asked about first" {
  tie = Fraction(-1, 2 * 10.pow(18))
  setup = Setup { low: Fraction(-1), high: Fraction(1), tolerance: cent }
  expect setup.asked_near(tie) == "-{tiny}"

  strict = Setup { ..setup, tolerance: tiny.mul(Fraction(1, 10.pow(12))) }
  expect strict.asked_near(tie) == "-{tiny} 0"
  expect strict.run_near(tie).result().doubt == Fraction(3, 4 * 10.pow(18))
}

test "an end that's a long rate is asked about exactly" {
  low = Fraction(1).add(Fraction(1, 3 * 10.pow(18)))
  run = Setup { low, tolerance: cent }.run(exact)
  expect run.asked == "{low} 6 20/7 14/3 3/2"
  expect run.result().ranges[0].low == low and run.doubts() == "0 0 0"
}

test "with a tolerance and no step, a smooth optimizer's rates stay short" {
  setup = Setup { high: Fraction(8), tolerance: cent }
  expect Setup { ..setup, max_calls: 4 }.run(ridge).asked
    == "1 8 86125213/29823065 4705604694594853961/1000000000000000000"

  short = Setup { ..setup, max_calls: 20 }.run(ridge).result()
  expect short.answers.size == 20 and short.doubt.to_fixed(6) == "0.016099" and short.is_cut_short

  whole = setup.run(ridge).result()
  expect whole.answers.size == 28 and whole.doubt.to_fixed(6) == "0.009897"
  expect not whole.is_cut_short
}

test "with a tolerance and no step, the rates stay short through a thousand calls" {
  set_time_limit(120s)
  setup = Setup { high: Fraction(8), tolerance: Fraction(1, 10.pow(9)), max_calls: 1_000 }
  report = setup.run(ridge).result()
  expect report.answers.size == 1_000 and report.is_cut_short
  expect report.answers.all(
    answer => answer.rate.denominator.to_int() is some(n) and n <= 10.pow(18)
  )
}

test "with a tolerance and no step, a survey whose floors are a little low makes all its calls" {
  run = Setup { high: Fraction(8), tolerance: Fraction(1, 10) }.run(rate => {
    found = cubic(rate)
    Estimate { plan: found, floor: found.cost.at(rate).mul(Fraction(1_001, 1_000)) }
  })

  expect run.asked.starts_with("1 8 146/27 51974/14013 ") and run.result().answers.size == 100
  expect run.result().doubt == Fraction(64, 125) and run.result().is_cut_short
}
