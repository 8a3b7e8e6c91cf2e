// Runs a survey and writes out what it asked and found. Unless a test says otherwise, it's of three
// ways to ship, from 1 to 6.
import switchpoints { Cost, Estimate, Finding, Fraction, Plan, SurveyReport, survey }
import ../helpers { cheapest_of, tangent, with_floor }

pub const usual_ranges = "truck 1 to 3/2, rail 3/2 to 14/3, barge 14/3 to 6"
pub const cent = Fraction(1, 100)

pub fn plan(name: Str, fixed: Int, per_unit: Int) -> Plan<Text> {
  Plan { details: name, cost: Cost { fixed: Fraction(fixed), per_unit: Fraction(per_unit) } }
}

pub fn rail() -> Plan<Text> { plan("rail", 30, 20) }
pub fn barge() -> Plan<Text> { plan("barge", 100, 5) }

// Returns the cheapest plan, with its cost as the floor.
pub fn best_of(plans: [Plan<Text>], rate: Fraction) -> Estimate<Text> {
  with_floor(cheapest_of(plans, rate), rate)
}

pub fn exact(rate: Fraction) -> Estimate<Text> {
  best_of([plan("truck", 0, 40), rail(), barge()], rate)
}

pub fn rail_at_six(rate: Fraction, floor: Int) -> Estimate<Text> {
  if rate == Fraction(6) { Estimate { plan: rail(), floor: Fraction(floor) } } else { exact(rate) }
}

pub fn exact_tangent(rate: Fraction) -> Estimate<Text> { with_floor(tangent(rate), rate) }

pub data Setup {
  low: Fraction = Fraction(1),
  high: Fraction = Fraction(6),
  tolerance: Fraction = Fraction(0),
  max_calls: Int = 100,
  earlier: List<Finding<Text>> = [],
  step: Fraction? = none,
}

// It has the report, or else the failure's message.
pub data Run { asked: Text, report: SurveyReport<Text>?, failure: Text = "" }

pub fn Setup.run(self, optimizer: fn(Fraction) -> Estimate<Text>) -> Run {
  var asked = List<Text>()
  report = survey(
    @low,
    @high,
    rate => {
      asked.push("{rate}")
      optimizer(rate)
    },
    @tolerance,
    @max_calls,
    @earlier,
    @step,
  ) catch failure {
    return Run { asked: asked.join(" "), report: none, failure: "{failure}" }
  }

  Run { asked: asked.join(" "), report }
}

pub fn Run.result(self) -> SurveyReport<Text> { @report else panic("the survey failed") }

pub fn Run.ranges(self) -> Text {
  @result().ranges.map(range => "{range.plan.details} {range.low} to {range.high}").join(", ")
}

pub fn Run.doubts(self) -> Text { @result().ranges.map(range => "{range.doubt}").join(" ") }

pub fn Run.answered(self) -> Text { @result().answers.map(answer => "{answer.rate}").join(" ") }

pub fn Run.safest(self) -> Text {
  safest = @result().safest
  "{safest.plan.details} loses {safest.worst_regret} at {safest.worst_at}"
}

pub fn three_answers() -> List<Finding<Text>> { Setup { max_calls: 3 }.run(exact).result().answers }
