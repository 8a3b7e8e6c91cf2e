// Lemmas on why the ends of a range, or of the interval, decide how much a plan may lose in it.
part of survey_report

proof fn ends_decide_the_range<T: Owned>(
  range: SurveyRange<T>,
  low: End,
  high: End,
  answers: [Finding<T>],
) {
  spec line = range.plan.cost

  require range.low == low.rate, range.high == high.rate, was_found(range.plan, answers)
  require low.fits(line, answers), high.fits(line, answers)
  require low.doubt.is_at_most(range.doubt), high.doubt.is_at_most(range.doubt)
  require range.doubt == low.doubt or range.doubt == high.doubt

  claim range.is_accurate(answers)

  // The greater doubt is a limit at both ends, and so between them.
  doubt.larger_limit_holds(line, low.doubt, range.doubt, low.rate, answers)
  doubt.larger_limit_holds(line, high.doubt, range.doubt, high.rate, answers)
  doubt.ends_limit_the_loss(line, range.doubt, low.rate, high.rate, answers)
  prove every rate: Fraction {
    if rate.is_between(range.low, range.high) { is_cheapest_found(line, rate, answers) }
  } by {
    prove every answer in answers { line.is_at_most(answer.plan.cost, rate) } by {
      cost.ends_decide_the_middle(line, answer.plan.cost, range.low, rate, range.high)
    }
  }
}

proof fn benchmarks_decide_regret<T: Owned>(
  choice: Choice<T>,
  low: Benchmark,
  high: Benchmark,
  answers: [Finding<T>],
) {
  spec worst = choice.worst_regret

  require is_cheapest_possible(low.cost, low.rate, answers)
  require is_cheapest_possible(high.cost, high.rate, answers)
  require was_found(choice.plan, answers), choice.is_measured_by(low, high)
  require every other in answers { falls_behind(other.plan.cost, worst, low, high) }

  claim is_safest(choice, low.rate, high.rate, answers)

  doubt.cheapest_saves_most(choice.plan.cost, low.cost, worst, low.rate, answers)
  doubt.cheapest_saves_most(choice.plan.cost, high.cost, worst, high.rate, answers)
  doubt.ends_limit_the_loss(choice.plan.cost, worst, low.rate, high.rate, answers)

  // Each benchmark is a possible plan, so any other plan may lose what it falls behind by.
  prove every other in answers {
    may_lose(other.plan.cost, worst, low.rate, answers)
      or may_lose(other.plan.cost, worst, high.rate, answers)
  } by {
    // Its regret against a benchmark is what that possible plan would save.
    doubt.cheapest_saves_most(other.plan.cost, low.cost, worst, low.rate, answers)
    doubt.cheapest_saves_most(other.plan.cost, high.cost, worst, high.rate, answers)
  }
}
