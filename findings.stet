// Answers with floors that don't contradict each other, and what follows from them.
import ./cost { Cost }
import ./envelope { Envelope }
import ./floor { BrokenFloor, Finding }
import ./fraction { Fraction }

pub type Findings<T: Owned> {
  // In order of rate.
  pub readonly answers: List<Finding<T>>,
  // Of the plans' costs.
  pub readonly plans: Envelope,
  // Of each answer's `floor_line`.
  floors: Envelope,
}

pub fn Findings.new() -> Findings<T> {
  Findings { answers: [], plans: Envelope(), floors: Envelope() }
}

pub fn Findings.has_answer(self, rate: Fraction) -> Bool {
  @answers.get(@count_below(rate))?.rate == rate
}

// The rate can't have an answer yet. Returns the corners that the plan makes with the others.
pub fn Findings.add(edit self, take answer: Finding<T>) -> List<Fraction> fails BrokenFloor {
  @check(answer)
  corners = @plans.add(answer.plan.cost, answer.rate)
  _ = @floors.add(answer.floor_line(), answer.rate)
  @answers.insert(@count_below(answer.rate), answer)
  corners
}

// Only the cheapest plan at the answer's rate has to be checked against its floor, and only the
// tightest floor against its plan.
fn Findings.check(self, answer: Finding<T>) fails BrokenFloor {
  answer.check_against(answer)
  if @plans.lowest_at(answer.rate) is some(cheapest) {
    answer.check_against(@answer_for(cheapest.found_at))
  }

  if @floors.lowest_at(answer.plan.cost.per_unit) is some(tightest) {
    @answer_for(tightest.found_at).check_against(answer)
  }
}

// Returns the most that a possible plan could save at the rate, against the cheapest that was
// found. The rate has to be between two answers' rates, or be one of them.
pub fn Findings.doubt_at(self, rate: Fraction) -> Fraction {
  cheapest = @plans.lowest_at(rate) else panic("there's an answer")
  cheapest.line.excess_over(@cheapest_possible(rate), rate)
}

// Returns the cost of a plan that breaks no floor, and is as cheap at the rate as such a plan can
// be. It rests on one floor on each side of the rate, and those needn't be the nearest. Its
// per-unit cost is where their lines meet. If there's only one floor, any per-unit cost will do.
pub fn Findings.cheapest_possible(self, rate: Fraction) -> Cost {
  at = @floors.count_steeper(rate)
  per_unit = @floors.pieces.get(max(at, 1))?.start else Fraction(0)
  Cost { fixed: Fraction(0).sub(@floors.pieces[at].line.at(per_unit)), per_unit }
}

pub fn Findings.answer_for(self, rate: Fraction) -> read Finding<T> { @answers[@count_below(rate)] }

fn Findings.count_below(self, rate: Fraction) -> Int {
  @answers.partition_point(answer => answer.rate.is_less_than(rate))
}
